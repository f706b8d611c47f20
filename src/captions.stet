// The sentences that go with a chart.
import ./chart { Chart }
import ./comparison { Comparison, Naming, Relationship }
import ./descent { Kind, SharedLines }
import ./family { Id }
import ./fraction { Fraction }
import ./marks { Marks }
import ./picture { Picture }

// Says who somebody is, as in "II-1 Bob, male, carrier. Born to Al and Ada."
pub fn person(drawn: Picture, id: Id) -> Text {
  family = drawn.chart.family
  subject = family.people[id]
  twins = family.born_with(id).filter(other => other != id)
  facts = [
    ("Born to", subject.birth_parents),
    ("Adopted by", subject.adoptive_parents),
    ("Identical twin of", twins.filter(other => subject.is_identical_to(family.people[other]))),
    ("Twin of", twins.filter(other => not subject.is_identical_to(family.people[other]))),
    ("Partner of", family.partners_of(id)),
  ]

  sex = if subject.sex is :unknown { "sex unknown" } else { subject.sex.name }
  var text: Text = "{drawn.reference(id)} {subject.name}, {sex}{in_words(subject.marks)}."
  for (words, ids) in facts {
    if not ids.is_empty() {
      text.add(" {words} {ids.map(other => Text(family.people[other].name)).join(" and ")}.")
    }
  }

  text
}

// Gives each mark after a comma, as in ", affected, age 7, proband".
pub fn in_words(marks: Marks) -> Text {
  var text = ""
  if marks.status is not :neither { text.add(", {marks.status.name}") }
  if marks.is_deceased { text.add(", deceased") }
  if marks.age is some(age) {
    text.add("{if marks.is_deceased { " at" } else { "," }} age {age}")
  }

  if marks.is_proband { text.add(", proband") }
  text
}

// A tangled family can relate two people in dozens of ways.
const max_names = 4

fn shown(found: Naming) -> [Relationship] { found.relationships.first_items(max_names) }

// As in "Cia (III-2) is Cy's (III-1) partner, and also first cousin."
pub fn relationship(drawn: Picture, found: Comparison) -> Text {
  people = drawn.chart.family.people
  (first, first_reference) = (people[found.first].name, drawn.reference(found.first))
  second = "{people[found.second].name} ({drawn.reference(found.second)})"
  related = names(found.naming) else return "{second} isn't related to {first} ({first_reference})."
  "{second} is {first}'s ({first_reference}) {related}."
}

// As in "partner, and also first cousin". It's none if nothing connects the two.
pub fn names(found: Naming) -> Text? {
  nearest = try shown(found).first()
  var others = shown(found)[1..].map(related => copy related.name)
  if found.relationships.size > max_names or not found.covers_every_line {
    others.push("related along further lines")
  }

  if others.is_empty() { nearest.name } else { "{nearest.name}, and also {others.join(", ")}" }
}

pub fn share(value: Fraction) -> Text {
  remark = if value.is_above_one() {
    " It passes 100% because inbreeding lets one gene match both of the other person's copies."
  } else {
    ""
  }

  "Expected share of inherited material: {value.text()} ({value.percent()}).{remark}"
}

// Goes after the share. Two children of a lone parent hang from one bar, as full siblings do, so
// "half" would look like a mistake without it.
pub fn missing_parent_remark(found: Naming) -> Text? {
  if not shown(found).any(related => related.rests_on_missing_parent) { return none }
  "A parent who isn't on the chart counts as a stranger, so they may share more."
}

// It's empty if there are no lines by adoption.
pub fn line_count(lines: SharedLines, kind: Kind) -> Text {
  count = if lines.count.is_zero() { "No" } else { lines.count.decimal() }
  noun = if count == "1" { "line" } else { "lines" }
  match kind {
    :birth => "{count} shared {noun} by birth."
    :adoption if lines.count.is_zero() => ""
    :adoption => " {count} {noun} by adoption, not counted in the share."
  }
}

// As in "Line 1 of 2 adds 1/16: Cy ← Bob ← Al → Bea → Cia". Arrows lead from parent to child.
pub fn one_line(drawn: Chart, found: Comparison, number: Size) -> Text {
  line = found.listed_lines()[number]
  people = drawn.family.people
  up = line.first.map(id => Text(people[id].name)).join(" ← ")
  var down = line.second.reversed().map(id => Text(people[id].name))
  if line.twins().is_empty() { down[0] = "" } else { down[0] = " = {down[0]}" }

  count = found.listed_lines().size
  listed = if found.naming.covers_every_line { "{count}" } else { "the nearest {count}" }

  effect = if line.kind(drawn.family) is :birth {
    "adds {line.share(drawn).text()}"
  } else {
    "is by adoption, and adds nothing"
  }

  "Line {number + 1} of {listed} {effect}: {up}{down.join(" → ")}"
}
