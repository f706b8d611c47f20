// The proband's family history: who else has the condition or carries it, and how near they are.
import ./captions
import ./comparison { Naming }
import ./family { Family, Id }
import ./fraction { Fraction }
import ./labels
import ./picture { Picture }
import ./relatedness

table Degree | label: Str {
  first      | "first degree"
  second     | "second degree"
  third      | "third degree"
  distant    | "distant"
}

// It goes by the share alone, and is none for somebody who isn't related by birth.
fn degree_of(share: Fraction) -> Degree? {
  if share.is_zero() { return none }
  if not share.is_below(Fraction.of(1).half()) { return :first }
  if not share.is_below(Fraction.of(1).half().half()) { return :second }
  if not share.is_below(Fraction.of(1).half().half().half()) { return :third }
  :distant
}

// `naming` says what the person is to the proband.
data Row { id: Id, share: Fraction, naming: Naming }

fn rows_of(drawn: Picture, proband: Id) -> List<Row> {
  ids = drawn.chart.family
    .ids_where(person => person.marks.status is not :neither)
    .filter(id => id != proband)
  shares = relatedness.shares_with(drawn.chart, proband, ids)
  namings = comparison.namings(drawn.chart, proband, ids)
  var rows =
    List.filled_by(ids.size, at => Row { id: ids[at], share: shares[at], naming: namings[at] })

  // Both sorts are stable, so the first one breaks the second one's ties.
  rows.sort_by(row => (drawn.chart.places[row.id].generation, drawn.numbers[row.id]))
  rows.sort_with((a, b) => b.share.is_below(a.share))
  rows
}

fn count_affected(family: Family, rows: [Row], degree: Degree) -> Size {
  rows.count(
    row => family.people[row.id].marks.status is :affected and degree_of(row.share) == degree
  )
}

// Returns the history's lines, or none if there's no proband.
pub fn lines(drawn: Picture) -> List<Text>? {
  family = drawn.chart.family
  proband = try family.proband()
  rows = rows_of(drawn, proband)

  var text: List<Text> = [
    "Family history of {family.people[proband].name} ({drawn.reference(proband)})",
  ]
  first_unrelated = rows.find_where(row => row.share.is_zero())
  for at, row in rows {
    if at == first_unrelated { text.push("Not related by birth") }
    text.push(row.text(drawn))
  }

  counts = Degree.all.map(degree => {
    Text(
      "{count_affected(family, rows, degree)} {if degree is :first { degree.label } else { degree.name }}"
    )
  })

  text.push("Affected relatives by birth: {counts.join(", ")}.")
  if rows.filter_map(row => captions.missing_parent_remark(row.naming)).first() is some(remark) {
    text.push(remark)
  }

  text
}

// As in "IV-2 Kofi, affected, 7 y: brother. 1/2, first degree."
fn Row.text(self, drawn: Picture) -> Text {
  person = drawn.chart.family.people[@id]
  var text: Text = "{drawn.reference(@id)} {person.name}, {person.marks.status.name}"
  if labels.age(person.marks) is some(age) {
    text.add(", {age}")
  } else if person.marks.is_deceased {
    text.add(", deceased")
  }

  if captions.names(@naming) is some(names) { text.add(": {names}") }
  if degree_of(@share) is some(degree) { text.add(". {@share.text()}, {degree.label}") }
  "{text}."
}
