// The sentences that go with a chart.
import ./family { Id }
import ./picture { Picture }

// Says who somebody is, as in "II-1 Bob, male. Born to Al and Ada."
pub fn person(drawn: Picture, id: Id) -> Text {
  family = drawn.chart.family
  subject = family.people[id]
  twins = family.born_with(id).filter(other => other != id)
  facts = [
    ("Born to", subject.birth_parents),
    ("Adopted by", subject.adoptive_parents),
    ("Identical twin of", twins.filter(other => subject.is_identical_to(family.people[other]))),
    ("Twin of", twins.filter(other => not subject.is_identical_to(family.people[other]))),
    ("Partner of", family.partners_of(id)),
  ]

  sex = if subject.sex is :unknown { "sex unknown" } else { subject.sex.name }
  var text: Text = "{drawn.reference(id)} {subject.name}, {sex}."
  for (words, ids) in facts {
    if not ids.is_empty() {
      text.add(" {words} {ids.map(other => Text(family.people[other].name)).join(" and ")}.")
    }
  }

  text
}
