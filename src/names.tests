import ./family { Family }

test "invented names don't repeat, even when the list runs out" {
  var family = Family {}
  for _ in 0..30 { _ = family.add_person(:female) }
  expect family.people[0].name == "Ada" and family.people[24].name == "Ada 2"
  expect Set.of(family.people.map(person => person.name)).size == 30
}
