import ./samples { family_of, random_chart }

// Lists the names in each generation, with a slash between generations.
fn rows(statements: Str) -> Text {
  family = family_of(statements)
  generations = level(family, List.filled(family.people.size, 0))
  var names = List.filled((generations.max() else 0) + 1, List<Text>())
  for id, person in family.people { names[generations[id]].push(person.name) }
  names.map(row => row.join(" ")).join(" / ")
}

test "somebody who marries in joins their partner's generation, and brings their own family" {
  expect rows("Al > Bob; Bob > Cy; Dan > Eva Fia; Cy + Eva") == "Al / Bob Dan / Cy Eva Fia"
}

test "an uncle stays with his sister when he has a child with his niece" {
  expect rows("Al + Ada > Bob Bea; Bea > Cia; Bob + Cia > Dan") == "Al Ada / Bob Bea / Cia / Dan"
}

test "a child whom a grandparent or a sister adopts is below them" {
  expect rows("Al > Bea; Bea > Cy; Al ~ Cy") == "Al / Bea / Cy"
  expect rows("Al + Ada > Bea Cy; Bea ~ Cy") == "Al Ada / Bea / Cy"
}

test "nobody can be their own ancestor" {
  statements = each("Al > Al", "Al ~ Al", "Al > Bob; Bob > Cy; Cy > Al", "Al > Bob; Bob ~ Al")
  expect rows(statements) fails Refusal.own_ancestor
}

test "a twin can't descend from the other twin" {
  expect rows("Al ^ Bob; Al ~ Bob") fails Refusal.twins_not_level
}

test "wherever people start, levelling them a second time moves nobody" (
  seed: u64,
  start: [u8; 24],
) {
  family = random_chart(seed, 24).family
  settled = level(family, start.map(generation => Int(generation)))
  expect level(family, settled) == settled
}

expect without_gaps([7, -2, 7, Int.max_value()]) == [1, 0, 1, 2]
expect [0, 3, 8, 13, 48, 1993].map(n => numeral(n)).join(" ") == "I IV IX XIV XLIX MCMXCIV"
