import ./samples { placed_at }

test "rows run from left to right" {
  expect rows_of(placed_at("Al + Bea > Cy", [2, 0, 1]).places) == [[1, 0], [2]]
}

test "a chart that breaks a rule can't be made" {
  expect placed_at("Al + Bea", [0], levels: [0]) fails Refusal.misplaced
  expect placed_at("Al + Bea", [0, 1], levels: [0, 0]) fails Refusal.misplaced
  expect placed_at("Al ~ Bea", [0, 2], levels: [0, 0]) fails Refusal.misplaced
  expect placed_at("Al > Bea; Bea > Al", [0, 0], levels: [0, 1]) fails Refusal.misplaced
  expect placed_at("Al ^ Bea", [0, 0, 0, 2], levels: [1, 2, 0, 0]) fails Refusal.twins_not_level
}
