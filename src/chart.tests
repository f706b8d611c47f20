import ./samples { family_of }

fn chart_at(statements: Str, places: [(Size, Column)]) -> Chart {
  Chart.new(
    family_of(statements),
    places.map(((generation, column)) => Place { generation, column }),
  )
}

test "rows run from left to right" {
  expect rows_of(chart_at("Al + Bea > Cy", [(0, 2), (0, 0), (1, 1)]).places) == [[1, 0], [2]]
}

test "a chart that breaks a rule can't be made" {
  expect chart_at("Al + Bea", [(0, 0)]) fails Refusal.misplaced
  expect chart_at("Al + Bea", [(0, 0), (0, 1)]) fails Refusal.misplaced
  expect chart_at("Al ~ Bea", [(0, 0), (0, 2)]) fails Refusal.misplaced
  expect chart_at("Al > Bea; Bea > Al", [(0, 0), (1, 0)]) fails Refusal.misplaced
  expect chart_at("Al ^ Bea", [(1, 0), (2, 0), (0, 0), (0, 2)]) fails Refusal.twins_not_level
}
