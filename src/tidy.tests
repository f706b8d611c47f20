import ./samples { chart_of, columns_of, random_chart, shuffled }

fn tidy_columns(statements: Str) -> List<Int> { columns_of(tidied(chart_of(statements))) }

test "parents are centered over their children" {
  expect tidy_columns("Al + Ada > Bob") == [0, 2, 1]
  expect tidy_columns("Al + Ada > Bob Bea Cy") == [1, 3, 0, 2, 4]
  expect tidy_columns("Al ~ Bob Bea") == [1, 0, 2]
}

test "partners stand apart to be below their own parents" {
  expect tidy_columns("Al + Ada > Bob; Cy + Cia > Bea; Bob + Bea > Dan") == [0, 2, 1, 4, 6, 5, 3]
}

test "each of a man's two unions is over its own children" {
  expect tidy_columns("Ada + Al > B C D; Al + Bea > E F") == [1, 3, 0, 2, 4, 11, 6, 8]
}

test "tidying keeps everybody's order, and doing it again changes nothing" (seed: u64) {
  before = shuffled(random_chart(seed, 16), seed)
  after = tidied(before)
  expect rows_of(after.places) == rows_of(before.places)
  expect is_tidy(after)
}
