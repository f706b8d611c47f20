import ./chart { rows_of }
import ./family { Refusal }
import ./samples { chart_of, id_of, random_chart, shuffled }

type Member = Int where 0 <= it < 14

test "a branch has descendants and those who married in, but not another family's child" {
  family =
    samples.family_of("Al > Bob Bea; Bob + Cia > Dan; Bob ~ Ed; Fin > Gia; Dan + Gia; Ed + Hia")
  names = branch_of(family, id_of(family, "Bob")).map(id => family.people[id].name).sorted()
  expect names.join(" ") == "Bob Cia Dan Ed Hia"
}

test "sliding past a sister swaps the two" {
  before = chart_of("Al > Bob Bea Cy")
  expect rows_of(shift(before, Set.of([Id(1)]), 2).places)[1] == [2, 1, 3]
}

test "a branch keeps its shape, and nobody changes generation" (
  seed: u64,
  root: Member,
  columns: i8,
) {
  before = shuffled(random_chart(seed, 14), seed)
  branch = branch_of(before.family, root)
  after = shift(before, branch, columns)
  for id, place in before.places {
    expect after.places[id].generation == place.generation
    if branch.has(id) { expect after.places[id].column == place.column + columns }
  }
}

test "nobody slides off the edge" {
  expect shift(chart_of("Al"), Set.of([Id(0)]), 100_001) fails Refusal.off_the_edge
}

test "a whole family moves up or down beside a stranger" {
  before = chart_of("Al > Bob; Cy")
  expect rows_of(shift(before, Set.of([Id(2)]), 0, steps: 1).places) == [[0], [1, 2]]
  expect rows_of(shift(before, Set.of([Id(1)]), 0, steps: 5).places) == [[2], [0], [1]]
}
