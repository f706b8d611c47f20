import ./samples { chart_of, id_of, random_chart, sibling_marriages, untidy_chart }

type Member = Int where 0 <= it < 10

// Returns every way of climbing from this person, including staying put.
fn climbs(family: Family, id: Id) -> List<List<Id>> {
  var found: List<List<Id>> = [[id]]
  for parent in family.people[id].parents() {
    for rest in climbs(family, parent) { found.push([id] + rest) }
  }

  found
}

// Tries every two climbs, and keeps those that end at the same genes and cross nowhere before.
fn lines_by_trying_all(family: Family, a: Id, b: Id) -> List<Line> {
  var lines = List<Line>()
  for first in climbs(family, a) {
    for second in climbs(family, b) {
      line = Line { first, second }
      if are_same_or_identical(family, line.tops().0, line.tops().1) and not crosses(family, line) {
        lines.push(line)
      }
    }
  }

  lines
}

// Identical twins are one person by birth, but they're two people to whoever adopts them or their
// ancestors.
fn crosses(family: Family, line: Line) -> Bool {
  for i, x in line.first {
    for j, y in line.second {
      if (x, y) == line.tops() or not are_same_or_identical(family, x, y) { continue }

      above = Line { first: line.first[i..], second: line.second[j..] }
      if x == y or above.kind(family) is :birth { return true }
    }
  }

  false
}

fn are_same_or_identical(family: Family, a: Id, b: Id) -> Bool {
  a == b or (family.people[a].twin is not none and family.people[a].twin == family.people[b].twin)
}

fn expect_same_lines(chart: Chart, a: Id, b: Id, kind: Kind) {
  expected = lines_by_trying_all(chart.family, a, b).filter(line => line.kind(chart.family) == kind)
  found = shared_lines(chart, a, b, kind)
  expect found.count == Nat.from_u64(u64(expected.size))
  expect found.links == Set.of(expected.flat_map(line => line.links()))
  expect found.twins == Set.of(expected.flat_map(line => line.twins()))
  expect Set.of(expected).has_all(Set.of(found.listing.lines))
  expect Set.of(found.listing.lines).size == min(expected.size, max_listed)
  expect found.listing.lines.map(line => line.length())
    == expected.map(line => line.length()).sorted().first_items(max_listed)
}

test "every line by birth is found, and no other" (seed: u64, a: Member, b: Member) {
  expect_same_lines(random_chart(seed, 10), a, b, :birth)
}

test "every line by adoption is found between any two people, and no other" (seed: u64) {
  chart = random_chart(seed, 10)
  for b in 0..10 {
    for a in 0..b { expect_same_lines(chart, a, b, :adoption) }
  }
}

test "the lines by adoption are found in a family without twins too" (
  seed: u64,
  a: Member,
  b: Member,
) {
  chart = random_chart(seed, 10)
  var family = copy chart.family
  for edit person in family.people { person.twin = none }
  expect_same_lines(Chart.new(family, chart.places), a, b, :adoption)
}

test "the lines are listed rightly in a larger family, where couples adopt too" (seed: u64) {
  chart = untidy_chart(seed, 20)
  for kind in Kind.all { expect_same_lines(chart, 19, 18, kind) }
}

test "when there are too many lines to list, those that are listed are the shortest" {
  chart = chart_of(sibling_marriages(7))
  expect not shared_lines(chart, 14, 15, :birth).listing.covers_every_line
  expect_same_lines(chart, 14, 15, :birth)
}

test "identical twins are related through an adoption of either one" {
  chart = chart_of("Ada = Bea; Cy ~ Ada Bea; Ada ~ Dan")
  expect shared_lines(chart, 0, 1, :adoption).listing.lines
    == [Line { first: [0, 4], second: [1, 4] }]
  expect shared_lines(chart, 5, 1, :adoption).listing.lines
    == [Line { first: [5, 0], second: [1] }, Line { first: [5, 0, 4], second: [1, 4] }]
}

test "a line goes on past identical twins only to reach an adoption" {
  chart = chart_of("Ada = Bea; Ada ~ Dan")
  expect shared_lines(chart, 4, 1, :adoption).listing.lines == [Line { first: [4, 0], second: [1] }]
}

test "the lines by birth add up to the share" (seed: u64, a: Member, b: Member) {
  chart = random_chart(seed, 10)
  var total = Fraction.of(0)
  for line in shared_lines(chart, a, b, :birth).listing.lines {
    total = total.add(line.share(chart))
  }

  expect total.text() == relatedness.share(chart, a, b).text()
}

test "a link above the point where the sides meet isn't lit" {
  chart = chart_of("Al > Bob; Bob > Cy Dan")
  expect shared_lines(chart, 2, 3, :birth).links
    == Set.of([Link { child: 2, parent: 1 }, Link { child: 3, parent: 1 }])
}

test "80 generations of brothers and sisters have too many lines to list, but all are counted" {
  chart = chart_of(sibling_marriages(80))
  found = shared_lines(chart, id_of(chart.family, "M80"), id_of(chart.family, "F80a"), :birth)
  expect found.count == Nat.from_u64(1).shl(81).checked_sub(Nat.from_u64(2))
  expect found.links.size == 4 * 80
    and found.listing.lines.size == max_listed
    and not found.listing.covers_every_line
}
