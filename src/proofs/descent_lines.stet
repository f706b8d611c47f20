// Lists the lines that can be finished from a pair, in the search's order but with no memory, and
// shows that it has each of them once.
part of descent

spec fn is_first_later(chart: Chart, pair: Pair) -> Bool {
  depth(chart, pair.a) >= depth(chart, pair.b)
}

spec fn climber(chart: Chart, pair: Pair) -> Id {
  if is_first_later(chart, pair) { pair.a } else { pair.b }
}

// The parents to whom the later of the two can climb.
spec fn exits(chart: Chart, pair: Pair) -> [Id] {
  claim every id in result {
    id < chart.places.size and depth(chart, id) < depth(chart, climber(chart, pair))
  }

  claim result.all_distinct(id => id)

  person = chart.family.people.get(climber(chart, pair)) else return []
  person.birth_parents + person.adoptive_parents
}

spec fn may_climb(chart: Chart, kind: Kind, pair: Pair, parent: Id) -> Bool {
  pair.a != pair.b
    and (kind is :adoption
      or not (have_same_genes(chart, pair.a, pair.b)
        or was_adopted_by(chart, climber(chart, pair), parent)))
}

spec fn climbed(chart: Chart, pair: Pair, parent: Id) -> Pair {
  needs_adoption = (pair.needs_adoption or have_same_genes(chart, pair.a, pair.b))
    and not was_adopted_by(chart, climber(chart, pair), parent)
  if is_first_later(chart, pair) {
    Pair { a: parent, b: pair.b, needs_adoption }
  } else {
    Pair { a: pair.a, b: parent, needs_adoption }
  }
}

spec fn ends_at(chart: Chart, pair: Pair) -> Bool {
  have_same_genes(chart, pair.a, pair.b) and not pair.needs_adoption
}

// Puts the later of the two in front of their side of the line.
spec fn extended(chart: Chart, pair: Pair, line: SpecLine) -> SpecLine {
  if is_first_later(chart, pair) {
    SpecLine { first: [pair.a] + line.first, second: line.second }
  } else {
    SpecLine { first: line.first, second: [pair.b] + line.second }
  }
}

spec fn lines_from(chart: Chart, kind: Kind, pair: Pair) -> [SpecLine] {
  lines_by(chart, kind, pair, exits(chart, pair).size)
}

// The line that ends at the pair, if one does, and those that leave by its first `count` exits.
spec fn lines_by(chart: Chart, kind: Kind, pair: Pair, count: Int) -> [SpecLine] {
  decreases (depth(chart, pair.a) + depth(chart, pair.b), count)
  claim every line in result {
    line.first.first() == pair.a and line.second.first() == pair.b
  }

  if not 0 < count <= exits(chart, pair).size {
    return if ends_at(chart, pair) { [SpecLine { first: [pair.a], second: [pair.b] }] } else { [] }
  }

  earlier = lines_by(chart, kind, pair, count - 1)
  parent = exits(chart, pair)[count - 1]
  if not may_climb(chart, kind, pair, parent) { return earlier }

  next = climbed(chart, pair, parent)
  earlier
    + lines_by(chart, kind, next, exits(chart, next).size).map(line => extended(chart, pair, line))
}

// Like `is_shared_line`, for the part of a line that's above a pair.
spec fn finishes(chart: Chart, kind: Kind, pair: Pair, line: SpecLine) -> Bool {
  opaque
  joins(chart, pair.a, pair.b, line)
    and if has_adoption_above(chart, line, 0, 0) {
      kind is :adoption
    } else {
      not pair.needs_adoption
    }
}

spec fn climbing_side(chart: Chart, pair: Pair, line: SpecLine) -> [Id] {
  if is_first_later(chart, pair) { line.first } else { line.second }
}

// Says that the line ends at once, or leaves by one of the first `count` exits.
spec fn leaves_by(chart: Chart, pair: Pair, count: Int, line: SpecLine) -> Bool {
  side = climbing_side(chart, pair, line)
  side.size < 2 or any at, parent in exits(chart, pair) { at < count and parent == side[1] }
}

proof fn lines_leave_by_an_exit(chart: Chart, kind: Kind, pair: Pair, line: SpecLine) {
  claim if finishes(chart, kind, pair, line) {
    leaves_by(chart, pair, exits(chart, pair).size, line)
  }
}

proof fn sides_rise(chart: Chart, id: Id, side: [Id]) {
  require climbs_from(chart, id, side)
  claim every at in 1..side.size { depth(chart, side[at]) < depth(chart, id) }
}

proof fn same_genes_are_never_above(chart: Chart, low: Id, id: Id, side: [Id]) {
  require climbs_from(chart, id, side) and depth(chart, low) >= depth(chart, id)
  claim every at in 1..side.size {
    not have_same_genes(chart, low, side[at]) and not have_same_genes(chart, side[at], low)
  }

  sides_rise(chart, id, side)
}

// If the later of the two doesn't climb, nor does the other.
proof fn lines_that_end_at_once(chart: Chart, kind: Kind, pair: Pair, line: SpecLine) {
  require climbing_side(chart, pair, line).size < 2
  claim finishes(chart, kind, pair, line)
    == (ends_at(chart, pair) and line == SpecLine { first: [pair.a], second: [pair.b] })

  if finishes(chart, kind, pair, line) {
    if is_first_later(chart, pair) {
      same_genes_are_never_above(chart, pair.a, pair.b, line.second)
    } else {
      same_genes_are_never_above(chart, pair.b, pair.a, line.first)
    }
  }
}

proof fn side_with_child(chart: Chart, child: Id, side: [Id]) {
  require side.size > 0
  claim climbs_from(chart, child, [child] + side)
    == (climbs_from(chart, side[0], side)
      and chart.family.people.get(child) is some(person)
      and (person.birth_parents.has(side[0]) or person.adoptive_parents.has(side[0])))
  claim side_has_adoption(chart, [child] + side, 0)
    == (was_adopted_by(chart, child, side[0]) or side_has_adoption(chart, side, 0))
  claim every i in 0..side.size {
    side_has_adoption(chart, [child] + side, i + 1) == side_has_adoption(chart, side, i)
  }
}

spec fn swapped(line: SpecLine) -> SpecLine { SpecLine { first: line.second, second: line.first } }

proof fn sides_can_swap(chart: Chart, line: SpecLine) {
  claim never_crosses(chart, swapped(line)) == never_crosses(chart, line)
}

// The later of the two can only cross the other side at its foot.
proof fn crossing_with_child(chart: Chart, child: Id, other: Id, rest: SpecLine) {
  require rest.first.size > 0 and climbs_from(chart, other, rest.second)
  require depth(chart, child) >= depth(chart, other)

  spec line = SpecLine { first: [child] + rest.first, second: rest.second }
  claim never_crosses(chart, line)
    == (never_crosses(chart, rest)
      and if have_same_genes(chart, child, other) {
        child != other and has_adoption_above(chart, line, 0, 0)
      })

  same_genes_are_never_above(chart, child, other, rest.second)
}

proof fn lines_that_climb(chart: Chart, kind: Kind, pair: Pair, parent: Id, rest: SpecLine) {
  require exits(chart, pair).has(parent)
  require climbing_side(chart, pair, rest).first() == parent
  claim finishes(chart, kind, pair, extended(chart, pair, rest))
    == (may_climb(chart, kind, pair, parent)
      and finishes(chart, kind, climbed(chart, pair, parent), rest))

  side_with_child(chart, climber(chart, pair), climbing_side(chart, pair, rest))
  if is_first_later(chart, pair) {
    if climbs_from(chart, pair.b, rest.second) { crossing_with_child(chart, pair.a, pair.b, rest) }
  } else if climbs_from(chart, pair.a, rest.first) {
    crossing_with_child(chart, pair.b, pair.a, swapped(rest))
    sides_can_swap(chart, extended(chart, pair, rest))
  }
}

// Takes the first person off the climbing side.
spec fn shortened(chart: Chart, pair: Pair, line: SpecLine) -> SpecLine {
  if climbing_side(chart, pair, line).size == 0 { return line }
  if is_first_later(chart, pair) {
    SpecLine { first: line.first[1..], second: line.second }
  } else {
    SpecLine { first: line.first, second: line.second[1..] }
  }
}

proof fn extending_keeps_counts(chart: Chart, pair: Pair, lines: [SpecLine], line: SpecLine) {
  claim lines.map(rest => extended(chart, pair, rest)).count_of(line)
    == if climbing_side(chart, pair, line).first() == climber(chart, pair) {
      lines.count_of(shortened(chart, pair, line))
    } else {
      0
    }
}

proof fn lines_are_there_once(chart: Chart, kind: Kind, pair: Pair, count: Int, line: SpecLine) {
  require 0 <= count <= exits(chart, pair).size
  claim lines_by(chart, kind, pair, count).count_of(line)
    == if finishes(chart, kind, pair, line) and leaves_by(chart, pair, count, line) { 1 } else { 0 }
  decreases (depth(chart, pair.a) + depth(chart, pair.b), count)

  side = climbing_side(chart, pair, line)
  if count == 0 {
    if side.size < 2 { lines_that_end_at_once(chart, kind, pair, line) }
  } else {
    parent = exits(chart, pair)[count - 1]
    (next, rest) = (climbed(chart, pair, parent), shortened(chart, pair, line))
    lines_are_there_once(chart, kind, pair, count - 1, line)
    lines_are_there_once(chart, kind, next, exits(chart, next).size, rest)
    lines_leave_by_an_exit(chart, kind, next, rest)
    extending_keeps_counts(chart, pair, lines_from(chart, kind, next), line)
    if side.size >= 2 and side[0] == climber(chart, pair) and side[1] == parent {
      prove extended(chart, pair, rest) == line
      lines_that_climb(chart, kind, pair, parent, rest)
    }
  }
}
