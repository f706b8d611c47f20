// What it means for two people to share a line of descent. Nothing here runs.
part of descent

// A Line in the prover's unlimited lists.
pub spec data SpecLine { first: List<Id>, second: List<Id> }

// Says that the line climbs from a and from b to the same genes, and is of this kind.
pub spec fn is_shared_line(chart: Chart, a: Id, b: Id, kind: Kind, line: SpecLine) -> Bool {
  joins(chart, a, b, line) and (kind is :adoption) == has_adoption_above(chart, line, 0, 0)
}

pub spec fn joins(chart: Chart, a: Id, b: Id, line: SpecLine) -> Bool {
  climbs_from(chart, a, line.first)
    and climbs_from(chart, b, line.second)
    and have_same_genes(chart, top_of(line.first), top_of(line.second))
    and never_crosses(chart, line)
}

pub spec fn climbs_from(chart: Chart, id: Id, side: [Id]) -> Bool {
  side.size > 0 and side[0] == id and is_line_of_ancestors(chart.family.people, side)
}

pub spec fn top_of(side: [Id]) -> Int {
  if side.size > 0 { side[side.size - 1] } else { -1 }
}

// Below the top, nobody is on both sides, and identical twins are only if an adoption is above
// them.
pub spec fn never_crosses(chart: Chart, line: SpecLine) -> Bool {
  every i, x in line.first {
    every j, y in line.second {
      is_top = i == line.first.size - 1 and j == line.second.size - 1
      if have_same_genes(chart, x, y) and not is_top {
        x != y and has_adoption_above(chart, line, i, j)
      }
    }
  }
}

// Looks above position i of the first side, and position j of the second.
pub spec fn has_adoption_above(chart: Chart, line: SpecLine, i: Int, j: Int) -> Bool {
  side_has_adoption(chart, line.first, i) or side_has_adoption(chart, line.second, j)
}

pub spec fn side_has_adoption(chart: Chart, side: [Id], from: Int) -> Bool {
  any at in 1..side.size { at > from and was_adopted_by(chart, side[at - 1], side[at]) }
}

pub spec fn was_adopted_by(chart: Chart, child: Id, parent: Id) -> Bool {
  chart.family.people.get(child) is some(person) and person.adoptive_parents.has(parent)
}

// Says that `found` counts these lines, and has their links and twins and no others.
pub spec fn describes(found: SharedLines, lines: [SpecLine]) -> Bool {
  found.count.value() == lines.size
    and every link: Link { found.links.has(link) == any_passes(lines, link) }
    and every id: Id { found.twins.has(id) == any_ends_at_twin(lines, id) }
}

pub spec fn any_passes(lines: [SpecLine], link: Link) -> Bool {
  opaque
  lines.any(line => side_passes(line.first, link) or side_passes(line.second, link))
}

pub spec fn side_passes(side: [Id], link: Link) -> Bool {
  any at in 1..side.size { side[at - 1] == link.child and side[at] == link.parent }
}

pub spec fn any_ends_at_twin(lines: [SpecLine], id: Id) -> Bool {
  opaque
  lines.any(line => {
    (a, b) = (top_of(line.first), top_of(line.second))
    a != b and (a == id or b == id)
  })
}

// The lines that a and b share. The theorem below says what's in it, however it's worked out.
pub spec fn all_lines(chart: Chart, a: Id, b: Id, kind: Kind) -> [SpecLine] {
  lines_from(chart, kind, Pair { a, b, needs_adoption: kind is :adoption })
}

pub proof fn each_shared_line_is_there_once(
  chart: Chart,
  a: Id,
  b: Id,
  kind: Kind,
  line: SpecLine,
) {
  require a < chart.places.size and b < chart.places.size
  claim all_lines(chart, a, b, kind).count_of(line)
    == if is_shared_line(chart, a, b, kind, line) { 1 } else { 0 }

  pair = Pair { a, b, needs_adoption: kind is :adoption }
  lines_are_there_once(chart, kind, pair, exits(chart, pair).size, line)
  lines_leave_by_an_exit(chart, kind, pair, line)
}

// What the top of a line shares with itself, halved once for each link.
pub spec fn line_share(chart: Chart, line: SpecLine) -> Exact {
  top = defined_share(chart, top_of(line.first), top_of(line.second))
  Exact {
    numerator: top.numerator,
    halvings: top.halvings + line.first.size + line.second.size - 2,
  }
}

pub spec fn total_share(chart: Chart, lines: [SpecLine]) -> Exact {
  last = lines.last() else return whole(0)
  sum_of(total_share(chart, lines[..lines.size - 1]), line_share(chart, last))
}

// The fraction counts each line by birth once, however many there are.
pub proof fn lines_by_birth_add_up_to_the_share(chart: Chart, a: Id, b: Id) {
  require a < chart.places.size and b < chart.places.size

  spec total = total_share(chart, all_lines(chart, a, b, :birth))
  claim is_same_number(total, defined_share(chart, a, b))

  (pair, scale) = (Pair { a, b, needs_adoption: false }, depth(chart, a) + depth(chart, b) + 1)
  lines_add_up(chart, pair, exits(chart, pair).size, scale)
  total_in_units(chart, all_lines(chart, a, b, :birth), scale)
  fraction.any_scale_compares(total, defined_share(chart, a, b), scale)
}
