// Why the lines by birth add up to the share that the tabular method gives.
part of descent

spec fn are_whole_at(chart: Chart, lines: [SpecLine], scale: Int) -> Bool {
  every line in lines { line_share(chart, line).halvings <= scale }
}

spec fn units_along(chart: Chart, lines: [SpecLine], scale: Int) -> Int {
  lines.sum(line => in_units(line_share(chart, line), scale))
}

proof fn total_in_units(chart: Chart, lines: [SpecLine], scale: Int) {
  require scale >= 0 and are_whole_at(chart, lines, scale)
  claim total_share(chart, lines).halvings <= scale
  claim in_units(total_share(chart, lines), scale) == units_along(chart, lines, scale)

  if lines.last() is some(last) {
    total_in_units(chart, lines[..lines.size - 1], scale)
    fraction.units_add(total_share(chart, lines[..lines.size - 1]), line_share(chart, last), scale)
  }
}

// One more link halves each line, as does a scale that's one less.
proof fn extending_halves(chart: Chart, pair: Pair, lines: [SpecLine], scale: Int) {
  require every line in lines { line.first.size > 0 and line.second.size > 0 }
  require are_whole_at(chart, lines, scale - 1)

  spec longer = lines.map(line => extended(chart, pair, line))
  claim are_whole_at(chart, longer, scale)
  claim units_along(chart, longer, scale) == units_along(chart, lines, scale - 1)
}

// What the later of the two has with the other through one birth parent.
spec fn units_through(chart: Chart, pair: Pair, side: Int, scale: Int) -> Int {
  other = if is_first_later(chart, pair) { pair.b } else { pair.a }
  relatedness.units(chart, relatedness.parent(chart, climber(chart, pair), side), other, scale - 1)
}

proof fn share_by_parents(chart: Chart, pair: Pair, scale: Int) {
  require relatedness.fits(chart, pair.a, pair.b, scale)
    and not have_same_genes(chart, pair.a, pair.b)
  claim relatedness.units(chart, pair.a, pair.b, scale)
    == units_through(chart, pair, 0, scale) + units_through(chart, pair, 1, scale)
  claim every side in 0..2 {
    if relatedness.parent(chart, climber(chart, pair), side) == -1 {
      units_through(chart, pair, side, scale) == 0
    }
  }

  (child, other) = if is_first_later(chart, pair) { (pair.a, pair.b) } else { (pair.b, pair.a) }
  relatedness.units_of_later(chart, child, other, scale)
  prove every side in 0..2 {
    relatedness.units(chart, relatedness.parent(chart, child, side), other, scale)
      == 2 * units_through(chart, pair, side, scale)
  }
}

proof fn lines_add_up(chart: Chart, pair: Pair, count: Int, scale: Int) {
  require relatedness.fits(chart, pair.a, pair.b, scale) and not pair.needs_adoption
  require 0 <= count <= exits(chart, pair).size

  spec lines = lines_by(chart, :birth, pair, count)
  claim are_whole_at(chart, lines, scale)
  claim if not have_same_genes(chart, pair.a, pair.b) {
    units_along(chart, lines, scale)
      == (if count > 0 { units_through(chart, pair, 0, scale) } else { 0 })
        + (if count > 1 { units_through(chart, pair, 1, scale) } else { 0 })
  }

  claim if count == exits(chart, pair).size {
    units_along(chart, lines, scale) == relatedness.units(chart, pair.a, pair.b, scale)
  }

  decreases (depth(chart, pair.a) + depth(chart, pair.b), count)

  if have_same_genes(chart, pair.a, pair.b) {
    no_more_lines(chart, :birth, pair, count)
  } else {
    share_by_parents(chart, pair, scale)
    if count > 0 {
      lines_add_up(chart, pair, count - 1, scale)
      parent = exits(chart, pair)[count - 1]
      prove may_climb(chart, :birth, pair, parent)
        == (relatedness.parent(chart, climber(chart, pair), count - 1) >= 0)
      if may_climb(chart, :birth, pair, parent) {
        next = climbed(chart, pair, parent)
        lines_add_up(chart, next, exits(chart, next).size, scale - 1)
        relatedness.units_are_mutual(chart, next.a, next.b, scale - 1)
        extending_halves(chart, pair, lines_from(chart, :birth, next), scale)
      }
    }
  }
}
