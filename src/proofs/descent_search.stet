// Why the search, which visits each pair once, counts and lights what `lines_from` lists.
part of descent

spec fn counts(nodes: [Node], position: Size?, lines: [SpecLine]) -> Bool {
  at = position else return lines.is_empty()
  at < nodes.size and nodes[at].count.value() == lines.size and lines.size > 0
}

// The lines from a pair that's been visited are counted, and are already lit.
spec fn remembers_rightly(chart: Chart, search: Search) -> Bool {
  every pair, position in search.visited {
    lines = lines_from(chart, search.kind, pair)
    counts(search.nodes, position, lines)
      and every link: Link {
        if any_passes(lines, link) { search.links.has(link) }
      }
      and every id: Id {
        if any_ends_at_twin(lines, id) { search.twins.has(id) }
      }
  }
}

// Says that the search has lit these lines since `before`, and nothing else.
spec fn has_added(before: Search, after: Search, lines: [SpecLine]) -> Bool {
  after.kind == before.kind
    and every link: Link {
      after.links.has(link) == (before.links.has(link) or any_passes(lines, link))
    }
    and every id: Id {
      after.twins.has(id) == (before.twins.has(id) or any_ends_at_twin(lines, id))
    }
}

proof fn first_line(chart: Chart, kind: Kind, pair: Pair) {
  spec lines = lines_by(chart, kind, pair, 0)
  claim lines.size == if ends_at(chart, pair) { 1 } else { 0 }
  claim every link: Link { not any_passes(lines, link) }
  claim every id: Id {
    any_ends_at_twin(lines, id)
      == (ends_at(chart, pair) and pair.a != pair.b and (id == pair.a or id == pair.b))
  }
}

proof fn no_more_lines(chart: Chart, kind: Kind, pair: Pair, count: Int) {
  require pair.a == pair.b or (kind is :birth and have_same_genes(chart, pair.a, pair.b))
  claim lines_by(chart, kind, pair, count) == lines_by(chart, kind, pair, 0)
}

proof fn lines_by_one_more_exit(chart: Chart, kind: Kind, pair: Pair, at: Int) {
  require 0 <= at < exits(chart, pair).size

  spec parent = exits(chart, pair)[at]
  spec before = lines_by(chart, kind, pair, at)
  spec after = lines_by(chart, kind, pair, at + 1)
  spec above = lines_from(chart, kind, climbed(chart, pair, parent))
  spec climb = Link { child: climber(chart, pair), parent }
  claim if may_climb(chart, kind, pair, parent) {
    after.size == before.size + above.size
      and every link: Link {
        any_passes(after, link)
          == (any_passes(before, link)
            or any_passes(above, link)
            or (link == climb and above.size > 0))
      }
      and every id: Id {
        any_ends_at_twin(after, id) == (any_ends_at_twin(before, id) or any_ends_at_twin(above, id))
      }
  } else {
    after == before
  }

  if may_climb(chart, kind, pair, parent) {
    added = above.map(line => extended(chart, pair, line))
    prove every link: Link {
      any_passes(added, link) == (any_passes(above, link) or (link == climb and above.size > 0))
    } by {
      extended_links(chart, pair, parent, above, link)
    }

    prove every id: Id { any_ends_at_twin(added, id) == any_ends_at_twin(above, id) } by {
      extended_twins(chart, pair, above, id)
    }
  }
}

proof fn extended_twins(chart: Chart, pair: Pair, lines: [SpecLine], id: Id) {
  require every line in lines { line.first.size > 0 and line.second.size > 0 }
  claim any_ends_at_twin(lines.map(line => extended(chart, pair, line)), id)
    == any_ends_at_twin(lines, id)
}

proof fn extended_links(chart: Chart, pair: Pair, parent: Id, lines: [SpecLine], link: Link) {
  require every line in lines { climbing_side(chart, pair, line).first() == parent }

  spec is_climb = link == Link { child: climber(chart, pair), parent }
  spec added = lines.map(line => extended(chart, pair, line))
  claim any_passes(added, link) == (any_passes(lines, link) or (is_climb and lines.size > 0))
}
