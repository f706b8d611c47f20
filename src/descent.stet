// The lines of descent that two people share.
//
// A line climbs from each of the two to a common ancestor, and passes through nobody twice. The
// search moves a pair of people up the chart, always the one in the later generation, so the two
// sides can only touch where they meet. Lines that reach the same pair go on alike, which lets it
// count and light them all without visiting each.
part descent_rules, proofs/descent_lines, proofs/descent_search, proofs/descent_sum

import big { Nat }
import ./chart { Chart, is_line_of_ancestors }
import ./family { Family, Id }
import ./fraction { Exact, Fraction, half_of, in_units, is_same_number, sum_of, whole }
import ./relatedness { defined_share, depth, have_same_genes }

// A family with many marriages of cousins can have billions of lines. All are counted and lit, but
// only this many are listed one by one.
pub const max_listed = 200

// A line by birth has only birth links, and a line by adoption has at least one adoption.
pub type Kind = birth | adoption

pub data Link { child: Id, parent: Id }

// Each side begins with one of the two people, and ends at the common ancestor. A line can also end
// at a pair of identical twins, one on each side.
pub data Line { first: List<Id>, second: List<Id> }

// The shortest lines, in order of length, which are all that it takes to name a relationship.
pub data Listing { lines: List<Line>, covers_every_line: Bool }

fn Listing.empty() -> Listing { Listing { lines: [], covers_every_line: true } }

pub data SharedLines {
  count: Nat,
  listing: Listing,
  // Every link of every line, listed or not.
  links: Set<Link>,
  // The identical twins at whom any of them ends.
  twins: Set<Id>,
}

pub fn Line.length(self) -> Int { @first.size + @second.size - 2 }

pub fn Line.tops(self) -> (Id, Id) { (@first[@first.size - 1], @second[@second.size - 1]) }

// The identical twins at whom the line ends, if it does.
pub fn Line.twins(self) -> List<Id> {
  (a, b) = @tops()
  if a == b { [] } else { [a, b] }
}

pub fn Line.links(self) -> List<Link> { links_along(@first) + links_along(@second) }

fn links_along(side: [Id]) -> List<Link> {
  List.filled_by(side.size - 1, at => Link { child: side[at], parent: side[at + 1] })
}

pub fn Line.kind(self, family: Family) -> Kind {
  if @links().any(link => link.is_adoption(family)) { :adoption } else { :birth }
}

pub fn Link.is_adoption(self, family: Family) -> Bool {
  family.people[@child].adoptive_parents.has(@parent)
}

// What a line by birth adds to the share: a half for each link, and more if the ancestor's own
// parents are related.
pub fn Line.share(self, chart: Chart) -> Fraction {
  claim result.exact() == line_share(chart, SpecLine { first: @first, second: @second })

  (a, b) = @tops()
  var share = relatedness.share(chart, a, b)
  for _ in 0..@length() { share = share.half() }
  share
}

pub fn shared_lines(chart: Chart, a: Id, b: Id, kind: Kind) -> SharedLines {
  claim describes(result, all_lines(chart, a, b, kind))

  var search = Search { kind }
  start = search.visit(chart, Pair { a, b, needs_adoption: kind is :adoption })
    else return SharedLines {
      count: Nat.zero(),
      listing: Listing.empty(),
      links: Set(),
      twins: Set(),
    }

  SharedLines {
    count: search.nodes[start].count,
    listing: search.listing(start),
    links: search.links,
    twins: search.twins,
  }
}

// Lists the lines of many pairs on one chart. Their searches soon reach the same ancestors, so each
// carries on with what the earlier ones found.
pub type Lister { chart: read Chart, search: Search }
  claim remembers_rightly(@chart, @search)

pub fn Lister.new(chart: Chart, kind: Kind) -> Lister { Lister { chart, search: Search { kind } } }

pub fn Lister.list(edit self, a: Id, b: Id) -> Listing {
  start = @search.visit(@chart, Pair { a, b, needs_adoption: @search.kind is :adoption })
    else return Listing.empty()

  @search.listing(start)
}

// How far the two sides have climbed.
type Pair { a: Id, b: Id, needs_adoption: Bool }

// A pair from which `count` lines can be finished, the shortest with `distance` more links.
type Node { pair: Pair, count: Nat, distance: Size, next: List<Size> }

type Search {
  kind: Kind,
  nodes: List<Node> = [],
  visited: Map<Pair, Size?> = Map(),
  links: Set<Link> = Set(),
  twins: Set<Id> = Set(),
}

// Returns the pair's position in `nodes`, or none if no line can be finished from it.
fn Search.visit(edit self, chart: Chart, pair: Pair) -> Size? {
  proved require remembers_rightly(chart, self)
  claim remembers_rightly(chart, self) and has_added(old self, self, lines_from(chart, @kind, pair))
  claim counts(@nodes, result, lines_from(chart, @kind, pair))

  if @visited.get(pair) is some(found) { return found }

  var position: Size? = none
  if @explore(chart, pair) is some(node) {
    position = @nodes.size
    @nodes.push(node)
  }

  @visited[pair] = position
  position
}

fn Search.explore(edit self, chart: Chart, pair: Pair) -> Node? {
  proved require remembers_rightly(chart, self)
  claim remembers_rightly(chart, self) and has_added(old self, self, lines_from(chart, @kind, pair))
  claim (result is none) == lines_from(chart, @kind, pair).is_empty()
  claim if result is some(node) { node.count.value() == lines_from(chart, @kind, pair).size }

  people = chart.family.people
  have_met = pair.a == pair.b or people[pair.a].is_identical_to(people[pair.b])
  ends_line = have_met and not pair.needs_adoption
  var next = List<Size>(), count = Nat.from_u64(if ends_line { 1 } else { 0 })
  if ends_line and pair.a != pair.b { @twins.extend([pair.a, pair.b]) }
  proof first_line(chart, @kind, pair)
  if pair.a == pair.b or (have_met and @kind is :birth) {
    proof no_more_lines(chart, @kind, pair, exits(chart, pair).size)
    return if ends_line { Node { pair, count, distance: 0, next } } else { none }
  }

  // Identical twins are one person by birth, so a line only goes on past them to reach an adoption.
  needs_adoption = pair.needs_adoption or have_met
  (child, _) = chart.later_first(pair.a, pair.b)
  for at, parent in people[child].parents() {
    invariant remembers_rightly(chart, self)
    invariant has_added(old self, self, lines_by(chart, @kind, pair, at))
    invariant count.value() == lines_by(chart, @kind, pair, at).size
    invariant (ends_line or not next.is_empty()) == (count.value() > 0)

    proof lines_by_one_more_exit(chart, @kind, pair, at)
    link = Link { child, parent }
    is_adoption = link.is_adoption(chart.family)
    if is_adoption and @kind is :birth { continue }

    position = @visit(chart, Pair {
      a: if child == pair.a { parent } else { pair.a },
      b: if child == pair.b { parent } else { pair.b },
      needs_adoption: needs_adoption and not is_adoption,
    }) else continue

    _ = @links.add(link)
    next.push(position)
    count = count.add(@nodes[position].count)
  }

  if ends_line { return Node { pair, count, distance: 0, next } }

  distance = try next.map(position => @nodes[position].distance).min()
  Node { pair, count, distance: distance + 1, next }
}

// A line that's been followed as far as `node`, by `length` links. `previous` is the same line one
// link earlier.
type Trail { node: Size, length: Size, previous: Size? }

fn Search.listing(self, start: Size) -> Listing {
  var lines = List<Line>(), trails: List<Trail> = [Trail { node: start, length: 0, previous: none }]

  // It's ordered by the length of the finished line, and then by how little is left of it, so that
  // one line is finished before its rivals are begun.
  var queue = Heap<(Size, Size, Size)>()
  queue.push((0, 0, 0), (a, b) => a < b)
  while lines.size < max_listed and queue.pop((a, b) => a < b) is some((_, _, at)) {
    trail = trails[at]
    if @nodes[trail.node].distance == 0 { lines.push(@line_of(trails, at)) }
    for node in @nodes[trail.node].next {
      distance = @nodes[node].distance
      queue.push((trail.length + 1 + distance, distance, trails.size), (a, b) => a < b)
      trails.push(Trail { node, length: trail.length + 1, previous: at })
    }
  }

  Listing { covers_every_line: @nodes[start].count == Nat.from_u64(u64(lines.size)), lines }
}

fn Search.line_of(self, trails: [Trail], end: Size) -> Line {
  var first = List<Id>(), second = List<Id>(), next: Size? = end
  while next is some(at) {
    pair = @nodes[trails[at].node].pair
    first.push(pair.a)
    second.push(pair.b)
    next = trails[at].previous
  }

  // Only one side moves at each step.
  first.dedup()
  second.dedup()
  Line { first: first.reversed(), second: second.reversed() }
}
