// Spells out the shortest chain of links between two people, as in "first cousin's partner's
// mother". Each part of such a name is a partner, or a line that goes up and then down as far as
// the chain does.
//
// There may be billions of chains that are equally short. So the name is chosen a part at a time,
// by `terms.precedence`, from all the chains that begin with the parts so far.
import ./descent { Kind, Link }
import ./family { Family, Id }
import ./terms { Shape }

// Says what b is to a. It's none if no chain joins them.
pub fn name(family: Family, a: Id, b: Id) -> Text? {
  neighbors = family.neighbors()
  routes = Routes { family, neighbors, distances: try distances_to(neighbors, b, a) }
  var parts = List<Text>(), openings = Set.of(routes.steps_from(a))
  while not openings.is_empty() {
    rivals = routes.parts_after(openings)
    best = rivals.keys().min_by(part => terms.precedence(part.kind, part.term))
      else panic("every step is on a chain that reaches b")
    parts.push(best.term)
    openings = rivals[best]
  }

  parts.join("'s ")
}

// Counts the links to `end` from `start` and from everybody who's nearer. It's none if there's no
// way there.
fn distances_to(neighbors: [List<Id>], end: Id, start: Id) -> List<Size?>? {
  var distances = List<Size?>.filled(neighbors.size, none), waiting = Deque<(Id, Size)>()
  distances[end] = 0
  waiting.push_back((end, 0))
  while distances[start] is none {
    (id, distance) = try waiting.pop_front()
    for next in neighbors[id] {
      if distances[next] is none {
        distances[next] = distance + 1
        waiting.push_back((next, distance + 1))
      }
    }
  }

  distances
}

// The shortest chains to one person, who's `distances` links from each of the others.
type Routes { family: read Family, neighbors: [List<Id>], distances: List<Size?> }

type Step { from: Id, to: Id }

type Part { kind: Kind, term: Text }

// A line that's been followed as far as `last`. Lines that agree in this go on alike.
type Walk { shape: Shape, last: Step }

fn Routes.steps_from(self, from: Id) -> List<Step> {
  @neighbors[from]
    .filter(to => @distances[to].map(distance => distance + 1) == @distances[from])
    .map(to => Step { from, to })
}

// Returns each part that can begin with one of these steps, and the steps that can follow it.
fn Routes.parts_after(self, openings: Set<Step>) -> Map<Part, Set<Step>> {
  var parts = Map<Part, Set<Step>>(), waiting = List<Walk>(), seen = Set<Walk>()
  for step in openings {
    if (Walk { shape: Shape {}, last: step }).followed_by(@family, step) is some(walk) {
      waiting.push(walk)
    } else {
      parts.get_or_insert(Part { kind: :birth, term: "partner" }, Set())
        .extend(@steps_from(step.to))
    }
  }

  while waiting.pop() is some(walk) {
    if not seen.add(walk) { continue }

    var exits = List<Step>()
    for step in @steps_from(walk.last.to) {
      if walk.followed_by(@family, step) is some(longer) {
        waiting.push(longer)
      } else {
        exits.push(step)
      }
    }

    if not exits.is_empty() or @distances[walk.last.to] == 0 {
      term = walk.shape.term(@family.people[walk.last.to].sex)
      parts.get_or_insert(Part { kind: walk.shape.kind, term }, Set()).extend(exits)
    }
  }

  parts
}

// It's none if the step has to begin a new part, because it leads to a partner or back up.
fn Walk.followed_by(self, family: Family, step: Step) -> Walk? {
  var shape = @shape
  link = if family.people[step.to].has_parent(step.from) {
    if shape.up > 0 and shape.down == 0 {
      shape.fork = terms.fork_between(family, @last.from, step.from, step.to)
    }

    shape.down += 1
    Link { child: step.to, parent: step.from }
  } else if family.people[step.from].has_parent(step.to) and shape.down == 0 {
    shape.up += 1
    Link { child: step.from, parent: step.to }
  } else {
    return none
  }

  if link.is_adoption(family) { shape.kind = :adoption }
  Walk { shape, last: step }
}
