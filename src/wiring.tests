import ./moving
import ./samples { chart_of, shuffled, untidy_chart, with_random_marks }
import ./tidy
import ./wire_walk { steps_along }

fn is_at(chart: Chart, wiring: Wiring, point: Point, id: Id) -> Bool {
  depth = if chart.family.people[id].marks.age is none { 1 } else { 2 }
  (point.x - x_of(chart, id)).abs() <= 1
    and 0 <= point.y - wiring.symbol_rows[chart.places[id].generation] <= depth
}

// Returns the people whose union the wire belongs to.
fn parents_behind(chart: Chart, wiring: Wiring, wire: Wire) -> List<Id> {
  match wire.meaning {
    :couple(_) => {
      ends = [wire.points[0], wire.points[wire.points.size - 1]]
      chart.family.ids().filter(id => ends.any(end => is_at(chart, wiring, end, id)))
    }
    :birth(link) => chart.family.people[link.child].birth_parents.sorted()
    :identical_twin(id) => chart.family.people[id].birth_parents.sorted()
    :adoption(link) => match chart.family.people[link.child].adoptive_parents.sorted() {
      [a, b] if chart.family.are_partners(a, b) => [a, b]
      else => [link.parent]
    }
  }
}

fn adopted_child_of(wire: Wire) -> Id? {
  :adoption(link) = wire.meaning else return none
  link.child
}

// Marks make lines start lower and step aside, so the rules are tried with and without them.
fn with_or_without_marks(chart: Chart, seed: u64) -> Chart {
  if each(false, true) { with_random_marks(chart, seed) } else { chart }
}

test "every link has one wire, from the parent to the child" (seed: u64) {
  chart = with_or_without_marks(untidy_chart(seed, 20), seed)
  wiring = wire(chart)
  var links = Set<Link>(), couples = List<List<Id>>()
  for each_wire in wiring.wires {
    match each_wire.meaning {
      :couple(_) => couples.push(parents_behind(chart, wiring, each_wire))
      :identical_twin(id) =>
        expect is_at(chart, wiring, each_wire.points[each_wire.points.size - 1], id)
      :birth(link) | :adoption(link) => {
        expect links.add(link) and chart.family.people[link.child].has_parent(link.parent)
        expect link.is_adoption(chart.family) == (each_wire.meaning is :adoption(_))
        expect is_at(chart, wiring, each_wire.points[0], link.parent)
        expect is_at(chart, wiring, each_wire.points[each_wire.points.size - 1], link.child)
      }
    }
  }

  expect links.size == chart.family.people.sum(person => person.parents().size)
  expect couples.sorted()
    == chart.family.couples.map(couple => [couple.first, couple.second][..].sorted()).sorted()
}

test "lines of different unions share only a partner's stem or a child of both" (seed: u64) {
  chart = with_or_without_marks(untidy_chart(seed, 20), seed)
  wiring = wire(chart)
  var users = Map<(Point, Point), (List<Id>, Id?)>()
  for each_wire in wiring.wires {
    parents = parents_behind(chart, wiring, each_wire)
    child = adopted_child_of(each_wire)
    for step in steps_along(each_wire) {
      (others, other_child) = users.get_or_insert(step, (parents, child))
      expect others == parents
        or (child is not none and child == other_child)
        or (step.0.x == step.1.x
          and parents.size == 2
          and others.size == 2
          and parents.any(id => others.has(id) and (x_of(chart, id) - step.0.x).abs() <= 1))
    }
  }
}

// The lines of descent as a reader sees them, who can't tell one wire from another. Two are joined
// where either turns, and otherwise only cross. The lines between partners are left out.
type Tracks {
  steps: Set<(Point, Point)> = Set(),
  corners: Set<Point> = Set(),
  ends: Map<Point, Id> = Map(),
}

fn tracks_of(wiring: Wiring) -> Tracks {
  var tracks = Tracks {}, between_partners = Set<(Point, Point)>()
  for each_wire in wiring.wires {
    if each_wire.meaning is :couple(_) { between_partners.extend(steps_along(each_wire)) }
    (:birth(link) | :adoption(link)) = each_wire.meaning else continue

    var points = copy each_wire.points
    points.dedup()
    tracks.steps.extend(steps_along(each_wire))
    tracks.ends[points[points.size - 1]] = link.child
    for at in 2..points.size {
      if points[at - 2].x != points[at].x and points[at - 2].y != points[at].y {
        _ = tracks.corners.add(points[at - 1])
      }
    }
  }

  tracks.steps.retain(step => not between_partners.has(step))
  tracks
}

// Returns everybody who's reached from this cell by going down or sideways.
fn Tracks.people_below(self, start: Point) -> Set<Id> {
  var people = Set<Id>()
  var seen = Set<(Point, Bool)>()
  var waiting: List<(Point, Bool)> = [(start, true)]
  while waiting.pop() is some((cell, is_falling)) {
    if not seen.add((cell, is_falling)) { continue }
    if @ends.get(cell) is some(id) { _ = people.add(id) }
    if @corners.has(cell) { waiting.push((cell, not is_falling)) }

    (below, right) = (Point { ..cell, y: cell.y + 1 }, Point { ..cell, x: cell.x + 1 })
    left = Point { ..cell, x: cell.x - 1 }
    if is_falling and @steps.has((cell, below)) { waiting.push((below, true)) }
    if not is_falling and @steps.has((cell, right)) { waiting.push((right, false)) }
    if not is_falling and @steps.has((left, cell)) { waiting.push((left, false)) }
  }

  people
}

test "a parent's line leads to their child, and to nobody else's" (seed: u64, is_tidy: Bool) {
  untidy = with_or_without_marks(untidy_chart(seed, 20), seed)
  chart = if is_tidy { tidy.tidied(untidy) } else { untidy }
  wiring = wire(chart)
  tracks = tracks_of(wiring)
  for each_wire in wiring.wires {
    (:birth(link) | :adoption(link)) = each_wire.meaning else continue
    (top, _) = steps_along(each_wire)
        .first_where(step => tracks.steps.has(step) and step.0.x == step.1.x)
      else panic("a line of descent goes down")
    reached = tracks.people_below(top)
    expect reached.has(link.child)
    expect reached.all(child => chart.family.people[child].has_parent(link.parent))
  }
}

fn expect_forks_lead_to_twins(chart: Chart) {
  wiring = wire(chart)
  tracks = tracks_of(wiring)
  for fork in wiring.forks {
    reached = tracks.people_below(fork.at)
    first = chart.family.people[reached.keys()[0]]
    twins = chart.family.ids_where(other => {
      if fork.are_identical { other.is_identical_to(first) } else { other.is_born_with(first) }
    })

    expect reached == Set.of(twins)
  }
}

test "a fork leads to one set of twins, and to nobody else" (seed: u64) {
  // Random charts seldom have a couple with twins in one generation and children in others.
  spread_out = chart_of(
    "Al + Ada > Bob Bea Cy Dan Ed; Bob ^ Bea; Cy = Dan; Bea ~ Cy; Dan ~ Ed; Ed > Fin; Al + Ada ~ Fin"
  )

  for untidy in [untidy_chart(seed, 20), shuffled(spread_out, seed)] {
    expect_forks_lead_to_twins(untidy)
    expect_forks_lead_to_twins(tidy.tidied(untidy))
  }
}

test "a line to a lower generation misses a fork that hangs from another fork" {
  family = "Al + Ada > Bob Ben Bea; Bob = Ben; Bob ^ Bea; Bea > Cy; Al + Ada ~ Cy"
  start = tidy.tidied(chart_of(family))
  expect_forks_lead_to_twins(moving.shift(start, Set.of([Id(0), 1]), each(-3..=3)))
}

test "no line passes through a name" (seed: u64) {
  chart = untidy_chart(seed, 20)
  wiring = wire(chart)
  for each_wire in wiring.wires {
    for (_, cell) in steps_along(each_wire) {
      for id, place in chart.places {
        expect cell.y != wiring.symbol_rows[place.generation] + 1
          or (cell.x - x_of(chart, id)).abs() > name_reach
      }
    }
  }
}

test "only partners who are related by birth are marked as related" {
  for (statements, are_related) in [
    ("Al > Bob Bea; Bob + Bea", true),
    ("Al > Bob; Al ~ Bea; Bob + Bea", false),
  ] {
    expect wire(chart_of(statements)).wires
      .any(each_wire => each_wire.meaning == :couple(are_related))
  }
}
