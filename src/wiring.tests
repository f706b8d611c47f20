import ./samples { chart_of, untidy_chart }

// Returns each step of the wire from one cell to the next, with the upper or left cell first.
fn steps_of(wire: Wire) -> List<(Point, Point)> {
  var steps = List<(Point, Point)>()
  for at in 1..wire.points.size {
    (a, b) = (wire.points[at - 1], wire.points[at])
    expect a.x == b.x or a.y == b.y
    for x in min(a.x, b.x)..max(a.x, b.x) {
      steps.push((Point { x, y: a.y }, Point { x: x + 1, y: a.y }))
    }

    for y in min(a.y, b.y)..max(a.y, b.y) {
      steps.push((Point { x: a.x, y }, Point { x: a.x, y: y + 1 }))
    }
  }

  steps
}

fn is_at(chart: Chart, wiring: Wiring, point: Point, id: Id) -> Bool {
  (point.x - x_of(chart, id)).abs() <= 1
    and 0 <= point.y - wiring.symbol_rows[chart.places[id].generation] <= 1
}

// Returns the people whose union the wire belongs to.
fn parents_behind(chart: Chart, wiring: Wiring, wire: Wire) -> List<Id> {
  match wire.meaning {
    :couple(_) => {
      ends = [wire.points[0], wire.points[wire.points.size - 1]]
      chart.family.ids_where(_ => true).filter(id => ends.any(end => is_at(chart, wiring, end, id)))
    }
    :birth(link) => chart.family.people[link.child].birth_parents.sorted()
    :identical_twin(id) => chart.family.people[id].birth_parents.sorted()
    // In a random chart, two people only adopt a child as a couple.
    :adoption(link) => chart.family.people[link.child].adoptive_parents.sorted()
  }
}

test "every link has one wire, from the parent to the child" (seed: u64) {
  chart = untidy_chart(seed, 20)
  wiring = wire(chart)
  var links = Set<Link>(), couples = List<List<Id>>()
  for each_wire in wiring.wires {
    match each_wire.meaning {
      :couple(_) => couples.push(parents_behind(chart, wiring, each_wire))
      :identical_twin(id) =>
        expect is_at(chart, wiring, each_wire.points[each_wire.points.size - 1], id)
      :birth(link) | :adoption(link) => {
        expect links.add(link) and chart.family.people[link.child].has_parent(link.parent)
        expect link.is_adoption(chart.family) == (each_wire.meaning is :adoption(_))
        expect is_at(chart, wiring, each_wire.points[0], link.parent)
        expect is_at(chart, wiring, each_wire.points[each_wire.points.size - 1], link.child)
      }
    }
  }

  expect links.size == chart.family.people.sum(person => person.parents().size)
  expect couples.sorted()
    == chart.family.couples.map(couple => [couple.first, couple.second][..].sorted()).sorted()
}

test "lines of different unions share only the stem below a parent of both" (seed: u64) {
  chart = untidy_chart(seed, 20)
  wiring = wire(chart)
  var users = Map<(Point, Point), List<Id>>()
  for each_wire in wiring.wires {
    parents = parents_behind(chart, wiring, each_wire)
    for step in steps_of(each_wire) {
      others = users.get_or_insert(step, parents)
      expect others == parents
        or (step.0.x == step.1.x
          and parents.any(id => others.has(id) and x_of(chart, id) == step.0.x))
    }
  }
}

test "no line passes through a name" (seed: u64) {
  chart = untidy_chart(seed, 20)
  wiring = wire(chart)
  for each_wire in wiring.wires {
    for (_, cell) in steps_of(each_wire) {
      for id, place in chart.places {
        expect cell.y != wiring.symbol_rows[place.generation] + 1
          or (cell.x - x_of(chart, id)).abs() > name_reach
      }
    }
  }
}

test "only partners who are related by birth are marked as related" {
  for (statements, are_related) in [
    ("Al > Bob Bea; Bob + Bea", true),
    ("Al > Bob; Al ~ Bea; Bob + Bea", false),
  ] {
    expect wire(chart_of(statements)).wires
      .any(each_wire => each_wire.meaning == :couple(are_related))
  }
}
