// Moves people about the chart by hand.
import ./channels { nearest }
import ./chart { Chart, Place, min_spacing, place_at }
import ./family { Family, Id }
import ./generations
import ./relatedness { keeps_shares, shares_follow_from_births }

// Returns the person, their descendants, and any partner of those who has no parents on the chart.
pub fn branch_of(family: Family, root: Id) -> Set<Id> {
  var branch = reached_from(root, family.children())
  for id in branch.keys() {
    for partner in family.partners_of(id) {
      if family.people[partner].parents().is_empty() { _ = branch.add(partner) }
    }
  }

  branch
}

// Returns everybody whom any chain of links joins to this person.
pub fn relatives_of(family: Family, id: Id) -> Set<Id> { reached_from(id, family.neighbors()) }

fn reached_from(start: Id, next: [List<Id>]) -> Set<Id> {
  var reached = Set<Id>(), waiting: List<Id> = [start]
  while waiting.pop() is some(id) {
    if reached.add(id) { waiting.extend(next[id]) }
  }

  reached
}

// Moves a group sideways, keeping its shape. Anybody who's in the way steps aside.
pub fn slide(original: Chart, group: Set<Id>, columns: Int) -> Chart {
  claim if succeeds { result.family == original.family }
  claim if succeeds { keeps_shares(original, result) } by {
    shares_follow_from_births(original, result)
  }

  var places = copy original.places
  for id in group {
    places[id] = place_at(places[id].generation, places[id].column + columns)
  }

  Chart.new(original.family, without_overlaps(places, group))
}

// Moves a person up or down by whole generations. All their relatives go too, so it only shifts
// them against people whom they aren't joined to.
pub fn lift(original: Chart, id: Id, steps: Int) -> Chart {
  claim if succeeds { result.family == original.family }
  claim if succeeds { keeps_shares(original, result) } by {
    shares_follow_from_births(original, result)
  }

  group = relatives_of(original.family, id)
  var levels = original.places.map(place => Int(place.generation))
  for member in group { levels[member] += steps }

  var places = copy original.places
  for member, generation in generations.without_gaps(levels) {
    places[member].generation = generation
  }

  Chart.new(original.family, without_overlaps(places, group))
}

// Gives each person who overlaps another the nearest free place in their generation. Those in
// `favored` choose first.
pub fn without_overlaps(wanted: [Place], favored: Set<Id>) -> List<Place> {
  ids = List
    .filled_by(wanted.size, id => Id(id))
    .sorted_by(id => (not favored.has(id), Int(wanted[id].column)))
  var places = copy wanted, blocked = Set<(Size, Int)>(), displaced = List<Id>()
  for id in ids {
    if blocked.has((wanted[id].generation, wanted[id].column)) {
      displaced.push(id)
    } else {
      block(edit blocked, wanted[id])
    }
  }

  for id in displaced {
    generation = wanted[id].generation
    places[id] = place_at(
      generation,
      nearest(wanted[id].column, column => not blocked.has((generation, column))),
    )
    block(edit blocked, places[id])
  }

  places
}

fn block(edit blocked: Set<(Size, Int)>, place: Place) {
  for offset in 1 - min_spacing..min_spacing {
    _ = blocked.add((place.generation, place.column + offset))
  }
}
