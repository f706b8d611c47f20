// Moves people about the chart by hand.
import ./chart { Chart, Column, Place, generations_of, min_spacing, place_at }
import ./family { Family, Id, Refusal }
import ./generations
import ./relatedness { keeps_shares, shares_follow_from_births }
import ./spacing { nearest }

// Returns the person, their descendants, and any partner of those who has no parents on the chart.
pub fn branch_of(family: Family, root: Id) -> Set<Id> {
  var branch = family.descendants_of(root)
  for id in branch.keys() {
    for partner in family.partners_of(id) {
      if family.people[partner].parents().is_empty() { _ = branch.add(partner) }
    }
  }

  branch
}

// Moves a group sideways, keeping its shape, and up or down by `steps` generations. All their
// relatives change generation too, so that only shifts them against people whom they aren't joined
// to. Anybody who's in the way where they end up steps aside.
pub fn shift(original: Chart, group: Set<Id>, columns: Int, steps: Int = 0) -> Chart {
  claim if succeeds { result.family == original.family }
  claim if succeeds { keeps_shares(original, result) } by {
    shares_follow_from_births(original, result)
  }

  relatives = original.family.relatives_of(group.keys())
  var levels = generations_of(original.places)
  for id in relatives { levels[id] += steps }

  var places = List<Place>()
  for id, generation in generations.without_gaps(levels) {
    column = original.places[id].column + if group.has(id) { columns } else { 0 }
    places.push(place_at(generation, column))
  }

  Chart.new(original.family, without_overlaps(places, [group, relatives]))
}

// Slides a group sideways, keeping its shape, by the fewest columns that leave it on the chart and
// clear of everybody who isn't `ignored`. It goes right on a tie.
pub fn slide_clear(edit places: List<Place>, group: Set<Id>, ignored: Set<Id> = Set()) {
  var blocked = Set<(Size, Int)>()
  for id, place in places {
    if not group.has(id) and not ignored.has(id) { block(edit blocked, place) }
  }

  var distance = 0
  loop {
    slides = [distance, -distance].filter(
      slide => group.all(id => Column.of(places[id].column + slide) is not none)
    )
    if slides.is_empty() { fail Refusal.off_the_edge }

    clear = slides.first_where(
      slide => not group.any(id => blocked.has((places[id].generation, places[id].column + slide)))
    )
    if clear is some(slide) {
      for id in group {
        places[id] = place_at(places[id].generation, places[id].column + slide)
      }

      return
    }

    distance += 1
  }
}

// Gives each person who overlaps another the nearest free place in their generation. Those in the
// `favored` sets choose first, in that order.
pub fn without_overlaps(wanted: [Place], favored: [Set<Id>]) -> List<Place> {
  ids = List
    .filled_by(wanted.size, id => Id(id))
    .sorted_by(
      id => (favored.find_where(set => set.has(id)) else favored.size, Int(wanted[id].column))
    )
  var places = copy wanted, blocked = Set<(Size, Int)>(), displaced = List<Id>()
  for id in ids {
    if blocked.has((wanted[id].generation, wanted[id].column)) {
      displaced.push(id)
    } else {
      block(edit blocked, wanted[id])
    }
  }

  for id in displaced {
    generation = wanted[id].generation
    places[id] = place_at(
      generation,
      nearest(wanted[id].column, column => not blocked.has((generation, column))),
    )
    block(edit blocked, places[id])
  }

  places
}

fn block(edit blocked: Set<(Size, Int)>, place: Place) {
  for offset in 1 - min_spacing..min_spacing {
    _ = blocked.add((place.generation, place.column + offset))
  }
}
