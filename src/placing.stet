// Makes room for people on a chart, so that nobody overlaps.
import ./chart { Column, Place, min_spacing, place_at }
import ./family { Family, Id, Refusal }
import ./seating
import ./spacing { nearest }

// Finds room for a family that has changed generation, and then for the newcomers. The `movers`
// keep their shape, so newcomers who would push any of them go to the nearest free columns instead.
pub fn place(
  family: Family,
  take places: List<Place>,
  movers: Set<Id>,
  newcomers: [Id],
) -> List<Place> {
  slide_clear(edit places, movers, ignored: Set.of(newcomers))
  seated = seating.seat_newcomers(family, places, newcomers)
  if movers.all(id => seated[id] == places[id]) { return seated }

  for id in newcomers { places[id] = seated[id] }
  slide_clear(edit places, Set.of(newcomers))
  places
}

// Slides a group sideways, keeping its shape, by the fewest columns that leave it on the chart and
// clear of everybody who isn't `ignored`. It goes right on a tie.
fn slide_clear(edit places: List<Place>, group: Set<Id>, ignored: Set<Id> = Set()) {
  var blocked = Set<(Size, Int)>()
  for id, place in places {
    if not group.has(id) and not ignored.has(id) { block(edit blocked, place) }
  }

  var distance = 0
  loop {
    slides = [distance, -distance].filter(
      slide => group.all(id => Column.of(places[id].column + slide) is not none)
    )
    if slides.is_empty() { fail Refusal.off_the_edge }

    clear = slides.first_where(
      slide => not group.any(id => blocked.has((places[id].generation, places[id].column + slide)))
    )
    if clear is some(slide) {
      for id in group {
        places[id] = place_at(places[id].generation, places[id].column + slide)
      }

      return
    }

    distance += 1
  }
}

// Gives each person who overlaps another the nearest free place in their generation. Those in the
// `favored` sets choose first, in that order.
pub fn without_overlaps(wanted: [Place], favored: [Set<Id>]) -> List<Place> {
  ids = List
    .filled_by(wanted.size, id => Id(id))
    .sorted_by(
      id => (favored.find_where(set => set.has(id)) else favored.size, Int(wanted[id].column))
    )
  var places = copy wanted, blocked = Set<(Size, Int)>(), displaced = List<Id>()
  for id in ids {
    if blocked.has((wanted[id].generation, wanted[id].column)) {
      displaced.push(id)
    } else {
      block(edit blocked, wanted[id])
    }
  }

  for id in displaced {
    generation = wanted[id].generation
    places[id] = place_at(
      generation,
      nearest(wanted[id].column, column => not blocked.has((generation, column))),
    )
    block(edit blocked, places[id])
  }

  places
}

fn block(edit blocked: Set<(Size, Int)>, place: Place) {
  for offset in 1 - min_spacing..min_spacing {
    _ = blocked.add((place.generation, place.column + offset))
  }
}
