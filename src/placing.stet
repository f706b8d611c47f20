// Decides where people go when a family's links change. An edit makes a Layout of the chart as it
// was, tells it who has come, gone or been joined, and calls `finish` for the new chart.
//
// A tidy chart stays tidy. On one that was arranged by hand, people move only to make room.
import ./chart { Chart, Column, Place, generations_of, min_spacing, place_at }
import ./family { Family, Id, Refusal, Relation, id_without }
import ./generations
import ./seating
import ./spacing { nearest }
import ./tidy

pub type Layout {
  original: read Chart,
  is_tidy: Bool,
  // The generation that each person starts from. It may be negative, or break a rule.
  levels: List<Int>,
  // Only the columns count, until `finish` has settled the generations.
  places: List<Place>,
  // Those who need a column, in the order that they get one.
  newcomers: List<Id> = [],
  // A family that was placed by hand and has changed generation. It keeps its shape.
  movers: Set<Id> = Set(),
}

pub fn Layout.of(original: Chart) -> Layout {
  Layout {
    original,
    is_tidy: tidy.is_tidy(original),
    levels: generations_of(original.places),
    places: original.places,
  }
}

// Adds a newcomer, who has the next id.
pub fn Layout.add_person(edit self, level: Int) {
  @newcomers.push(@levels.size)
  @levels.push(level)
}

pub fn Layout.add_relative(edit self, relation: Relation, anchor: Id) {
  @add_person(@levels[@measured_from(anchor, relation)] + relation.descent)
}

// Adds the rest of `family`, if there's anybody, as the child's parents. They get their columns
// first, so that a new sibling can go below them.
pub fn Layout.add_invented_parents(edit self, family: Family, child: Id) {
  @newcomers = family.ids()[@levels.size..] + @newcomers
  @levels.grow_to(family.people.size, @levels[child] - 1)
}

pub fn Layout.join(edit self, relative: Id, relation: Relation, anchor: Id) {
  // On a tidy chart it's the two themselves who are aligned, even if that sinks a family. Nobody
  // there has a column of their own choosing to lose.
  if @is_tidy { return @align(relative, anchor, relation.descent) }

  @align(@measured_from(relative, relation), @measured_from(anchor, relation), relation.descent)
}

pub fn Layout.merge(edit self, kept: Id, gone: Id) {
  @align(gone, kept, 0)

  // Nobody needs a new column, since the one who goes leaves theirs.
  if @newcomers.has(kept) { @places[kept] = @places[gone] }
  @newcomers.clear()
  @remove(gone)
}

// Each later person's id goes down by one.
pub fn Layout.remove(edit self, removed: Id) {
  require @newcomers.is_empty()

  _ = @levels.remove(removed)
  _ = @places.remove(removed)
  @movers = Set.of(@movers.filter(id => id != removed).map(id => id_without(id, removed)))
}

// Returns the person whose generation counts for a new link of this kind to `id`. For a sibling,
// that's the highest of `id` and their full siblings. Levelling only moves people down, so a
// sibling who began lower would sink the whole family, onto whoever was placed below it.
fn Layout.measured_from(self, id: Id, relation: Relation) -> Id {
  if relation is not :sibling { return id }

  parents = @original.family.people[id].birth_parents.sorted()
  siblings = @original.family.ids_where(
    other => parents.size == 2 and other.birth_parents.sorted() == parents
  )
  siblings.min_by(sibling => @original.places[sibling].generation) else id
}

// If the two belong to separate families, moves the smaller one up or down until `relative` is
// `descent` generations below `anchor`. Where it goes sideways depends on the chart:
//
//                  On a tidy chart                   On one arranged by hand
//     One person   is given a column as a newcomer   keeps theirs, unless they overlap somebody
//     A family     goes to one side of the others    keeps its columns, or slides clear whole
//
// A family that's already at the right level stays where it is.
fn Layout.align(edit self, relative: Id, anchor: Id, descent: Int) {
  theirs = @original.family.relatives_of([relative])
  if theirs.has(anchor) { return }

  ours = @original.family.relatives_of([anchor])
  steps = @levels[anchor] + descent - @levels[relative]
  (smaller, shift) = if theirs.size <= ours.size { (theirs, steps) } else { (ours, -steps) }
  for id in smaller { @levels[id] += shift }

  if smaller.size == 1 {
    if @is_tidy { @newcomers.extend(smaller.keys()) }
  } else if shift != 0 {
    if @is_tidy { move_to_one_side(edit @places, smaller) } else { @movers = smaller }
  }
}

// Returns the chart of the changed family. It settles the generations, finds room for the movers
// and the newcomers, and has anybody who still overlaps step aside.
pub fn Layout.finish(take self, family: Family) -> Chart {
  claim if succeeds { result.family == family }

  var places = take @places
  places.grow_to(family.people.size, Place { generation: 0, column: 0 })

  // This comes first, since a loop of ancestors matters more than whatever else is wrong.
  for id, generation in generations.level(family, @levels) { places[id].generation = generation }
  family.check()

  seated = with_room_for(family, places, @movers, @newcomers)
  changed = Chart.new(family, without_overlaps(seated, [Set.of(@newcomers)]))
  if @is_tidy { tidy.tidied(changed) } else { changed }
}

// Slides the movers clear, and then seats the newcomers. The movers keep their shape, so newcomers
// who would push any of them go to the nearest free columns instead.
fn with_room_for(
  family: Family,
  take places: List<Place>,
  movers: Set<Id>,
  newcomers: [Id],
) -> List<Place> {
  slide_clear(edit places, movers, ignored: Set.of(newcomers))
  seated = seating.seat_newcomers(family, places, newcomers)
  if movers.all(id => seated[id] == places[id]) { return seated }

  for id in newcomers { places[id] = seated[id] }
  slide_clear(edit places, Set.of(newcomers))
  places
}

// Moves a group to the right of everybody else, unless it's already to one side of them, so that
// tidying doesn't shuffle it in among them when it changes generation.
fn move_to_one_side(edit places: List<Place>, group: Set<Id>) {
  var inside = List<Int>(), outside = List<Int>()
  for id, place in places {
    if group.has(id) { inside.push(place.column) } else { outside.push(place.column) }
  }

  (some(left), some(right)) = (inside.min(), inside.max()) else return
  if outside.all(column => column > right) { return }

  slide_by(edit places, group, max((outside.max() else left) + min_spacing - left, 0))
}

fn slide_by(edit places: List<Place>, group: Set<Id>, columns: Int) {
  for id in group {
    places[id] = place_at(places[id].generation, places[id].column + columns)
  }
}

// Slides a group sideways, keeping its shape, by the fewest columns that leave it on the chart and
// clear of everybody who isn't `ignored`. It goes right on a tie.
fn slide_clear(edit places: List<Place>, group: Set<Id>, ignored: Set<Id> = Set()) {
  var blocked = Set<(Size, Int)>()
  for id, place in places {
    if not group.has(id) and not ignored.has(id) { block(edit blocked, place) }
  }

  var distance = 0
  loop {
    slides = [distance, -distance].filter(
      slide => group.all(id => Column.of(places[id].column + slide) is not none)
    )
    if slides.is_empty() { fail Refusal.off_the_edge }

    clear = slides.first_where(
      slide => not group.any(id => blocked.has((places[id].generation, places[id].column + slide)))
    )
    if clear is some(slide) { return slide_by(edit places, group, slide) }

    distance += 1
  }
}

// Gives each person who overlaps another the nearest free place in their generation. Those in the
// `favored` sets choose first, in that order.
pub fn without_overlaps(wanted: [Place], favored: [Set<Id>]) -> List<Place> {
  ids = List
    .filled_by(wanted.size, id => Id(id))
    .sorted_by(
      id => (favored.find_where(set => set.has(id)) else favored.size, Int(wanted[id].column))
    )
  var places = copy wanted, blocked = Set<(Size, Int)>(), displaced = List<Id>()
  for id in ids {
    if blocked.has((wanted[id].generation, wanted[id].column)) {
      displaced.push(id)
    } else {
      block(edit blocked, wanted[id])
    }
  }

  for id in displaced {
    generation = wanted[id].generation
    places[id] = place_at(
      generation,
      nearest(wanted[id].column, column => not blocked.has((generation, column))),
    )
    block(edit blocked, places[id])
  }

  places
}

fn block(edit blocked: Set<(Size, Int)>, place: Place) {
  for offset in 1 - min_spacing..min_spacing {
    _ = blocked.add((place.generation, place.column + offset))
  }
}
