// Finds a column for somebody who has just been joined to a family, where the lines will be short
// and no couple is split.
import ./chart { Place, min_spacing, place_at }
import ./family { Family, Id }

// Gives each of the newcomers a column in turn, pushing others to the right to make room. Everybody
// already has the right generation.
pub fn seat_newcomers(family: Family, take places: List<Place>, newcomers: [Id]) -> List<Place> {
  var seating = Seating { family, places, waiting: Set.of(newcomers) }
  for id in newcomers { seating.seat(id) }
  seating.places
}

// The columns of those who are `waiting` mean nothing yet.
type Seating { family: read Family, places: List<Place>, waiting: Set<Id> }

// A position in a row of people, and the column that the newcomer would like.
type Slot { index: Size, column: Int }

fn Seating.seat(edit self, id: Id) {
  generation = @places[id].generation
  row = @family.ids()
    .filter(other => @places[other].generation == generation and not @waiting.has(other))
    .sorted_by(other => @places[other].column)
  slot = @slot_for(id, row)

  var column = slot.column
  if row.get(slot.index) is some(right) {
    column = min(column, @places[right].column - min_spacing)
  }

  if row.get(slot.index - 1) is some(left) {
    column = max(column, @places[left].column + min_spacing)
  }

  @places[id] = place_at(generation, column)
  _ = @waiting.swap_remove(id)

  for other in row[slot.index..] {
    column = max(column + min_spacing, @places[other].column)
    @places[other] = place_at(generation, column)
  }
}

fn Seating.slot_for(self, id: Id, row: [Id]) -> Slot {
  person = @family.people[id]
  twin = row.find_last_where(other => @family.people[other].is_identical_to(person))
    else row.find_last_where(other => @family.people[other].is_born_with(person))
  if twin is some(at) { return @beside(id, row, at) }

  parents = @family.people.map(other => copy other.main_parents())
  if @in_line(id, row, parents) is some(slot) { return slot }
  if row.find_where(other => @family.are_partners(id, other)) is some(at) {
    return @beside(id, row, at)
  }

  if @in_line(id, row, @family.children()) is some(slot) { return slot }

  last = row.last() else return Slot { index: 0, column: 0 }
  Slot { index: row.size, column: @places[last].column + min_spacing }
}

// Chooses the side of `row[at]` where the newcomer parts the weaker bond. By convention, a man goes
// to the left of his partner.
fn Seating.beside(self, id: Id, row: [Id], at: Size) -> Slot {
  anchor = row[at]
  (left, right) = (@bond(anchor, row.get(at - 1)), @bond(anchor, row.get(at + 1)))
  prefers_left = @family.people[id].sex is :male and @family.are_partners(id, anchor)
  if left < right or (left == right and prefers_left) {
    Slot { index: at, column: @places[anchor].column - min_spacing }
  } else {
    Slot { index: at + 1, column: @places[anchor].column + min_spacing }
  }
}

fn Seating.bond(self, id: Id, neighbor: Id?) -> Int {
  other = neighbor else return 0
  (a, b) = (@family.people[id], @family.people[other])
  if @family.are_partners(id, other) { return 3 }
  if a.is_born_with(b) { return 2 }
  if a.shares_a_parent_with(b) { 1 } else { 0 }
}

// Keeps the row in the same order as its people's `kin`, who are either their parents or their
// children, so that those lines don't cross. A newcomer comes after their siblings.
fn Seating.in_line(self, id: Id, row: [Id], kin: [List<Id>]) -> Slot? {
  column = try @center_of(kin[id])
  centers = row.map(other => @center_of(kin[other]))
  if centers.find_last_where(center => center is some(other) and other <= column) is some(at) {
    var index = at + 1
    while @parts_couple(row, index) { index += 1 }

    // Going round a partner would cross the line to their own kin.
    if centers[at] != column or centers[at + 1..index].all(center => center is none) {
      return Slot { index, column }
    }
  }

  var index = centers.find_where(center => center is some(other) and other >= column)
    else row.partition_point(other => @places[other].column < column)
  while @parts_couple(row, index) { index -= 1 }
  Slot { index, column }
}

fn Seating.center_of(self, ids: [Id]) -> Int? {
  columns = ids.filter(id => not @waiting.has(id)).map(id => Int(@places[id].column))
  (try columns.min() + try columns.max()).floor_div(2)
}

fn Seating.parts_couple(self, row: [Id], index: Int) -> Bool {
  0 < index < row.size and @family.are_partners(row[index - 1], row[index])
}
