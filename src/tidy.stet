// Arranges a chart: partners side by side, siblings close together, and parents centered over their
// children. Nobody changes order within a generation, so nobody's number changes.
import ./chart { Chart, Place, min_spacing, place_at, rows_of }
import ./family { Couple, Family, Id }
import ./relatedness { keeps_shares, shares_follow_from_births }
import ./spacing { Spacing }

// How often to start again with the couples' widths from the last try. Each try makes room for one
// more generation of in-laws.
const tries = 3

pub fn tidied(original: Chart) -> Chart {
  claim if succeeds { result.family == original.family }
  claim if succeeds { keeps_shares(original, result) } by {
    shares_follow_from_births(original, result)
  }

  rows = rows_of(original.places)
  var widths = Map<Couple, Int>(), columns = arrange(original, rows, widths)
  for _ in 1..tries {
    needed = needed_widths(original.family, rows, columns)
    if needed == widths { break }

    widths = needed
    columns = arrange(original, rows, widths)
  }

  var places = List<Place>()
  for id, place in original.places { places.push(place_at(place.generation, columns[id])) }
  Chart.new(original.family, places)
}

pub fn is_tidy(original: Chart) -> Bool {
  (tidied(original) catch _ { return false }).places == original.places
}

// Two partners who both have parents on the chart may have to stand apart, each below their own.
fn joins_two_families(family: Family, a: Id, b: Id) -> Bool {
  not family.people[a].parents().is_empty() and not family.people[b].parents().is_empty()
}

// Returns the couples who stand next to each other in this row, with the left partner first.
fn adjacent_partners(family: Family, row: [Id]) -> List<(Id, Id)> {
  var pairs = List<(Id, Id)>()
  for at in 1..row.size {
    if family.are_partners(row[at - 1], row[at]) { pairs.push((row[at - 1], row[at])) }
  }

  pairs
}

// The widths are even, so that a child can be centered.
fn needed_widths(family: Family, rows: [List<Id>], columns: [Int]) -> Map<Couple, Int> {
  var widths = Map<Couple, Int>()
  for (left, right) in rows.flat_map(row => adjacent_partners(family, row)) {
    width = columns[right] - columns[left]
    if width > min_spacing { widths[Couple.of(left, right)] = width.round_up(2) }
  }

  widths
}

// Works from the last generation up, so that each branch has its shape before its parents are
// centered over it.
fn arrange(original: Chart, rows: [List<Id>], widths: Map<Couple, Int>) -> List<Int> {
  family = original.family
  var spacing = Spacing.new(List.filled(family.people.size, 0))
  for row in rows {
    for at in 1..row.size {
      _ = spacing.keep_after(row[at - 1], row[at], width_of(widths, row[at - 1], row[at]))
    }
  }

  // Somebody who has several partners may need longer lines to reach over each one's children.
  pairs = rows.flat_map(row => adjacent_partners(family, row))
  for (left, right) in pairs {
    has_other_partners = family.partners_of(left).size + family.partners_of(right).size > 2
    if not has_other_partners and not joins_two_families(family, left, right) {
      pull_together(edit spacing, left, right)
    }
  }

  for row in reverse rows {
    for parents, children in sibships(original, row) {
      for at in 1..children.size { pull_together(edit spacing, children[at - 1], children[at]) }

      first = children[0]
      span = spacing.positions[children[children.size - 1]] - spacing.positions[first]
      [left, right] = parents else {
        _ = spacing.keep_at(first, parents[0], span / 2)
        continue
      }

      are_adjacent = pairs.has((left, right))
      width = if are_adjacent {
        width_of(widths, left, right)
      } else {
        spacing.positions[right] - spacing.positions[left]
      }

      is_centered = spacing.keep_at(first, left, (span - width).floor_div(2))
      if are_adjacent and not joins_two_families(family, left, right) {
        offset = spacing.positions[left] - spacing.positions[first]
        _ = spacing.keep_at(
          left,
          right,
          if is_centered { width } else { max(span - 2 * offset, width) },
        )
      }
    }
  }

  for (left, right) in pairs { pull_together(edit spacing, left, right) }

  leftmost = spacing.positions.min() else 0
  spacing.positions.map(position => position - leftmost)
}

fn width_of(widths: Map<Couple, Int>, a: Id, b: Id) -> Int {
  widths.get(Couple.of(a, b)) else min_spacing
}

// Brings them as near as the earlier rules allow, and fixes the distance between them.
fn pull_together(edit spacing: Spacing, left: Id, right: Id) {
  _ = spacing.keep_at(left, right, min_spacing)
}

// Groups a generation by its parents, with each list from left to right. Parents in different
// generations go by that, since tidying may swap their columns, and mustn't then give a new answer.
fn sibships(original: Chart, row: [Id]) -> Map<List<Id>, List<Id>> {
  var groups = Map<List<Id>, List<Id>>()
  for id in row {
    parents = original.family.people[id].main_parents().sorted_by(parent => {
      (original.places[parent].generation, original.places[parent].column)
    })

    if not parents.is_empty() { groups.get_or_insert(parents, []).push(id) }
  }

  groups
}
