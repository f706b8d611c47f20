// Where people go when they are moved by hand, and when two families come together.
import ../app { App }
import ../chart { Place }
import ../example
import ../samples { chart_of, columns_of, shuffled }
import ../strokes { Direction }
import ../tidy
import ./trainee {
  add_named, app_of, arrow, down, entered, escape, generation_of, left, right, screen_after,
  type_at, type_at_pair, type_into, up,
}

// The example, with Abel and Ada moved this many columns to the left by hand.
fn example_with_couple(columns: Size, has_daughter: Bool = false) -> App {
  var state = App.new(example.example_chart())
  _ = type_at(edit state, "Jade", if has_daughter { "nmarfacf" } else { "nmarf" })
  _ = type_at(edit state, "Ada", "m{left.repeat(columns)}\r")
  state
}

test "a branch moves as one, and its lines follow" {
  var state = app_of("Al + Ada > Bob Bea; Bob > Cy")
  before = copy state.chart()
  screen = type_into(edit state, "{down}m{left.repeat(3)}").text()
  expect screen.contains("Moving 2 people.") and screen.contains("┌───────────────────┴────┐")

  _ = type_into(edit state, "\r")
  expect columns_of(state.chart()) == [0, 2, -3, 2, -3]

  _ = type_into(edit state, each("u", "t"))
  expect state.chart() == before
}

test "somebody who steps aside for a move comes back, and Esc cancels it" {
  var state = app_of("Al > Bob Bea Cy")
  before = copy state.chart()
  _ = type_into(edit state, "{down}{left}M{right.repeat(7)}")
  expect columns_of(state.chart()) == [2, 7, 2, 4]

  _ = type_into(edit state, escape)
  expect state.chart() == before
}

test "somebody who steps aside for a move from another generation comes back too" {
  var state = app_of("Al > Bob Bea; Cy")
  expect columns_of(state.chart()) == [1, 0, 2, 3]

  _ = type_into(edit state, "{right}m{down}{right.repeat(5)}\r")
  expect columns_of(state.chart()) == [1, 0, 2, 8]
}

test "after any move, somebody else has left their column only if it's taken" (
  seed: u64,
  takes_branch: Bool,
  walk: [Direction; 3],
  path: [Direction; 8],
) {
  before = shuffled(chart_of("Al + Ada > Bob Bea; Bea > Cy; Dan > Eva Fin; Gus; Hia + Ian"), seed)
  var state = App.new(before)
  _ = type_into(
    edit state,
    walk.map(way => arrow(way)).join("") + if takes_branch { "m" } else { "M" },
  )
  :moving(move) = copy state.mode else panic("m begins a move")
  _ = type_into(edit state, path.map(way => arrow(way)).join("") + "\r")

  places = state.chart().places
  for id, was in before.places {
    if move.group.has(id) or places[id].column == was.column { continue }
    expect places.any(other => {
      other != places[id]
        and other.generation == places[id].generation
        and (other.column - was.column).abs() < 2
    })
  }
}

test "only somebody who isn't linked to the rest can change generation" {
  expect screen_after("{right}m{down}\r", app_of("Al > Bob; Cy")).contains("II-2 Cy")
  expect screen_after("{down}m{up}", app_of("Al > Bob"))
    .contains("Generations follow from the links")
}

test "a couple who are made Hana's parents keep their columns, or slide just clear of Arthur" {
  (moved_by, slide) = each((8, 0), (7, -1), (9, 0))
  var state = example_with_couple(moved_by)
  before = columns_of(state.chart())
  _ = type_at_pair(edit state, "Hana", "Abel", "jp")
  expect columns_of(state.chart()) == before[..12] + before[12..].map(column => column + slide)
  expect state.picture.reference(12) == "I-1" and state.picture.reference(13) == "I-2"
  if moved_by < 9 {
    expect columns_of(state.chart())[13] == columns_of(state.chart())[2]
  }
}

test "a couple whose daughter is merged into Hana go where a join would put them" {
  var joined = example_with_couple(8), merged = example_with_couple(8, has_daughter: true)
  before = columns_of(merged.chart())
  _ = type_at_pair(edit joined, "Hana", "Abel", "jp")
  _ = type_at_pair(edit merged, "Hana", "Bea", "jm")
  expect columns_of(merged.chart()) == before[..14]
    and merged.chart().places == joined.chart().places
}

test "Enter, Space, m and M each put somebody down, and t puts them back" {
  var state = App.new(example.example_chart())
  before = copy state.chart()
  _ = type_at(edit state, "Kofi", "M{right.repeat(3)}{each("\r", " ", "m", "M")}")
  expect state.mode is :browsing
  expect state.chart().places == before.places[..11] + [Place { generation: 3, column: 4 + 3 }]

  expect type_into(edit state, "t")
    .text()
    .contains("The chart is tidy, and will stay so until you move somebody.")
  expect state.chart() == before
}

test "a new sibling of somebody whom their sister adopted ends up level with the sister" {
  var state =
    entered("Abel", [("Abel", "arf", "Ada"), ("Abel", "acf", "Bea"), ("Abel", "acm", "Ben")])
  _ = type_at_pair(edit state, "Bea", "Ben", "jd")
  add_named(edit state, "Abel", "nm", "Carl")
  add_named(edit state, "Carl", "arf", "Cora")

  is_by_hand = each(false, true)
  if is_by_hand { _ = type_at(edit state, "Carl", "m{right.repeat(4)}\r") }

  before = columns_of(state.chart())
  _ = type_at_pair(edit state, "Ben", "Carl", "js")
  expect ["Bea", "Carl", "Cora", "Ben"].map(name => generation_of(state, name))
    == ["II", "II", "II", "III"]
  expect if is_by_hand { columns_of(state.chart()) == before } else { tidy.is_tidy(state.chart()) }
}
