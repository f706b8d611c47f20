// What the screen shows: the chart, a few lines about it, and the keys.
import extra/term_ui as ui
import extra/tui { Run, Style }
import ./app { App }
import ./captions
import ./keys { Hint, Request }
import ./picture { Highlights }
import ./wiring { Point }

const key_style = Style { color: :green, bold: true }

// Returns what a key has asked for, if anything. This runs several times for each key, so it only
// changes the state inside a handler, or in a way that can be repeated.
pub fn show(edit state: App) -> Request? {
  var request: Request? = none
  if state.mode is not :renaming {
    ui.intercept_keys(event => {
      :key(key, :plain) = event else return false
      request = keys.press(edit state, key)
      true
    })
  }

  if state.is_empty() { welcome() } else { chart_area(edit state) }
  ui.separator()
  details(edit state)
  hint_rows(keys.hints(state))
  request
}

fn welcome() {
  ui.spacer()
  ui.label("Pedigree", style: Style { bold: true }, align: :center)
  ui.label("Press n to place the first person.", align: :center)
  ui.spacer()
}

fn chart_area(edit state: App) {
  ui.with_size((columns, rows) => {
    state.origin = scrolled_origin(state, columns - state.picture.margin(), rows)
    ui.canvas((edit frame) => state.picture.paint(edit frame, state.origin, highlights(state)))
  })
}

// A chart that fits is centered. A larger one scrolls just enough to show what's around the cursor.
fn scrolled_origin(state: App, columns: Int, rows: Int) -> Point {
  (whole, focus) = (state.picture.area(), state.picture.area_of(state.cursor))
  Point {
    x: scrolled(
      state.origin.x,
      columns,
      (whole.left, whole.right),
      (focus.left, focus.right),
      margin: 12,
    ),
    y: scrolled(
      state.origin.y,
      rows,
      (whole.top, whole.bottom),
      (focus.top, focus.bottom),
      margin: 4,
    ),
  }
}

fn scrolled(start: Int, size: Int, whole: (Int, Int), focus: (Int, Int), margin: Int) -> Int {
  spare = size - (whole.1 - whole.0)
  if spare >= 0 { return whole.0 - spare / 2 }

  around = min(margin, (size - (focus.1 - focus.0)) / 2)
  showing_focus = min(max(start, focus.1 + around - size), focus.0 - around)
  showing_focus.clamp(whole.0, whole.1 - size)
}

fn highlights(state: App) -> Highlights {
  var people = Map<Size, Style>()
  people.get_or_insert(state.cursor, Style {}).reverse = true
  Highlights { people }
}

fn details(edit state: App) {
  if state.notice is some(notice) {
    ui.text(notice.text, style: Style { color: if notice.is_warning { :red } else { :green } })
  }

  match state.mode {
    :browsing => if not state.is_empty() { ui.text(captions.person(state.picture, state.cursor)) }
    :adding => ui.text("Add to {state.name_of(state.cursor)}:")
    :choosing_sex(:stranger) => ui.text("The new person is:")
    :choosing_sex(:relative(relation)) =>
      ui.text("{state.name_of(state.cursor)}'s new {relation.label} is:")
    :choosing_sex(:current) => ui.text("{state.name_of(state.cursor)} is:")
    :renaming => name_input(edit state)
  }
}

fn name_input(edit state: App) {
  ui.row(gap: 1, () => {
    ui.label("New name for {state.name_of(state.cursor)}:")
    if ui.text_input("name", edit state.typed_name) { keys.finish_renaming(edit state) }
  })

  if ui.is_pressed(:escape) { state.mode = :browsing }
}

// A hint's own spaces don't break, so the rows wrap only between hints.
fn hint_rows(hints: [Hint]) {
  var runs = List<Run>()
  for (key, action) in hints {
    runs.push(Run { text: key, style: key_style })
    runs.push(Run { text: "\u{a0}{action.replace(" ", "\u{a0}")}  " })
  }

  ui.styled_text(runs)
}
