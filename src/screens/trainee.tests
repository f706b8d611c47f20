// Works the interface as a trainee does, for the tests in this folder and in view.tests. It types
// keys into a Session, which runs the view with no terminal, and reads the screen back.
import extra/term_ui as ui
import extra/tui { Frame }
import ../app { App }
import ../chart { Chart }
import ../export
import ../generations
import ../picture { glow_style }
import ../samples { chart_of, id_of }
import ../strokes { Direction, Glow }
import ../tidy
import ../view

pub const up = "\x1b[A"
pub const down = "\x1b[B"
pub const right = "\x1b[C"
pub const left = "\x1b[D"
pub const escape = "\x1b"
pub const delete = "\x1b[3~"

pub table arrow(way: Direction) -> Str {
  :up    => up
  :down  => down
  :right => right
  :left  => left
}

// Opens a tidy chart of this family, in the notation of `samples.family_of`.
pub fn app_of(statements: Str) -> App { App.new(tidy.tidied(chart_of(statements))) }

// Types these keys wherever the cursor is, and returns the screen with its styles.
pub fn type_into(edit state: App, typed: Str, size: (Int, Int) = (80, 24)) -> Frame {
  var session = ui.Session.new(size)
  session.send_keys(typed, uses_alt: false)
  session.render((edit provider) => with ui.View = edit provider { _ = view.show(edit state) })
}

// Returns the text on the screen after these keys are typed. The caller's state doesn't change.
pub fn screen_after(typed: Str, take state: App = App.new(Chart.empty())) -> Text {
  plain_text(type_into(edit state, typed))
}

// Takes the cursor to this person by the arrow keys, on a chart of any size, and types these keys
// there. Returns the text on the screen.
pub fn type_at(edit state: App, name: Str, typed: Str) -> Text {
  id = id_of(state.chart().family, name)
  to_top = up.repeat(state.chart().places[state.cursor].generation)
  _ = type_into(edit state, to_top + down.repeat(state.chart().places[id].generation))

  to_left = left.repeat(state.picture.numbers[state.cursor])
  _ = type_into(edit state, to_left + right.repeat(state.picture.numbers[id] - 1))
  expect state.cursor == id

  plain_text(type_into(edit state, typed, (80, 30)))
}

// Selects the first person, goes to the second, and types these keys there.
pub fn type_at_pair(edit state: App, first: Str, second: Str, typed: Str = "") -> Text {
  _ = type_at(edit state, first, "{escape} ")
  type_at(edit state, second, typed)
}

// Types keys that add somebody, and gives the first of those who were added this name.
pub fn add_named(edit state: App, anchor: Str, typed: Str, name: Str) {
  id = state.chart().places.size
  _ = type_at(edit state, anchor, "{escape}{typed}")
  _ = type_at(edit state, copy state.name_of(id), "r{name}\r")
}

// Starts a chart with one man, and then calls `add_named` for each step.
pub fn entered(first: Str, steps: [(Str, Str, Str)]) -> App {
  var state = App.new(Chart.empty())
  _ = type_into(edit state, "nmr{first}\r")
  for (anchor, typed, name) in steps { add_named(edit state, anchor, typed, name) }
  state
}

pub fn generation_of(state: App, name: Str) -> Text {
  generations.numeral(state.chart().places[id_of(state.chart().family, name)].generation)
}

// The hints have spaces that don't break, which become ordinary ones here.
fn plain_text(frame: Frame) -> Text { frame.text().replace("\u{a0}", " ") }

// Returns just the characters of the lit lines that have this color, in the top 18 rows. The count
// of lines below the chart has that color too.
pub fn lit_text(frame: Frame, glow: Glow) -> Text {
  rows = frame.runs().first_items(18).map(runs => {
    runs.filter(run => run.style == glow_style(glow)).map(run => run.text).join("")
  })

  rows.filter(row => not row.is_empty()).join(" ")
}

// The words on the screen above the rule, as one line and without the scroll bar.
pub fn page_words(frame: Frame) -> Text {
  frame.text().cut_text("──").0.replace("┃", "").replace("│", "").words().list().join(" ")
}

// Expects these rows of the chart, both on the screen and in the text export. They're compared
// without the generation numbers, and wherever the chart is centered.
pub fn expect_drawn(edit state: App, rows: Str) {
  margin = state.picture.margin()
  wanted = rows.lines().map(row => Text(row.trim())).join("\n")
  for drawing in [type_into(edit state, "", (80, 32)).text(), export.render(state.picture).text] {
    shown = drawing.lines().map(row => Text(row.trim_prefix(row.first_bytes(margin)).trim()))
    expect shown.join("\n").contains(wanted)
  }
}

// Compares the two, and expects the screen to give just this name for what the second is to the
// first, and this share. The remark on a missing parent follows the share once, or isn't there.
// `lines` is the count of lines by birth, if that matters.
pub fn expect_comparison(
  edit state: App,
  first: Str,
  second: Str,
  name: Str,
  share: Str,
  has_remark: Bool = false,
  lines: Size? = none,
) {
  remark = "A parent who isn't on the chart counts as a stranger, so they may share more."
  screen = type_at_pair(edit state, first, second)
  expect screen.contains(") {name}.\nExpected share of inherited material: {share} (")
  expect screen.contains("%).\n{remark}\n") == has_remark
  expect screen.count(remark) == if has_remark { 1 } else { 0 }
  if lines is some(count) { expect screen.contains("\n{count} shared lines by birth.") }
}
