// A Session runs the view with no terminal.
import extra/tui { Frame }
import ./chart { Chart }
import ./samples { chart_of }
import ./tidy

const up = "\x1b[A"
const down = "\x1b[B"
const right = "\x1b[C"
const left = "\x1b[D"
const escape = "\x1b"

fn type_into(edit state: App, typed: Str, size: (Int, Int) = (80, 24)) -> Frame {
  var session = ui.Session.new(size)
  session.send_keys(typed, uses_alt: false)
  session.render((edit provider) => with ui.View = edit provider { _ = show(edit state) })
}

fn app_of(statements: Str) -> App { App.new(tidy.tidied(chart_of(statements))) }

// Returns the text on the screen after these keys are typed.
fn screen_after(typed: Str, take state: App = App.new(Chart.empty())) -> Text {
  type_into(edit state, typed).text().replace("\u{a0}", " ")
}

test "an empty chart says how to begin, and keys that need a person do nothing" {
  expect screen_after("arsx{up}{left}").contains("Press n to place the first person.")
}

test "a family is built with single keys" {
  screen = screen_after("nfarmacfadm{down}")
  expect screen.contains("□────┬────○") and screen.contains("[□]")
  expect screen.contains("II-2 Ben, male. Adopted by Ada and Abel.")
}

test "Esc leaves a menu, and other keys don't" {
  expect screen_after("nfaz").contains("Add to Ada:")
  expect screen_after("nfac{escape}").contains("I-1 Ada, female.")
}

test "a name can hold the letters of commands" {
  expect screen_after("nfrquax\r").contains("I-1 quax, female.")
  expect screen_after("nfrquax{escape}").contains("I-1 Ada, female.")
  expect screen_after("nfr\r").contains("I-1 Ada, female.")
}

test "a refused change says why, and alters nothing" {
  var state = app_of("Al + Ada > Bob")
  before = copy state.chart()
  expect type_into(edit state, "sf").text().contains("can't be of the same sex")
  expect state.chart() == before
}

test "a removal can be undone and redone" {
  expect screen_after("nfx").contains("Removed Ada.")
  expect screen_after("nfxu").contains("I-1 Ada")
  expect screen_after("nfxuU").contains("Press n")
  expect screen_after("nfunmU").contains("There's nothing to redo.")
}

test "the chart scrolls to keep the cursor in view" {
  var state = app_of(
    "Al > B C D E F G H I J K L M N O P Quentin; Quentin > R; R > S; S > T; T > U; U > Victor"
  )
  expect ui.highlighted_text(type_into(edit state, down + right.repeat(20))).contains("Quentin")
  expect ui.highlighted_text(type_into(edit state, down.repeat(9))).contains("Victor")
}
