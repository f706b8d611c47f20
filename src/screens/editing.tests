// Adding, joining, renaming and removing people by the keys, and undoing that.
import ../app { App }
import ../example
import ./scenes { cousins }
import ./trainee {
  app_of, delete, down, escape, left, right, screen_after, type_at, type_at_pair, type_into, up,
}

test "a family is built with single keys" {
  screen = screen_after("nfarmacfadm{down}")
  expect screen.contains("□────┬────○") and screen.contains("[□]")
  expect screen.contains("II-2 Ben, male. Adopted by Ada and Abel.")
}

test "Esc leaves a menu, and other keys don't" {
  expect screen_after("nfaz").contains("Add to Ada:")
  expect screen_after("nfac{escape}").contains("I-1 Ada, female.")
}

test "a name can hold the letters of commands" {
  expect screen_after("nfrquax\r").contains("I-1 quax, female.")
  expect screen_after("nfrquax{escape}").contains("I-1 Ada, female.")
  expect screen_after("nfr\r").contains("I-1 Ada, female.")
}

test "a refused change says why, and alters nothing" {
  var state = app_of("Al + Ada > Bob")
  before = copy state.chart()
  expect type_into(edit state, "sf").text().contains("can't be of the same sex")
  expect state.chart() == before
}

test "a removal can be undone and redone" {
  expect screen_after("nfx").contains("Removed Ada.")
  expect screen_after("nfxu").contains("I-1 Ada")
  expect screen_after("nfxuU").contains("Press n")
  expect screen_after("nfunmU").contains("There's nothing to redo.")
}

test "a removal leaves the cursor on a child, or on a parent if there is no child or partner" {
  var state = App.new(example.example_chart())
  screen = type_at(edit state, "Daisy", delete)
  expect screen.contains("Removed Daisy. Press u to undo.")
  expect screen.contains("III-3 Gita, female. Born to Omar. Partner of Finn.")

  _ = type_into(edit state, "u")
  expect state.name_of(state.cursor) == "Daisy"

  _ = type_at(edit state, "Kofi", delete)
  expect state.name_of(state.cursor) == "Finn"
}

test "with several partners, the selected one is a new child's other parent" {
  state = app_of("Ada + Al; Al + Bea")
  expect screen_after("{right}acf", state).contains("There's more than one partner.")
  expect screen_after("{right}{right} {left}acf{escape}{down}", state)
    .contains("Born to Al and Bea.")
}

test "two people are joined, and unlinked again" {
  expect screen_after("nfnm {left}j").contains("Make Ada Abel's:")
  expect screen_after("nfnm {left}jd").contains("Ada (II-1) is Abel's (I-1) adopted daughter.")
  expect screen_after("nfnm {left}jdjx").contains("isn't related")
  expect screen_after("nfj").contains("To join two people")
}

test "the menu for two people stays open until Esc, which leaves them compared" {
  var state = App.new(example.example_chart())
  expect type_at_pair(edit state, "Hana", "Omar", "jz").contains("Make Omar Hana's:")
  expect type_into(edit state, escape)
    .text()
    .contains("Omar (II-4) is Hana's (II-1) son's partner's father.")
  expect screen_after("jx", state).contains("No link joins those two directly.")
}

test "cousins who marry get a double line, and their children share more" {
  var state = app_of(cousins)
  expect type_into(edit state, "{down}{down} {right}jr{escape}").text().contains("□═════════○")

  screen = screen_after("acfacm{down} {left}", state)
  expect screen.contains("9/16 (56.25%)")
  expect screen.contains("sister, and also double second cousin.")
}

test "a grandfather can't be made his grandson's child" {
  screen = screen_after("{down}{down} {up}{up}j{each("c", "d")}", app_of(cousins))
  expect screen.contains("Nobody can be their own ancestor.") and screen.contains("grandfather")
}

const gestures = [
  up,
  down,
  left,
  right,
  " ",
  "\t",
  escape,
  "\r",
  "nf",
  "nu",
  "ap",
  "arm",
  "acf",
  "asu",
  "atm",
  "ai",
  "adf",
  "aom",
  "jp",
  "jr",
  "jc",
  "js",
  "jt",
  "ji",
  "jd",
  "jo",
  "jx",
  "jm",
  "m",
  "M",
  "t",
  "x",
  "u",
  "U",
  "sm",
  "r界\r",
  "ca",
  "cc",
  "cd",
  "cp",
  "cy100\r",
  "f",
  "?",
  "o",
]

test "no keys break the screen, and undo leads back to the start" (
  choices: List<u8>,
  columns: u8,
  rows: u8,
) {
  var state = App.new(example.example_chart())
  size = (Int(columns % 100), Int(rows % 30))
  for choice in choices.first_items(40) {
    _ = type_into(edit state, gestures[choice % gestures.size], size)
    expect state.is_empty() or state.cursor < state.chart().places.size
    expect state.comparison.map(found => (found.first, found.second)) == state.pair()
  }

  _ = type_into(edit state, escape + "u".repeat(min(choices.size, 40)))
  expect state.chart() == example.example_chart()
}
