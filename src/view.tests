// The parts of the screen that no one feature owns. Each feature has its tests in screens/.
import ./example
import ./screens/scenes { marked_partners }
import ./screens/trainee { app_of, down, left, right, screen_after, type_into, up }
import ./tidy

test "an empty chart says how to begin, and keys that need a person do nothing" {
  expect screen_after("arsx{up}{left}").contains("Press n to place the first person")
}

test "the chart scrolls to keep the cursor in view" {
  var state = app_of(
    "Al > B C D E F G H I J K L M N O P Quentin; Quentin > R; R > S; S > T; T > U; U > Victor"
  )
  expect ui.highlighted_text(type_into(edit state, down + right.repeat(20))).contains("Quentin")
  expect ui.highlighted_text(type_into(edit state, down.repeat(9))).contains("Victor")
}

test "the example is tidy, and only opens on an empty chart" {
  expect tidy.is_tidy(example.example_chart())
  expect screen_after("o").contains("I-1 Arthur") and screen_after("nfo").contains("I-1 Ada")
}

test "the help fits the screen, and a key leaves it without acting" {
  screen = screen_after("o?{down}")
  expect screen.contains("Go from person to person.") and screen.contains("add nothing.")
  expect screen_after("o?x").contains("I-1 Arthur")
}

test "the help explains every mark" {
  screen = screen_after("?")
  expect screen.contains(
    "c        Mark as affected, carrier, deceased or the proband, or give an age."
  )
  expect screen.contains("■ ● ◆ affected   ▣ ◉ ◈ carrier   † deceased")
  expect screen.contains("↗ proband   42 y age   d. 42 y age at death")
}

test "the cursor and the selection show a person's marks too" {
  var state = marked_partners()
  frame = type_into(edit state, " {left.repeat(3)}")
  selected = frame.runs().flat_map(runs => runs.filter(run => run.style == selected_style))
  expect selected.map(run => run.text) == ["[●]", "↗Ivy†", "d. 100 y"]
  expect ["■", "Emil†", "d. 100 y"].all(label => ui.highlighted_text(frame).contains(label))
}
