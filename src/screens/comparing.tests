// Selecting two people, and the lines that light up between them.
import ../app { App }
import ../chart { Chart }
import ../example
import ./scenes { cousins }
import ./trainee {
  app_of, down, escape, left, lit_text, right, screen_after, type_at, type_into, up,
}

test "selecting two people names the relationship and gives the share" {
  screen = screen_after("{down}{down} {right} {up}", app_of(cousins))
  expect screen.contains("Cia (III-2) is Cy's (III-1) first cousin.")
  expect screen.contains("Expected share of inherited material: 1/8 (12.5%).")
  expect screen.contains("2 shared lines by birth.")
}

test "until a second person is selected, the cursor stands in" {
  expect screen_after(" {down}", app_of(cousins)).contains("Bob (II-1) is Al's (I-1) son.")
  expect screen_after(" {down}{down}", app_of(cousins)).contains("grandson")
  expect screen_after(" {down}{escape}", app_of(cousins)).contains("II-1 Bob, male.")
  expect screen_after(" {right}", app_of("Al; Bob"))
    .contains("Bob (I-2) isn't related to Al (I-1).")
}

test "selecting a third person starts a new pair, and a second press lets somebody go" {
  expect screen_after(" {right} {down} {down}", app_of(cousins))
    .contains("Cia (III-2) is Bea's (II-2) daughter.")
  expect screen_after(" {right}  {down}", app_of(cousins))
    .contains("Bea (II-2) is Al's (I-1) daughter.")
}

test "Tab goes through the lines one at a time, and then lights them all again" {
  var state = app_of(cousins)
  first = type_into(edit state, "{down}{down} {right}\t")
  expect first.text().contains("Line 1 of 2 adds 1/16: Cy ← Bob ← Al → Bea → Cia")
  expect first.text().contains("□━━━━┱────○")
  expect type_into(edit state, "\t").text().contains("□────┲━━━━○")
  expect type_into(edit state, "\t").text().contains("□━━━━┳━━━━○")
}

test "an adoption is lit in its own color, and adds nothing" {
  var state = app_of("Al ~ Bob")
  frame = type_into(edit state, " {down}")
  expect lit_text(frame, :by_adoption) == "╏ ╏" and lit_text(frame, :by_birth) == ""
  expect frame.text().contains("adopted son") and frame.text().contains("material: 0 (0%)")
}

test "a line between identical twins is lit through their fork" {
  var state = app_of("Ada = Bea")
  frame = type_into(edit state, " {right}\t")
  expect lit_text(frame, :by_birth) == "┏━━━━△━━━━┓ ┃┃"
  expect frame.text().contains("Line 1 of 1 adds 1: Ada = Bea")
}

test "Enter selects as Space does, and Tab says that a line by adoption adds nothing" {
  var state = App.new(example.example_chart())
  for name in ["Gita", "Ivy"] { _ = type_at(edit state, name, "\r") }

  screen = type_at(edit state, "Arthur", "\t")
  expect screen.contains("Ivy (III-4) is Gita's (III-3) adoptive sister.")
  expect screen.contains("Line 1 of 2 is by adoption, and adds nothing: Gita ← Omar → Ivy")
}

test "past 200 lines, all are counted, but the names and Tab say that they use the nearest" {
  var state = App.new(Chart.empty())
  generation = "acmacf{down}{left} {right}jr{escape}"
  _ = type_into(edit state, "nmarf{generation.repeat(8)}")

  screen = type_into(edit state, "{left} {right}", (160, 30)).text()
  expect screen.contains(
    ") partner, and also sister, double first cousin, quadruple second cousin, related along further lines."
  )
  expect screen.contains("423/256 (about 165.2344%)")
    and screen.contains("510 shared lines by birth.")
  expect screen_after("\t", state).contains("Line 1 of the nearest 200 adds 111/256")
}
