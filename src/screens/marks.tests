// Marking people, and how their marks are shown.
import ../app { App }
import ../example
import ../marks { Marks }
import ./scenes { marked_example, marked_partners }
import ./trainee { escape, expect_drawn, right, screen_after, type_at, type_into }

fn marks_by_name(state: App) -> Map<Text, Marks> {
  marked = state.chart().family.people.filter(person => person.marks != Marks {})
  Map.of(marked, person => (Text(person.name), person.marks))
}

test "marks are given in words, reach no twin, and change no place or share" {
  var state = marked_example()
  expect marks_by_name(state).size == 6 and state.chart().places == example.example_chart().places
  for (name, words) in [
    ("Jade", "IV-1 Jade, female, affected, proband. Born to"),
    ("Kofi", "IV-2 Kofi, male, affected, age 7. Born to"),
    ("Finn", "III-2 Finn, male, carrier. Born to"),
    ("Emil", "III-1 Emil, male. Born to"),
    ("Arthur", "I-1 Arthur, male, affected, deceased at age 81. Partner of"),
  ] {
    expect type_at(edit state, name, "").contains(words)
  }

  screen = type_at(edit state, "Jade", " {right}")
  expect screen.contains("9/16 (56.25%)") and screen.contains("6 shared lines by birth.")
}

test "marks are drawn on the screen and in the text export" {
  var state = marked_example()
  expect_drawn(edit state, """
                  ■────┬────○
               Arthur† │  Beryl
               d. 81 y │
                  ┌────┴────┐
         1        │2        │3         4
        ○────┬────□         ○────┬────□
       Hana  │  Colin     Daisy  │   Omar
             │              ┌────┴╌╌╌╌┐
        ┌────△────┐         │         ╎
        │1        │2        │3        ╎4
        □         ▣════╤════◉        [●]
       Emil      Finn  │   Gita      Ivy
                  ┌────┴────┐
                  │1        │2
                  ●         ■
                ↗Jade      Kofi
                           7 y
    """)
}

test "marks combine with brackets, and keep a son's line apart from his father's to a partner" {
  var state = marked_partners()
  expect_drawn(edit state, """
        │1        │2        │3        ╎4
        ■         □════╤════○        [●]
      Emil†      Finn  │   Gita     ↗Ivy†
     d. 100 y          │           d. 100 y
        │└─────────────│──────────────┘
        │         ┌────┴────┐
        │1        │2        │3
        □         ○         □
       Leo       Jade      Kofi
    """)
}

test "affected, carrier and neither replace each other, and deceased and proband switch" {
  expect screen_after("nfcacc").contains("I-1 Ada, female, carrier.")
  expect screen_after("nfccca").contains("I-1 Ada, female, affected.")
  expect screen_after("nfcacdcpcn").contains("I-1 Ada, female, deceased, proband.")
  expect screen_after("nfcy9\rcdcpcdcp").contains("I-1 Ada, female, age 9.")
}

test "the menu of marks says what its keys would do, and stays until one is pressed" {
  expect screen_after("nfcx").contains("Mark Ada:\na affected  c carrier  n neither  d deceased")
  expect screen_after("nfcdcpc").contains("Mark Ada, deceased, proband:")
  expect screen_after("nfcdcpc").contains("d living  p not proband  y age  Esc cancel")
  expect screen_after("nfc{escape}").contains("I-1 Ada, female.")
}

test "each mark is one step of undo, even one that takes the proband from somebody else" {
  var state = marked_example()
  before = copy state.chart()
  _ = type_at(edit state, "Gita", each("ca", "cn", "cd", "cp", "cy3\r"))
  after = copy state.chart()
  expect after != before and after.family.people.count(person => person.marks.is_proband) == 1

  _ = type_into(edit state, "u")
  expect state.chart() == before

  _ = type_into(edit state, "U")
  expect state.chart() == after
}

test "an age is a whole number from 0 to 130, which nothing clears and Esc keeps" {
  var state = marked_example()
  expect type_at(edit state, "Kofi", "cy0\r").contains("Kofi, male, affected, age 0.")
  expect type_at(edit state, "Kofi", "cy130\r").contains("Kofi, male, affected, age 130.")
  for answer in [
    "131", "-1", "4.5", "old", "+7", "-0", " ", "7 y", "1e2", "٧", "18446744073709551623",
  ] {
    screen = type_at(edit state, "Kofi", "cy{answer}\r")
    expect screen.contains("An age is a whole number from 0 to 130.")
    expect screen.contains("Kofi, male, affected, age 130.")
  }

  expect type_at(edit state, "Kofi", "cy{each("", "5")}{escape}").contains("affected, age 130.")
  expect type_at(edit state, "Kofi", "cy\r").contains("Kofi, male, affected.")
}

test "marks stay with their person when somebody is removed, and the proband goes with theirs" {
  var state = marked_example()
  before = marks_by_name(state)
  _ = type_at(edit state, "Emil", "x")
  expect marks_by_name(state) == before
  for at, name in ["Finn", "Gita", "Ivy"] {
    expect type_at(edit state, name, "").contains("III-{at + 1} {name},")
  }

  _ = type_at(edit state, "Jade", "x")
  expect state.chart().family.proband() is none

  _ = type_into(edit state, "u")
  expect marks_by_name(state) == before
}
