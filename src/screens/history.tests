// The page of the proband's family history.
import ../app { App }
import ../chart { Chart }
import ../history
import ./scenes { marked_example, marked_partners }
import ./trainee { down, escape, page_words, right, screen_after, type_at, type_into, up }

test "f shows the history, whose long rows wrap, until Esc" {
  var state = marked_example()
  frame = type_into(edit state, "f")
  expect page_words(frame) == (history.lines(state.picture) else []).join(" ")
  expect frame.text().starts_with("""
    Family history of Jade (IV-1)
    III-2 Finn, carrier: father, and also first cousin once removed. 9/16, first
    degree.
    """)

  before = copy state.chart()
  expect type_into(edit state, "xucp\r").text() == frame.text() and state.chart() == before
  expect type_into(edit state, escape).text().contains("↗Jade")
}

test "the history scrolls, so that a small screen can show all of it" {
  var state = marked_example()
  expect not page_words(type_into(edit state, "f", (20, 5))).contains("Affected")
  expect page_words(type_into(edit state, down.repeat(40), (20, 5))).ends_with("0 distant.")

  // Finn's row is taller than this screen.
  expect page_words(type_into(edit state, down.repeat(4), (20, 5))).contains("removed. 9/16,")
}

test "the history follows each change, and says how to choose a proband if there's none" {
  expect screen_after(each("f", "of")).contains("To choose one, press Esc, go to that person")

  var state = marked_example()
  expect type_at(edit state, "Gita", "cpf").starts_with("Family history of Gita (III-3)")
  expect type_into(edit state, "{escape}uf").text().starts_with("Family history of Jade (IV-1)")

  _ = type_into(edit state, escape)
  expect type_at(edit state, "Jade", "xf").starts_with("There's no proband yet.")
  expect type_into(edit state, "{escape}uf").text().starts_with("Family history of Jade (IV-1)")
}

test "a partner who's related by adoption alone isn't counted" {
  var state = marked_partners()
  expect page_words(type_into(edit state, "f"))
    == "Family history of Ivy (III-4) Not related by birth III-1 Emil, affected, d. 100 y: partner, and also first cousin by adoption. Affected relatives by birth: 0 first degree, 0 second, 0 third, 0 distant."
}

test "the README's keys give the history that it shows" {
  var state = App.new(Chart.empty())
  frame =
    type_into(edit state, "ocacdcy81\r{down.repeat(3)}cp{right}cacy7\r{up}{right}caf", (100, 24))
  expect frame.text().starts_with("""
    Family history of Jade (IV-1)
    IV-2 Kofi, affected, 7 y: brother, and also double second cousin. 9/16, first degree.
    I-1 Arthur, affected, d. 81 y: great-grandfather (twice over). 1/4, second degree.
    Not related by birth
    III-4 Ivy, affected: aunt by adoption, and also first cousin once removed by adoption.
    Affected relatives by birth: 1 first degree, 1 second, 0 third, 0 distant.
    """)
}
