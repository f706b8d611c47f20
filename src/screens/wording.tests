// What the screen says of two people: the names of their relationship, their share and the remarks.
import ../app { App }
import ../chart { Chart }
import ../samples { id_of }
import ./scenes { cousins }
import ./trainee {
  add_named, app_of, down, entered, escape, expect_comparison, left, page_words, right,
  screen_after, type_at, type_at_pair, type_into,
}

test "a share above 100% is explained" {
  state = app_of("{cousins}; Cy + Cia > Dia Eva; Dia = Eva")
  expect screen_after("{down.repeat(3)} {right}", state).contains("17/16 (106.25%). It passes 100%")
}

test "a half that rests on a missing parent is explained, until the two are joined as siblings" {
  var state = App.new(Chart.empty())
  _ = type_into(edit state, "nfacfacm{down}{left}acf{right}acm")
  expect_comparison(edit state, "Bea", "Abel", "half-brother", "1/4", has_remark: true)
  expect_comparison(edit state, "Cora", "Ben", "half first cousin", "1/16", has_remark: true)
  expect_comparison(edit state, "Ada", "Cora", "granddaughter", "1/4")

  _ = type_at(edit state, "Bea", "{escape}ap")
  expect state.chart().family.people.map(person => person.birth_parents.size) == [0, 2, 1, 1, 1, 0]
  expect_comparison(edit state, "Bea", "Abel", "half-brother", "1/4", has_remark: true)
  expect_comparison(edit state, "Cora", "Ben", "half first cousin", "1/16", has_remark: true)

  _ = type_into(edit state, "u")
  _ = type_at_pair(edit state, "Bea", "Abel", "js")
  expect_comparison(edit state, "Bea", "Abel", "brother", "1/2")
  expect_comparison(edit state, "Cora", "Ben", "first cousin", "1/8")
}

test "half siblings whose parents are all on the chart get no remark" {
  var state = App.new(Chart.empty())
  _ = type_into(edit state, "o{down}arf{right} {left}acf")
  expect_comparison(edit state, "Emil", "Bea", "half-sister", "1/4")
}

test "a relative through two couples has one name, by a join or whichever entry stays in a merge" {
  var state = entered("Abel", [
    ("Abel", "acm", "Ben"),
    ("Abel", "acf", "Ada"),
    ("Ada", "arm", "Carl"),
    ("Carl", "ap", "Dev"),
    ("Carl", "asf", "Cora"),
  ])

  (first, second, typed) = each(("Cora", "Ben", "jr"), ("Ben", "Emil", "jm"), ("Emil", "Ben", "jm"))
  if typed == "jm" { add_named(edit state, "Cora", "arm", "Emil") }
  _ = type_at_pair(edit state, first, second, typed)
  expect_comparison(edit state, "Abel", "Dev", "daughter's partner's father", "0")

  _ = type_at(edit state, "Dev", "{escape}ca")
  _ = type_at(edit state, "Abel", "cp")
  expect page_words(type_into(edit state, "f"))
    .contains("Dev, affected: daughter's partner's father.")
}

test "two names that are equally near have one order, whichever parent the child was added to" {
  var state =
    entered("Fred", [("Fred", "arf", "Hope"), ("Fred", "asm", "Gus"), ("Hope", "asf", "Ines")])

  family = copy state.chart().family
  mother = family.people[family.people[id_of(family, "Ines")].birth_parents[1]]
  expect mother.sex is :female
  _ = type_at_pair(edit state, "Ines", mother.name, "jx")
  _ = type_at_pair(edit state, "Gus", "Ines", "jr")
  add_named(edit state, each("Fred", "Hope"), "acm", "Xan")
  add_named(edit state, "Gus", "acf", "Yara")
  expect_comparison(
    edit state,
    "Xan",
    "Yara",
    "first cousin, and also half first cousin",
    "3/16",
    has_remark: true,
    lines: 3,
  )
}

test "a name that goes through a couple says whether a twin is identical" {
  (typed, twin) = each(("ai", "identical twin brother"), ("atm", "twin brother"))
  var state = entered("Tom", [("Tom", typed, "Tim"), ("Tom", "arf", "Una"), ("Una", "asf", "Vera")])
  expect_comparison(edit state, "Vera", "Tim", "sister's partner's {twin}", "0")
  expect_comparison(edit state, "Tim", "Vera", "{twin}'s partner's sister", "0")
  expect_comparison(edit state, "Una", "Tim", "brother-in-law", "0")
}
