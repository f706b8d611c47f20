// Merging somebody who was entered twice.
import ../app { App }
import ../chart { Chart }
import ../example
import ../samples { id_of }
import ./trainee {
  add_named, app_of, expect_comparison, generation_of, left, page_words, right, screen_after,
  type_at, type_at_pair, type_into,
}

// Draws the two sides of a family, each with a grandfather and a grandmother of its own.
fn two_sides() -> App {
  var state = App.new(Chart.empty())
  _ = type_into(edit state, "nmrArthur\rnmrArt\r")
  for (anchor, typed, name) in [
    ("Arthur", "arf", "Beryl"),
    ("Arthur", "acm", "Colin"),
    ("Art", "arf", "Bea"),
    ("Art", "acf", "Daisy"),
    ("Colin", "arf", "Hana"),
    ("Colin", "acm", "Finn"),
    ("Daisy", "arm", "Omar"),
    ("Daisy", "acf", "Gita"),
  ] {
    add_named(edit state, anchor, typed, name)
  }

  _ = type_at_pair(edit state, "Finn", "Gita", "jr")
  add_named(edit state, "Finn", "acf", "Jade")
  add_named(edit state, "Finn", "acm", "Kofi")
  state
}

fn example_with_zed() -> App {
  var state = App.new(example.example_chart())
  add_named(edit state, "Arthur", "nu", "Zed")
  state
}

fn expect_merge_refused(edit state: App, kept: Str, gone: Str, reason: Str) {
  before = copy state.chart()
  expect type_at_pair(edit state, kept, gone, "jm").contains(reason)
  expect state.chart() == before
  expect state.pair() == (id_of(before.family, kept), id_of(before.family, gone))
}

test "the menu for two people and the help both offer a merge" {
  expect screen_after("nfnf {left}j").contains("m same person")
  expect screen_after("?")
    .contains("j then m Merge somebody who was entered twice. The one selected first stays.")
}

test "the one who was selected first stays, and has the cursor, wherever that was" {
  (typed, kept, gone) = each(
    (" {right}", "Al", "Bob"),
    ("{right} {left}", "Bob", "Al"),
    ("{right}{right} {left}{left} {right}", "Cy", "Al"),
  )

  var state = app_of("Al; Bob; Cy")
  screen = type_into(edit state, "{typed}jm").text()
  expect screen.contains("Merged {gone} into {kept}. Press u to undo.")
  expect state.selected.is_empty() and state.name_of(state.cursor) == kept
  expect state.chart().family.people.all(person => person.name != gone)
}

test "two grandfathers are merged, and their grandchildren are half cousins" {
  var state = two_sides()
  expect_comparison(edit state, "Jade", "Kofi", "brother", "1/2")

  screen = type_at_pair(edit state, "Arthur", "Art", "jm")
  expect screen.contains("Merged Art into Arthur. Press u to undo.")
  expect screen.contains("Arthur, male. Partner of Beryl and Bea.")
  expect state.chart().family.people.all(person => person.name != "Art")
  expect screen.contains("□═════════╤═════════○")
  expect_comparison(edit state, "Colin", "Daisy", "half-sister", "1/4")
  expect_comparison(edit state, "Finn", "Gita", "partner, and also half first cousin", "1/16")
  expect_comparison(
    edit state,
    "Jade",
    "Kofi",
    "brother, and also double half second cousin",
    "17/32",
    lines: 4,
  )
}

test "the grandmothers are merged too, and each merge is one step of undo" {
  var state = two_sides()
  apart = copy state.chart()
  _ = type_at_pair(edit state, "Arthur", "Art", "jm")
  halfway = copy state.chart()
  _ = type_at_pair(edit state, "Beryl", "Bea", "jm")
  merged = copy state.chart()
  expect type_at(edit state, "Arthur", "").contains("Arthur, male. Partner of Beryl.")
  expect_comparison(edit state, "Colin", "Daisy", "sister", "1/2")
  expect_comparison(
    edit state,
    "Jade",
    "Kofi",
    "brother, and also double second cousin",
    "9/16",
    lines: 6,
  )

  for (typed, expected, name, share) in [
    ("u", halfway, "brother, and also double half second cousin", "17/32"),
    ("u", apart, "brother", "1/2"),
    ("UU", merged, "brother, and also double second cousin", "9/16"),
  ] {
    _ = type_into(edit state, typed)
    expect state.chart() == expected
    expect_comparison(edit state, "Jade", "Kofi", name, share)
  }
}

test "a sister is merged, and her son is born to the one who stays alone" {
  var state = App.new(example.example_chart())
  add_named(edit state, "Daisy", "asf", "Dee")
  add_named(edit state, "Dee", "acm", "Leo")
  expect_comparison(edit state, "Gita", "Leo", "first cousin", "1/8")

  _ = type_at_pair(edit state, "Daisy", "Dee", "jm")
  expect state.chart().family.children()[..2].all(children => children.size == 2)
  expect type_at(edit state, "Leo", "").contains("Leo, male. Born to Daisy.")
  expect_comparison(edit state, "Gita", "Leo", "half-brother", "1/4", has_remark: true)
}

test "an adopted child is merged with the baby of her birth parents" {
  var state = App.new(example.example_chart())
  add_named(edit state, "Arthur", "nf", "Pia")
  add_named(edit state, "Pia", "arm", "Raj")
  add_named(edit state, "Pia", "acf", "Baby")

  screen = type_at_pair(edit state, "Ivy", "Baby", "jm")
  expect screen.contains("[○]")
  expect screen.contains("III-4 Ivy, female. Born to Pia and Raj. Adopted by Omar and Daisy.")
  expect generation_of(state, "Pia") == "II" and generation_of(state, "Raj") == "II"
  expect_comparison(edit state, "Ivy", "Pia", "mother", "1/2")
  expect_comparison(edit state, "Ivy", "Gita", "adoptive sister", "0")
}

test "a stranger who stays has the sex, marks and links of both" {
  var state = example_with_zed()
  for (name, typed) in [("Omar", "cc"), ("Gita", "ca"), ("Zed", "cdcy60\rcp")] {
    _ = type_at(edit state, name, typed)
  }

  expect type_at_pair(edit state, "Zed", "Omar", "jm")
    .contains("II-4 Zed, male, carrier, deceased at age 60, proband. Partner of Daisy.")
  expect page_words(type_into(edit state, "f"))
    == "Family history of Zed (II-4) III-3 Gita, affected: daughter. 1/2, first degree. Affected relatives by birth: 1 first degree, 0 second, 0 third, 0 distant."
}

test "a merge is refused until the two agree" {
  var state = example_with_zed()
  for (for_zed, for_omar, reason) in [
    ("sf", "", "One is male and the other female"),
    ("suca", "cc", "One is affected and the other a carrier"),
    ("cccy59\r", "cy60\r", "They have different ages"),
  ] {
    _ = type_at(edit state, "Zed", for_zed)
    _ = type_at(edit state, "Omar", for_omar)
    expect_merge_refused(edit state, "Omar", "Zed", reason)
  }

  _ = type_at(edit state, "Zed", "cy60\r")
  screen = type_at_pair(edit state, "Omar", "Zed", "jm")
  expect screen.contains("Merged Zed into Omar.")
    and screen.contains("Omar, male, carrier, age 60.")
}

test "merging twins or four parents is refused, and isn't a step of undo" {
  var state = App.new(example.example_chart())
  expect_merge_refused(edit state, "Emil", "Finn", "They're each other's twin")

  _ = type_at(edit state, "Hana", "ap")
  expect_merge_refused(edit state, "Daisy", "Hana", "Merge the parents first.")

  _ = type_into(edit state, "u")
  expect state.chart() == example.example_chart()
}

test "twins who were both entered twice are merged by doing what the refusal says" {
  var state = App.new(example.example_chart())
  add_named(edit state, "Emil", "nm", "Em")
  add_named(edit state, "Em", "ai", "Fi")
  for (kept, gone) in [("Colin", "Ben"), ("Hana", "Ada"), ("Emil", "Em")] {
    expect type_at_pair(edit state, kept, gone, "jm").contains("Merged {gone} into {kept}.")
  }

  expect_merge_refused(
    edit state,
    "Finn",
    "Fi",
    "They're each other's twin. If they're one person, unlink them first (j, then x).",
  )
  _ = type_into(edit state, "jxjm")
  expect state.chart().family == example.example_chart().family
  expect_comparison(edit state, "Emil", "Finn", "identical twin brother", "1")
  expect_comparison(edit state, "Jade", "Kofi", "brother, and also double second cousin", "9/16")
}
