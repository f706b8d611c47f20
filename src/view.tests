import ./example
import ./generations
import ./samples { chart_of, id_of, shuffled }
import ./screens/scenes { cousins, marked_partners, with_leo }
import ./screens/trainee {
  add_named, app_of, arrow, down, entered, escape, expect_comparison, expect_drawn, left, lit_text,
  page_words, right, screen_after, type_at, type_at_pair, type_into, up,
}
import ./strokes { Direction }
import ./tidy

test "an empty chart says how to begin, and keys that need a person do nothing" {
  expect screen_after("arsx{up}{left}").contains("Press n to place the first person")
}

test "a family is built with single keys" {
  screen = screen_after("nfarmacfadm{down}")
  expect screen.contains("□────┬────○") and screen.contains("[□]")
  expect screen.contains("II-2 Ben, male. Adopted by Ada and Abel.")
}

test "Esc leaves a menu, and other keys don't" {
  expect screen_after("nfaz").contains("Add to Ada:")
  expect screen_after("nfac{escape}").contains("I-1 Ada, female.")
}

test "a name can hold the letters of commands" {
  expect screen_after("nfrquax\r").contains("I-1 quax, female.")
  expect screen_after("nfrquax{escape}").contains("I-1 Ada, female.")
  expect screen_after("nfr\r").contains("I-1 Ada, female.")
}

test "a refused change says why, and alters nothing" {
  var state = app_of("Al + Ada > Bob")
  before = copy state.chart()
  expect type_into(edit state, "sf").text().contains("can't be of the same sex")
  expect state.chart() == before
}

test "a removal can be undone and redone" {
  expect screen_after("nfx").contains("Removed Ada.")
  expect screen_after("nfxu").contains("I-1 Ada")
  expect screen_after("nfxuU").contains("Press n")
  expect screen_after("nfunmU").contains("There's nothing to redo.")
}

test "the chart scrolls to keep the cursor in view" {
  var state = app_of(
    "Al > B C D E F G H I J K L M N O P Quentin; Quentin > R; R > S; S > T; T > U; U > Victor"
  )
  expect ui.highlighted_text(type_into(edit state, down + right.repeat(20))).contains("Quentin")
  expect ui.highlighted_text(type_into(edit state, down.repeat(9))).contains("Victor")
}

test "selecting two people names the relationship and gives the share" {
  screen = screen_after("{down}{down} {right} {up}", app_of(cousins))
  expect screen.contains("Cia (III-2) is Cy's (III-1) first cousin.")
  expect screen.contains("Expected share of inherited material: 1/8 (12.5%).")
  expect screen.contains("2 shared lines by birth.")
}

test "until a second person is selected, the cursor stands in" {
  expect screen_after(" {down}", app_of(cousins)).contains("Bob (II-1) is Al's (I-1) son.")
  expect screen_after(" {down}{down}", app_of(cousins)).contains("grandson")
  expect screen_after(" {down}{escape}", app_of(cousins)).contains("II-1 Bob, male.")
  expect screen_after(" {right}", app_of("Al; Bob"))
    .contains("Bob (I-2) isn't related to Al (I-1).")
}

test "selecting a third person starts a new pair, and a second press lets somebody go" {
  expect screen_after(" {right} {down} {down}", app_of(cousins))
    .contains("Cia (III-2) is Bea's (II-2) daughter.")
  expect screen_after(" {right}  {down}", app_of(cousins))
    .contains("Bea (II-2) is Al's (I-1) daughter.")
}

test "Tab goes through the lines one at a time, and then lights them all again" {
  var state = app_of(cousins)
  first = type_into(edit state, "{down}{down} {right}\t")
  expect first.text().contains("Line 1 of 2 adds 1/16: Cy ← Bob ← Al → Bea → Cia")
  expect first.text().contains("□━━━━┱────○")
  expect type_into(edit state, "\t").text().contains("□────┲━━━━○")
  expect type_into(edit state, "\t").text().contains("□━━━━┳━━━━○")
}

test "an adoption is lit in its own color, and adds nothing" {
  var state = app_of("Al ~ Bob")
  frame = type_into(edit state, " {down}")
  expect lit_text(frame, :by_adoption) == "╏ ╏" and lit_text(frame, :by_birth) == ""
  expect frame.text().contains("adopted son") and frame.text().contains("material: 0 (0%)")
}

test "a line between identical twins is lit through their fork" {
  var state = app_of("Ada = Bea")
  frame = type_into(edit state, " {right}\t")
  expect lit_text(frame, :by_birth) == "┏━━━━△━━━━┓ ┃┃"
  expect frame.text().contains("Line 1 of 1 adds 1: Ada = Bea")
}

test "a share above 100% is explained" {
  state = app_of("{cousins}; Cy + Cia > Dia Eva; Dia = Eva")
  expect screen_after("{down.repeat(3)} {right}", state).contains("17/16 (106.25%). It passes 100%")
}

test "a half that rests on a missing parent is explained, until the two are joined as siblings" {
  var state = App.new(Chart.empty())
  _ = type_into(edit state, "nfacfacm{down}{left}acf{right}acm")
  expect_comparison(edit state, "Bea", "Abel", "half-brother", "1/4", has_remark: true)
  expect_comparison(edit state, "Cora", "Ben", "half first cousin", "1/16", has_remark: true)
  expect_comparison(edit state, "Ada", "Cora", "granddaughter", "1/4")

  _ = type_at(edit state, "Bea", "{escape}ap")
  expect state.chart().family.people.map(person => person.birth_parents.size) == [0, 2, 1, 1, 1, 0]
  expect_comparison(edit state, "Bea", "Abel", "half-brother", "1/4", has_remark: true)
  expect_comparison(edit state, "Cora", "Ben", "half first cousin", "1/16", has_remark: true)

  _ = type_into(edit state, "u")
  _ = type_at_pair(edit state, "Bea", "Abel", "js")
  expect_comparison(edit state, "Bea", "Abel", "brother", "1/2")
  expect_comparison(edit state, "Cora", "Ben", "first cousin", "1/8")
}

test "half siblings whose parents are all on the chart get no remark" {
  var state = App.new(Chart.empty())
  _ = type_into(edit state, "o{down}arf{right} {left}acf")
  expect_comparison(edit state, "Emil", "Bea", "half-sister", "1/4")
}

test "with several partners, the selected one is a new child's other parent" {
  state = app_of("Ada + Al; Al + Bea")
  expect screen_after("{right}acf", state).contains("There's more than one partner.")
  expect screen_after("{right}{right} {left}acf{escape}{down}", state)
    .contains("Born to Al and Bea.")
}

test "two people are joined, and unlinked again" {
  expect screen_after("nfnm {left}j").contains("Make Ada Abel's:")
  expect screen_after("nfnm {left}jd").contains("Ada (II-1) is Abel's (I-1) adopted daughter.")
  expect screen_after("nfnm {left}jdjx").contains("isn't related")
  expect screen_after("nfj").contains("To join two people")
}

test "cousins who marry get a double line, and their children share more" {
  var state = app_of(cousins)
  expect type_into(edit state, "{down}{down} {right}jr{escape}").text().contains("□═════════○")

  screen = screen_after("acfacm{down} {left}", state)
  expect screen.contains("9/16 (56.25%)")
  expect screen.contains("sister, and also double second cousin.")
}

test "a stepchild hangs from his father alone, and the couple's child from their line" {
  var state = with_leo("acm")
  _ = type_into(edit state, "{right.repeat(3)}jr{escape}")
  expect_drawn(edit state, """
       Emil      Finn  │   Gita      Ivy
        │└─────────────│──────────────┘
        │         ┌────┴────┐
        │1        │2        │3
        □         ○         □
       Leo       Jade      Kofi
    """)

  _ = type_into(edit state, "acf{down}rMia\r")
  expect_drawn(edit state, """
       Emil      Finn  │   Gita      Ivy
        │└─────────────│┬─────────────┘
        │              │└─────────────┐
        │         ┌────┴────┐         │
        │1        │2        │3        │4
        □         ○         □         ○
       Leo       Jade      Kofi      Mia
    """)
}

test "an adopted son's line doesn't join his father's line to a partner, where it bends down" {
  var state = with_leo("adm")
  _ = type_into(edit state, "{down}{right}jr{escape}")
  expect_drawn(edit state, """
       Emil      Finn  │   Gita      Ivy
        ╎╘══╕          │
        ╎   │     ┌────┴────┐
        ╎1  │     │2        │3
       [□]  │     ○         □
       Leo  │    Jade      Kofi
            ╘═════╛
    """)
}

test "a son's line joins none of his mother's four partners, and is lit alone" {
  var state = App.new(Chart.empty())
  frame = type_into(edit state, "nfacm{"arm".repeat(4)} {down}")
  expect lit_text(frame, :by_birth) == "┃ ┃ ┃ ┃"

  _ = type_into(edit state, escape)
  expect_drawn(edit state, """
    Ben       Dev       Emil      Ada       Carl
     │         └──────────────────┤│
     └────────────────────────────┘│
                                   │
                                   │1
    """)
}

test "a grandfather can't be made his grandson's child" {
  screen = screen_after("{down}{down} {up}{up}j{each("c", "d")}", app_of(cousins))
  expect screen.contains("Nobody can be their own ancestor.") and screen.contains("grandfather")
}

test "a branch moves as one, and its lines follow" {
  var state = app_of("Al + Ada > Bob Bea; Bob > Cy")
  before = copy state.chart()
  screen = type_into(edit state, "{down}m{left.repeat(3)}").text()
  expect screen.contains("Moving 2 people.") and screen.contains("┌───────────────────┴────┐")

  _ = type_into(edit state, "\r")
  expect state.chart().places.map(place => Int(place.column)) == [0, 2, -3, 2, -3]

  _ = type_into(edit state, each("u", "t"))
  expect state.chart() == before
}

test "somebody who steps aside for a move comes back, and Esc cancels it" {
  var state = app_of("Al > Bob Bea Cy")
  before = copy state.chart()
  _ = type_into(edit state, "{down}{left}M{right.repeat(7)}")
  expect state.chart().places.map(place => Int(place.column)) == [2, 7, 2, 4]

  _ = type_into(edit state, escape)
  expect state.chart() == before
}

test "somebody who steps aside for a move from another generation comes back too" {
  var state = app_of("Al > Bob Bea; Cy")
  expect state.chart().places.map(place => Int(place.column)) == [1, 0, 2, 3]

  _ = type_into(edit state, "{right}m{down}{right.repeat(5)}\r")
  expect state.chart().places.map(place => Int(place.column)) == [1, 0, 2, 8]
}

test "after any move, somebody else has left their column only if it's taken" (
  seed: u64,
  takes_branch: Bool,
  walk: [Direction; 3],
  path: [Direction; 8],
) {
  before = shuffled(chart_of("Al + Ada > Bob Bea; Bea > Cy; Dan > Eva Fin; Gus; Hia + Ian"), seed)
  var state = App.new(before)
  _ = type_into(
    edit state,
    walk.map(way => arrow(way)).join("") + if takes_branch { "m" } else { "M" },
  )
  :moving(move) = copy state.mode else panic("m begins a move")
  _ = type_into(edit state, path.map(way => arrow(way)).join("") + "\r")

  places = state.chart().places
  for id, was in before.places {
    if move.group.has(id) or places[id].column == was.column { continue }
    expect places.any(other => {
      other != places[id]
        and other.generation == places[id].generation
        and (other.column - was.column).abs() < 2
    })
  }
}

test "only somebody who isn't linked to the rest can change generation" {
  expect screen_after("{right}m{down}\r", app_of("Al > Bob; Cy")).contains("II-2 Cy")
  expect screen_after("{down}m{up}", app_of("Al > Bob"))
    .contains("Generations follow from the links")
}

test "the example is tidy, and only opens on an empty chart" {
  expect tidy.is_tidy(example.example_chart())
  expect screen_after("o").contains("I-1 Arthur") and screen_after("nfo").contains("I-1 Ada")
}

test "the help fits the screen, and a key leaves it without acting" {
  screen = screen_after("o?{down}")
  expect screen.contains("Go from person to person.") and screen.contains("add nothing.")
  expect screen_after("o?x").contains("I-1 Arthur")
}

test "the help explains every mark" {
  screen = screen_after("?")
  expect screen.contains(
    "c        Mark as affected, carrier, deceased or the proband, or give an age."
  )
  expect screen.contains("■ ● ◆ affected   ▣ ◉ ◈ carrier   † deceased")
  expect screen.contains("↗ proband   42 y age   d. 42 y age at death")
}

test "the cursor and the selection show a person's marks too" {
  var state = marked_partners()
  frame = type_into(edit state, " {left.repeat(3)}")
  selected = frame.runs().flat_map(runs => runs.filter(run => run.style == selected_style))
  expect selected.map(run => run.text) == ["[●]", "↗Ivy†", "d. 100 y"]
  expect ["■", "Emil†", "d. 100 y"].all(label => ui.highlighted_text(frame).contains(label))
}

test "the menu for two people and the help both offer a merge" {
  expect screen_after("nfnf {left}j").contains("m same person")
  expect screen_after("?")
    .contains("j then m Merge somebody who was entered twice. The one selected first stays.")
}

test "the one who was selected first stays, and has the cursor, wherever that was" {
  (typed, kept, gone) = each(
    (" {right}", "Al", "Bob"),
    ("{right} {left}", "Bob", "Al"),
    ("{right}{right} {left}{left} {right}", "Cy", "Al"),
  )

  var state = app_of("Al; Bob; Cy")
  screen = type_into(edit state, "{typed}jm").text()
  expect screen.contains("Merged {gone} into {kept}. Press u to undo.")
  expect state.selected.is_empty() and state.name_of(state.cursor) == kept
  expect state.chart().family.people.all(person => person.name != gone)
}

fn generation_of(state: App, name: Str) -> Text {
  generations.numeral(state.chart().places[id_of(state.chart().family, name)].generation)
}

// Draws the two sides of a family, each with a grandfather and a grandmother of its own.
fn two_sides() -> App {
  var state = App.new(Chart.empty())
  _ = type_into(edit state, "nmrArthur\rnmrArt\r")
  for (anchor, typed, name) in [
    ("Arthur", "arf", "Beryl"),
    ("Arthur", "acm", "Colin"),
    ("Art", "arf", "Bea"),
    ("Art", "acf", "Daisy"),
    ("Colin", "arf", "Hana"),
    ("Colin", "acm", "Finn"),
    ("Daisy", "arm", "Omar"),
    ("Daisy", "acf", "Gita"),
  ] {
    add_named(edit state, anchor, typed, name)
  }

  _ = type_at_pair(edit state, "Finn", "Gita", "jr")
  add_named(edit state, "Finn", "acf", "Jade")
  add_named(edit state, "Finn", "acm", "Kofi")
  state
}

test "two grandfathers are merged, and their grandchildren are half cousins" {
  var state = two_sides()
  expect_comparison(edit state, "Jade", "Kofi", "brother", "1/2")

  screen = type_at_pair(edit state, "Arthur", "Art", "jm")
  expect screen.contains("Merged Art into Arthur. Press u to undo.")
  expect screen.contains("Arthur, male. Partner of Beryl and Bea.")
  expect state.chart().family.people.all(person => person.name != "Art")
  expect screen.contains("□═════════╤═════════○")
  expect_comparison(edit state, "Colin", "Daisy", "half-sister", "1/4")
  expect_comparison(edit state, "Finn", "Gita", "partner, and also half first cousin", "1/16")
  expect_comparison(
    edit state,
    "Jade",
    "Kofi",
    "brother, and also double half second cousin",
    "17/32",
    lines: 4,
  )
}

test "the grandmothers are merged too, and each merge is one step of undo" {
  var state = two_sides()
  apart = copy state.chart()
  _ = type_at_pair(edit state, "Arthur", "Art", "jm")
  halfway = copy state.chart()
  _ = type_at_pair(edit state, "Beryl", "Bea", "jm")
  merged = copy state.chart()
  expect type_at(edit state, "Arthur", "").contains("Arthur, male. Partner of Beryl.")
  expect_comparison(edit state, "Colin", "Daisy", "sister", "1/2")
  expect_comparison(
    edit state,
    "Jade",
    "Kofi",
    "brother, and also double second cousin",
    "9/16",
    lines: 6,
  )

  for (typed, expected, name, share) in [
    ("u", halfway, "brother, and also double half second cousin", "17/32"),
    ("u", apart, "brother", "1/2"),
    ("UU", merged, "brother, and also double second cousin", "9/16"),
  ] {
    _ = type_into(edit state, typed)
    expect state.chart() == expected
    expect_comparison(edit state, "Jade", "Kofi", name, share)
  }
}

test "a sister is merged, and her son is born to the one who stays alone" {
  var state = App.new(example.example_chart())
  add_named(edit state, "Daisy", "asf", "Dee")
  add_named(edit state, "Dee", "acm", "Leo")
  expect_comparison(edit state, "Gita", "Leo", "first cousin", "1/8")

  _ = type_at_pair(edit state, "Daisy", "Dee", "jm")
  expect state.chart().family.children()[..2].all(children => children.size == 2)
  expect type_at(edit state, "Leo", "").contains("Leo, male. Born to Daisy.")
  expect_comparison(edit state, "Gita", "Leo", "half-brother", "1/4", has_remark: true)
}

test "an adopted child is merged with the baby of her birth parents" {
  var state = App.new(example.example_chart())
  add_named(edit state, "Arthur", "nf", "Pia")
  add_named(edit state, "Pia", "arm", "Raj")
  add_named(edit state, "Pia", "acf", "Baby")

  screen = type_at_pair(edit state, "Ivy", "Baby", "jm")
  expect screen.contains("[○]")
  expect screen.contains("III-4 Ivy, female. Born to Pia and Raj. Adopted by Omar and Daisy.")
  expect generation_of(state, "Pia") == "II" and generation_of(state, "Raj") == "II"
  expect_comparison(edit state, "Ivy", "Pia", "mother", "1/2")
  expect_comparison(edit state, "Ivy", "Gita", "adoptive sister", "0")
}

fn example_with_zed() -> App {
  var state = App.new(example.example_chart())
  add_named(edit state, "Arthur", "nu", "Zed")
  state
}

test "a stranger who stays has the sex, marks and links of both" {
  var state = example_with_zed()
  for (name, typed) in [("Omar", "cc"), ("Gita", "ca"), ("Zed", "cdcy60\rcp")] {
    _ = type_at(edit state, name, typed)
  }

  expect type_at_pair(edit state, "Zed", "Omar", "jm")
    .contains("II-4 Zed, male, carrier, deceased at age 60, proband. Partner of Daisy.")
  expect page_words(type_into(edit state, "f"))
    == "Family history of Zed (II-4) III-3 Gita, affected: daughter. 1/2, first degree. Affected relatives by birth: 1 first degree, 0 second, 0 third, 0 distant."
}

fn expect_merge_refused(edit state: App, kept: Str, gone: Str, reason: Str) {
  before = copy state.chart()
  expect type_at_pair(edit state, kept, gone, "jm").contains(reason)
  expect state.chart() == before
  expect state.pair() == (id_of(before.family, kept), id_of(before.family, gone))
}

test "a merge is refused until the two agree" {
  var state = example_with_zed()
  for (for_zed, for_omar, reason) in [
    ("sf", "", "One is male and the other female"),
    ("suca", "cc", "One is affected and the other a carrier"),
    ("cccy59\r", "cy60\r", "They have different ages"),
  ] {
    _ = type_at(edit state, "Zed", for_zed)
    _ = type_at(edit state, "Omar", for_omar)
    expect_merge_refused(edit state, "Omar", "Zed", reason)
  }

  _ = type_at(edit state, "Zed", "cy60\r")
  screen = type_at_pair(edit state, "Omar", "Zed", "jm")
  expect screen.contains("Merged Zed into Omar.")
    and screen.contains("Omar, male, carrier, age 60.")
}

test "merging twins or four parents is refused, and isn't a step of undo" {
  var state = App.new(example.example_chart())
  expect_merge_refused(edit state, "Emil", "Finn", "They're each other's twin")

  _ = type_at(edit state, "Hana", "ap")
  expect_merge_refused(edit state, "Daisy", "Hana", "Merge the parents first.")

  _ = type_into(edit state, "u")
  expect state.chart() == example.example_chart()
}

test "twins who were both entered twice are merged by doing what the refusal says" {
  var state = App.new(example.example_chart())
  add_named(edit state, "Emil", "nm", "Em")
  add_named(edit state, "Em", "ai", "Fi")
  for (kept, gone) in [("Colin", "Ben"), ("Hana", "Ada"), ("Emil", "Em")] {
    expect type_at_pair(edit state, kept, gone, "jm").contains("Merged {gone} into {kept}.")
  }

  expect_merge_refused(
    edit state,
    "Finn",
    "Fi",
    "They're each other's twin. If they're one person, unlink them first (j, then x).",
  )
  _ = type_into(edit state, "jxjm")
  expect state.chart().family == example.example_chart().family
  expect_comparison(edit state, "Emil", "Finn", "identical twin brother", "1")
  expect_comparison(edit state, "Jade", "Kofi", "brother, and also double second cousin", "9/16")
}

// The example, with Abel and Ada moved this many columns to the left by hand.
fn example_with_couple(columns: Size, has_daughter: Bool = false) -> App {
  var state = App.new(example.example_chart())
  _ = type_at(edit state, "Jade", if has_daughter { "nmarfacf" } else { "nmarf" })
  _ = type_at(edit state, "Ada", "m{left.repeat(columns)}\r")
  state
}

fn columns_of(state: App) -> List<Int> { state.chart().places.map(place => Int(place.column)) }

test "a couple who are made Hana's parents keep their columns, or slide just clear of Arthur" {
  (moved_by, slide) = each((8, 0), (7, -1), (9, 0))
  var state = example_with_couple(moved_by)
  before = columns_of(state)
  _ = type_at_pair(edit state, "Hana", "Abel", "jp")
  expect columns_of(state) == before[..12] + before[12..].map(column => column + slide)
  expect state.picture.reference(12) == "I-1" and state.picture.reference(13) == "I-2"
  if moved_by < 9 { expect columns_of(state)[13] == columns_of(state)[2] }
}

test "a couple whose daughter is merged into Hana go where a join would put them" {
  var joined = example_with_couple(8), merged = example_with_couple(8, has_daughter: true)
  before = columns_of(merged)
  _ = type_at_pair(edit joined, "Hana", "Abel", "jp")
  _ = type_at_pair(edit merged, "Hana", "Bea", "jm")
  expect columns_of(merged) == before[..14] and merged.chart().places == joined.chart().places
}

test "a relative through two couples has one name, by a join or whichever entry stays in a merge" {
  var state = entered("Abel", [
    ("Abel", "acm", "Ben"),
    ("Abel", "acf", "Ada"),
    ("Ada", "arm", "Carl"),
    ("Carl", "ap", "Dev"),
    ("Carl", "asf", "Cora"),
  ])

  (first, second, typed) = each(("Cora", "Ben", "jr"), ("Ben", "Emil", "jm"), ("Emil", "Ben", "jm"))
  if typed == "jm" { add_named(edit state, "Cora", "arm", "Emil") }
  _ = type_at_pair(edit state, first, second, typed)
  expect_comparison(edit state, "Abel", "Dev", "daughter's partner's father", "0")

  _ = type_at(edit state, "Dev", "{escape}ca")
  _ = type_at(edit state, "Abel", "cp")
  expect page_words(type_into(edit state, "f"))
    .contains("Dev, affected: daughter's partner's father.")
}

test "two names that are equally near have one order, whichever parent the child was added to" {
  var state =
    entered("Fred", [("Fred", "arf", "Hope"), ("Fred", "asm", "Gus"), ("Hope", "asf", "Ines")])

  family = copy state.chart().family
  mother = family.people[family.people[id_of(family, "Ines")].birth_parents[1]]
  expect mother.sex is :female
  _ = type_at_pair(edit state, "Ines", mother.name, "jx")
  _ = type_at_pair(edit state, "Gus", "Ines", "jr")
  add_named(edit state, each("Fred", "Hope"), "acm", "Xan")
  add_named(edit state, "Gus", "acf", "Yara")
  expect_comparison(
    edit state,
    "Xan",
    "Yara",
    "first cousin, and also half first cousin",
    "3/16",
    has_remark: true,
    lines: 3,
  )
}

test "a name that goes through a couple says whether a twin is identical" {
  (typed, twin) = each(("ai", "identical twin brother"), ("atm", "twin brother"))
  var state = entered("Tom", [("Tom", typed, "Tim"), ("Tom", "arf", "Una"), ("Una", "asf", "Vera")])
  expect_comparison(edit state, "Vera", "Tim", "sister's partner's {twin}", "0")
  expect_comparison(edit state, "Tim", "Vera", "{twin}'s partner's sister", "0")
  expect_comparison(edit state, "Una", "Tim", "brother-in-law", "0")
}

const gestures = [
  up,
  down,
  left,
  right,
  " ",
  "\t",
  escape,
  "\r",
  "nf",
  "nu",
  "ap",
  "arm",
  "acf",
  "asu",
  "atm",
  "ai",
  "adf",
  "aom",
  "jp",
  "jr",
  "jc",
  "js",
  "jt",
  "ji",
  "jd",
  "jo",
  "jx",
  "jm",
  "m",
  "M",
  "t",
  "x",
  "u",
  "U",
  "sm",
  "r界\r",
  "ca",
  "cc",
  "cd",
  "cp",
  "cy100\r",
  "f",
  "?",
  "o",
]

test "no keys break the screen, and undo leads back to the start" (
  choices: List<u8>,
  columns: u8,
  rows: u8,
) {
  var state = App.new(example.example_chart())
  size = (Int(columns % 100), Int(rows % 30))
  for choice in choices.first_items(40) {
    _ = type_into(edit state, gestures[choice % gestures.size], size)
    expect state.is_empty() or state.cursor < state.chart().places.size
    expect state.comparison.map(found => (found.first, found.second)) == state.pair()
  }

  _ = type_into(edit state, escape + "u".repeat(min(choices.size, 40)))
  expect state.chart() == example.example_chart()
}
