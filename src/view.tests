import ./example
import ./samples { id_of }
import ./screens/scenes { cousins, marked_partners, with_leo }
import ./screens/trainee {
  add_named, app_of, down, entered, escape, expect_comparison, expect_drawn, left, lit_text,
  page_words, right, screen_after, type_at, type_at_pair, type_into, up,
}
import ./tidy

test "an empty chart says how to begin, and keys that need a person do nothing" {
  expect screen_after("arsx{up}{left}").contains("Press n to place the first person")
}

test "a family is built with single keys" {
  screen = screen_after("nfarmacfadm{down}")
  expect screen.contains("□────┬────○") and screen.contains("[□]")
  expect screen.contains("II-2 Ben, male. Adopted by Ada and Abel.")
}

test "Esc leaves a menu, and other keys don't" {
  expect screen_after("nfaz").contains("Add to Ada:")
  expect screen_after("nfac{escape}").contains("I-1 Ada, female.")
}

test "a name can hold the letters of commands" {
  expect screen_after("nfrquax\r").contains("I-1 quax, female.")
  expect screen_after("nfrquax{escape}").contains("I-1 Ada, female.")
  expect screen_after("nfr\r").contains("I-1 Ada, female.")
}

test "a refused change says why, and alters nothing" {
  var state = app_of("Al + Ada > Bob")
  before = copy state.chart()
  expect type_into(edit state, "sf").text().contains("can't be of the same sex")
  expect state.chart() == before
}

test "a removal can be undone and redone" {
  expect screen_after("nfx").contains("Removed Ada.")
  expect screen_after("nfxu").contains("I-1 Ada")
  expect screen_after("nfxuU").contains("Press n")
  expect screen_after("nfunmU").contains("There's nothing to redo.")
}

test "the chart scrolls to keep the cursor in view" {
  var state = app_of(
    "Al > B C D E F G H I J K L M N O P Quentin; Quentin > R; R > S; S > T; T > U; U > Victor"
  )
  expect ui.highlighted_text(type_into(edit state, down + right.repeat(20))).contains("Quentin")
  expect ui.highlighted_text(type_into(edit state, down.repeat(9))).contains("Victor")
}

test "selecting two people names the relationship and gives the share" {
  screen = screen_after("{down}{down} {right} {up}", app_of(cousins))
  expect screen.contains("Cia (III-2) is Cy's (III-1) first cousin.")
  expect screen.contains("Expected share of inherited material: 1/8 (12.5%).")
  expect screen.contains("2 shared lines by birth.")
}

test "until a second person is selected, the cursor stands in" {
  expect screen_after(" {down}", app_of(cousins)).contains("Bob (II-1) is Al's (I-1) son.")
  expect screen_after(" {down}{down}", app_of(cousins)).contains("grandson")
  expect screen_after(" {down}{escape}", app_of(cousins)).contains("II-1 Bob, male.")
  expect screen_after(" {right}", app_of("Al; Bob"))
    .contains("Bob (I-2) isn't related to Al (I-1).")
}

test "selecting a third person starts a new pair, and a second press lets somebody go" {
  expect screen_after(" {right} {down} {down}", app_of(cousins))
    .contains("Cia (III-2) is Bea's (II-2) daughter.")
  expect screen_after(" {right}  {down}", app_of(cousins))
    .contains("Bea (II-2) is Al's (I-1) daughter.")
}

test "Tab goes through the lines one at a time, and then lights them all again" {
  var state = app_of(cousins)
  first = type_into(edit state, "{down}{down} {right}\t")
  expect first.text().contains("Line 1 of 2 adds 1/16: Cy ← Bob ← Al → Bea → Cia")
  expect first.text().contains("□━━━━┱────○")
  expect type_into(edit state, "\t").text().contains("□────┲━━━━○")
  expect type_into(edit state, "\t").text().contains("□━━━━┳━━━━○")
}

test "an adoption is lit in its own color, and adds nothing" {
  var state = app_of("Al ~ Bob")
  frame = type_into(edit state, " {down}")
  expect lit_text(frame, :by_adoption) == "╏ ╏" and lit_text(frame, :by_birth) == ""
  expect frame.text().contains("adopted son") and frame.text().contains("material: 0 (0%)")
}

test "a line between identical twins is lit through their fork" {
  var state = app_of("Ada = Bea")
  frame = type_into(edit state, " {right}\t")
  expect lit_text(frame, :by_birth) == "┏━━━━△━━━━┓ ┃┃"
  expect frame.text().contains("Line 1 of 1 adds 1: Ada = Bea")
}

test "a share above 100% is explained" {
  state = app_of("{cousins}; Cy + Cia > Dia Eva; Dia = Eva")
  expect screen_after("{down.repeat(3)} {right}", state).contains("17/16 (106.25%). It passes 100%")
}

test "a half that rests on a missing parent is explained, until the two are joined as siblings" {
  var state = App.new(Chart.empty())
  _ = type_into(edit state, "nfacfacm{down}{left}acf{right}acm")
  expect_comparison(edit state, "Bea", "Abel", "half-brother", "1/4", has_remark: true)
  expect_comparison(edit state, "Cora", "Ben", "half first cousin", "1/16", has_remark: true)
  expect_comparison(edit state, "Ada", "Cora", "granddaughter", "1/4")

  _ = type_at(edit state, "Bea", "{escape}ap")
  expect state.chart().family.people.map(person => person.birth_parents.size) == [0, 2, 1, 1, 1, 0]
  expect_comparison(edit state, "Bea", "Abel", "half-brother", "1/4", has_remark: true)
  expect_comparison(edit state, "Cora", "Ben", "half first cousin", "1/16", has_remark: true)

  _ = type_into(edit state, "u")
  _ = type_at_pair(edit state, "Bea", "Abel", "js")
  expect_comparison(edit state, "Bea", "Abel", "brother", "1/2")
  expect_comparison(edit state, "Cora", "Ben", "first cousin", "1/8")
}

test "half siblings whose parents are all on the chart get no remark" {
  var state = App.new(Chart.empty())
  _ = type_into(edit state, "o{down}arf{right} {left}acf")
  expect_comparison(edit state, "Emil", "Bea", "half-sister", "1/4")
}

test "with several partners, the selected one is a new child's other parent" {
  state = app_of("Ada + Al; Al + Bea")
  expect screen_after("{right}acf", state).contains("There's more than one partner.")
  expect screen_after("{right}{right} {left}acf{escape}{down}", state)
    .contains("Born to Al and Bea.")
}

test "two people are joined, and unlinked again" {
  expect screen_after("nfnm {left}j").contains("Make Ada Abel's:")
  expect screen_after("nfnm {left}jd").contains("Ada (II-1) is Abel's (I-1) adopted daughter.")
  expect screen_after("nfnm {left}jdjx").contains("isn't related")
  expect screen_after("nfj").contains("To join two people")
}

test "cousins who marry get a double line, and their children share more" {
  var state = app_of(cousins)
  expect type_into(edit state, "{down}{down} {right}jr{escape}").text().contains("□═════════○")

  screen = screen_after("acfacm{down} {left}", state)
  expect screen.contains("9/16 (56.25%)")
  expect screen.contains("sister, and also double second cousin.")
}

test "a stepchild hangs from his father alone, and the couple's child from their line" {
  var state = with_leo("acm")
  _ = type_into(edit state, "{right.repeat(3)}jr{escape}")
  expect_drawn(edit state, """
       Emil      Finn  │   Gita      Ivy
        │└─────────────│──────────────┘
        │         ┌────┴────┐
        │1        │2        │3
        □         ○         □
       Leo       Jade      Kofi
    """)

  _ = type_into(edit state, "acf{down}rMia\r")
  expect_drawn(edit state, """
       Emil      Finn  │   Gita      Ivy
        │└─────────────│┬─────────────┘
        │              │└─────────────┐
        │         ┌────┴────┐         │
        │1        │2        │3        │4
        □         ○         □         ○
       Leo       Jade      Kofi      Mia
    """)
}

test "an adopted son's line doesn't join his father's line to a partner, where it bends down" {
  var state = with_leo("adm")
  _ = type_into(edit state, "{down}{right}jr{escape}")
  expect_drawn(edit state, """
       Emil      Finn  │   Gita      Ivy
        ╎╘══╕          │
        ╎   │     ┌────┴────┐
        ╎1  │     │2        │3
       [□]  │     ○         □
       Leo  │    Jade      Kofi
            ╘═════╛
    """)
}

test "a son's line joins none of his mother's four partners, and is lit alone" {
  var state = App.new(Chart.empty())
  frame = type_into(edit state, "nfacm{"arm".repeat(4)} {down}")
  expect lit_text(frame, :by_birth) == "┃ ┃ ┃ ┃"

  _ = type_into(edit state, escape)
  expect_drawn(edit state, """
    Ben       Dev       Emil      Ada       Carl
     │         └──────────────────┤│
     └────────────────────────────┘│
                                   │
                                   │1
    """)
}

test "a grandfather can't be made his grandson's child" {
  screen = screen_after("{down}{down} {up}{up}j{each("c", "d")}", app_of(cousins))
  expect screen.contains("Nobody can be their own ancestor.") and screen.contains("grandfather")
}

test "the example is tidy, and only opens on an empty chart" {
  expect tidy.is_tidy(example.example_chart())
  expect screen_after("o").contains("I-1 Arthur") and screen_after("nfo").contains("I-1 Ada")
}

test "the help fits the screen, and a key leaves it without acting" {
  screen = screen_after("o?{down}")
  expect screen.contains("Go from person to person.") and screen.contains("add nothing.")
  expect screen_after("o?x").contains("I-1 Arthur")
}

test "the help explains every mark" {
  screen = screen_after("?")
  expect screen.contains(
    "c        Mark as affected, carrier, deceased or the proband, or give an age."
  )
  expect screen.contains("■ ● ◆ affected   ▣ ◉ ◈ carrier   † deceased")
  expect screen.contains("↗ proband   42 y age   d. 42 y age at death")
}

test "the cursor and the selection show a person's marks too" {
  var state = marked_partners()
  frame = type_into(edit state, " {left.repeat(3)}")
  selected = frame.runs().flat_map(runs => runs.filter(run => run.style == selected_style))
  expect selected.map(run => run.text) == ["[●]", "↗Ivy†", "d. 100 y"]
  expect ["■", "Emil†", "d. 100 y"].all(label => ui.highlighted_text(frame).contains(label))
}

test "a relative through two couples has one name, by a join or whichever entry stays in a merge" {
  var state = entered("Abel", [
    ("Abel", "acm", "Ben"),
    ("Abel", "acf", "Ada"),
    ("Ada", "arm", "Carl"),
    ("Carl", "ap", "Dev"),
    ("Carl", "asf", "Cora"),
  ])

  (first, second, typed) = each(("Cora", "Ben", "jr"), ("Ben", "Emil", "jm"), ("Emil", "Ben", "jm"))
  if typed == "jm" { add_named(edit state, "Cora", "arm", "Emil") }
  _ = type_at_pair(edit state, first, second, typed)
  expect_comparison(edit state, "Abel", "Dev", "daughter's partner's father", "0")

  _ = type_at(edit state, "Dev", "{escape}ca")
  _ = type_at(edit state, "Abel", "cp")
  expect page_words(type_into(edit state, "f"))
    .contains("Dev, affected: daughter's partner's father.")
}

test "two names that are equally near have one order, whichever parent the child was added to" {
  var state =
    entered("Fred", [("Fred", "arf", "Hope"), ("Fred", "asm", "Gus"), ("Hope", "asf", "Ines")])

  family = copy state.chart().family
  mother = family.people[family.people[id_of(family, "Ines")].birth_parents[1]]
  expect mother.sex is :female
  _ = type_at_pair(edit state, "Ines", mother.name, "jx")
  _ = type_at_pair(edit state, "Gus", "Ines", "jr")
  add_named(edit state, each("Fred", "Hope"), "acm", "Xan")
  add_named(edit state, "Gus", "acf", "Yara")
  expect_comparison(
    edit state,
    "Xan",
    "Yara",
    "first cousin, and also half first cousin",
    "3/16",
    has_remark: true,
    lines: 3,
  )
}

test "a name that goes through a couple says whether a twin is identical" {
  (typed, twin) = each(("ai", "identical twin brother"), ("atm", "twin brother"))
  var state = entered("Tom", [("Tom", typed, "Tim"), ("Tom", "arf", "Una"), ("Una", "asf", "Vera")])
  expect_comparison(edit state, "Vera", "Tim", "sister's partner's {twin}", "0")
  expect_comparison(edit state, "Tim", "Vera", "{twin}'s partner's sister", "0")
  expect_comparison(edit state, "Una", "Tim", "brother-in-law", "0")
}

const gestures = [
  up,
  down,
  left,
  right,
  " ",
  "\t",
  escape,
  "\r",
  "nf",
  "nu",
  "ap",
  "arm",
  "acf",
  "asu",
  "atm",
  "ai",
  "adf",
  "aom",
  "jp",
  "jr",
  "jc",
  "js",
  "jt",
  "ji",
  "jd",
  "jo",
  "jx",
  "jm",
  "m",
  "M",
  "t",
  "x",
  "u",
  "U",
  "sm",
  "r界\r",
  "ca",
  "cc",
  "cd",
  "cp",
  "cy100\r",
  "f",
  "?",
  "o",
]

test "no keys break the screen, and undo leads back to the start" (
  choices: List<u8>,
  columns: u8,
  rows: u8,
) {
  var state = App.new(example.example_chart())
  size = (Int(columns % 100), Int(rows % 30))
  for choice in choices.first_items(40) {
    _ = type_into(edit state, gestures[choice % gestures.size], size)
    expect state.is_empty() or state.cursor < state.chart().places.size
    expect state.comparison.map(found => (found.first, found.second)) == state.pair()
  }

  _ = type_into(edit state, escape + "u".repeat(min(choices.size, 40)))
  expect state.chart() == example.example_chart()
}
