import ./chart { Chart }
import ./editing
import ./example
import ./marks { Marks }
import ./samples { chart_of, id_of, untidy_chart, with_more_partners, with_random_marks }

const affected = Marks { status: :affected }
const carrier = Marks { status: :carrier }
const proband = Marks { status: :affected, is_proband: true }

fn marked(take chart: Chart, marks: [(Str, Marks)]) -> Chart {
  for (name, theirs) in marks {
    chart = editing.set_marks(chart, id_of(chart.family, name), theirs)
  }

  chart
}

fn marked_example() -> Chart {
  marked(example.example_chart(), [
    ("Jade", proband),
    ("Kofi", Marks { ..affected, age: 7 }),
    ("Finn", carrier),
    ("Gita", carrier),
    ("Arthur", Marks { ..affected, is_deceased: true, age: 81 }),
    ("Ivy", affected),
  ])
}

fn history_of(chart: Chart) -> Text { (lines(Picture.new(chart)) else []).join("\n") }

test "rows go by share, and then by generation and number" {
  expect history_of(marked_example()) == """
    Family history of Jade (IV-1)
    III-2 Finn, carrier: father, and also first cousin once removed. 9/16, first degree.
    III-3 Gita, carrier: mother, and also first cousin once removed. 9/16, first degree.
    IV-2 Kofi, affected, 7 y: brother, and also double second cousin. 9/16, first degree.
    I-1 Arthur, affected, d. 81 y: great-grandfather (twice over). 1/4, second degree.
    Not related by birth
    III-4 Ivy, affected: aunt by adoption, and also first cousin once removed by adoption.
    Affected relatives by birth: 1 first degree, 1 second, 0 third, 0 distant.
    """
}

test "the previous proband gets a row" {
  expect history_of(marked(marked_example(), [("Gita", Marks { ..carrier, is_proband: true })]))
    == """
      Family history of Gita (III-3)
      IV-1 Jade, affected: daughter, and also first cousin once removed. 9/16, first degree.
      IV-2 Kofi, affected, 7 y: son, and also first cousin once removed. 9/16, first degree.
      I-1 Arthur, affected, d. 81 y: grandfather. 1/4, second degree.
      III-2 Finn, carrier: partner, and also first cousin. 1/8, third degree.
      Not related by birth
      III-4 Ivy, affected: adoptive sister.
      Affected relatives by birth: 2 first degree, 1 second, 0 third, 0 distant.
      """
}

test "shares follow the chart as it now is, and a missing parent is remarked on" {
  chart = marked(marked_example(), [("Emil", affected)])
  expect history_of(editing.unlink(chart, id_of(chart.family, "Finn"), id_of(chart.family, "Jade")))
    == """
      Family history of Jade (IV-1)
      III-3 Gita, carrier: mother. 1/2, first degree.
      IV-2 Kofi, affected, 7 y: half-brother, and also second cousin. 9/32, second degree.
      I-1 Arthur, affected, d. 81 y: great-grandfather. 1/8, third degree.
      III-1 Emil, affected: first cousin once removed. 1/16, distant.
      III-2 Finn, carrier: first cousin once removed, and also stepfather. 1/16, distant.
      Not related by birth
      III-4 Ivy, affected: aunt by adoption.
      Affected relatives by birth: 0 first degree, 1 second, 1 third, 1 distant.
      A parent who isn't on the chart counts as a stranger, so they may share more.
      """
}

test "a row leaves out an age or a relationship that isn't there" {
  chart = editing.rename(editing.add_stranger(marked_example(), :female, 0), 12, "Zoe")
  text =
    history_of(marked(chart, [("Zoe", carrier), ("Kofi", Marks { ..affected, is_deceased: true })]))
  expect text.contains("\nIV-2 Kofi, affected, deceased: brother")
  expect text.contains("\nNot related by birth\nI-3 Zoe, carrier.\nIII-4 Ivy, affected: aunt")
}

test "the heading is left out if nobody is under it, and the remark comes once" {
  expect history_of(marked(chart_of("Al > Bob Bea Cy"), [
    ("Bob", proband),
    ("Bea", affected),
    ("Cy", carrier),
  ])) == """
    Family history of Bob (II-1)
    II-2 Bea, affected: half-sister. 1/4, second degree.
    II-3 Cy, carrier: half-brother. 1/4, second degree.
    Affected relatives by birth: 0 first degree, 1 second, 0 third, 0 distant.
    A parent who isn't on the chart counts as a stranger, so they may share more.
    """
}

test "a proband who's alone has a count, and without a proband there's no history" {
  expect history_of(marked(chart_of("Al > Bob"), [("Al", Marks { is_proband: true })])) == """
    Family history of Al (I-1)
    Affected relatives by birth: 0 first degree, 0 second, 0 third, 0 distant.
    """
  expect lines(Picture.new(marked(chart_of("Al > Bob"), [("Al", affected)]))) is none
}

test "an identical twin is of the first degree, even above a share of 1" {
  twins = chart_of("Al + Ada > Bob Bea; Bob > Cy; Bea > Cia; Cy + Cia > Dia Eva; Dia = Eva")
  expect history_of(marked(twins, [("Dia", proband), ("Eva", affected)]))
    .contains("17/16, first degree.")
}

// The history as somebody would write it by hand, from what the screen says of each pair.
fn history_by_hand(drawn: Picture, first: Id) -> List<Text> {
  people = drawn.chart.family.people
  title = "{people[first].name} ({drawn.reference(first)})"
  var rows = List<(F64, Size, Size, Text)>(), counts = [0; 4], remarks = List<Text>()
  for id, person in people {
    if id == first or person.marks.status is :neither { continue }

    found = comparison.compare(drawn.chart, first, id)
    var row: Text = "{drawn.reference(id)} {person.name}, {person.marks.status.name}"
    row.add(match (person.marks.is_deceased, person.marks.age) {
      (true, some(age)) => ", d. {age} y"
      (true, none) => ", deceased"
      (false, some(age)) => ", {age} y"
      (false, none) => ""
    })

    names = captions.relationship(drawn, found).cut_text("'s ({drawn.reference(first)}) ").1
    row.add(if names is some(sentence) { ": {sentence}" } else { "." })

    // These families are small enough for a float to hold any share exactly.
    (above, below) = found.share.text().cut('/')
    share = (above.to_float() else 0.0) / ((below else "1").to_float() else 1.0)
    if share > 0.0 {
      degree = [0.5, 0.25, 0.125].count(least => share < least)
      words = ["first degree", "second degree", "third degree", "distant"][degree]
      row.add(" {found.share.text()}, {words}.")
      if person.marks.status is :affected { counts[degree] += 1 }
    }

    rows.push((-share, drawn.chart.places[id].generation, drawn.numbers[id], row))
    if captions.missing_parent_remark(found.naming) is some(remark) { remarks.push_unique(remark) }
  }

  rows.sort_by(row => (row.0, row.1, row.2))
  var text = rows.map(row => copy row.3)
  if rows.find_where(row => row.0 == 0.0) is some(at) { text.insert(at, "Not related by birth") }
  text.insert(0, "Family history of {title}")
  text.push(
    "Affected relatives by birth: {counts[0]} first degree, {counts[1]} second, {counts[2]} third, {counts[3]} distant."
  )
  text + remarks
}

test "each row is what selecting the proband and then that person gives" (seed: u64) {
  drawn = Picture.new(with_random_marks(with_more_partners(untidy_chart(seed, 16), 2, seed), seed))
  expect lines(drawn)
    == history_by_hand(drawn, drawn.chart.family.proband() else panic("there is one"))
}

fn count_on(chart: Chart) -> Text {
  history_of(chart).lines().first_where(line => line.starts_with("Affected"))
    else panic("it has a count")
}

test "no adoption changes the count" (seed: u64) {
  chart = with_random_marks(untidy_chart(seed, 16), seed)
  var by_birth = copy chart.family
  for edit person in by_birth.people { person.adoptive_parents.clear() }
  expect count_on(chart) == count_on(Chart.new(by_birth, chart.places))
}
