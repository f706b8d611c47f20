// The proband's family history: who else has the condition or carries it, and how near they are.
import ./captions
import ./chart { Chart }
import ./comparison { Naming }
import ./family { Family, Id }
import ./fraction { Exact, Fraction, is_less }
import ./labels
import ./picture { Picture }
import ./relatedness { defined_share }

// The counts are all in one sentence, which says "degree" only the first time.
table Degree | in_row: Str     | in_count: Str {
  first      | "first degree"  | "first degree"
  second     | "second degree" | "second"
  third      | "third degree"  | "third"
  distant    | "distant"       | "distant"
}

// It goes by the share alone, and is none for somebody who isn't related by birth.
spec fn defined_degree(share: Exact) -> Degree? {
  if share.numerator == 0 { return none }
  if is_less(share, Exact { numerator: 1, halvings: 3 }) { return :distant }
  if is_less(share, Exact { numerator: 1, halvings: 2 }) { return :third }
  if is_less(share, Exact { numerator: 1, halvings: 1 }) { return :second }
  :first
}

fn degree_of(share: Fraction) -> Degree? {
  claim result == defined_degree(share.exact())

  if share.is_zero() { return none }

  half = Fraction.of(1).half()
  if share.is_below(half.half().half()) { return :distant }
  if share.is_below(half.half()) { return :third }
  if share.is_below(half) { :second } else { :first }
}

// `naming` says what the person is to the proband.
data Row { id: Id, share: Fraction, naming: Naming }

// Says that each other person who's affected or a carrier has one row, with their exact share, and
// that nobody else has any.
spec fn lists_everybody_once(chart: Chart, proband: Id, rows: [Row]) -> Bool {
  rows.all_distinct(row => row.id)
    and every row in rows {
      is_listed(chart, proband, row.id)
        and row.share.exact() == defined_share(chart, proband, row.id)
    }
    and every id in 0..chart.places.size {
      if is_listed(chart, proband, id) {
        any row in rows { row.id == id }
      }
    }
}

spec fn is_listed(chart: Chart, proband: Id, id: Int) -> Bool {
  id != proband
    and chart.family.people.get(id) is some(person)
    and person.marks.status is :affected | :carrier
}

fn unsorted_rows(chart: Chart, proband: Id) -> List<Row> {
  claim lists_everybody_once(chart, proband, result)

  ids = chart.family
    .ids_where(person => person.marks.status is not :neither)
    .filter(id => id != proband)
  shares = relatedness.shares_with(chart, proband, ids)
  namings = comparison.namings(chart, proband, ids)
  List.filled_by(ids.size, at => Row { id: ids[at], share: shares[at], naming: namings[at] })
}

fn sorted_rows(drawn: Picture, proband: Id) -> List<Row> {
  claim lists_everybody_once(drawn.chart, proband, result)

  // The sorts are stable, so the first one breaks the second one's ties.
  var rows = unsorted_rows(drawn.chart, proband)
  rows.sort_by(row => (drawn.chart.places[row.id].generation, drawn.numbers[row.id]))
  rows.sort_with((a, b) => b.share.is_below(a.share))
  rows
}

fn count_affected(family: Family, rows: [Row], degree: Degree) -> Size {
  require every row in rows { row.id < family.people.size }
  claim result == rows.count(
    row => family.people[row.id].marks.status is :affected
      and defined_degree(row.share.exact()) == degree
  )

  rows.count(
    row => family.people[row.id].marks.status is :affected and degree_of(row.share) == degree
  )
}

// Returns the history's lines, or none if there's no proband.
pub fn lines(drawn: Picture) -> List<Text>? {
  family = drawn.chart.family
  proband = try family.proband()
  rows = sorted_rows(drawn, proband)

  var text: List<Text> = [
    "Family history of {family.people[proband].name} ({drawn.reference(proband)})",
  ]
  first_unrelated = rows.find_where(row => row.share.is_zero())
  for at, row in rows {
    if at == first_unrelated { text.push("Not related by birth") }
    text.push(row.text(drawn))
  }

  counts =
    Degree.all.map(degree => Text("{count_affected(family, rows, degree)} {degree.in_count}"))
  text.push("Affected relatives by birth: {counts.join(", ")}.")
  if rows.filter_map(row => captions.missing_parent_remark(row.naming)).first() is some(remark) {
    text.push(remark)
  }

  text
}

// As in "IV-2 Kofi, affected, 7 y: brother. 1/2, first degree."
fn Row.text(self, drawn: Picture) -> Text {
  person = drawn.chart.family.people[@id]
  var text: Text = "{drawn.reference(@id)} {person.name}, {person.marks.status.name}"
  if labels.age(person.marks) is some(age) {
    text.add(", {age}")
  } else if person.marks.is_deceased {
    text.add(", deceased")
  }

  if captions.names(@naming) is some(names) { text.add(": {names}") }
  if degree_of(@share) is some(degree) { text.add(". {@share.text()}, {degree.in_row}") }
  "{text}."
}
