import random
import ./chart { Place, generations_of, place_at, rows_of }
import ./comparison
import ./family { Couple }
import ./model { Model, Refused, model_of }
import ./moving
import ./samples {
  chart_of, charted, columns_of, id_of, placed_at, random_chart, separate_families, side_by_side,
  untidy_chart, with_more_partners, with_random_marks, with_random_sexes,
}
import ./tidy

// Lists the names from left to right, with a slash between generations.
fn rows(drawn: Chart) -> Text {
  rows_of(drawn.places)
    .map(row => row.map(id => Text(drawn.family.people[id].name)).join(" "))
    .join(" / ")
}

fn tidy_chart(statements: Str) -> Chart { tidy.tidied(chart_of(statements)) }

fn with_relative(original: Chart, name: Str, relation: Relation, sex: Sex) -> Chart {
  add_relative(original, id_of(original.family, name), relation, sex)
}

test "parents go above, with the father on the left" {
  first = add_stranger(Chart.empty(), :female, 0)
  expect rows(add_parents(first, 0)) == "Abel Bea / Ada"
  expect add_parents(add_parents(first, 0), 0) fails Refusal.too_many_parents
}

test "a sibling is given parents, and comes after the others" {
  expect rows(with_relative(tidy_chart("Zia"), "Zia", :sibling, :male)) == "Ben Ada / Zia Abel"
  expect rows(with_relative(tidy_chart("Al + Ada > Bob; Cy + Cia > Dan"), "Bob", :sibling, :male))
    == "Al Ada Cy Cia / Bob Abel Dan"
}

test "a partner goes on the outside, and a twin goes next to their twin" {
  siblings = tidy_chart("Al + Ada > Bob Cy")
  expect rows(with_relative(siblings, "Bob", :partner, :female)) == "Al Ada / Bea Bob Cy"
  expect rows(with_relative(siblings, "Bob", :twin, :female)) == "Al Ada / Bea Bob Cy"
}

test "a new sibling doesn't split a couple, or cross the line to the in-laws" {
  couple = tidy_chart("Al + Ada > Bob; Cy + Cia > Dia; Bob + Dia")
  expect rows(with_relative(couple, "Bob", :sibling, :male)) == "Al Ada Cy Cia / Abel Bob Dia"
}

test "people who were placed first are arranged as they're joined" {
  strangers = tidy_chart("Al; Cy; Ada")
  joined = join(join(strangers, 1, :child, 0), 1, :child, 2)
  expect rows(joined) == "Al Ada / Cy" and joined.family.are_partners(0, 2) and tidy.is_tidy(joined)
}

test "two families that are joined don't get shuffled together" {
  apart = tidy_chart("Al + Ada > Bob Ben Bo; Cy + Cia > Dan")
  expect rows(join(apart, 6, :partner, 4)) == "Al Ada / Bob Ben Bo Cy Cia / Dan"
}

test "a chart that was arranged by hand stays as it is" {
  by_hand = moving.shift(tidy_chart("Al + Ada > Bob"), Set.of([Id(2)]), 7)
  expect with_relative(by_hand, "Bob", :partner, :female).places[..3] == by_hand.places
}

test "a new stranger doesn't change the generations that a join has just settled" {
  var current = tidy_chart("Al; Bob; Cy; Dan; Ed; Fin; Gus")
  for (child, parent, is_adopted) in [
    ("Gus", "Bob", false),
    ("Fin", "Al", false),
    ("Fin", "Dan", true),
    ("Cy", "Ed", false),
    ("Ed", "Bob", false),
    ("Dan", "Ed", true),
    ("Gus", "Al", true),
    ("Cy", "Al", true),
  ] {
    family = copy current.family
    current = join(current, id_of(family, child), child_relation(is_adopted), id_of(family, parent))
  }

  expect generations_of(add_stranger(current, :male, 0).places)[..7]
    == generations_of(current.places)
}

fn expect_generations_kept(before: Chart, after: Chart) {
  size = before.places.size
  added_on_top = after.places[0].generation - before.places[0].generation
  expect generations_of(after.places)[..size]
    == generations_of(before.places).map(level => level + added_on_top)
  expect added_on_top == 0 or rows_of(after.places)[0].all(id => id >= size)
}

test "a new person changes nobody's generation, except by adding one at the top" (
  seed: u64,
  anchor: Pick,
  relation: Relation,
) {
  before = random_chart(seed, 40)
  expect_generations_kept(before, add_stranger(before, :unknown, 0))
  if relation is not :parent or before.family.people[anchor].birth_parents.size < 2 {
    expect_generations_kept(before, add_relative(before, anchor, relation, :unknown))
  }
}

test "a new sibling of somebody whom their sister adopted doesn't pull the family down" {
  expect rows(with_relative(tidy_chart("Al + Ada > Bea Cy; Bea ~ Cy; Dan"), "Cy", :sibling, :male))
    == "Al Ada Dan / Bea Abel / Cy"
}

test "a link that would make somebody their own ancestor is refused" {
  line = tidy_chart("Al > Bob; Bob ~ Cy")
  expect join(line, 0, each(Relation.child, :adopted_child), each(0..3)) fails Refusal.own_ancestor
  expect join(line, 0, :sibling, 1) fails Refusal.own_ancestor
}

test "the same link can't be made twice" {
  expect join(tidy_chart("Al + Ada > Bob Cy"), 2, :sibling, 3) fails Refusal.already_joined
  expect join(tidy_chart("Al + Ada"), 0, :partner, 1) fails Refusal.already_joined
}

fn merge_by_name(original: Chart, kept: Str, gone: Str) -> Chart {
  merge(original, id_of(original.family, kept), id_of(original.family, gone))
}

test "a merge brings the smaller family to the level of the larger, whoever stays" {
  apart = tidy_chart("Cy + Cia > Dan; Al + Ada > Bob Bea; Bob ~ Ed; Fin")
  expect rows(merge_by_name(apart, "Ed", "Dan")) == "Al Ada Fin / Cy Cia Bob Bea / Ed"
  expect rows(merge_by_name(apart, "Dan", "Ed")) == "Al Ada Fin / Cy Cia Bob Bea / Dan"
}

test "two families that are merged don't get shuffled together" {
  apart = tidy_chart("Al + Ada > Bob Bea; Cy + Cia > Dan; Bob ~ Ed; Fin + Fia > Gus")
  expect rows(merge_by_name(apart, "Ed", "Dan")) == "Al Ada Fin Fia / Bob Bea Gus Cy Cia / Ed"
}

test "a merge within one family moves people down as far as their links need" {
  uneven = tidy_chart("Al > Bob Bea; Bob > Cy; Bea + Dan > Eva")
  expect rows(merge_by_name(uneven, "Dan", "Cy")) == "Al / Bob Bea / Dan / Eva"
}

test "on a tidy chart, a stranger who stays takes the place of the one who goes" {
  before = tidy_chart("Al + Ada > Bob Ben Bea; Max")
  after = merge_by_name(before, "Max", "Bob")
  expect rows(after) == "Al Ada / Max Ben Bea" and tidy.is_tidy(after)
}

test "a merge leaves the others where they are on a chart that was arranged by hand" {
  by_hand = moving.shift(tidy_chart("Al + Ada > Bob; Cy + Cia > Dan"), Set.of([Id(5)]), 7)
  expect merge(by_hand, 0, 3).places == by_hand.places[..3] + by_hand.places[4..]
}

// Where somebody was before a join or a merge, and where they are after it.
type Shift { id: Id, before: Place, after: Place }

// Makes `relative` that relation of `anchor`, or with none merges them into `anchor`. Returns what
// became of each person who's on both charts, and the places of any who were invented.
fn shifts_by(
  before: Chart,
  relative: Id,
  relation: Relation?,
  anchor: Id,
) -> (List<Shift>, List<Place>) {
  var ids = before.family.ids()
  after = if relation is some(joined_as) {
    join(before, relative, joined_as, anchor)
  } else {
    _ = ids.remove(relative)
    merge(before, anchor, relative)
  }

  shifts = List.filled_by(ids.size, at => Shift {
    id: ids[at],
    before: before.places[ids[at]],
    after: after.places[at],
  })

  (shifts, after.places[ids.size..])
}

// Says whether the two would overlap in their new generations, had they kept their columns and the
// first then slid by this many.
fn would_overlap(a: Shift, b: Shift, slide: Int = 0) -> Bool {
  a.id != b.id
    and a.after.generation == b.after.generation
    and (a.before.column + slide - b.before.column).abs() < 2
}

// How far the first is below the second afterwards. It's 0 if they were merged.
fn generations_apart(shifts: [Shift], a: Id, b: Id) -> Int {
  [first, second] = [a, b].filter_map(
    id => shifts.first_where(shift => shift.id == id)?.after.generation
  ) else return 0
  first - second
}

const joins_and_merge: List<Relation?> = Relation.all.map(relation => some(relation)) + [none]

test "by hand, a join or merge moves nobody sideways if everybody has room where they are" (
  seed: u64,
) {
  before = separate_families(seed, [4, 6, 3])
  if tidy.is_tidy(before) { return }

  for relative in 0..13 {
    for relation in joins_and_merge {
      (shifts, invented) = shifts_by(before, relative, relation, Id(seed % 13)) catch _ { continue }
      if invented.is_empty() and shifts.all(a => not shifts.any(b => would_overlap(a, b))) {
        expect shifts.all(shift => shift.after.column == shift.before.column)
      }
    }
  }
}

test "by hand, a family that changes generation slides whole, by the fewest columns that it can" (
  seed: u64,
) {
  before = separate_families(seed, [4, 6, 3])
  if tidy.is_tidy(before) { return }

  anchor = Id(seed % 13)
  ours = before.family.relatives_of([anchor])
  for relative in 0..13 {
    theirs = before.family.relatives_of([relative])
    smaller = if ours.size < theirs.size { ours } else { theirs }
    if theirs == ours or smaller.size == 1 { continue }

    for relation in joins_and_merge {
      (shifts, invented) = shifts_by(before, relative, relation, anchor) catch _ { continue }
      gap = before.places[relative].generation - before.places[anchor].generation
      if gap == generations_apart(shifts, relative, anchor) { continue }

      movers = shifts.filter(shift => smaller.has(shift.id))
      others = shifts.filter(shift => not smaller.has(shift.id))
      slide = List
          .filled_by(99, at => at - 49)
          .filter(slide => movers.all(a => not others.any(b => would_overlap(a, b, slide))))
          .min_by(slide => (slide.abs(), -slide))
        else panic("the chart isn't that wide")
      expect movers.all(shift => shift.after.column == shift.before.column + slide)

      // The others step aside only for an invented parent, or if levelling made them overlap.
      expect others.all(shift => {
        shift.after.column == shift.before.column
          or invented.any(place => place.generation == shift.after.generation)
          or others.any(other => would_overlap(shift, other))
      })
    }
  }
}

test "a family slides right on a tie, unless that's off the chart" {
  (at, slide) = each((9, 2), (99_999, -2))
  by_hand = placed_at("Al > Bob; Bob > Cy; Dan + Dia", [0, at, 0, at - 5, at])
  expect columns_of(join(by_hand, 3, :adoptive_parent, 2)) == [0, at, 0, at - 5 + slide, at + slide]
}

test "a family that has no room anywhere on the chart is refused" {
  by_hand = placed_at("Al > Bob; Bob > Cy; Dan + Dia", [0, 100_000, 0, -100_000, 100_000])
  expect join(by_hand, 3, :adoptive_parent, 2) fails Refusal.off_the_edge
}

test "whoever goes in a merge isn't in the way" {
  by_hand = placed_at("Al > Bob; Bob > Cy; Dan + Dia", [0, 5, 0, 5, 7])
  expect columns_of(merge(by_hand, 3, 1)) == [0, 0, 5, 7]
}

test "invented parents don't push a family that has changed generation" {
  by_hand =
    placed_at("Al > Bob; Bob > Cia; Cia + Cy; Ed > Dia; Dan + Dia", [-9, -9, -6, -4, 1, 2, 0])
  after = join(by_hand, 6, :sibling, 3)
  expect columns_of(after) == columns_of(by_hand) + [-3, -1]
}

test "a sibling for somebody whom their sister adopted doesn't sink the family onto a stranger" {
  by_hand =
    placed_at("Al + Ada > Bea Cy; Bea ~ Cy; Dan + Dia; Ed > Fin", [0, 2, 1, 1, 9, 11, 20, -1])
  after = join(by_hand, 4, :sibling, 3)
  expect rows(after) == "Al Ada Ed / Fin Bea Dan Dia / Cy"
    and columns_of(after) == columns_of(by_hand)
}

test "removing a whole generation closes the gap" {
  expect rows(remove(tidy_chart("Al > Bob; Bob > Cy"), 1)) == "Al / Cy"
}

test "a name is trimmed, and can't be blank" {
  expect rows(rename(tidy_chart("Al"), 0, " Zoë ")) == "Zoë"
  expect rename(tidy_chart("Al"), 0, each(" ", "a\x1b[2J")) fails Refusal.bad_name
}

// Returns the chart as it might be had this person been entered twice. The second entry comes last,
// and has some of their links and marks.
fn entered_twice(once: Chart, id: Id, seed: u64) -> Chart {
  var rng = random.new(seed), family = copy once.family
  (whole, again) = (once.family.people[id], family.add_person(:unknown))
  known = rng.below(whole.birth_parents.size + 1)
  family.people[id].birth_parents.truncate(known)
  family.people[again].birth_parents = whole.birth_parents[rng.below(known + 1)..]
  if whole.twin is not none and known < 2 {
    (family.people[id].twin, family.people[again].twin) = (none, whole.twin)
    family.people[again].birth_parents = whole.birth_parents
    family.people[again].sex = whole.sex
  }

  adopters = rng.below(whole.adoptive_parents.size + 1)
  family.people[again].adoptive_parents = family.people[id].adoptive_parents.split_off(adopters)
  if rng.below(2) == 0 {
    (family.people[id].marks, family.people[again].marks) = (Marks {}, whole.marks)
  }

  // Twins have to go to the same entry, so the choice is by the first of them.
  goes_to_second = List.filled_by(again, _ => rng.below(2) == 0)
  for child in once.family.children()[id] {
    if not goes_to_second[once.family.born_with(child)[0]] { continue }

    edit person = family.people[child]
    for edit parent in person.birth_parents {
      if parent == id { parent = again }
    }

    for edit parent in person.adoptive_parents {
      if parent == id { parent = again }
    }

    if person.birth_parents is [a, b] { family.couples.push_unique(Couple.of(a, b)) }
  }

  Chart.new(family, once.places + [place_at(once.places[id].generation, 99)])
}

// Every share, relationship and family history is worked out from the chart alone.
test "merging somebody who was entered twice gives the very chart that has them once" (seed: u64) {
  once = charted(with_random_marks(untidy_chart(seed, 12), seed).family)
  for id in 0..12 { expect merge(entered_twice(once, id, seed), id, 12) == once }
}

test "the words and shares are the same if it's the later entry that stays" (seed: u64) {
  once =
    charted(with_random_sexes(with_more_partners(untidy_chart(seed, 12), 2, seed), seed).family)
  again = Id(seed % 12)
  merged = merge(entered_twice(once, again, seed), 12, again)
  new_ids = List.filled_by(12, id => merging.id_after(id, 12, again))
  for b in 0..12 {
    for a in 0..b {
      expected = comparison.compare(once, a, b)
      found = comparison.compare(merged, new_ids[a], new_ids[b])
      expect found.naming == expected.naming and found.share.text() == expected.share.text()
    }
  }
}

test "a whole family that was entered twice is merged from the top, with no dead end" (seed: u64) {
  once = with_random_sexes(untidy_chart(seed, 10), seed).family
  var current = charted(side_by_side(once, once))

  // Birth parents have lower ids than their children, and the next entry to go is always at 10.
  for id in 0..10 {
    current = merge(current, id, 10) catch refusal {
      expect refusal.message.contains("unlink them first (j, then x)")
      merge(unlink(current, id, 10), id, 10)
    }
  }

  expect model_of(current.family) == model_of(once)
}

type Pick = u8 where it < 12

type Step =
  | stranger(Sex, Pick)
  | parents(Pick)
  | relative(Pick, Relation, Sex)
  | child_of_two(Pick, Pick, is_adopted: Bool)
  | join(Pick, Relation, Pick)
  | unlink(Pick, Pick)
  | merge(Pick, Pick)
  | remove(Pick)
  | set_sex(Pick, Sex)
  | rename(Pick)
  | set_marks(Pick, Marks)
  | tidy
  | slide(Pick, i8)
  | lift(Pick, Bool)

fn child_relation(is_adopted: Bool) -> Relation {
  if is_adopted { :adopted_child } else { :child }
}

fn apply(before: Chart, step: Step) -> Chart {
  size = before.places.size
  if size == 0 { return add_stranger(before, :unknown, 0) }

  match step {
    :stranger(sex, near) => add_stranger(before, sex, before.places[near % size].generation)
    :parents(id) => add_parents(before, id % size)
    :relative(id, relation, sex) => add_relative(before, id % size, relation, sex)
    :child_of_two(a, b, is_adopted) =>
      add_relative(before, a % size, child_relation(is_adopted), :female, b % size)
    :join(a, relation, b) => join(before, a % size, relation, b % size)
    :unlink(a, b) => unlink(before, a % size, b % size)
    :merge(kept, gone) => merge(before, kept % size, gone % size)
    :remove(id) => remove(before, id % size)
    :set_sex(id, sex) => set_sex(before, id % size, sex)
    :rename(id) => rename(before, id % size, "Renamed")
    :set_marks(id, marks) => set_marks(before, id % size, marks)
    :tidy => tidy.tidied(before)
    :slide(id, columns) =>
      moving.shift(before, moving.branch_of(before.family, id % size), columns % 8)
    :lift(id, is_down) =>
      moving.shift(before, Set.of([Id(id % size)]), 0, if is_down { 1 } else { -1 })
  }
}

fn is_or_descends_from(family: Family, id: Id, ancestor: Id) -> Bool {
  id == ancestor
    or family.people[id].parents().any(parent => is_or_descends_from(family, parent, ancestor))
}

// `misplaced` would mean that the chart's own check had to stop a mistake in the layout.
test "no run of edits is refused for its layout, or for a loop that isn't one" (steps: List<Step>) {
  var current = tidy_chart("Al + Ada > Bob Bea; Bob ~ Cy")
  for step in steps.first_items(30) {
    size = current.places.size
    after = apply(current, step) catch refusal {
      expect refusal != :misplaced
      if refusal == :own_ancestor and step is :join(child, :child | :adopted_child, parent) {
        expect is_or_descends_from(current.family, parent % size, child % size)
      }

      continue
    }

    expect rows_of(after.places).all(row => not row.is_empty())
    current = after
  }
}

// Returns what the step should make of the family, or fails if it should be refused.
fn modeled(before: Model, step: Step) -> Model {
  size = before.sexes.size
  if size == 0 { return Model { sexes: [:unknown], marks: [Marks {}] } }

  var after = copy before
  match step {
    :stranger(sex, _) => _ = after.add_person(sex)
    :parents(id) => {
      after.add_parents(id % size)
      if after == before { fail Refused {} }
    }
    :relative(id, relation, sex) => after.join(after.add_person(sex), relation, id % size)
    :child_of_two(a, b, is_adopted) => {
      child = after.add_person(:female)
      for parent in [a, b] { after.join(child, child_relation(is_adopted), parent % size) }
    }
    :join(a, relation, b) => after.join(a % size, relation, b % size)
    :unlink(a, b) => after.unlink(a % size, b % size)
    :merge(kept, gone) => after.merge(kept % size, gone % size)
    :remove(id) => after.remove(id % size)
    :set_sex(id, sex) => after.set_sex(id % size, sex)
    :set_marks(id, marks) => after.set_marks(id % size, marks)
    :rename(_) | :tidy | :slide(_, _) | :lift(_, _) => {}
  }

  if not after.keeps_the_rules() { fail Refused {} }
  after
}

fn names_on(drawn: Chart) -> List<Text> { drawn.family.people.map(person => Text(person.name)) }

// Returns the chart after the step, which is the same one if it's refused.
fn apply_beside_model(before: Chart, step: Step) -> Chart {
  expected: Model? = modeled(model_of(before.family), step) catch _ { none }
  after = apply(before, step) catch _ {
    expect expected is none
    return before
  }

  expect model_of(after.family) == expected
  if step is :set_marks(_, _) {
    expect before.places.is_empty() or after.places == before.places
  }

  var names = names_on(before)
  if step is :remove(id) and names.size > 0 { _ = names.remove(id % names.size) }
  if step is :merge(_, gone) and names.size > 0 { _ = names.remove(gone % names.size) }
  if step is :rename(id) and names.size > 0 { names[id % names.size] = "Renamed" }
  expect names_on(after).first_items(names.size) == names
  after
}

test "a fair edit is accepted, makes the link that was asked for and keeps every other" (
  seed: u64,
  steps: List<Step>,
) {
  var current = with_random_marks(untidy_chart(seed, 7), seed)
  for step in steps.first_items(30) { current = apply_beside_model(current, step) }
}

test "every single edit of these families does what the model says" {
  unmarked = tidy_chart(
    each(
      "Al + Ada > Bob Ben Bo Bea Bia; Bob = Ben; Bob = Bo; Bo ^ Bea; Bia ~ Cy",
      "Al + Ada > Bea Bia Cia Dia; Bea = Bia; Cia = Dia; Bea ~ Ed; Al ~ Ed",
      "Al > Bob; Ada > Bea; Alex > Cy; Dan > Eva; Al + Dan ~ Bea; Bob + Bea",
      "Al + Ada > Bob Bea; Bob ^ Bea; Bob + Bea > Cia; Bob + Cia; Fin + Fia ~ Cia",
    )
  )

  start = with_random_marks(unmarked, 1)
  for a in 0..start.places.size {
    var steps: List<Step> = [:parents(Pick(a)), :remove(Pick(a))]
    for is_proband in [false, true] {
      steps.push(:set_marks(Pick(a), Marks { status: :affected, is_proband }))
    }

    for sex in Sex.all {
      steps.push(:set_sex(Pick(a), sex))
      for relation in Relation.all { steps.push(:relative(Pick(a), relation, sex)) }
    }

    for b in 0..start.places.size {
      steps.push(:unlink(Pick(a), Pick(b)))
      steps.push(:merge(Pick(a), Pick(b)))
      for is_adopted in [false, true] { steps.push(:child_of_two(Pick(a), Pick(b), is_adopted)) }
      for relation in Relation.all { steps.push(:join(Pick(a), relation, Pick(b))) }
    }

    for step in steps { _ = apply_beside_model(start, step) }
  }
}
