// The state of the interface, and what a trainee can do to it. There are no ports here.
import ./chart { Chart, rows_of }
import ./comparison { Comparison }
import ./descent { Line }
import ./editing
import ./example
import ./family { Id, Refusal, Relation, Sex, id_without }
import ./history
import ./marks { Age, Marks }
import ./merging
import ./moving
import ./picture { Picture }
import ./tidy
import ./wiring { Point }

// What the next key is for.
pub type Mode =
  | browsing
  | choosing(Menu)
  | typing(Question)
  | moving(Move)
  | reading_help
  // The lines are kept because the view runs many times for each key. No edit can be made here.
  | reading_history(Frozen<List<Text>>)

// menus.stet has the choices in each.
pub type Menu = relatives | links | sexes(SexFor) | marks

pub type SexFor = stranger | relative(Relation) | current

pub type Question = new_name | age

// Each step of a move starts again from `start`, so those who step aside come back once the group
// has gone by. The group may be a whole branch or one person.
pub data Move { start: Frozen<Chart>, group: Set<Id>, columns: Int = 0, generations: Int = 0 }

pub data Notice { text: Text, is_warning: Bool }

type Snapshot { chart: Frozen<Chart>, cursor: Id }

pub type App {
  pub readonly picture: Frozen<Picture>,
  // It means nothing while the chart is empty.
  pub readonly cursor: Id = 0,
  // Up to two people, in the order that they were selected.
  pub readonly selected: List<Id> = [],
  // How the people of `pair` are related. It's kept because the view runs many times for each key.
  pub readonly comparison: Frozen<Comparison>? = none,
  // Which of the comparison's listed lines is lit alone, if any.
  pub readonly line_number: Size? = none,
  pub mode: Mode = :browsing,
  pub notice: Notice? = none,
  // Why the chart hasn't been saved. Unlike a notice, it stays when a key is pressed.
  pub save_failure: Text? = none,
  // The name or the age that's being typed.
  pub typed: Text = "",
  // The cell of the chart that's at the top left of the screen.
  pub origin: Point = Point { x: 0, y: 0 },
  past: List<Snapshot> = [],
  future: List<Snapshot> = [],
}
  claim is_up_to_date(@comparison, @picture.chart, pair_of(@selected, @cursor))
  // A refused change alters nothing, not even the selection or what can be undone.
  claim every method {
    if fails {
      @picture.chart == (old @picture).chart
        and @cursor == old @cursor
        and @selected == old @selected
        and @past == old @past
        and @future == old @future
    }
  }

spec fn is_up_to_date(kept: Frozen<Comparison>?, shown: Chart, pair: (Id, Id)?) -> Bool {
  (first, second) = pair else return kept is none
  kept is some(found) and comparison.is_about(found, shown, first, second)
}

pub fn App.new(take start: Chart) -> App { App { picture: Frozen.of(Picture.new(start)) } }

pub fn App.chart(self) -> read Chart { @picture.chart }

pub fn App.is_empty(self) -> Bool { @chart().places.is_empty() }

pub fn App.name_of(self, id: Id) -> Str { @chart().family.people[id].name }

pub fn App.marks_of(self, id: Id) -> Marks { @chart().family.people[id].marks }

pub fn App.tell(edit self, text: Str) { @notice = Notice { text, is_warning: false } }

pub fn App.warn(edit self, text: Str) { @notice = Notice { text, is_warning: true } }

pub fn App.ask(edit self, question: Question) { (@mode, @typed) = (:typing(question), "") }

// Moves the cursor to a neighbor in its generation, if there is one.
pub fn App.step_across(edit self, step: Int) {
  row = rows_of(@chart().places)[@chart().places[@cursor].generation]
  if row.get(@picture.numbers[@cursor] - 1 + step) is some(id) { @move_cursor(id) }
}

// Moves the cursor a generation down or up, to the nearest child or parent there, or else to the
// nearest person.
pub fn App.step_down(edit self, step: Int) {
  (people, places, rows) = (@chart().family.people, @chart().places, rows_of(@chart().places))
  row = rows.get(places[@cursor].generation + step) else return
  nearest = row.min_by(id => {
    is_linked = people[id].has_parent(@cursor) or people[@cursor].has_parent(id)
    (not is_linked, (places[id].column - places[@cursor].column).abs())
  }) else return

  @move_cursor(nearest)
}

fn App.move_cursor(edit self, id: Id) {
  if @selected.size == 2 { @cursor = id } else { @select(@selected, id) }
}

// The two people who are compared. Until a second one is selected, the cursor stands in.
pub fn App.pair(self) -> (Id, Id)? { pair_of(@selected, @cursor) }

fn pair_of(selected: [Id], cursor: Id) -> (Id, Id)? {
  match selected {
    [first, second] => (first, second)
    [first] if first != cursor => (first, cursor)
    else => none
  }
}

// Selects the person at the cursor, or lets them go. Selecting a third person starts a new pair.
pub fn App.toggle_selection(edit self) {
  var selected = copy @selected
  if selected.find(@cursor) is some(at) {
    _ = selected.remove(at)
  } else {
    if selected.size == 2 { selected.clear() }
    selected.push(@cursor)
  }

  @select(selected, @cursor)
}

pub fn App.clear_selection(edit self) { @select([], @cursor) }

fn App.select(edit self, take selected: List<Id>, cursor: Id) {
  @comparison = compared(@chart(), pair_of(selected, cursor))
  (@selected, @cursor, @line_number) = (selected, cursor, none)
}

fn compared(shown: Chart, pair: (Id, Id)?) -> Frozen<Comparison>? {
  (first, second) = try pair
  Frozen.of(comparison.compare(shown, first, second))
}

// Lights the next line by itself, or all of them again after the last.
pub fn App.next_line(edit self) {
  count = @comparison?.listed_lines().size else return
  next = if @line_number is some(current) { current + 1 } else { 0 }
  @line_number = if next < count { next } else { none }
}

pub fn App.single_line(self) -> Line? { (try @comparison).listed_lines()[try @line_number] }

pub fn App.open_history(edit self) {
  lines = history.lines(@picture) else [
    "There's no proband yet. To choose one, press Esc, go to that person, and press c and then p.",
  ]

  @mode = :reading_history(Frozen.of(lines))
}

pub fn App.open_example(edit self) { @change(example.example_chart(), 0) }

pub fn App.add_stranger(edit self, sex: Sex) {
  generation = if @is_empty() { 0 } else { @chart().places[@cursor].generation }
  @change(editing.add_stranger(@chart(), sex, generation), @chart().places.size)
}

pub fn App.add_parents(edit self) { @change(editing.add_parents(@chart(), @cursor), @cursor) }

// The cursor stays where it is, since a trainee often adds several children in a row.
pub fn App.add_relative(edit self, relation: Relation, sex: Sex) {
  id = @chart().places.size
  @change(editing.add_relative(@chart(), @cursor, relation, sex, @other_parent(relation)), @cursor)
  @tell("Added {@name_of(id)}, {@picture.reference(id)}.")
}

// A new child also belongs to the partner of the person at the cursor, if there's just one who
// could be their parent, or one who's selected.
fn App.other_parent(self, relation: Relation) -> Id? {
  if relation is not :child | :adopted_child { return none }

  partners = @chart().family
    .partners_of(@cursor)
    .filter(
      partner => relation is :adopted_child or @chart().family.can_have_child(@cursor, partner)
    )
  if @selected.first_where(id => partners.has(id)) is some(chosen) { return chosen }
  if partners.size > 1 { fail Refusal.which_partner }
  partners.first()
}

// Makes the second of the pair this relation of the first.
pub fn App.join(edit self, relation: Relation) {
  (first, second) = @pair() else fail Refusal.same_person
  @change(editing.join(@chart(), second, relation, first), @cursor)
}

pub fn App.unlink(edit self) {
  (first, second) = @pair() else fail Refusal.same_person
  @change(editing.unlink(@chart(), first, second), @cursor)
}

// Makes the pair one person. The first of them stays.
pub fn App.merge(edit self) {
  (kept, gone) = @pair() else fail Refusal.same_person
  message: Text = "Merged {@name_of(gone)} into {@name_of(kept)}. Press u to undo."
  changed = editing.merge(@chart(), kept, gone)
  @clear_selection()
  @change(changed, merging.id_after(kept, kept, gone))
  @tell(message)
}

pub fn App.set_sex(edit self, sex: Sex) {
  @change(editing.set_sex(@chart(), @cursor, sex), @cursor)
}

pub fn App.rename(edit self, name: Str) {
  @change(editing.rename(@chart(), @cursor, name), @cursor)
}

pub fn App.set_marks(edit self, marks: Marks) {
  @change(editing.set_marks(@chart(), @cursor, marks), @cursor)
}

// An empty answer clears the age.
pub fn App.set_age(edit self, answer: Str) {
  var marks = Marks { ..@marks_of(@cursor), age: none }
  if not answer.is_empty() {
    years = answer.parse_digits(10) else fail Refusal.bad_age
    marks.age = Age.of(years) else fail Refusal.bad_age
  }

  @set_marks(marks)
}

pub fn App.remove(edit self) {
  (removed, name) = (@cursor, Text(@name_of(@cursor)))
  heir = @chart().family.neighbors()[removed].first() else 0
  changed = editing.remove(@chart(), removed)
  @clear_selection()
  @change(changed, id_without(heir, removed))
  @tell("Removed {name}. Press u to undo.")
}

pub fn App.tidy(edit self) {
  @change(tidy.tidied(@chart()), @cursor)
  @tell("The chart is tidy, and will stay so until you move somebody.")
}

pub fn App.begin_move(edit self, takes_branch: Bool) {
  group = if takes_branch { moving.branch_of(@chart().family, @cursor) } else { Set.of([@cursor]) }
  @mode = :moving(Move { start: Frozen.of(@chart()), group })
}

pub fn App.step_move(edit self, columns: Int, generations: Int) {
  :moving(current) = copy @mode else return
  next = Move {
    ..current,
    columns: current.columns + columns,
    generations: current.generations + generations,
  }

  moved = moving.shift(next.start, next.group, next.columns, next.generations)
  if moved == @chart() {
    return @warn("Generations follow from the links, so this one can't go further.")
  }

  @show(moved, @cursor)
  @mode = :moving(next)
}

// The whole move is undone in one step.
pub fn App.end_move(edit self, is_kept: Bool) {
  :moving(current) = replace(edit @mode, :browsing) else return
  moved = copy @chart()
  @show(current.start, @cursor)
  if is_kept { @change(moved, @cursor) }
}

pub fn App.undo(edit self) {
  previous = @past.pop() else return @warn("There's nothing to undo.")
  @future.push(@snapshot())
  @clear_selection()
  @show(previous.chart, previous.cursor)
}

pub fn App.redo(edit self) {
  next = @future.pop() else return @warn("There's nothing to redo.")
  @past.push(@snapshot())
  @clear_selection()
  @show(next.chart, next.cursor)
}

fn App.snapshot(self) -> Snapshot { Snapshot { chart: Frozen.of(@chart()), cursor: @cursor } }

// Makes a change that can be undone.
fn App.change(edit self, take changed: Chart, cursor: Id) {
  if changed == @chart() { return }

  @past.push(@snapshot())
  @future.clear()
  @show(changed, cursor)
}

fn App.show(edit self, take shown: Chart, cursor: Id) {
  @comparison = compared(shown, pair_of(@selected, cursor))
  (@picture, @cursor, @line_number) = (Frozen.of(Picture.new(shown)), cursor, none)
}
