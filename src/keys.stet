// What each key does, and the hints that say so.
import extra/tui { Key }
import ./app { App, Mode, SexFor }
import ./family { Relation, Sex }
import ./marks { Marks }

// What a key asks of the world outside the app.
pub type Request = quit | export

// A key, and what it does.
pub type Hint = (Text, Text)

table relation_key(relation: Relation) -> Char {
  :parent          => 'p'
  :partner         => 'r'
  :child           => 'c'
  :sibling         => 's'
  :twin            => 't'
  :identical_twin  => 'i'
  :adopted_child   => 'd'
  :adoptive_parent => 'o'
}

table sex_key(sex: Sex) -> Char {
  :female  => 'f'
  :male    => 'm'
  :unknown => 'u'
}

// Handles a key. While a name or an age is being typed, the view's text input gets the keys
// instead.
pub fn press(edit state: App, key: Key) -> Request? {
  state.notice = none
  dispatch(edit state, key) catch refusal {
    state.warn(refusal.message)
    none
  }
}

fn dispatch(edit state: App, key: Key) -> Request? {
  match state.mode {
    :browsing => return browse(edit state, key)
    :adding => choose_relative(edit state, key)
    :joining => choose_link(edit state, key)
    :choosing_sex(purpose) => choose_sex(edit state, key, purpose)
    :moving(_) => move(edit state, key)
    :marking => choose_mark(edit state, key)
    :renaming | :typing_age => {}
    :reading_help => state.mode = :browsing
    :reading_history(_) => if key is :escape { state.mode = :browsing }
  }

  none
}

fn browse(edit state: App, key: Key) -> Request? {
  match key {
    :char('q') => return :quit
    :char('n') => state.mode = :choosing_sex(:stranger)
    :char('e') if not state.is_empty() => return :export
    :char('o') if state.is_empty() => state.open_example()
    :char('f') => state.open_history()
    :char('?') => state.mode = :reading_help
    :char('u') => state.undo()
    :char('U') => state.redo()
    else => if not state.is_empty() { act_at_cursor(edit state, key) }
  }

  none
}

fn act_at_cursor(edit state: App, key: Key) {
  match key {
    :left => state.step_across(-1)
    :right => state.step_across(1)
    :up => state.step_down(-1)
    :down => state.step_down(1)
    :char(' ') | :enter => state.toggle_selection()
    :escape => state.clear_selection()
    :tab => state.next_line()
    :char('a') => state.mode = :adding
    :char('j') if state.pair() is none =>
      state.warn("To join two people, press Space on one and move to the other.")
    :char('j') => state.mode = :joining
    :char('r') => (state.mode, state.typed) = (:renaming, "")
    :char('s') => state.mode = :choosing_sex(:current)
    :char('c') => state.mode = :marking
    :char('m') => state.begin_move(takes_branch: true)
    :char('M') => state.begin_move(takes_branch: false)
    :char('t') => state.tidy()
    :char('x') | :delete => state.remove()
    else => {}
  }
}

fn move(edit state: App, key: Key) {
  match key {
    :left => state.step_move(-1, 0)
    :right => state.step_move(1, 0)
    :up => state.step_move(0, -1)
    :down => state.step_move(0, 1)
    :enter | :char(' ' | 'm' | 'M') => state.end_move(is_kept: true)
    :escape => state.end_move(is_kept: false)
    else => {}
  }
}

fn relation_for(key: Key) -> Relation? {
  Relation.all.first_where(relation => key == :char(relation_key(relation)))
}

fn choose_relative(edit state: App, key: Key) {
  if key is :escape { state.mode = :browsing }
  relation = relation_for(key) else return

  state.mode = :browsing
  match relation {
    :parent => state.add_parents()
    :identical_twin => state.add_relative(relation, state.chart().family.people[state.cursor].sex)
    else => state.mode = :choosing_sex(:relative(relation))
  }
}

fn choose_link(edit state: App, key: Key) {
  if key is :escape { state.mode = :browsing }
  if key is :char('x') {
    state.mode = :browsing
    return state.unlink()
  }

  if key is :char('m') {
    state.mode = :browsing
    return state.merge()
  }

  relation = relation_for(key) else return
  state.mode = :browsing
  state.join(relation)
}

fn choose_sex(edit state: App, key: Key, purpose: SexFor) {
  if key is :escape { state.mode = :browsing }
  sex = Sex.all.first_where(choice => key == :char(sex_key(choice))) else return

  state.mode = :browsing
  match purpose {
    :stranger => state.add_stranger(sex)
    :relative(relation) => state.add_relative(relation, sex)
    :current => state.set_sex(sex)
  }
}

fn choose_mark(edit state: App, key: Key) {
  if key is :escape { state.mode = :browsing }

  var marks = state.marks_of(state.cursor)
  match key {
    :char('a') => marks.status = :affected
    :char('c') => marks.status = :carrier
    :char('n') => marks.status = :neither
    :char('d') => marks.is_deceased = not marks.is_deceased
    :char('p') => marks.is_proband = not marks.is_proband
    :char('y') => {
      (state.mode, state.typed) = (:typing_age, "")
      return
    }
    else => return
  }

  state.mode = :browsing
  state.set_marks(marks)
}

pub fn finish_typing_age(edit state: App) {
  state.mode = :browsing
  state.set_age(state.typed) catch refusal { state.warn(refusal.message) }
}

// Takes the name that was typed. An empty one keeps the old name.
pub fn finish_renaming(edit state: App) {
  state.mode = :browsing
  if not state.typed.is_empty() {
    state.rename(state.typed) catch refusal { state.warn(refusal.message) }
  }
}

pub const help: List<Hint> = [
  ("←↑↓→", "Go from person to person."),
  ("n", "Place a new person, who isn't linked to anybody yet."),
  ("a", "Add parents, a partner, a child, a sibling, a twin or an adoption."),
  ("Space", "Select. Two people's shared lines light up, and Esc clears them."),
  ("Tab", "Light those lines one at a time, with what each adds to the share."),
  ("j", "Join the two people as parent, partner, twin and so on, or unlink."),
  ("j then m", "Merge somebody who was entered twice. The one selected first stays."),
  ("m  M", "Move the person's whole branch, or just the person."),
  ("t", "Tidy the chart, keeping each generation's order."),
  ("r  s  x", "Rename the person, set their sex, or remove them."),
  ("c", "Mark as affected, carrier, deceased or the proband, or give an age."),
  ("f", "Family history of the proband, who brought the family to attention."),
  ("u  U", "Undo and redo."),
  ("e", "Export the chart as text and SVG, to the working folder."),
  ("q", "Quit. The chart is saved as you go."),
]

// The keys that matter most just now.
pub fn hints(state: App) -> List<Hint> {
  cancel: List<Hint> = [("Esc", "cancel")]
  match state.mode {
    :browsing if state.is_empty() => [
      ("n", "new person"),
      ("o", "open an example"),
      ("?", "help"),
      ("q", "quit"),
    ]
    :browsing if state.pair() is not none => [
      ("Space", "select"),
      ("j", "join"),
      ("Tab", "one line at a time"),
      ("Esc", "clear"),
      ("?", "help"),
      ("q", "quit"),
    ]
    :browsing => [
      ("Space", "select"),
      ("a", "add"),
      ("n", "new"),
      ("r", "rename"),
      ("m", "move"),
      ("e", "export"),
      ("u", "undo"),
      ("?", "help"),
      ("q", "quit"),
    ]
    :adding => Relation.all.map(relation => {
      (
        Text("{relation_key(relation)}"),
        Text(if relation is :parent { "parents" } else { relation.label }),
      )
    }) + cancel
    :joining => Relation.all.map(
      relation => (Text("{relation_key(relation)}"), Text(relation.label))
    )
      + [("m", "same person"), ("x", "unlink them")]
      + cancel
    :choosing_sex(_) =>
      Sex.all.map(sex => (Text("{sex_key(sex)}"), Text("{sex.symbol} {sex.name}"))) + cancel
    :moving(_) => [("←→", "slide"), ("↑↓", "change generation"), ("Enter", "put down")] + cancel
    :reading_help | :reading_history(_) => [("↑↓", "scroll"), ("Esc", "back")]
    :marking => mark_hints(state.marks_of(state.cursor)) + cancel
    :renaming | :typing_age => [("Enter", "accept")] + cancel
  }
}

fn mark_hints(marks: Marks) -> List<Hint> {
  [
    ("a", "affected"),
    ("c", "carrier"),
    ("n", "neither"),
    ("d", if marks.is_deceased { "living" } else { "deceased" }),
    ("p", if marks.is_proband { "not proband" } else { "proband" }),
    ("y", "age"),
  ]
}
