// What each key does, and the hints that say so. The keys within a menu are in menus.stet.
import extra/tui { Key }
import ./app { App, Question }
import ./menus

// What a key asks of the world outside the app.
pub type Request = quit | export

// A key, and what it does.
pub type Hint = (Text, Text)

// Handles a key. While a name or an age is being typed, the view's text input gets the keys
// instead.
pub fn press(edit state: App, key: Key) -> Request? {
  state.notice = none
  dispatch(edit state, key) catch refusal {
    state.warn(refusal.message)
    none
  }
}

fn dispatch(edit state: App, key: Key) -> Request? {
  match state.mode {
    :browsing => return browse(edit state, key)
    :choosing(menu) => menus.press(edit state, menu, key)
    :moving(_) => move(edit state, key)
    :typing(_) => {}
    :reading_help => state.mode = :browsing
    :reading_history(_) => if key is :escape { state.mode = :browsing }
  }

  none
}

fn browse(edit state: App, key: Key) -> Request? {
  match key {
    :char('q') => return :quit
    :char('n') => state.mode = :choosing(:sexes(:stranger))
    :char('e') if not state.is_empty() => return :export
    :char('o') if state.is_empty() => state.open_example()
    :char('f') => state.open_history()
    :char('?') => state.mode = :reading_help
    :char('u') => state.undo()
    :char('U') => state.redo()
    else => if not state.is_empty() { act_at_cursor(edit state, key) }
  }

  none
}

fn act_at_cursor(edit state: App, key: Key) {
  match key {
    :left => state.step_across(-1)
    :right => state.step_across(1)
    :up => state.step_down(-1)
    :down => state.step_down(1)
    :char(' ') | :enter => state.toggle_selection()
    :escape => state.clear_selection()
    :tab => state.next_line()
    :char('a') => state.mode = :choosing(:relatives)
    :char('j') if state.pair() is none =>
      state.warn("To join two people, press Space on one and move to the other.")
    :char('j') => state.mode = :choosing(:links)
    :char('r') => state.ask(:new_name)
    :char('s') => state.mode = :choosing(:sexes(:current))
    :char('c') => state.mode = :choosing(:marks)
    :char('m') => state.begin_move(takes_branch: true)
    :char('M') => state.begin_move(takes_branch: false)
    :char('t') => state.tidy()
    :char('x') | :delete => state.remove()
    else => {}
  }
}

fn move(edit state: App, key: Key) {
  match key {
    :left => state.step_move(-1, 0)
    :right => state.step_move(1, 0)
    :up => state.step_move(0, -1)
    :down => state.step_move(0, 1)
    :enter | :char(' ' | 'm' | 'M') => state.end_move(is_kept: true)
    :escape => state.end_move(is_kept: false)
    else => {}
  }
}

// Takes what was typed. An empty answer keeps the old name, but clears the age.
pub fn finish_typing(edit state: App, question: Question) {
  state.mode = :browsing
  answer(edit state, question) catch refusal { state.warn(refusal.message) }
}

fn answer(edit state: App, question: Question) {
  match question {
    :new_name => if not state.typed.is_empty() { state.rename(state.typed) }
    :age => state.set_age(state.typed)
  }
}

pub const help: List<Hint> = [
  ("←↑↓→", "Go from person to person."),
  ("n", "Place a new person, who isn't linked to anybody yet."),
  ("a", "Add parents, a partner, a child, a sibling, a twin or an adoption."),
  ("Space", "Select. Two people's shared lines light up, and Esc clears them."),
  ("Tab", "Light those lines one at a time, with what each adds to the share."),
  ("j", "Join the two people as parent, partner, twin and so on, or unlink."),
  ("j then m", "Merge somebody who was entered twice. The one selected first stays."),
  ("m  M", "Move the person's whole branch, or just the person."),
  ("t", "Tidy the chart, keeping each generation's order."),
  ("r  s  x", "Rename the person, set their sex, or remove them."),
  ("c", "Mark as affected, carrier, deceased or the proband, or give an age."),
  ("f", "Family history of the proband, who brought the family to attention."),
  ("u  U", "Undo and redo."),
  ("e", "Export the chart as text and SVG, to the working folder."),
  ("q", "Quit. The chart is saved as you go."),
]

// The keys that matter most just now.
pub fn hints(state: App) -> List<Hint> {
  cancel: List<Hint> = [("Esc", "cancel")]
  match state.mode {
    :browsing if state.is_empty() => [
      ("n", "new person"),
      ("o", "open an example"),
      ("?", "help"),
      ("q", "quit"),
    ]
    :browsing if state.pair() is not none => [
      ("Space", "select"),
      ("j", "join"),
      ("Tab", "one line at a time"),
      ("Esc", "clear"),
      ("?", "help"),
      ("q", "quit"),
    ]
    :browsing => [
      ("Space", "select"),
      ("a", "add"),
      ("n", "new"),
      ("r", "rename"),
      ("m", "move"),
      ("e", "export"),
      ("u", "undo"),
      ("?", "help"),
      ("q", "quit"),
    ]
    :choosing(menu) =>
      menus.choices(state, menu).map(choice => (Text("{choice.key}"), copy choice.label)) + cancel
    :moving(_) => [("←→", "slide"), ("↑↓", "change generation"), ("Enter", "put down")] + cancel
    :reading_help | :reading_history(_) => [("↑↓", "scroll"), ("Esc", "back")]
    :typing(_) => [("Enter", "accept")] + cancel
  }
}
