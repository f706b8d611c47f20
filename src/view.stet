// What the screen shows: the chart, a few lines about it, and the keys.
import extra/term_ui as ui
import extra/tui { Run, Style }
import ./app { App, Menu, Question }
import ./captions
import ./chart { Chart }
import ./descent { Link, all_lines, any_ends_at_twin, any_passes }
import ./family { Id }
import ./keys { Hint, Request }
import ./legend
import ./picture { Highlights, glow_style }
import ./strokes { Glow }
import ./wiring { Point }

// The chart keeps most of the screen, even when a fraction has hundreds of digits.
const max_detail_rows = 9

const key_style = Style { color: :green, bold: true }
const selected_style = Style { color: :magenta, bold: true, underline: true }

// Returns what a key has asked for, if anything. This runs several times for each key, so it only
// changes the state inside a handler, or in a way that can be repeated.
pub fn show(edit state: App) -> Request? {
  var request: Request? = none
  if state.mode is not :typing(_) {
    ui.intercept_keys(event => {
      :key(key, :plain) = event else return false
      if state.mode is :reading_help and key is :up | :down | :page_up | :page_down { return false }
      if state.mode is :reading_history(_) and key is not :escape { return false }

      request = keys.press(edit state, key)
      true
    })
  }

  if state.mode is :reading_help {
    help()
  } else if state.mode is :reading_history(lines) {
    ui.scroll_list("history", lines.size, at => ui.text(lines[at]))
  } else if state.is_empty() {
    welcome()
  } else {
    chart_area(edit state)
  }

  ui.separator()
  ui.column(height: :at_most(max_detail_rows), () => details(edit state))
  hint_rows(keys.hints(state))
  request
}

fn welcome() {
  ui.spacer()
  ui.label("Pedigree", style: Style { bold: true }, align: :center)
  ui.label("")
  for line in ["□───┬───○", "┌───┴───┐", "○       □", ""] { ui.label(line, align: :center) }
  ui.label("Press n to place the first person, or o to open an example.", align: :center)
  ui.spacer()
}

fn help() {
  ui.scroll("help", () => ui.column(padding: (1, 0), () => {
    for (key, action) in keys.help {
      ui.row(() => {
        ui.label(key, style: key_style, width: :fixed(9))
        ui.text(action, width: :fill)
      })
    }

    for line in legend.for_help() { ui.text(line) }

    ui.text(
      "Yellow lines are by birth. Each adds to the share: 1/2 multiplied once for each link, or more if the common ancestor's own parents are related. Cyan lines pass through an adoption, and add nothing."
    )
  }))
}

fn chart_area(edit state: App) {
  ui.with_size((columns, rows) => {
    state.origin = scrolled_origin(state, columns - state.picture.margin(), rows)
    ui.canvas((edit frame) => state.picture.paint(edit frame, state.origin, highlights(state)))
  })
}

// A chart that fits is centered. A larger one scrolls just enough to show what's around the cursor.
fn scrolled_origin(state: App, columns: Int, rows: Int) -> Point {
  focus = state.picture.area_of(state.cursor)
  var whole = state.picture.area()

  // During a move the rest of the chart holds still, unless the cursor would leave the screen.
  if state.mode is :moving(_) {
    whole.left = min(focus.left, state.origin.x)
    whole.right = max(focus.right, state.origin.x + columns)
  }

  Point {
    x: scrolled(
      state.origin.x,
      columns,
      (whole.left, whole.right),
      (focus.left, focus.right),
      margin: 12,
    ),
    y: scrolled(
      state.origin.y,
      rows,
      (whole.top, whole.bottom),
      (focus.top, focus.bottom),
      margin: 4,
    ),
  }
}

fn scrolled(start: Int, size: Int, whole: (Int, Int), focus: (Int, Int), margin: Int) -> Int {
  spare = size - (whole.1 - whole.0)
  if spare >= 0 { return whole.0 - spare / 2 }

  around = min(margin, (size - (focus.1 - focus.0)) / 2)
  showing_focus = min(max(start, focus.1 + around - size), focus.0 - around)
  showing_focus.clamp(whole.0, whole.1 - size)
}

// A line by birth wins where it shares a link with one by adoption.
spec fn glow_of(is_by_birth: Bool, is_by_adoption: Bool) -> Glow? {
  if is_by_birth { :by_birth } else if is_by_adoption { :by_adoption } else { none }
}

spec fn lights_shared_lines(lit: Highlights, shown: Chart, pair: (Id, Id)?) -> Bool {
  (a, b) = pair else return lit.links.is_empty() and lit.twins.is_empty()
  (by_birth, by_adoption) = (all_lines(shown, a, b, :birth), all_lines(shown, a, b, :adoption))
  every link: Link {
    lit.links.get(link) == glow_of(any_passes(by_birth, link), any_passes(by_adoption, link))
  }
    and every id: Id {
      lit.twins.get(id)
        == glow_of(any_ends_at_twin(by_birth, id), any_ends_at_twin(by_adoption, id))
    }
}

fn highlights(state: App) -> Highlights {
  claim if state.line_number is none { lights_shared_lines(result, state.chart(), state.pair()) }

  var lit = Highlights {}
  if state.single_line() is some(line) {
    glow: Glow = if line.kind(state.chart().family) is :birth { :by_birth } else { :by_adoption }
    lit.light(Set.of(line.links()), Set.of(line.twins()), glow)
  } else if state.comparison is some(found) {
    lit.light(found.by_adoption.links, found.by_adoption.twins, :by_adoption)
    lit.light(found.by_birth.links, found.by_birth.twins, :by_birth)
  }

  if state.mode is :moving(move) {
    for id in move.group { lit.people[id] = key_style }
  }

  for id in state.selected { lit.people[id] = selected_style }
  lit.people.get_or_insert(state.cursor, Style {}).reverse = true
  lit
}

fn details(edit state: App) {
  if state.save_failure is some(reason) {
    ui.text("Not saved: {reason}", style: Style { color: :red })
  }

  if state.notice is some(notice) {
    ui.text(notice.text, style: Style { color: if notice.is_warning { :red } else { :green } })
  }

  match state.mode {
    :browsing => if not state.is_empty() { findings(state) }
    :choosing(menu) => menu_title(state, menu)
    :typing(question) => prompt(edit state, question)
    :moving(move) => ui.text("Moving {move.group.size.with_noun("person", "people")}.")
    :reading_help | :reading_history(_) => {}
  }
}

fn menu_title(state: App, menu: Menu) {
  match menu {
    :relatives => ui.text("Add to {state.name_of(state.cursor)}:")
    :links => if state.pair() is some((first, second)) {
      ui.text("Make {state.name_of(second)} {state.name_of(first)}'s:")
    }
    :sexes(:stranger) => ui.text("The new person is:")
    :sexes(:relative(relation)) =>
      ui.text("{state.name_of(state.cursor)}'s new {relation.label} is:")
    :sexes(:current) => ui.text("{state.name_of(state.cursor)} is:")
    :marks => ui.text(
      "Mark {state.name_of(state.cursor)}{captions.in_words(state.marks_of(state.cursor))}:"
    )
  }
}

fn findings(state: App) {
  found = state.comparison else {
    ui.text(captions.person(state.picture, state.cursor))
    if not state.selected.is_empty() {
      ui.text("Now go to a second person, to compare or join them.", style: Style { dim: true })
    }

    return
  }

  ui.text(captions.relationship(state.picture, found), style: Style { bold: true })
  ui.text(captions.share(found.share))
  if captions.missing_parent_remark(found.naming) is some(remark) { ui.text(remark) }
  if state.line_number is some(number) {
    ui.text(captions.one_line(state.chart(), found, number))
  } else {
    ui.styled_text([
      Run { text: captions.line_count(found.by_birth, :birth), style: glow_style(:by_birth) },
      Run {
        text: captions.line_count(found.by_adoption, :adoption),
        style: glow_style(:by_adoption),
      },
    ])
  }
}

// A name is typed beside its question, and an age below its longer one.
fn prompt(edit state: App, question: Question) {
  match question {
    :new_name => ui.row(gap: 1, () => {
      ui.label("New name for {state.name_of(state.cursor)}:")
      answer_input(edit state, question)
    })
    :age => {
      age = if state.marks_of(state.cursor).is_deceased { "Age at death" } else { "Age" }
      ui.text("{age} of {state.name_of(state.cursor)}, from 0 to 130, or nothing to clear it:")
      answer_input(edit state, question)
    }
  }
}

fn answer_input(edit state: App, question: Question) {
  if ui.text_input(question.name, edit state.typed) { keys.finish_typing(edit state, question) }
  if ui.is_pressed(:escape) { state.mode = :browsing }
}

// A hint's own spaces don't break, so the rows wrap only between hints.
fn hint_rows(hints: [Hint]) {
  var runs = List<Run>()
  for (key, action) in hints {
    runs.push(Run { text: key, style: key_style })
    runs.push(Run { text: "\u{a0}{action.replace(" ", "\u{a0}")}  " })
  }

  ui.styled_text(runs)
}
