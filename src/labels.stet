// The characters that stand for a person: their symbol, and the name and age below it.
import extra/tui
import ./family { Person, Sex }
import ./marks { Marks, Status }

// How far a name reaches on each side of its symbol.
pub const name_reach = 3
pub const name_width = 2 * name_reach + 1

pub table symbol(status: Status, sex: Sex) -> Str {
  :affected | :male    => "■"
  :affected | :female  => "●"
  :affected | :unknown => "◆"
  :carrier  | :male    => "▣"
  :carrier  | :female  => "◉"
  :carrier  | :unknown => "◈"
  :neither  | _        => sex.symbol
}

// The signs go around the name, since the lines to partners are on each side of the symbol.
pub fn name(person: Person) -> Text {
  arrow = if person.marks.is_proband { "↗" } else { "" }
  dagger = if person.marks.is_deceased { "†" } else { "" }

  // The arrow is measured with the name, which could begin with a code that makes it a wide emoji.
  room = tui.display_width(arrow) + name_width
  "{tui.truncate("{arrow}{person.name}", room)}{dagger}"
}

pub fn age(marks: Marks) -> Text? {
  "{if marks.is_deceased { "d. " } else { "" }}{try marks.age} y"
}

// How far left of the symbol a label starts. It's centered, but one that's wider than any name
// spills over on the right alone. That leaves a column between two partners for their line down.
pub fn left_reach(label: Str) -> Int { min((tui.display_width(label) - 1) / 2, name_reach) }

// How far right of the symbol lines have to keep clear. It's at most two more than `name_reach`.
pub fn right_reach(person: Person) -> Int {
  if person.marks == Marks {} { return name_reach }

  widest = max(tui.display_width(name(person)), tui.display_width(age(person.marks) else ""))
  max(widest - 1 - name_reach, name_reach)
}
