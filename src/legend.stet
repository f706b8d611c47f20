// Explains a chart's signs, in the help and below each export.
import extra/tui
import ./marks { Marks }
import ./picture { Picture }

// The text export has the screen's signs for marks, and the SVG has the standard ones.
pub type Format = text | svg

// Every legend begins with these.
pub const symbols_and_lines: List<Text> = [
  "□ male   ○ female   ◇ sex unknown   [ ] adopted   ╌╌ adoption",
  "══ partners related by birth   ∧ twins   △ identical twins",
]

// What the legend says of each mark.
table Sign     | in_text: Str           | in_svg: Str {
  affected     | "■ ● ◆ affected"       | "filled symbol: affected"
  carrier      | "▣ ◉ ◈ carrier"        | "central dot: carrier"
  deceased     | "† deceased"           | "diagonal stroke: deceased"
  proband      | "↗ proband"            | "arrow with P: proband"
  age          | "42 y age"             | "42 y: age"
  age_at_death | "d. 42 y age at death" | "d. 42 y: age at death"
}

fn Sign.is_among(self, marks: Marks) -> Bool {
  match self {
    :affected => marks.status is :affected
    :carrier => marks.status is :carrier
    :deceased => marks.is_deceased
    :proband => marks.is_proband
    :age => marks.age is not none and not marks.is_deceased
    :age_at_death => marks.age is not none and marks.is_deceased
  }
}

// The legend of every sign that the screen has.
pub fn for_help() -> List<Text> { explaining(Sign.all, :text) }

// The legend of just the marks that are on this chart. Each name that's wider than `name_width`
// follows it in full, as in "II-3 Maximilian".
pub fn for_export(drawn: Picture, format: Format, name_width: Size) -> List<Text> {
  people = drawn.chart.family.people
  signs = Sign.all.filter(sign => people.any(person => sign.is_among(person.marks)))
  var lines = explaining(signs, format)
  for id, person in people {
    if tui.display_width(person.name) > name_width {
      lines.push("{drawn.reference(id)} {person.name}")
    }
  }

  lines
}

fn explaining(signs: [Sign], format: Format) -> List<Text> {
  entries = signs.map(sign => Text(if format is :svg { sign.in_svg } else { sign.in_text }))
  symbols_and_lines + entries.chunks(3).map(line => line.join("   "))
}
