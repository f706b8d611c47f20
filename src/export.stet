// Writes a chart out for other people to read.
import io
import extra/tui
import ./history
import ./labels
import ./marks { Marks }
import ./picture { Picture }
import ./svg

pub const legend: List<Text> = [
  "□ male   ○ female   ◇ sex unknown   [ ] adopted   ╌╌ adoption",
  "══ partners related by birth   ∧ twins   △ identical twins",
]

// What the legend says of each mark.
pub table Sign | in_text: Str           | in_svg: Str {
  affected     | "■ ● ◆ affected"       | "filled symbol: affected"
  carrier      | "▣ ◉ ◈ carrier"        | "central dot: carrier"
  deceased     | "† deceased"           | "diagonal stroke: deceased"
  proband      | "↗ proband"            | "arrow with P: proband"
  age          | "42 y age"             | "42 y: age"
  age_at_death | "d. 42 y age at death" | "d. 42 y: age at death"
}

fn Sign.is_among(self, marks: Marks) -> Bool {
  match self {
    :affected => marks.status is :affected
    :carrier => marks.status is :carrier
    :deceased => marks.is_deceased
    :proband => marks.is_proband
    :age => marks.age is not none and not marks.is_deceased
    :age_at_death => marks.age is not none and marks.is_deceased
  }
}

pub fn signs_on(drawn: Picture) -> List<Sign> {
  Sign.all.filter(sign => drawn.chart.family.people.any(person => sign.is_among(person.marks)))
}

// The lines of the legend, with these entries for marks at its end.
pub fn legend_with(entries: [Text]) -> List<Text> {
  legend + entries.chunks(3).map(line => line.join("   "))
}

// The chart as it's drawn on the screen, and then its legend and any history.
pub fn as_text(drawn: Picture, history_lines: [Text] = []) -> Text {
  notes = legend_with(signs_on(drawn).map(sign => Text(sign.in_text)))
    + shortened_names(drawn, 2 * labels.name_reach + 1)
  ending = if history_lines.is_empty() { "" } else { "\n{history_lines.join("\n")}\n" }
  "{drawn.text()}\n{notes.join("\n")}\n{ending}"
}

// Gives in full each name that's wider than this, as in "II-3 Maximilian".
pub fn shortened_names(drawn: Picture, max_width: Size) -> List<Text> {
  var notes = List<Text>()
  for id, person in drawn.chart.family.people {
    if tui.display_width(person.name) > max_width {
      notes.push("{drawn.reference(id)} {person.name}")
    }
  }

  notes
}

// The exports of family.json are called family.chart.txt and so on. That's never the chart's own
// name, and is unlikely to be that of anything else.
pub fn stem_for(chart_file: Str) -> Text {
  name = chart_file.cut_last('/').1 else chart_file
  "{name.trim_suffix(".json")}.chart"
}

// Saves the chart in the working folder, and returns the names of what it wrote.
pub fn save(drawn: Picture, stem: Str) -> Text {
  history_lines = history.lines(drawn) else []
  io.save("./{stem}.txt", as_text(drawn, history_lines))
  io.save("./{stem}.svg", svg.draw(drawn, history_lines))
  "{stem}.txt and {stem}.svg"
}
