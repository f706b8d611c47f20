// Writes a chart out for other people to read.
import io
import extra/tui
import ./labels
import ./picture { Picture }
import ./svg

pub const legend: List<Text> = [
  "□ male   ○ female   ◇ sex unknown   [ ] adopted   ╌╌ adoption",
  "══ partners related by birth   ∧ twins   △ identical twins",
]

// The chart as it's drawn on the screen, and then its legend.
pub fn as_text(drawn: Picture) -> Text {
  notes = legend + shortened_names(drawn, 2 * labels.name_reach + 1)
  "{drawn.text()}\n{notes.join("\n")}\n"
}

// Gives in full each name that's wider than this, as in "II-3 Maximilian".
pub fn shortened_names(drawn: Picture, max_width: Size) -> List<Text> {
  var notes = List<Text>()
  for id, person in drawn.chart.family.people {
    if tui.display_width(person.name) > max_width {
      notes.push("{drawn.reference(id)} {person.name}")
    }
  }

  notes
}

// The exports of family.json are called family.chart.txt and so on. That's never the chart's own
// name, and is unlikely to be that of anything else.
pub fn stem_for(chart_file: Str) -> Text {
  name = chart_file.cut_last('/').1 else chart_file
  "{name.cut_last('.').0}.chart"
}

// Saves the chart in the working folder, and returns the names of what it wrote.
pub fn save(drawn: Picture, stem: Str) -> Text {
  io.save("./{stem}.txt", as_text(drawn))
  io.save("./{stem}.svg", svg.draw(drawn))
  "{stem}.txt and {stem}.svg"
}
