// Writes a chart out for other people to read.
import io
import ./history
import ./labels
import ./legend
import ./picture { Picture }
import ./svg

// What the two exported files hold.
pub data Exports { text: Text, svg: Text }

// Each has the chart, then its legend and shortened names, and then the history if there's a
// proband.
pub fn render(drawn: Picture) -> Exports {
  history_lines = history.lines(drawn) else []
  Exports {
    text: as_text(drawn, legend.for_export(drawn, :text, labels.name_width), history_lines),
    svg: svg.draw(drawn, legend.for_export(drawn, :svg, svg.name_width), history_lines),
  }
}

fn as_text(drawn: Picture, notes: [Text], history_lines: [Text]) -> Text {
  ending = if history_lines.is_empty() { "" } else { "\n{history_lines.join("\n")}\n" }
  "{drawn.text()}\n{notes.join("\n")}\n{ending}"
}

// The exports of family.json are called family.chart.txt and so on. That's never the chart's own
// name, and is unlikely to be that of anything else.
pub fn stem_for(chart_file: Str) -> Text {
  name = chart_file.cut_last('/').1 else chart_file
  "{name.trim_suffix(".json")}.chart"
}

// Saves the chart in the working folder, and returns the names of what it wrote.
pub fn save(drawn: Picture, stem: Str) -> Text {
  exports = render(drawn)
  io.save("./{stem}.txt", exports.text)
  io.save("./{stem}.svg", exports.svg)
  "{stem}.txt and {stem}.svg"
}
