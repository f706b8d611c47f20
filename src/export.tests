import ./editing
import ./marks { Marks }
import ./samples { chart_of }

test "the text has generation numbers, the legend and any name that was cut short" {
  expect render(Picture.new(chart_of("Al > Maximilian"))).text == """
            1
     I     □
           Al
           │
           │1
    II     □
        Maximi…

    □ male   ○ female   ◇ sex unknown   [ ] adopted   ╌╌ adoption
    ══ partners related by birth   ∧ twins   △ identical twins
    II-1 Maximilian

    """
}

test "each legend explains just the marks that are used, by that export's own signs" {
  (marks, in_text, in_svg) = each(
    (Marks { status: :affected }, "■ ● ◆ affected", "filled symbol: affected"),
    (
      Marks { status: :carrier, age: 0 },
      "▣ ◉ ◈ carrier   42 y age",
      "central dot: carrier   42 y: age",
    ),
    (Marks { is_deceased: true }, "† deceased", "diagonal stroke: deceased"),
    (
      Marks { is_deceased: true, is_proband: true, age: 9 },
      "† deceased   ↗ proband   d. 42 y age at death",
      "diagonal stroke: deceased   arrow with P: proband   d. 42 y: age at death",
    ),
  )

  exports = render(Picture.new(editing.set_marks(chart_of("Al > Bob"), 1, marks)))
  expect exports.text.contains("△ identical twins\n{in_text}\n")
  expect exports.svg.contains(">{in_svg}</text>")
}

expect stem_for("lessons.d/week.2.json") == "week.2.chart" and stem_for("smiths") == "smiths.chart"

test "an export has the chart's whole name, less only a final .json" {
  name = each("family", "smith.v1", "Smith v1.1", "a.txt", ".hidden", "a.", "a.json.bak", "a.JSON")
  expect stem_for(each("", "lessons.json/") + name + each("", ".json")) == "{name}.chart"
  expect stem_for("{name}.json.json") == "{name}.json.chart"
}
