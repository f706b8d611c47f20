import ./samples { chart_of }

test "the text has generation numbers, the legend and any name that was cut short" {
  expect as_text(Picture.new(chart_of("Al > Maximilian"))) == """
            1
     I     □
           Al
           │
           │1
    II     □
        Maximi…

    □ male   ○ female   ◇ sex unknown   [ ] adopted   ╌╌ adoption
    ══ partners related by birth   ∧ twins   △ identical twins
    II-1 Maximilian

    """
}

expect stem_for("lessons.d/week.2.json") == "week.2.chart" and stem_for("smiths") == "smiths.chart"
