import ./samples { chart_of }

test "the picture has generation numbers, and a name can't add markup to it" {
  picture = draw(Picture.new(chart_of("Al > <b>&")))
  expect picture.contains(">I</text>") and picture.contains(">II</text>")
  expect picture.contains(">&lt;b&gt;&amp;</text>") and not picture.contains("<b>")
}
