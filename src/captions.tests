import ./samples { chart_of, id_of }

// Returns the sentence that names Yan's relationship to Xia, and whether the remark goes with it.
fn said_of(statements: Str) -> (Text, Bool) {
  chart = chart_of(statements)
  found = comparison.compare(chart, id_of(chart.family, "Xia"), id_of(chart.family, "Yan"))
  (relationship(Picture.new(chart), found), missing_parent_remark(found.naming) is not none)
}

fn expect_said(statements: Str, name: Str, has_remark: Bool) {
  said = said_of(statements)
  expect said.0.contains(name) and said.1 == has_remark
}

test "the remark goes with a half sibling who has one birth parent, on either side" {
  expect_said("Ada > Xia; Al + Ada > Yan", "half-brother", has_remark: true)
  expect_said("Al + Ada > Xia; Ada > Yan", "half-brother", has_remark: true)
  expect_said("Ada > Xia Yan; Al ~ Xia Yan", "half-brother", has_remark: true)
  expect_said("Al > Bea Yan; Bea + Bob > Xia", "half-uncle", has_remark: true)
}

test "a missing parent elsewhere on the line doesn't bring the remark" {
  expect_said("Al + Ada > Bea; Al + Cia > Yan; Bea > Xia", "half-uncle", has_remark: false)
  expect_said("Al + Ada > Bea Yan; Bea > Xia", "uncle", has_remark: false)
}

test "a name that goes through an adoption or a couple doesn't get the remark" {
  expect_said("Al > Bea Yan; Bea ~ Xia", "half-uncle by adoption", has_remark: false)
  expect_said("Al > Bea Bob; Bea > Xia; Bob + Yan", "half-uncle's partner", has_remark: false)
}

test "a double relationship gets the remark if either of its lines does" {
  whole = "Al + Ada > Bob; Al + Bea > Ben"
  lone = "Cy > Dia Eva"
  expect_said(
    "{each("{whole}; {lone}", "{lone}; {whole}")}; Bob + Dia > Xia; Ben + Eva > Yan",
    "double half first cousin",
    has_remark: true,
  )
}

test "a name that isn't shown doesn't get the remark" {
  // They're related in four ways, and only the furthest is a half. Being partners makes it the
  // fifth.
  family = "Al > Bob Ben; Bob + Ada > Cy; Ben + Bea > Cia; Cy + Cia > Dan Dia; Dan + Dia > Ed Eva"
  siblings = "{family}; Ed + Eva > Xia Yan"
  expect_said(siblings, "half fourth cousin", has_remark: true)

  (sentence, has_remark) = said_of("{siblings}; Xia + Yan")
  expect not sentence.contains("half") and not has_remark
}
