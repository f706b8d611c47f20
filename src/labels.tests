import ./family { Name }

// A wider label could leave no column between two partners, and the search for one wouldn't end.
fn expect_room_for_a_line(name: Name) {
  marks = Marks { is_deceased: true, is_proband: true, age: 130 }
  expect right_reach(Person { name, sex: :unknown, marks }) <= name_reach + 2
}

test "no name makes a label too wide" (name: Name) { expect_room_for_a_line(name) }

test "nor does one that's wide, or that could join the signs around it" {
  name =
    each("界界界界界", "\u{fe0f}Alberto", "\u{301}Alberto", "Alberto\u{200d}", "\u{1f3fb}Alber")
  if Name.of(name) is some(valid) { expect_room_for_a_line(valid) }
}
