const plain = Stroke { pen: :solid }
const lit = Stroke { pen: :solid, glow: :by_birth }

fn glyph_of(arms: [Stroke; 4], has_turn: Bool) -> Char? { Cell { arms, has_turn }.glyph()?.0 }

test "a crossing doesn't look like a junction" {
  expect glyph_of([plain; 4], true) == '┼' and glyph_of([plain; 4], false) == '│'
  expect glyph_of([plain, lit, plain, lit], false) == '━'
}

test "only the lit arms of a junction are heavy" {
  expect glyph_of([Stroke {}, plain, lit, lit], true) == '┱'
}

test "a dashed line is solid where it shares a solid one" {
  var cell = Cell.new()
  expect cell.glyph() is none

  for direction in [Direction.up, :down] { cell.add_arm(direction, Stroke { pen: :dashed }) }
  expect cell.glyph() == ('╎', :unlit)

  for direction in [Direction.up, :down] { cell.add_arm(direction, plain) }
  expect cell.glyph() == ('│', :unlit)
}
