// Turns the lines that pass through one cell into a box-drawing character.

// Why a line is lit. Where lines overlap, the later case wins.
pub type Glow = unlit | by_adoption | by_birth

// How a line is drawn. Where lines overlap, the later case wins.
pub type Pen = blank | dashed | solid | double

pub data Stroke { pen: Pen = :blank, glow: Glow = :unlit }

pub table Direction | dx: Int | dy: Int {
  up                | 0       | -1
  right             | 1       | 0
  down              | 0       | 1
  left              | -1      | 0
}

// `arms` has a stroke from the cell's center in each direction. Lines that go straight through a
// cell only cross. They're joined if one of them turns there.
pub type Cell { arms: [Stroke; 4] = [Stroke {}; 4], has_turn: Bool = false }

pub fn Cell.new() -> Cell { Cell {} }

pub fn Direction.opposite(self) -> Direction { Direction.all[(Int(self) + 2) % 4] }

pub fn Cell.add_arm(edit self, direction: Direction, stroke: Stroke) {
  edit arm = @arms[Int(direction)]
  if Int(stroke.pen) > Int(arm.pen) { arm.pen = stroke.pen }
  if Int(stroke.glow) > Int(arm.glow) { arm.glow = stroke.glow }
}

pub fn Cell.mark_turn(edit self) { @has_turn = true }

// There's a character for each mix of arms that are missing (0), light (1) or heavy (2). Its
// position is those digits in base 3, in the order of `Direction`.
const single_glyphs: List<Char> =
  " ╴╸╷┐┑╻┒┓╶─╾┌┬┭┎┰┱╺╼━┍┮┯┏┲┳╵┘┙│┤┥╽┧┪└┴┵├┼┽┟╁╅┕┶┷┝┾┿┢╆╈╹┚┛╿┦┩┃┨┫┖┸┹┞╀╃┠╂╉┗┺┻┡╄╇┣╊╋".char_list()

// The same in base 2, for a double line across and single ones up and down.
const double_glyphs: List<Char> = " ═╷╕══╒╤╵╛│╡╘╧╞╪".char_list()

// Returns none for an empty cell. A lit line is heavy, so that it shows without color too.
pub fn Cell.glyph(self) -> (Char, Glow)? {
  arms = @visible_arms()
  pen = (try arms.max_by(arm => Int(arm.pen))).pen
  glow = (try arms.max_by(arm => Int(arm.glow))).glow
  if pen is :blank { return none }

  var weights = 0, presence = 0
  for arm in arms {
    weight = if arm.pen is :blank { 0 } else if arm.glow is :unlit { 1 } else { 2 }
    weights = weights * 3 + weight
    presence = presence * 2 + min(weight, 1)
  }

  if pen is :double and glow is :unlit { return (double_glyphs[presence], glow) }

  glyph = single_glyphs[weights]
  (if pen is :dashed { dashed(glyph) } else { glyph }, glow)
}

// Leaves a gap between lines that meet without being joined.
pub fn Cell.visible_arms(self) -> [Stroke; 4] {
  [up, right, down, left] = @arms
  if @has_turn or [up, right, left].any(arm => arm.pen is :blank) { return @arms }

  // A line of adoption that ends at a child's bracket stops short of the line to their partner.
  if down.pen is :blank {
    return if up.pen is :dashed { [Stroke {}, right, down, left] } else { @arms }
  }

  // At a crossing, one line passes behind the other. That's the level one, unless it alone is lit.
  if up.glow is :unlit and right.glow is not :unlit {
    [Stroke {}, right, Stroke {}, left]
  } else {
    [up, Stroke {}, down, Stroke {}]
  }
}

fn dashed(glyph: Char) -> Char {
  match glyph {
    '─' => '╌'
    '━' => '╍'
    '│' => '╎'
    '┃' => '╏'
    else => glyph
  }
}
