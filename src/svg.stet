// Draws a chart as an SVG picture, with the same layout as on the screen.
import markup
import extra/tui
import ./family { Id }
import ./generations
import ./labels
import ./marks { Marks }
import ./picture { Highlights, Picture }
import ./strokes { Direction }

// The size of a character cell, in pixels. Both are even, so that its center is on a pixel.
const cell_width = 12
const cell_height = 22

// How many characters of a name fit below a symbol.
pub const name_width = 11

// About how many cells a note needs, with its margins. An average letter is 2/3 of a cell wide.
fn cells_for(note: Str) -> Int { 2 + 2 * tui.display_width(note) / 3 }

// The notes go below the chart in gray, and any history below them.
pub fn draw(drawn: Picture, notes: [Text], history_lines: [Text]) -> Text {
  area = drawn.area()
  left = area.left - drawn.margin() - 1
  var shapes = lines(drawn)
  for id in 0..drawn.numbers.size { shapes.push(person(drawn, id)) }
  for generation, row in drawn.wiring.symbol_rows {
    (x, y) = (cell_width * (area.left - 2), cell_height * row + 6)
    shapes.push(
      "<text x='{x}' y='{y}' text-anchor='end' font-size='17' font-weight='bold'>{generations.numeral(generation)}</text>\n"
    )
  }

  for at, note in notes {
    (x, y) = (cell_width * (left + 1), cell_height * (area.bottom + 1 + at))
    shapes.push("<text x='{x}' y='{y}' xml:space='preserve' fill='#555'>{note}</text>\n")
  }

  var bottom = area.bottom + notes.size
  if not history_lines.is_empty() { bottom += 1 }
  for line in history_lines {
    bottom += 1
    shapes.push(
      "<text x='{cell_width * (left + 1)}' y='{cell_height * bottom}' xml:space='preserve'>{line}</text>\n"
    )
  }

  (x, y) = (cell_width * left, cell_height * (area.top - 1))
  widest_text = (notes + history_lines).map(line => cells_for(line)).max() else 0
  width = cell_width * max(area.right + 1 - left, widest_text)
  height = cell_height * (bottom - area.top + 2)
  page: Html = """
    <svg xmlns="http://www.w3.org/2000/svg" width="{width}" height="{height}" font-family="sans-serif" font-size="13">
    <rect width="{width}" height="{height}" fill="white"/>
    <g transform="translate({-x} {-y})">
    {shapes}</g>
    </svg>

    """
  page.xml()
}

// The lines are built from the cells' arms, so they merge and cross just as they do on the screen.
fn lines(drawn: Picture) -> List<Html> {
  // Each row has its own paths, since XML readers slow down badly on one huge attribute.
  var single = Map<Int, Text>(), double = Map<Int, Text>()
  for point, cell in drawn.cells_in(drawn.area(), Highlights {}) {
    for at, arm in cell.visible_arms() {
      if arm.pen is :blank { continue }

      direction = Direction.all[at]
      (dx, dy) = (direction.dx * cell_width / 2, direction.dy * cell_height / 2)
      reach = if arm.pen is :dashed { "{dx / 2} {dy / 2}" } else { "{dx} {dy}" }
      edit rows = if arm.pen is :double { double } else { single }
      rows.get_or_insert(point.y, "").add("M{cell_width * point.x} {cell_height * point.y}l{reach}")
    }
  }

  // A double line is a wide black one with a white one down its middle.
  var shapes =
    paths(single, "black", "1.5") + paths(double, "black", "6") + paths(double, "white", "3")

  for fork in drawn.wiring.forks {
    (x, y) = (cell_width * fork.at.x, cell_height * fork.at.y)
    outline = "M{x - 8} {y}l8 -11l8 11{if fork.are_identical { "z" } else { "" }}"
    shapes.push(
      "<rect x='{x - 7}' y='{y - 10}' width='14' height='12' fill='white'/><path d='{outline}' fill='none' stroke='black' stroke-width='1.5'/>\n"
    )
  }

  shapes
}

fn paths(rows: Map<Int, Text>, color: Str, width: Str) -> List<Html> {
  var shapes = List<Html>()
  for _, outline in rows {
    shapes.push(
      "<path d='{outline}' stroke='{color}' stroke-width='{width}' stroke-linecap='square'/>\n"
    )
  }

  shapes
}

fn person(drawn: Picture, id: Id) -> Html {
  subject = drawn.chart.family.people[id]
  (x, y) = (cell_width * drawn.point_of(id).x, cell_height * drawn.point_of(id).y)
  symbol = match subject.sex {
    :male => "M{x - 9} {y - 9}h18v18h-18z"
    :female => "M{x - 10} {y}a10 10 0 0 0 20 0a10 10 0 0 0 -20 0"
    :unknown => "M{x - 11} {y}l11 -11l11 11l-11 11z"
  }

  brackets = if subject.adoptive_parents.is_empty() {
    ""
  } else {
    "M{x - 11} {y - 13}h-5v26h5M{x + 11} {y - 13}h5v26h-5"
  }

  fill = if subject.marks.status is :affected { "black" } else { "white" }

  // The white strip hides the start of any line that leaves from below the name or the age.
  strip = if subject.marks.age is none { 20 } else { 20 + cell_height }
  """
    <rect x="{x - 18}" y="{y + 12}" width="36" height="{strip}" fill="white"/>
    <path d="{symbol}" fill="{fill}" stroke="black" stroke-width="1.5"/>
    <path d="{brackets}" fill="none" stroke="black" stroke-width="1.5"/>
    <text x="{x + 7}" y="{y - 16}" font-size="11" fill="#555">{drawn.numbers[id]}</text>
    <text x="{x}" y="{y + 27}" text-anchor="middle">{tui.truncate(subject.name, name_width)}</text>
    {signs(subject.marks, x, y)}
    """
}

// The signs that go on and around a symbol, whose center is at x and y.
fn signs(marks: Marks, x: Int, y: Int) -> List<Html> {
  var shapes = List<Html>()
  if marks.status is :carrier {
    shapes.push("<circle cx='{x}' cy='{y}' r='3.5' fill='black'/>\n")
  }

  if marks.is_deceased {
    // A white edge lets the stroke be seen across a filled symbol.
    if marks.status is :affected {
      shapes.push(
        "<line x1='{x - 9}' y1='{y + 9}' x2='{x + 9}' y2='{y - 9}' stroke='white' stroke-width='4.5'/>\n"
      )
    }

    shapes.push(
      "<line x1='{x - 13}' y1='{y + 13}' x2='{x + 13}' y2='{y - 13}' stroke='black' stroke-width='1.5'/>\n"
    )
  }

  // The arrow fits between a line to a partner, the name, a bracket and the nearest line down.
  if marks.is_proband {
    shapes.push("""
      <line x1="{x - 34}" y1="{y + 15}" x2="{x - 23}" y2="{y + 8}" stroke="black" stroke-width="1.5"/>
      <polygon points="{x - 18},{y + 5} {x - 26},{y + 6} {x - 22},{y + 12}" fill="black"/>
      <text x="{x - 36}" y="{y + 15}" text-anchor="end" font-size="11">P</text>

      """)
  }

  if labels.age(marks) is some(age) {
    shapes.push("<text x='{x}' y='{y + 45}' text-anchor='middle'>{age}</text>\n")
  }

  shapes
}
