// These tests read the SVG back as shapes, and compare those with the family and its wires.
import ./editing
import ./export
import ./family { Sex }
import ./legend
import ./samples { chart_of, untidy_chart, with_random_marks }
import ./strokes { Pen }
import ./wire_walk { Arm, arms_along }
import ./wiring { Point, Wire }

fn svg_of(drawn: Picture) -> Text { export.render(drawn).svg }

test "the picture has generation numbers, and a name can't add markup to it" {
  picture = svg_of(Picture.new(chart_of("Al > <b>&")))
  expect picture.contains(">I</text>") and picture.contains(">II</text>")
  expect picture.contains(">&lt;b&gt;&amp;</text>") and not picture.contains("<b>")
}

// Each one is the text from an element's name up to the next tag.
fn elements(source: Str, name: Str) -> List<Text> {
  source.replace("'", `"`)
    .split('<')
    .filter(tag => tag.starts_with("{name} "))
    .map(tag => Text(tag))
}

fn attribute(element: Str, name: Str) -> Str {
  (element.cut_text(` ` + name + `="`).1 else "").cut('"').0
}

fn number(text: Str) -> Int { text.to_int() else panic("{text} isn't a whole number") }

// One stroke of a path, from an M to the next. `commands` has the letters after the M.
data Outline { points: List<Point>, commands: Text, color: Text, width: Text, fill: Text }

fn outlines_in(source: Str) -> List<Outline> {
  var found = List<Outline>()
  for path in elements(source, "path") {
    for stroke in attribute(path, "d").split('M').filter(stroke => not stroke.is_empty()) {
      arguments =
        stroke.split_in(ascii_set("lhvaz")).map(part => part.words().map(word => number(word)))
      var outline = Outline {
        points: [Point { x: arguments[0][0], y: arguments[0][1] }],
        commands: "",
        color: attribute(path, "stroke"),
        width: attribute(path, "stroke-width"),
        fill: attribute(path, "fill"),
      }

      for at, command in stroke.bytes.filter(byte => byte.is_letter()) {
        outline.commands.push_char(Char(command))
        (dx, dy) = match (command, arguments[at + 1]) {
          ('h', [x]) => (x, 0)
          ('v', [y]) => (0, y)
          ('l', [x, y]) | ('a', [_, _, _, _, _, x, y]) => (x, y)
          ('z', []) => continue
          else => panic("can't follow {stroke}")
        }

        last = outline.points[outline.points.size - 1]
        outline.points.push(Point { x: last.x + dx, y: last.y + dy })
      }

      found.push(outline)
    }
  }

  found
}

// The middle of the box around it.
fn Outline.center(self) -> Point {
  (xs, ys) = (@points.map(point => point.x).sorted(), @points.map(point => point.y).sorted())
  Point { x: (xs[0] + xs[xs.size - 1]) / 2, y: (ys[0] + ys[ys.size - 1]) / 2 }
}

fn pixel_of(cell: Point) -> Point { Point { x: 12 * cell.x, y: 22 * cell.y } }

fn texts_near(source: Str, center: Point, dx: Int, dy: Int) -> List<Text> {
  elements(source, "text")
    .filter(text => {
      (number(attribute(text, "x")) - center.x).abs() <= dx
        and (number(attribute(text, "y")) - center.y).abs() <= dy
    })
    .map(text => Text(text.cut('>').1 else ""))
}

// A square's sides go across and down, a circle is two arcs, and a diamond's sides slant.
table symbol_commands(sex: Sex) -> Str {
  :male    => "hvhz"
  :female  => "aa"
  :unknown => "lllz"
}

fn expect_people(drawn: Picture, source: Str) {
  outlines = outlines_in(source)
  symbols = outlines.filter(outline => Sex.all.any(sex => outline.commands == symbol_commands(sex)))
  brackets = outlines.filter(outline => outline.commands == "hvh").map(outline => outline.center())
  people = drawn.chart.family.people
  expect symbols.size == people.size
  expect brackets.size == 2 * people.count(person => not person.adoptive_parents.is_empty())

  for id, person in people {
    at = pixel_of(drawn.point_of(id))
    expect symbols.any(symbol => {
      symbol.center() == at
        and symbol.commands == symbol_commands(person.sex)
        and symbol.fill == if person.marks.status is :affected { "black" } else { "white" }
    })

    for side in [-1, 1] {
      expect brackets.any(center => center.y == at.y and 11 < side * (center.x - at.x) < 18)
        == not person.adoptive_parents.is_empty()
    }

    expect texts_near(source, at, 12, 33) == [Text("{drawn.numbers[id]}"), Text(person.name)]
  }

  for generation, row in drawn.wiring.symbol_rows {
    margin = pixel_of(Point { x: drawn.area().left - 2, y: row })
    expect texts_near(source, margin, 12, 11) == [generations.numeral(generation)]
  }
}

fn point_in(element: Str, x: Str, y: Str) -> Point {
  Point { x: number(attribute(element, x)), y: number(attribute(element, y)) }
}

// Returns the color and width of each line that rises to the right through this point, from the
// back to the front.
fn strokes_through(source: Str, at: Point) -> List<Text> {
  elements(source, "line").filter_map(line => {
    (from, to) = (point_in(line, "x1", "y1"), point_in(line, "x2", "y2"))
    reach = to.x - at.x
    if reach < 9 or from != (Point { x: at.x - reach, y: at.y + reach }) or to.y != at.y - reach {
      return none
    }

    Text("{attribute(line, "stroke")} {attribute(line, "stroke-width")}")
  })
}

// The arrow has to miss a double line to a partner, a bracket, the name and any line down, which
// is at least four cells away.
fn expect_arrow(source: Str, at: Point) {
  [head] = elements(source, "polygon") else panic("there's one proband")
  corners = attribute(head, "points").words().map(corner => {
    Point { x: number(corner.cut(',').0), y: number(corner.cut(',').1 else "") }
  })

  [shaft] = elements(source, "line").filter(
    line => (point_in(line, "x2", "y2").x - corners[0].x).abs() < 8
      and (point_in(line, "x2", "y2").y - corners[0].y).abs() < 8
      and point_in(line, "x2", "y2").x < corners[0].x
  ) else panic("the arrow has one shaft")
  [letter] =
    elements(source, "text").filter(text => text.ends_with(">P")) else panic("it has one P")
  tail = point_in(shaft, "x1", "y1")
  expect tail.x < corners[0].x and tail.y > corners[0].y
  for point in corners + [tail, point_in(letter, "x", "y")] {
    expect -37 <= point.x - at.x <= -18 and 4 <= point.y - at.y <= 16
  }
}

fn expect_marks(drawn: Picture, source: Str) {
  dots = elements(source, "circle").map(dot => point_in(dot, "cx", "cy"))
  carriers = drawn.chart.family.ids_where(person => person.marks.status is :carrier)
  expect dots == carriers.map(id => pixel_of(drawn.point_of(id)))

  if drawn.chart.family.proband() is some(id) {
    expect_arrow(source, pixel_of(drawn.point_of(id)))
  } else {
    expect elements(source, "polygon").is_empty() and not source.contains(">P<")
  }

  for id, person in drawn.chart.family.people {
    (at, marks) = (pixel_of(drawn.point_of(id)), person.marks)
    expect strokes_through(source, at).join(", ") == match (marks.is_deceased, marks.status) {
      (false, _) => ""
      (true, :affected) => "white 4.5, black 1.5"
      (true, _) => "black 1.5"
    }

    age = marks.age else continue
    expect texts_near(source, Point { ..at, y: at.y + 44 }, 0, 4)
      == [Text("{if marks.is_deceased { "d. " } else { "" }}{age} y")]

    // A line that leaves from below the age starts behind the strip.
    strip = elements(source, "rect").first_where(
      rect => attribute(rect, "x") == "{at.x - 18}" and attribute(rect, "y") == "{at.y + 12}"
    ) else panic("everybody has a strip")
    expect attribute(strip, "height") == "42"
  }
}

fn pen_of(wire: Wire) -> Pen {
  match wire.meaning {
    :couple(true) => :double
    :couple(false) | :birth(_) | :identical_twin(_) => :solid
    :adoption(_) => :dashed
  }
}

// Where wires overlap, the heaviest pen wins.
fn pens_along(wires: [Wire]) -> Map<Arm, Pen> {
  var pens = Map<Arm, Pen>()
  for wire in wires.sorted_by(wire => Int(pen_of(wire))) {
    for arm in arms_along(wire) { pens[arm] = pen_of(wire) }
  }

  pens
}

// A solid arm reaches the edge of its cell, and a dashed one stops halfway.
fn arms_in(source: Str) -> Map<Arm, Pen> {
  var pens = Map<Arm, Pen>()
  strokes = outlines_in(source).filter(outline => outline.commands == "l")
  for at, stroke in strokes {
    if stroke.color == "white" { continue }

    (from, to) = (stroke.points[0], stroke.points[1])
    (dx, dy) = (to.x - from.x, to.y - from.y)
    arm = Arm { cell: Point { x: from.x / 12, y: from.y / 22 }, dx: dx.sign(), dy: dy.sign() }
    expect pixel_of(arm.cell) == from and stroke.color == "black" and not pens.has(arm)

    is_split = strokes[at..].has(Outline { ..stroke, color: "white", width: "3" })
    pens[arm] = match (dx.abs(), dy.abs(), stroke.width[..]) {
      (6, 0, "6") | (0, 11, "6") if is_split => :double
      (6, 0, "1.5") | (0, 11, "1.5") => :solid
      (3, 0, "1.5") | (0, 5, "1.5") => :dashed
      else => :blank
    }
  }

  pens
}

fn expect_lines(drawn: Picture, source: Str) {
  (wanted, found) = (pens_along(drawn.wiring.wires), arms_in(source))
  expect found.all((arm, pen) => wanted.get(arm) == pen)

  // The only gaps are where a level line passes behind an upright one, and where a line of adoption
  // would end on a level one.
  for arm, pen in wanted {
    is_crossing = [-1, 1].all(way => {
      found.has(Arm { ..arm, dx: 0, dy: way }) and wanted.has(Arm { ..arm, dx: way, dy: 0 })
    })

    has_corner = drawn.wiring.wires.any(wire => turns_at(wire, arm.cell))
    ends_on_line = pen is :dashed
      and arm.dy == -1
      and not wanted.has(Arm { ..arm, dy: 1 })
      and [-1, 1].all(way => wanted.has(Arm { ..arm, dx: way, dy: 0 }))
    is_gap = if arm.dx == 0 { ends_on_line } else { is_crossing }
    expect found.has(arm) == (not is_gap or has_corner)
  }
}

fn turns_at(wire: Wire, cell: Point) -> Bool {
  var points = copy wire.points
  points.dedup()
  at = points.find(cell) else return false
  (some(before), some(after)) = (points.get(at - 1), points.get(at + 1)) else return false
  before.x != after.x and before.y != after.y
}

// Returns the outline of each fork, which is closed for identical twins.
fn forks_in(source: Str) -> List<Outline> {
  outlines_in(source).filter(outline => outline.commands == "ll" or outline.commands == "llz")
}

fn expect_forks(drawn: Picture, source: Str) {
  expect forks_in(source).map(fork => (fork.points[1].x, fork.points[0].y, fork.commands == "llz"))
    == drawn.wiring.forks.map(
      fork => (pixel_of(fork.at).x, pixel_of(fork.at).y, fork.are_identical)
    )
}

fn expect_all_on_the_page(drawn: Picture, source: Str) {
  (page, shift) = (elements(source, "svg")[0], attribute(elements(source, "g")[0], "transform"))
  offsets = shift.trim_prefix("translate(").trim_suffix(")").words().map(word => number(word))
  anchors = elements(source, "text")
    .map(text => Point { x: number(attribute(text, "x")), y: number(attribute(text, "y")) })
  for point in outlines_in(source).flat_map(outline => outline.points) + anchors {
    expect 12 <= point.x + offsets[0] <= number(attribute(page, "width")) - 12
    expect 12 <= point.y + offsets[1] <= number(attribute(page, "height")) - 12
  }
}

fn expect_whole_chart(drawn: Picture) {
  source = svg_of(drawn)
  expect_people(drawn, source)
  expect_marks(drawn, source)
  expect_lines(drawn, source)
  expect_forks(drawn, source)
  expect_all_on_the_page(drawn, source)
}

test "every symbol, line, adoption and twin is drawn, and nothing else" (seed: u64) {
  expect_whole_chart(Picture.new(untidy_chart(seed, 10)))
}

test "every mark is drawn by its standard sign, and every line is still there" (seed: u64) {
  expect_whole_chart(Picture.new(with_random_marks(untidy_chart(seed, 10), seed)))
}

test "a proband who's alone at the edge has their arrow on the page" {
  marks = Marks { status: each(:affected, :carrier), is_deceased: true, is_proband: true, age: 100 }
  expect_whole_chart(Picture.new(editing.set_marks(chart_of("Al"), 0, marks)))
}

test "a family that has each kind of symbol and line" {
  drawn =
    Picture.new(chart_of("Al + Ada > Bob Ben Bea Bia; Bob = Ben; Bea ^ Bia; Ben + Bea ~ Alex"))
  expect_whole_chart(drawn)
  expect forks_in(svg_of(drawn)).map(fork => fork.commands) == ["llz", "ll"]
  expect Set.of(arms_in(svg_of(drawn)).values()) == Set.of([Pen.dashed, :solid, :double])
}

test "one parent's line at most crosses a line between partners" {
  drawn = Picture.new(
    chart_of(
      each(
        "Emil > Leo; Finn; Emil + Iva",
        "Emil ~ Leo; Finn > Jada; Emil + Jada",
        "Al + Ada; Ada + Ben; Ada > Abel; Ada + Cy; Ada + Dan",
        // Ada's line ends at Bob's bracket, which is on his line to Cia.
        "Al > Cia Bob; Ada ~ Bob; Cia + Bob",
      )
    )
  )

  found = arms_in(svg_of(drawn))
  between_partners = pens_along(drawn.wiring.wires.filter(wire => wire.meaning is :couple(_)))
  of_descent = pens_along(drawn.wiring.wires.filter(wire => wire.meaning is not :couple(_)))
  symbols = List.filled_by(drawn.numbers.size, id => drawn.point_of(id))
  for arm, _ in of_descent {
    if not found.has(arm) or symbols.has(arm.cell) { continue }
    expect not between_partners.any((other, _) => other.cell == arm.cell and found.has(other))
  }
}

test "a long name is cut short on the chart, and given in full below the legend" {
  name = "Maximilian{"-Alexander".repeat(9)}"
  source = svg_of(Picture.new(chart_of("Al > {name}")))
  texts = elements(source, "text").map(text => Text(text.cut('>').1 else ""))
  expect texts.has("Maximilian…")
    and texts.last_items(3) == legend.symbols_and_lines + ["II-1 {name}"]

  // An average letter is some 7 pixels wide.
  expect number(attribute(elements(source, "svg")[0], "width")) > 7 * name.size
}

test "the history ends the picture, a line below the other, and the page is wide enough for it" {
  lines: List<Text> = [
    "Family history of <b>",
    "II-1 Bob, affected: {"great-".repeat(40)}grandson.",
  ]
  source = draw(Picture.new(chart_of("Al")), legend.symbols_and_lines, lines)
  texts = elements(source, "text").last_items(3)
  expect texts.map(text => Text(text.cut('>').1 else ""))
    == [legend.symbols_and_lines[1], "Family history of &lt;b&gt;", lines[1]]

  ys = texts.map(text => number(attribute(text, "y")))
  expect ys[1] == ys[0] + 44 and ys[2] == ys[1] + 22
  expect number(attribute(elements(source, "svg")[0], "width")) > 7 * lines[1].size
}
