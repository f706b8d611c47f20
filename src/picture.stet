// Paints a chart in character cells.
import extra/tui { Frame, Style }
import ./chart { Chart, rows_of }
import ./descent { Link }
import ./family { Id }
import ./generations
import ./labels { name_reach }
import ./strokes { Cell, Direction, Glow, Stroke }
import ./wiring { Point, Wire, Wiring }

// `numbers` has each person's number within their generation, from 1 at the left.
pub type Picture {
  pub readonly chart: Chart,
  pub readonly wiring: Wiring,
  pub readonly numbers: List<Size>,
}

// What stands out from the rest of the chart.
pub data Highlights {
  links: Map<Link, Glow> = Map(),
  // The identical twins whom a lit line passes between.
  twins: Map<Id, Glow> = Map(),
  people: Map<Id, Style> = Map(),
}

// The cells from `left` and `top` up to, but not including, `right` and `bottom`.
pub data Area { left: Int, top: Int, right: Int, bottom: Int }

pub table glow_style(glow: Glow) -> Style {
  :unlit       => Style {}
  :by_adoption => Style { color: :cyan, bold: true }
  :by_birth    => Style { color: :yellow, bold: true }
}

pub fn Highlights.light(edit self, links: Set<Link>, twins: Set<Id>, glow: Glow) {
  claim every link: Link {
    @links.get(link) == if links.has(link) { glow } else { (old @links).get(link) }
  }

  claim every id: Id {
    @twins.get(id) == if twins.has(id) { glow } else { (old @twins).get(id) }
  }

  for link in links { @links[link] = glow }
  for id in twins { @twins[id] = glow }
}

pub fn Picture.new(take chart: Chart) -> Picture {
  claim identical(result.chart, old chart)

  var numbers = List.filled(chart.places.size, Size(0))
  for row in rows_of(chart.places) {
    for at, id in row { numbers[id] = at + 1 }
  }

  Picture { wiring: wiring.wire(chart), chart, numbers }
}

// Where the person's symbol is.
pub fn Picture.point_of(self, id: Id) -> Point {
  Point { x: wiring.x_of(@chart, id), y: @wiring.symbol_rows[@chart.places[id].generation] }
}

// The usual way to refer to somebody on a pedigree, such as "II-3".
pub fn Picture.reference(self, id: Id) -> Text {
  "{generations.numeral(@chart.places[id].generation)}-{@numbers[id]}"
}

// The cells of a person's number, symbol, name and age.
pub fn Picture.area_of(self, id: Id) -> Area {
  Point { x, y } = @point_of(id)
  person = @chart.family.people[id]
  right = x + 1 + max(labels.right_reach(person), "{@numbers[id]}".size)
  bottom = y + if person.marks.age is none { 2 } else { 3 }
  Area { left: x - name_reach, top: y - 1, right, bottom }
}

pub fn Picture.area(self) -> Area {
  if @numbers.is_empty() { return Area { left: 0, top: 0, right: 0, bottom: 0 } }

  var area = @area_of(0)
  for id in 1..@numbers.size { area = area.including(@area_of(id)) }
  for wire in @wiring.wires {
    for point in wire.points {
      area = area.including(Area {
        left: point.x,
        top: point.y,
        right: point.x + 1,
        bottom: point.y + 1,
      })
    }
  }

  area
}

fn Area.including(self, other: Area) -> Area {
  Area {
    left: min(@left, other.left),
    top: min(@top, other.top),
    right: max(@right, other.right),
    bottom: max(@bottom, other.bottom),
  }
}

// The width of the margin that holds the generation numbers.
pub fn Picture.margin(self) -> Size {
  var widest = 0
  for generation in 0..@wiring.symbol_rows.size {
    widest = max(widest, generations.numeral(generation).size)
  }

  widest + 2
}

// Paints the part of the chart that fits, with the cell `origin` at the top, just right of the
// margin.
pub fn Picture.paint(self, edit frame: Frame, origin: Point, highlights: Highlights) {
  margin = @margin()
  var sheet = Frame.new((max(frame.columns - margin, 0), frame.rows))
  @paint_wires(edit sheet, origin, highlights)
  for id in 0..@numbers.size {
    if -2 <= @point_of(id).y - origin.y <= sheet.rows {
      @paint_person(edit sheet, origin, id, highlights.people.get(id) else Style {})
    }
  }

  frame.put_frame(margin, 0, sheet)
  for generation, y in @wiring.symbol_rows {
    if 0 <= y - origin.y < frame.rows {
      frame.put(0, y - origin.y, generations.numeral(generation).pad_start(margin - 2), Style {
        bold: true,
      })
    }
  }
}

// Returns the cells in this area that wires pass through.
pub fn Picture.cells_in(self, area: Area, lit: Highlights) -> Map<Point, Cell> {
  var grid = Grid { area }
  for wire in @wiring.wires { grid.add_wire(wire, stroke_of(wire, lit)) }
  grid.cells
}

fn Picture.paint_wires(self, edit sheet: Frame, origin: Point, lit: Highlights) {
  (right, bottom) = (origin.x + sheet.columns, origin.y + sheet.rows)
  cells = @cells_in(Area { left: origin.x, top: origin.y, right, bottom }, lit)
  for point, cell in cells {
    (glyph, glow) = cell.glyph() else continue
    sheet.put(point.x - origin.x, point.y - origin.y, "{glyph}", glow_style(glow))
  }

  for fork in @wiring.forks {
    (_, glow) = cells.get(fork.at)?.glyph() else continue
    sheet.put(
      fork.at.x - origin.x,
      fork.at.y - origin.y,
      if fork.are_identical { "△" } else { "∧" },
      glow_style(glow),
    )
  }
}

fn stroke_of(wire: Wire, lit: Highlights) -> Stroke {
  match wire.meaning {
    :couple(are_related) => Stroke { pen: if are_related { :double } else { :solid } }
    :birth(link) => Stroke { pen: :solid, glow: lit.links.get(link) else :unlit }
    :identical_twin(id) => Stroke { pen: :solid, glow: lit.twins.get(id) else :unlit }
    :adoption(link) => Stroke { pen: :dashed, glow: lit.links.get(link) else :unlit }
  }
}

fn Picture.paint_person(self, edit sheet: Frame, origin: Point, id: Id, style: Style) {
  person = @chart.family.people[id]
  (x, y) = (@point_of(id).x - origin.x, @point_of(id).y - origin.y)
  sheet.put(x + 1, y - 1, "{@numbers[id]}", Style { dim: true })
  symbol = labels.symbol(person.marks.status, person.sex)
  if person.adoptive_parents.is_empty() {
    sheet.put(x, y, symbol, style)
  } else {
    sheet.put(x - 1, y, "[{symbol}]", style)
  }

  name = labels.name(person)
  sheet.put(x - labels.left_reach(name), y + 1, name, style)
  if labels.age(person.marks) is some(age) {
    sheet.put(x - labels.left_reach(age), y + 2, age, style)
  }
}

// The cells that wires pass through, within one area.
type Grid { area: Area, cells: Map<Point, Cell> = Map() }

fn Grid.add_wire(edit self, wire: Wire, stroke: Stroke) {
  var heading: Direction? = none
  for at in 1..wire.points.size {
    (from, to) = (wire.points[at - 1], wire.points[at])
    direction = Direction.all.first_where(
      way => (way.dx, way.dy) == ((to.x - from.x).sign(), (to.y - from.y).sign())
    ) else continue
    @add_segment(from, to, direction, stroke)
    if heading is some(previous) and previous != direction and edit @cells.get(from) is some(cell) {
      cell.mark_turn()
    }

    heading = direction
  }
}

fn Grid.add_segment(edit self, from: Point, to: Point, direction: Direction, stroke: Stroke) {
  for y in max(min(from.y, to.y), @area.top)..min(max(from.y, to.y) + 1, @area.bottom) {
    for x in max(min(from.x, to.x), @area.left)..min(max(from.x, to.x) + 1, @area.right) {
      point = Point { x, y }
      edit cell = @cells.get_or_insert(point, Cell.new())
      if point != to { cell.add_arm(direction, stroke) }
      if point != from { cell.add_arm(direction.opposite(), stroke) }
    }
  }
}

// Returns the whole chart as lines of text. It's painted a row at a time, to keep the frame small.
pub fn Picture.text(self, highlights: Highlights = Highlights {}) -> Text {
  area = @area()
  var text = ""
  for y in area.top..area.bottom {
    var frame = Frame.new((@margin() + area.right - area.left, 1))
    @paint(edit frame, Point { x: area.left, y }, highlights)
    text.add("{frame.text().trim_end()}\n")
  }

  text
}
