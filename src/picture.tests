import ./chart { Column, Place }
import ./descent
import ./samples { chart_of, untidy_chart }

fn picture_of(statements: Str, columns: [Column]) -> Picture {
  chart = chart_of(statements)
  places = List.filled_by(columns.size, id => Place { ..chart.places[id], column: columns[id] })
  Picture.new(Chart.new(chart.family, places))
}

test "a couple, their children and an adopted child" {
  picture = picture_of("Al + Ada > Bob Bea; Al + Ada ~ Maximilian", [1, 3, 0, 2, 4])
  expect picture.reference(3) == "II-2"
  expect picture.text() == """
                 1         2
     I          □────┬────○
                Al   │   Ada
           ┌─────────┼╌╌╌╌╌╌╌╌╌┐
           │1        │2        ╎3
    II     □         ○        [□]
          Bob       Bea     Maximi…

    """
}

test "identical and fraternal twins" {
  expect picture_of("Al + Ada > Bob Ben Bea Cia; Bob = Ben; Bea ^ Cia", [2, 4, 0, 2, 4, 6]).text()
    == """
                        1         2
       I               □────┬────○
                       Al   │   Ada
                  ┌─────────┴─────────┐
                  │              ┌────∧────┐
             ┌────△────┐         │         │
             │1        │2        │3        │4
      II     □         □         ○         ○
            Bob       Ben       Bea       Cia

      """
}

test "an uncle and his niece are joined by a double line that bends" {
  expect picture_of("Al + Ada > Bob Bea; Bea > Cia; Bob + Cia", [0, 2, 0, 2, 2]).text() == """
             1         2
      I     □────┬────○
            Al   │   Ada
            ┌────┴────┐
            │1        │2
     II     □         ○
           Bob       Bea
            ╘═══╕     │
                │     │
                │     │1
    III         │     ○
                │    Cia
                ╘═════╛

    """
}

test "a second adoptive parent's line doesn't lead to the other's other children" {
  expect picture_of("Al ~ Bob; Ada ~ Bob Bea", [0, 1, 3, 3]).text() == """
            1              2
     I     □              ○
           Al            Ada
           └╌╌╌╌┐ ┌╌╌╌╌╌╌╌┤
                ├╌┘       ╎
                ╎1        ╎2
    II         [□]       [○]
               Bob       Bea

    """
}

test "the line to a grandchild whom the couple adopted doesn't pass through their twins' fork" {
  picture = picture_of("Al + Ada > Bob Bea; Bob ^ Bea; Bea > Cy; Al + Ada ~ Cy", [0, 2, 0, 2, 2])
  expect picture.text() == """
             1         2
      I     □────┬────○
            Al   │   Ada
                 ├┐
            ┌────∧╎───┐
            │1    ╎   │2
     II     □     ╎   ○
           Bob    ╎  Bea
                  └╌╌┐│
                     ╎│1
    III              [□]
                      Cy

    """
}

test "a lit line runs from the parent to the child, and leaves the others alone" {
  links = Map.of_pairs([(Link { child: 2, parent: 1 }, Glow.by_birth)])
  expect picture_of("Al + Ada > Bob Bea", [0, 2, 0, 2]).text(Highlights { links }) == """
            1         2
     I     □────┲━━━━○
           Al   ┃   Ada
           ┏━━━━┹────┐
           ┃1        │2
    II     □         ○
          Bob       Bea

    """
}

fn passes_through(wire: Wire, cell: Point) -> Bool {
  for at in 1..wire.points.size {
    (a, b) = (wire.points[at - 1], wire.points[at])
    if min(a.x, b.x) <= cell.x <= max(a.x, b.x) and min(a.y, b.y) <= cell.y <= max(a.y, b.y) {
      return true
    }
  }

  false
}

// Returns the cells that are painted in this style, and those that a person covers.
fn painted_cells(picture: Picture, take lit: Highlights, style: Style) -> (Set<Point>, Set<Point>) {
  person_style = Style { underline: true }
  for id in 0..picture.numbers.size { lit.people[id] = person_style }

  area = picture.area()
  var frame = Frame.new((picture.margin() + area.right - area.left, area.bottom - area.top))
  picture.paint(edit frame, Point { x: area.left, y: area.top }, lit)

  var styled = Set<Point>(), covered = Set<Point>()
  for row, runs in frame.runs() {
    var point = Point { x: area.left - picture.margin(), y: area.top + row }
    for run in runs {
      for _ in run.text.chars {
        if run.style == style { _ = styled.add(point) }
        if run.style == person_style or run.style.dim { _ = covered.add(point) }
        point.x += 1
      }
    }
  }

  (styled, covered)
}

test "the cells that glow are just those along the lit lines" (seed: u64, kind: descent.Kind) {
  picture = Picture.new(untidy_chart(seed, 14))
  lines = descent.shared_lines(picture.chart, 13, 12, kind)
  glow: Glow = if kind is :birth { :by_birth } else { :by_adoption }
  var lit = Highlights {}
  lit.light(lines.links, lines.twins, glow)

  wires = picture.wiring.wires.filter(wire => match wire.meaning {
    :birth(link) | :adoption(link) => lines.links.has(link)
    :identical_twin(id) => lines.twins.has(id)
    :couple(_) => false
  })

  (glowing, covered) = painted_cells(picture, lit, glow_style(glow))
  area = picture.area()
  for y in area.top..area.bottom {
    for x in area.left..area.right {
      cell = Point { x, y }
      expect glowing.has(cell)
        == (wires.any(wire => passes_through(wire, cell)) and not covered.has(cell))
    }
  }
}

test "any part of a chart can be painted, in a frame of any size" (
  seed: u64,
  x: i8,
  y: i8,
  columns: u8,
  rows: u8,
) {
  picture = Picture.new(samples.random_chart(seed, 10))
  var frame = Frame.new((columns % 40, rows % 20))
  expect picture.paint(edit frame, Point { x, y: y % 20 }, Highlights {}) succeeds
}
