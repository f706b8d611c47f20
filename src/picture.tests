import ./descent
import ./editing
import ./family { Couple }
import ./marks { Marks }
import ./samples { placed_at, untidy_chart, with_more_partners, with_random_marks }
import ./tidy
import ./wire_walk { Arm, arms_along, cells_along }

test "a couple, their children and an adopted child" {
  picture = Picture.new(placed_at("Al + Ada > Bob Bea; Al + Ada ~ Maximilian", [1, 3, 0, 2, 4]))
  expect picture.reference(3) == "II-2"
  expect picture.text() == """
                 1         2
     I          □────┬────○
                Al   │   Ada
           ┌─────────┼╌╌╌╌╌╌╌╌╌┐
           │1        │2        ╎3
    II     □         ○        [□]
          Bob       Bea     Maximi…

    """
}

test "identical and fraternal twins" {
  picture =
    Picture.new(placed_at("Al + Ada > Bob Ben Bea Cia; Bob = Ben; Bea ^ Cia", [2, 4, 0, 2, 4, 6]))
  expect picture.text() == """
                      1         2
     I               □────┬────○
                     Al   │   Ada
                ┌─────────┴─────────┐
                │              ┌────∧────┐
           ┌────△────┐         │         │
           │1        │2        │3        │4
    II     □         □         ○         ○
          Bob       Ben       Bea       Cia

    """
}

test "an uncle and his niece are joined by a double line that bends" {
  picture = Picture.new(placed_at("Al + Ada > Bob Bea; Bea > Cia; Bob + Cia", [0, 2, 0, 2, 2]))
  expect picture.text() == """
             1         2
      I     □────┬────○
            Al   │   Ada
            ┌────┴────┐
            │1        │2
     II     □         ○
           Bob       Bea
            ╘═══╕     │
                │     │
                │     │1
    III         │     ○
                │    Cia
                ╘═════╛

    """
}

test "a second adoptive parent's line doesn't lead to the other's other children" {
  picture = Picture.new(placed_at("Al ~ Bob; Ada ~ Bob Bea", [0, 1, 3, 3]))
  expect picture.text() == """
            1              2
     I     □              ○
           Al            Ada
           └╌╌╌╌┐ ┌╌╌╌╌╌╌╌┤
                ├╌┘       ╎
                ╎1        ╎2
    II         [□]       [○]
               Bob       Bea

    """
}

test "the line to a grandchild whom the couple adopted doesn't pass through their twins' fork" {
  picture = Picture.new(placed_at("Al + Ada > Bob Bea; Bob ^ Bea; Bea > Cy; Al + Ada ~ Cy", [
    0, 2, 0, 2, 2,
  ]))
  expect picture.text() == """
             1         2
      I     □────┬────○
            Al   │   Ada
                 ├┐
            ┌────∧╎───┐
            │1    ╎   │2
     II     □     ╎   ○
           Bob    ╎  Bea
                  └╌╌┐│
                     ╎│1
    III              [□]
                      Cy

    """
}

test "a lit line runs from the parent to the child, and leaves the others alone" {
  links = Map.of_pairs([(Link { child: 2, parent: 1 }, Glow.by_birth)])
  picture = Picture.new(placed_at("Al + Ada > Bob Bea", [0, 2, 0, 2]))
  expect picture.text(Highlights { links }) == """
            1         2
     I     □────┲━━━━○
           Al   ┃   Ada
           ┏━━━━┹────┐
           ┃1        │2
    II     □         ○
          Bob       Bea

    """
}

// Returns the cells that are painted in this style, and those that a person covers.
fn painted_cells(picture: Picture, take lit: Highlights, style: Style) -> (Set<Point>, Set<Point>) {
  person_style = Style { underline: true }
  for id in 0..picture.numbers.size { lit.people[id] = person_style }

  area = picture.area()
  var frame = Frame.new((picture.margin() + area.right - area.left, area.bottom - area.top))
  picture.paint(edit frame, Point { x: area.left, y: area.top }, lit)

  var styled = Set<Point>(), covered = Set<Point>()
  for row, runs in frame.runs() {
    var point = Point { x: area.left - picture.margin(), y: area.top + row }
    for run in runs {
      for _ in run.text.chars {
        if run.style == style { _ = styled.add(point) }
        if run.style == person_style or run.style.dim { _ = covered.add(point) }
        point.x += 1
      }
    }
  }

  (styled, covered)
}

test "the cells that glow are just those along the lit lines" (seed: u64, kind: descent.Kind) {
  picture = Picture.new(untidy_chart(seed, 14))
  lines = descent.shared_lines(picture.chart, 13, 12, kind)
  glow: Glow = if kind is :birth { :by_birth } else { :by_adoption }
  var lit = Highlights {}
  lit.light(lines.links, lines.twins, glow)

  wires = picture.wiring.wires.filter(wire => match wire.meaning {
    :birth(link) | :adoption(link) => lines.links.has(link)
    :identical_twin(id) => lines.twins.has(id)
    :couple(_) => false
  })

  on_wires = Set.of(wires.flat_map(wire => cells_along(wire)))
  (glowing, covered) = painted_cells(picture, lit, glow_style(glow))
  area = picture.area()
  for y in area.top..area.bottom {
    for x in area.left..area.right {
      cell = Point { x, y }
      expect glowing.has(cell) == (on_wires.has(cell) and not covered.has(cell))
    }
  }
}

// A cell, and a way out of it.
type Exit = (Point, Direction)

fn next_to(cell: Point, way: Direction) -> Point {
  Point { x: cell.x + way.dx, y: cell.y + way.dy }
}

// The strokes that the screen and both exports are made from, and which of them are between
// partners. A symbol hides the strokes in its cell.
type Drawing { cells: Map<Point, Cell>, couples: Map<Arm, List<Couple>> = Map() }

fn drawing_of(picture: Picture) -> Drawing {
  people = List.filled_by(picture.numbers.size, id => picture.point_of(id))
  var drawing = Drawing { cells: picture.cells_in(picture.area(), Highlights {}) }
  drawing.cells.retain((cell, _) => not people.has(cell))
  for wire in picture.wiring.wires.filter(wire => wire.meaning is :couple(_)) {
    partners = [wire.points[0], wire.points[wire.points.size - 1]].map(end => {
      people.find_where(at => (end.x - at.x).abs() <= 1 and 0 <= end.y - at.y <= 2)
        else panic("a line between partners ends at each of them")
    })

    for arm in arms_along(wire) {
      drawing.couples.get_or_insert(arm, []).push(Couple.of(partners[0], partners[1]))
    }
  }

  drawing
}

// Follows a line back from the child as a reader would, down every branch and behind every line
// that crosses it. Returns the couples whose lines it runs into.
fn Drawing.couples_above(self, descent_line: Wire) -> Set<Couple> {
  var couples = Set<Couple>(), seen = Set<Exit>()
  var waiting: List<Exit> = [(descent_line.points[descent_line.points.size - 1], :up)]
  while waiting.pop() is some((from, way)) {
    if not seen.add((from, way)) { continue }

    cell = next_to(from, way)
    arms = @cells.get(cell)?.visible_arms() else continue
    branches = if arms[Int(way.opposite())].pen is not :blank {
      Direction.all.filter(branch => arms[Int(branch)].pen is not :blank)
    } else if way is :left | :right {
      [way]
    } else {
      []
    }

    for branch in branches {
      if @couples.get(Arm { cell, dx: branch.dx, dy: branch.dy }) is some(found) {
        couples.extend(found)
      } else {
        waiting.push((cell, branch))
      }
    }
  }

  couples
}

fn expect_children_below_their_own_couples(chart: Chart) {
  picture = Picture.new(chart)
  drawing = drawing_of(picture)
  for wire in picture.wiring.wires {
    parents = match wire.meaning {
      :birth(link) => chart.family.people[link.child].birth_parents
      :adoption(link) => chart.family.people[link.child].adoptive_parents
      :couple(_) | :identical_twin(_) => continue
    }

    expect drawing.couples_above(wire).keys() == match parents {
      [a, b] if chart.family.are_partners(a, b) => [Couple.of(a, b)]
      else => []
    }
  }
}

test "a child hangs from a couple's line just if they're that couple's child" (
  seed: u64,
  more_couples: u8,
) {
  untidy = with_more_partners(untidy_chart(seed, 16), more_couples % 16, seed)
  expect_children_below_their_own_couples(untidy)
  expect_children_below_their_own_couples(tidy.tidied(untidy))
  expect_children_below_their_own_couples(with_random_marks(untidy, seed))
}

test "the line between childless partners has no loose end for another line to run into" {
  family = "Al; Bob > Cy; Cy > Dia; Dia > Ed; Al ~ Ed; Bob ~ Ed; Cy ~ Ed; Bob + Dia"
  expect_children_below_their_own_couples(placed_at(family, [4, 2, 2, 2, 2]))
}

test "the widest marks leave room for a couple's line down" {
  var chart = placed_at("Alberto + Adriana > Bob", [0, 2, 1])
  for id in [0, 1] {
    marks = Marks { status: :carrier, is_deceased: true, is_proband: id == 0, age: 100 }
    chart = editing.set_marks(chart, id, marks)
  }

  expect Picture.new(chart).text() == """
            1         2
     I     ▣─────┬───◉
        ↗Alberto†│Adriana†
        d. 100 y │d. 100 y
                ┌┘
                │1
    II          □
               Bob

    """
}

// The rows that should stand for somebody, from their symbol down.
fn expected_rows(chart: Chart, id: Id) -> List<Text> {
  person = chart.family.people[id]
  symbols = match person.marks.status {
    :affected => "●■◆"
    :carrier => "◉▣◈"
    :neither => "○□◇"
  }

  var rows: List<Text> = ["{symbols.char_list()[Int(person.sex)]}", person.name]
  if not person.adoptive_parents.is_empty() { rows[0] = "[{rows[0]}]" }
  if person.marks.is_proband { rows[1] = "↗{rows[1]}" }
  if person.marks.is_deceased { rows[1].add("†") }
  if person.marks.age is some(age) {
    rows.push(if person.marks.is_deceased { "d. {age} y" } else { "{age} y" })
  }

  rows
}

test "every mark, name and number can be read, and no label breaks a line" (seed: u64) {
  chart = with_random_marks(with_more_partners(untidy_chart(seed, 16), 4, seed), seed)
  picture = Picture.new(chart)
  area = picture.area()
  lines =
    picture.text().lines().map(line => line.char_list()[picture.margin()..].map(c => Text("{c}")))
  cells = picture.cells_in(area, Highlights {})
  for id in 0..chart.places.size {
    Point { x, y } = picture.point_of(id)
    expect lines[y - 1 - area.top][x + 1 - area.left..].join("")
      .starts_with("{picture.numbers[id]}")

    rows = expected_rows(chart, id)
    for down, wanted in rows {
      line = lines[y + down - area.top]
      left = [x - 3, x - 2, x - 1, x].first_where(
        start => line[start - area.left..].join("").starts_with(wanted)
      ) else panic("{wanted} isn't on the chart")
      if down == 0 { continue }

      // A label covers only the start of a line that leaves from below it.
      for column in left..left + wanted.char_count() {
        arms = cells.get(Point { x: column, y: y + down })?.visible_arms() else continue
        expect down == rows.size - 1 and (column - x).abs() <= 1
        expect Direction.all.filter(way => arms[Int(way)].pen is not :blank) == [Direction.down]
      }
    }
  }
}

test "any part of a chart can be painted, in a frame of any size" (
  seed: u64,
  x: i8,
  y: i8,
  columns: u8,
  rows: u8,
) {
  picture = Picture.new(samples.random_chart(seed, 10))
  var frame = Frame.new((columns % 40, rows % 20))
  expect picture.paint(edit frame, Point { x, y: y % 20 }, Highlights {}) succeeds
}
