// The tests' own walk along a wire. It checks what picture.stet paints, so it shares no code with
// that.
import ./wiring { Point, Wire }

// Returns each cell that the wire passes through, from its start to its end.
pub fn cells_along(wire: Wire) -> List<Point> {
  var cell = wire.points[0], cells: List<Point> = [cell]
  for corner in wire.points {
    expect corner.x == cell.x or corner.y == cell.y
    while cell != corner {
      cell = Point {
        x: cell.x + (corner.x - cell.x).sign(),
        y: cell.y + (corner.y - cell.y).sign(),
      }

      cells.push(cell)
    }
  }

  cells
}

// Returns each step from one cell to the next, with the upper or left cell first.
pub fn steps_along(wire: Wire) -> List<(Point, Point)> {
  cells = cells_along(wire)
  List.filled_by(cells.size - 1, at => {
    (from, to) = (cells[at], cells[at + 1])
    if from.x < to.x or from.y < to.y { (from, to) } else { (to, from) }
  })
}

// Half of a step, from the center of a cell toward the next.
pub data Arm { cell: Point, dx: Int, dy: Int }

pub fn arms_along(wire: Wire) -> List<Arm> {
  var arms = List<Arm>()
  for (a, b) in steps_along(wire) {
    arms.push(Arm { cell: a, dx: b.x - a.x, dy: b.y - a.y })
    arms.push(Arm { cell: b, dx: a.x - b.x, dy: a.y - b.y })
  }

  arms
}
