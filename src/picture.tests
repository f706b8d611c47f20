import ./chart { Column, Place }
import ./samples { chart_of }

fn picture_of(statements: Str, columns: [Column]) -> Picture {
  chart = chart_of(statements)
  places = List.filled_by(columns.size, id => Place { ..chart.places[id], column: columns[id] })
  Picture.new(Chart.new(chart.family, places))
}

test "a couple, their children and an adopted child" {
  picture = picture_of("Al + Ada > Bob Bea; Al + Ada ~ Maximilian", [1, 3, 0, 2, 4])
  expect picture.reference(3) == "II-2"
  expect picture.text() == """
                 1         2
     I          □────┬────○
                Al   │   Ada
           ┌─────────┼╌╌╌╌╌╌╌╌╌┐
           │1        │2        ╎3
    II     □         ○        [□]
          Bob       Bea     Maximi…

    """
}

test "identical and fraternal twins" {
  expect picture_of("Al + Ada > Bob Ben Bea Cia; Bob = Ben; Bea ^ Cia", [2, 4, 0, 2, 4, 6]).text()
    == """
                        1         2
       I               □────┬────○
                       Al   │   Ada
                  ┌─────────┴─────────┐
                  │              ┌────∧────┐
             ┌────△────┐         │         │
             │1        │2        │3        │4
      II     □         □         ○         ○
            Bob       Ben       Bea       Cia

      """
}

test "an uncle and his niece are joined by a double line that bends" {
  expect picture_of("Al + Ada > Bob Bea; Bea > Cia; Bob + Cia", [0, 2, 0, 2, 2]).text() == """
             1         2
      I     □────┬────○
            Al   │   Ada
            ┌────┴────┐
            │1        │2
     II     □         ○
           Bob       Bea
            ╘═══╕     │
                │     │
                │     │1
    III         │     ○
                │    Cia
                ╘═════╛

    """
}

test "a lit line runs from the parent to the child, and leaves the others alone" {
  links = Map.of_pairs([(Link { child: 2, parent: 1 }, Glow.by_birth)])
  expect picture_of("Al + Ada > Bob Bea", [0, 2, 0, 2]).text(Highlights { links }) == """
            1         2
     I     □────┲━━━━○
           Al   ┃   Ada
           ┏━━━━┹────┐
           ┃1        │2
    II     □         ○
          Bob       Bea

    """
}

test "any part of a chart can be painted, in a frame of any size" (
  seed: u64,
  x: i8,
  y: i8,
  columns: u8,
  rows: u8,
) {
  picture = Picture.new(samples.random_chart(seed, 10))
  var frame = Frame.new((columns % 40, rows % 20))
  expect picture.paint(edit frame, Point { x, y: y % 20 }, Highlights {}) succeeds
}
