type Halvings = Int where 0 <= it <= 20

fn fraction(numerator: u64, halvings: Size) -> Fraction {
  Fraction { numerator: Nat.from_u64(numerator), halvings }
}

test "a fraction is written in lowest terms" {
  expect fraction(0, 3).text() == "0"
    and fraction(8, 3).text() == "1"
    and fraction(8, 2).text() == "2"
  expect fraction(6, 4).text() == "3/8"
  expect fraction(1, 70).text() == "1/1180591620717411303424"
}

test "a percentage says when it's rounded, and is only 0% for zero" {
  expect fraction(0, 3).percent() == "0%" and fraction(1, 0).percent() == "100%"
  expect fraction(1, 3).percent() == "12.5%" and fraction(1, 6).percent() == "1.5625%"
  expect fraction(1, 7).percent() == "about 0.7813%"
  expect fraction(1, 70).percent() == "under 0.0001%"
}

test "sums agree with whole numbers of 2^-20" (a: u16, b: u16, i: Halvings, j: Halvings) {
  units = (u64(a) << (20 - i)) + (u64(b) << (20 - j))
  expect fraction(a, i).add(fraction(b, j)).text() == fraction(units, 20).text()
}

test "comparisons agree with whole numbers of 2^-20" (a: u8, b: u8, i: Halvings, j: Halvings) {
  expect fraction(a, i).is_below(fraction(b, j)) == (u64(a) << (20 - i) < u64(b) << (20 - j))
}
