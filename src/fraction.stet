// Exact fractions whose denominator is a power of two, as every share of inherited material is.
// They have no limit on their size, so a line of any length still counts.
import big { Nat, power }

// The value is numerator / 2^halvings, and needn't be in lowest terms.
pub data Fraction { numerator: Nat, halvings: Size }

// The same in the prover's unlimited numbers.
pub spec data Exact { numerator: Int, halvings: Int }

pub spec fn Fraction.exact(self) -> Exact {
  Exact { numerator: @numerator.value(), halvings: @halvings }
}

pub spec fn whole(n: Int) -> Exact { Exact { numerator: n, halvings: 0 } }

pub spec fn half_of(x: Exact) -> Exact {
  Exact { numerator: x.numerator, halvings: x.halvings + 1 }
}

pub spec fn sum_of(x: Exact, y: Exact) -> Exact {
  halvings = max(x.halvings, y.halvings)
  Exact {
    numerator: x.numerator * power(2, halvings - x.halvings)
      + y.numerator * power(2, halvings - y.halvings),
    halvings,
  }
}

// With the denominators multiplied out, `sum_of` is ordinary addition.
pub proof fn sum_of_adds(x: Exact, y: Exact) {
  require x.halvings >= 0 and y.halvings >= 0

  spec sum = sum_of(x, y)
  claim sum.numerator * power(2, x.halvings) * power(2, y.halvings)
    == (x.numerator * power(2, y.halvings) + y.numerator * power(2, x.halvings))
      * power(2, sum.halvings)

  prove power(2, sum.halvings) == power(2, sum.halvings - x.halvings) * power(2, x.halvings)
  prove power(2, sum.halvings) == power(2, sum.halvings - y.halvings) * power(2, y.halvings)
}

// Says that the two are equal as numbers, as 1/2 and 2/4 are.
pub spec fn is_same_number(x: Exact, y: Exact) -> Bool {
  scale = max(x.halvings, y.halvings)
  in_units(x, scale) == in_units(y, scale)
}

pub spec fn is_less(x: Exact, y: Exact) -> Bool {
  scale = max(x.halvings, y.halvings)
  in_units(x, scale) < in_units(y, scale)
}

// Multiplies x by 2^scale. That's exact if `scale` is at least `x.halvings`. Proofs put all their
// fractions on one scale, where they add up as whole numbers.
pub spec fn in_units(x: Exact, scale: Int) -> Int {
  opaque
  x.numerator * power(2, scale - x.halvings)
}

pub proof fn units_add(x: Exact, y: Exact, scale: Int) {
  require x.halvings <= scale and y.halvings <= scale
  claim in_units(sum_of(x, y), scale) == in_units(x, scale) + in_units(y, scale)

  halvings = max(x.halvings, y.halvings)
  big.exponents_add(2, halvings - x.halvings, scale - halvings)
  big.exponents_add(2, halvings - y.halvings, scale - halvings)
}

pub proof fn any_scale_compares(x: Exact, y: Exact, scale: Int) {
  require x.halvings <= scale and y.halvings <= scale
  claim is_same_number(x, y) == (in_units(x, scale) == in_units(y, scale))

  halvings = max(x.halvings, y.halvings)
  big.exponents_add(2, halvings - x.halvings, scale - halvings)
  big.exponents_add(2, halvings - y.halvings, scale - halvings)

  // Both sides grow by the same factor.
  prove in_units(x, scale) == in_units(x, halvings) * power(2, scale - halvings)
  prove in_units(y, scale) == in_units(y, halvings) * power(2, scale - halvings)
}

pub fn Fraction.of(n: u64) -> Fraction {
  claim result.exact() == whole(n)

  Fraction { numerator: Nat.from_u64(n), halvings: 0 }
}

pub fn Fraction.half(take self) -> Fraction {
  claim result.exact() == half_of((old self).exact())

  Fraction { numerator: @numerator, halvings: @halvings + 1 }
}

pub fn Fraction.add(self, other: Fraction) -> Fraction {
  claim result.exact() == sum_of(@exact(), other.exact())

  halvings = max(@halvings, other.halvings)
  mine = @numerator.shl(halvings - @halvings)
  Fraction { numerator: mine.add(other.numerator.shl(halvings - other.halvings)), halvings }
}

pub fn Fraction.is_zero(self) -> Bool { @numerator.is_zero() }

pub fn Fraction.is_above_one(self) -> Bool { @numerator.compare(@denominator()) > 0 }

pub fn Fraction.is_below(self, other: Fraction) -> Bool {
  claim result == is_less(@exact(), other.exact())

  halvings = max(@halvings, other.halvings)
  @numerator.shl(halvings - @halvings).compare(other.numerator.shl(halvings - other.halvings)) < 0
}

fn Fraction.denominator(self) -> Nat { Nat.from_u64(1).shl(@halvings) }

// Writes it in lowest terms, as in "3/8".
pub fn Fraction.text(self) -> Text {
  common = min(@numerator.trailing_zeros() else @halvings, @halvings)
  numerator = @numerator.shr(common).decimal()
  if common == @halvings { numerator } else { "{numerator}/{@denominator().shr(common).decimal()}" }
}

// Writes it as a percentage of up to four places, and says so if that isn't exact.
pub fn Fraction.percent(self) -> Text {
  scaled = @numerator.mul(Nat.from_u64(1_000_000))
  rounded = scaled.add(@denominator().shr(1)).shr(@halvings)
  if rounded.is_zero() and not @is_zero() { return "under 0.0001%" }

  digits = rounded.decimal().pad_start(5, '0')
  var number: Text = "{digits[..digits.size - 4]}.{digits[digits.size - 4..]}"
  while number.ends_with("0") { _ = number.pop() }

  about = if scaled.low_bits(@halvings).is_zero() { "" } else { "about " }
  "{about}{number.trim_suffix(".")}%"
}
