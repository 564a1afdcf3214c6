// Finds the fraction that a drawing's rounded coordinate stands for.
must not panic

part proofs/snapping

import big { Integer }
import ./divisors
import ./fraction { Fraction }

// How far a coordinate may move, as a part of the paper's side.
pub type Tolerance { pub readonly limit: Fraction } where is_allowed(limit)

const finest = 1_000_000_000_000_000

fn is_allowed(limit: Fraction) -> Bool {
  i128(limit.numerator) * finest >= limit.denominator
    and i128(limit.numerator) * 100 <= limit.denominator
}

pub const default_tolerance = Tolerance { limit: Fraction(1, 1_000_000_000) }

// Fractions with denominators up to this are further apart than the default tolerance, so they can
// be told from each other in a drawing. It's one limit with two uses: an exported coordinate within
// it is proved to come back, and import warns of any above it.
pub const max_sure_denominator = 30_000

pub Tolerance is Shown, FromText {
  misfit = "must be a fraction or a decimal from 0.000000000000001 to 1/100"

  fn text(self) -> Text { @limit.text() }

  fn read(word: Str) -> Tolerance? {
    limit = fraction.parse(word) catch _ { return none }
    if is_allowed(limit) { Tolerance { limit } } else { none }
  }
}

// Whether a fraction is within the tolerance of `offset / side`.
pub spec fn is_near(f: Fraction, offset: Int, side: Int, tolerance: Tolerance) -> Bool {
  opaque

  (f.numerator * side - offset * f.denominator).abs() * tolerance.limit.denominator
    <= tolerance.limit.numerator * side * f.denominator
}

// Returns the fraction from 0 to 1 with the smallest denominator that's within the tolerance of
// `offset / side`, or none if there isn't one.
pub fn snap(offset: Integer, side: Integer, tolerance: Tolerance) -> Fraction? {
  require side.sign() > 0
  claim terminates
  claim if result is some(found) { is_near(found, offset.value(), side.value(), tolerance) }
  claim every other: Fraction {
    if is_near(other, offset.value(), side.value(), tolerance) {
      result is some(found) and (found == other or found.denominator < other.denominator)
    }
  }

  middle = offset.mul_int(tolerance.limit.denominator)
  reach = side.mul_int(tolerance.limit.numerator)
  (low, high, scale) =
    (middle.sub(reach), middle.add(reach), side.mul_int(tolerance.limit.denominator))
  proof is_range(offset.value(), side.value(), tolerance, low.value(), high.value(), scale.value())
  if high.sign() < 0 or low.compare(scale) > 0 { return none }
  if low.sign() <= 0 { return Fraction(0, 1) }
  if high.compare(scale) >= 0 { return Fraction(1, 1) }
  simplest_between(low, high, scale)
}

data Terms { above: Int, below: Int } where 0 <= above <= below, 1 <= below <= finest

// Searches the Stern–Brocot tree for the simplest fraction from `low / scale` to `high / scale`.
// `under` and `over` close in on that range from outside it, and the simplest fraction between them
// is always their mediant, whose terms are the sums of theirs.
fn simplest_between(low: Integer, high: Integer, scale: Integer) -> Fraction {
  spec range = Range { low: low.value(), high: high.value(), scale: scale.value() }
  proved require 0 < range.low and range.high < range.scale and range.is_wide()
  claim range.has(result)
  claim every other: Fraction {
    if range.has(other) { result == other or result.denominator < other.denominator }
  }

  var under = Terms { above: 0, below: 1 }, over = Terms { above: 1, below: 1 }
  loop {
    invariant range.is_between(under, over)
    decreases 2 * finest - under.below - over.below

    proof can_approach(under, over, range)
    under = approach(under, over, low, scale)
    prove range.is_between(under, over)
    proof can_approach(under, over, range)
    nearer = approach(over, under, high, scale)
    if nearer == over {
      mediant = Fraction(under.above + over.above, under.below + over.below)
      proof mediant_is_simplest(under, over, range, mediant)
      return mediant
    }

    over = nearer
  }
}

// Takes the mediant with `other` as many times as it can without reaching `bound / scale`, which
// lies between the two. That may be 10^14 times, so it's found by a division.
fn approach(start: Terms, other: Terms, bound: Integer, scale: Integer) -> Terms {
  spec at = bound.value()
  spec per = scale.value()
  proved require has_room(start, other, at, per)
  claim determinant(result, other) == determinant(start, other)
  claim result == start or result.below > start.below
  claim 0
    < shortfall(result, at, per) * determinant(start, other)
    <= shortfall(other, at, per).abs()

  (room, stride) = (gap(start, bound, scale), gap(other, bound, scale))
  strides = (room.sub_int(1).div_rem_floor(stride) else never).quotient
  proof strides_fit(start, other, at, per, strides.value())
  times = strides.to_int() else never
  Terms { above: start.above + times * other.above, below: start.below + times * other.below }
}

// The distance from a fraction to `bound / scale`, times both of their denominators.
fn gap(terms: Terms, bound: Integer, scale: Integer) -> Integer {
  claim result.value() == shortfall(terms, bound.value(), scale.value()).abs()

  bound.mul_int(terms.below).sub(scale.mul_int(terms.above)).abs()
}
