// Finds the fraction that a drawing's rounded coordinate stands for.
must not panic

import big { Integer }
import ./fraction { Fraction }

// How far a coordinate may move, as a part of the paper's side.
pub type Tolerance { pub readonly limit: Fraction } where is_allowed(limit)

const finest = 1_000_000_000_000_000

fn is_allowed(limit: Fraction) -> Bool {
  i128(limit.numerator) * finest >= limit.denominator
    and i128(limit.numerator) * 100 <= limit.denominator
}

pub const default_tolerance = Tolerance { limit: Fraction(1, 1_000_000_000) }

pub Tolerance is Shown, FromText {
  misfit = "must be a fraction or a decimal from 0.000000000000001 to 1/100"

  fn text(self) -> Text { @limit.text() }

  fn read(word: Str) -> Tolerance? {
    limit = fraction.parse(word) catch _ { return none }
    if is_allowed(limit) { Tolerance { limit } } else { none }
  }
}

// Returns the fraction from 0 to 1 with the smallest denominator that's within the tolerance of
// `offset / side`, or none if there isn't one.
pub fn snap(offset: Integer, side: Integer, tolerance: Tolerance) -> Fraction? {
  require side.sign() > 0

  middle = offset.mul_int(tolerance.limit.denominator)
  reach = side.mul_int(tolerance.limit.numerator)
  (low, high, scale) =
    (middle.sub(reach), middle.add(reach), side.mul_int(tolerance.limit.denominator))
  if high.sign() < 0 or low.compare(scale) > 0 { return none }
  if low.sign() <= 0 { return Fraction(0, 1) }
  if high.compare(scale) >= 0 { return Fraction(1, 1) }
  simplest_between(low, high, scale)
}

data Terms { above: Int, below: Int }

// Searches the Stern–Brocot tree for the simplest fraction from `low / scale` to `high / scale`.
// `under` and `over` close in on that range from outside it, and the simplest fraction between them
// is always their mediant, whose terms are the sums of theirs.
fn simplest_between(low: Integer, high: Integer, scale: Integer) -> Fraction {
  var under = Terms { above: 0, below: 1 }, over = Terms { above: 1, below: 1 }
  loop {
    under = approach(under, over, low, scale)
    nearer = approach(over, under, high, scale)
    if nearer == over {
      return Fraction(under.above + over.above, under.below + over.below)
    }

    over = nearer
  }
}

// Takes the mediant with `other` as many times as it can without reaching `bound / scale`, which
// lies between the two. That may be 10^14 times, so it's found by a division.
fn approach(start: Terms, other: Terms, bound: Integer, scale: Integer) -> Terms {
  (room, stride) = (gap(start, bound, scale), gap(other, bound, scale))
  times = (room.sub_int(1).div_rem_floor(stride) else never).quotient.to_int() else never
  Terms { above: start.above + times * other.above, below: start.below + times * other.below }
}

// The distance from a fraction to `bound / scale`, times both of their denominators.
fn gap(terms: Terms, bound: Integer, scale: Integer) -> Integer {
  bound.mul_int(terms.below).sub(scale.mul_int(terms.above)).abs()
}
