// Why an exported coordinate comes back.
part of exporting

// Two fractions with denominators up to 30,000 are at least 1/900,000,000 apart, which is more than
// the default tolerance and the rounding together.
proof fn is_nearest(f: Fraction, other: Fraction, units: Int, offset: Int, side: Int) {
  require f.denominator <= max_sure_denominator, is_rounded(units, f)
  require side > 0, 2 * offset * side_units == (2 * units + side_units) * side
  claim snapping.is_near(f, offset, side, snapping.default_tolerance)
  claim if snapping.is_near(other, offset, side, snapping.default_tolerance)
      and other.denominator <= f.denominator {
    other == f
  }

  spec error = f.numerator * side - offset * f.denominator
  prove 2 * side_units * error.abs() <= f.denominator * side
  if snapping.is_near(other, offset, side, snapping.default_tolerance)
      and other.denominator <= f.denominator {
    are_same(f.numerator, f.denominator, other.numerator, other.denominator, offset, side)
    fraction.has_one_spelling(f, other)
  }
}

proof fn are_same(a: Int, b: Int, c: Int, d: Int, offset: Int, side: Int) {
  spec first = a * side - offset * b
  spec second = c * side - offset * d

  require 0 < d <= b <= max_sure_denominator, side > 0
  require 2 * side_units * first.abs() <= b * side, 1_000_000_000 * second.abs() <= d * side

  claim a * d == c * b

  // The two fractions differ by no more than their distances from `offset / side` add up to.
  prove (a * d - c * b) * side == first * d - second * b
  prove 2 * side_units * (first * d).abs() <= b * d * side
}
