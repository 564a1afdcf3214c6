import random
import ./fixtures

fn snapped(offset: Int, side: Int, tolerance: Str) -> Fraction? {
  snap(Integer.from_int(offset), Integer.from_int(side), fixtures.tolerance(tolerance))
}

test "a tolerance is written like a coordinate, from 10^-15 to 1/100" {
  expect Tolerance.read("0.000000001") == default_tolerance
  expect Tolerance.read(each("1/100", "0.01", "0.000000000000001")) is not none
  expect Tolerance.read(each("0", "1/99", "1/1000000000000001", "-0.001", "1e-9", ".001", ""))
    is none
}

test "a rounded number becomes the fraction that it stands for" {
  expect snapped(333_333_333_333, 1_000_000_000_000, "0.000000001") == Fraction(1, 3)
  expect snapped(333, 1000, "0.000000001") == Fraction(333, 1000)
  expect snapped(414_213_562_373, 1_000_000_000_000, "0.000000001") == Fraction(13_860, 33_461)
}

test "the tolerance is inclusive, at the paper's edges too" {
  expect snapped(each(4900, 5100), 10_000, "1/100") == Fraction(1, 2)
  expect snapped(each(4899, 5101), 10_000, "1/100") != Fraction(1, 2)
  expect snapped(each(-100, 100), 10_000, "1/100") == Fraction(0, 1)
  expect snapped(each(9900, 10_100), 10_000, "1/100") == Fraction(1, 1)
  expect snapped(each(-101, 10_101), 10_000, "1/100") is none
}

test "the largest denominators are found at once" {
  side = 1000 * finest
  expect snapped(1001, side, "1/{finest}") == Fraction(1, 499_750_124_937_532)
  expect snapped(side - 1001, side, "1/{finest}")
    == Fraction(499_750_124_937_531, 499_750_124_937_532)
}

type Parts = Int where 100 <= it <= 400

test "snapping agrees with trying each denominator in turn" (seed: Int, parts: Parts) {
  var rng = random.new(seed)
  side = 1 + rng.below(2000)
  offset = rng.below(side + 41) - 20
  expect snapped(offset, side, "1/{parts}") == first_within(offset, side, parts)
}

fn first_within(offset: Int, side: Int, parts: Int) -> Fraction? {
  for below in 1..=parts {
    for above in 0..=below {
      if (above * side - offset * below).abs() * parts <= side * below {
        return Fraction(above, below)
      }
    }
  }

  none
}
