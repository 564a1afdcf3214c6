// The numbers in a drawing, such as -200.0 or 1.4E-14. Nothing is rounded.
must not panic

import big { Integer, Nat }
import decimal

const max_digits = 40
const max_exponent = 400

// No number has a digit beyond this decimal place.
const max_places = max_digits + max_exponent

type Zeros = Int where 0 <= it <= max_places + max_exponent

// The zeros are only counted, so that a drawing of short numbers takes little memory.
pub type Number { digits: Integer, pub readonly zeros: Zeros }

// The number as a count of 10^-`max_places`, which is always whole.
pub fn Number.units(self) -> Integer {
  claim result.value() == @value()

  @digits.mul(Integer.from_int(10).pow(@zeros))
}

pub spec fn Number.value(self) -> Int {
  opaque

  @digits.value() * big.power(10, @zeros)
}

// One unit in the last place that's written, even if the digit there is 0. For 1.50e1, it's 0.1.
pub fn Number.last_place(self) -> Number { Number { digits: Integer.from_int(1), zeros: @zeros } }

pub fn Number.of_int(whole: Int) -> Number {
  Number { digits: Integer.from_int(whole), zeros: max_places }
}

pub table Problem       | message: Str {
  not_a_number          | "isn't a number such as -200, .5 or 1.4E-14"
  too_many_digits       | "has more than 40 digits"
  exponent_out_of_range | "has an exponent that isn't from -400 to 400"
}

pub fn parse(word: Str) -> Number {
  written = decimal.split(word) else fail Problem.not_a_number
  if written.whole.size + written.fraction.size > max_digits { fail Problem.too_many_digits }
  if written.exponent.abs() > max_exponent { fail Problem.exponent_out_of_range }
  magnitude = Nat.parse_decimal(written.digits()) else fail Problem.not_a_number
  Number {
    digits: Integer.from_sign_and_magnitude(written.is_negative, magnitude),
    zeros: max_places + written.exponent - written.fraction.size,
  }
}
