// Exact coordinates on the paper, which run from 0 to 1.
must not panic

import ./divisors

// A fraction is always in lowest terms, so `==` compares values.
pub type Fraction { pub readonly numerator: Int, pub readonly denominator: Int }
  where 0 <= numerator <= denominator,
    denominator >= 1,
    denominator == 1 or 0 < numerator < denominator
  claim @numerator.gcd(@denominator) == 1

pub proof fn has_one_spelling(f: Fraction, g: Fraction) {
  claim (f == g) == (f.numerator * g.denominator == g.numerator * f.denominator)

  if f.numerator * g.denominator == g.numerator * f.denominator {
    divisors.are_same_pair(
      f.denominator,
      f.numerator,
      divisors.swapped(divisors.bezout(f.numerator, f.denominator)),
      g.denominator,
      g.numerator,
      divisors.swapped(divisors.bezout(g.numerator, g.denominator)),
    )
  }
}

pub table Problem | message: Str {
  not_a_number    | "isn't a number such as 1, 3/8 or 0.375"
  too_many_digits | "has too many digits to hold exactly"
  off_the_paper   | "is off the paper, which runs from 0 to 1"
}

pub fn Fraction.new(numerator: Int, denominator: Int) -> Fraction {
  require 0 <= numerator <= denominator, denominator >= 1
  claim result.numerator * denominator == numerator * result.denominator

  common = numerator.gcd(denominator)
  proof divisors.quotients_have_no_factor(numerator, denominator)
  Fraction { numerator: numerator / common, denominator: denominator / common }
}

pub fn Fraction.is_below(self, other: Fraction) -> Bool {
  i128(@numerator) * other.denominator < i128(other.numerator) * @denominator
}

// If a/b ≤ c/d ≤ e/f then a/b ≤ e/f, and those are only equal if all three are.
pub proof fn order_carries(a: Int, b: Int, c: Int, d: Int, e: Int, f: Int) {
  require b > 0, d > 0, f > 0, a * d <= c * b, c * f <= e * d
  claim a * f <= e * b and (a * f == e * b) == (a * d == c * b and c * f == e * d)

  prove d * (e * b - a * f) == f * (c * b - a * d) + b * (e * d - c * f)
}

pub proof fn are_ordered(f: Fraction, g: Fraction, h: Fraction) {
  claim Int(f.is_below(g)) + Int(f == g) + Int(g.is_below(f)) == 1
  claim if f.is_below(g) and g.is_below(h) { f.is_below(h) }

  has_one_spelling(f, g)
  if f.is_below(g) and g.is_below(h) {
    order_carries(
      f.numerator, f.denominator, g.numerator, g.denominator, h.numerator, h.denominator,
    )
  }
}

pub Fraction is Shown {
  fn text(self) -> Text {
    if @denominator == 1 { "{@numerator}" } else { "{@numerator}/{@denominator}" }
  }
}

// Reads a whole number, a fraction or a decimal. Nothing is rounded.
pub fn parse(word: Str) -> Fraction {
  (numerator, denominator) = parse_terms(word.strip_prefix("-") else word)
  if denominator <= 0 { fail Problem.not_a_number }
  if numerator > denominator or (word.starts_with("-") and numerator != 0) {
    fail Problem.off_the_paper
  }

  Fraction(numerator, denominator)
}

fn parse_terms(word: Str) -> (Int, Int) {
  claim if succeeds { result.0 >= 0 }

  if word.cut('/') is (above, some(below)) { return (parse_whole(above), parse_whole(below)) }
  (whole, some(places)) = word.cut('.') else return (parse_whole(word), 1)
  if not is_digits(places) { fail Problem.not_a_number }

  // Zeros at the end don't count against the digits that a number may have.
  last = places.bytes.find_last_where(digit => digit != '0') else return (parse_whole(whole), 1)
  if parse_whole(whole) > 0 { fail Problem.off_the_paper }
  denominator = 10.checked_pow(last + 1) else fail Problem.too_many_digits
  (parse_whole(places.bytes[..last + 1]), denominator)
}

fn parse_whole(digits: [u8]) -> Int {
  claim if succeeds { result >= 0 }

  if not is_digits(digits) { fail Problem.not_a_number }
  digits.parse_digits(10) else fail Problem.too_many_digits
}

fn is_digits(text: [u8]) -> Bool { not text.is_empty() and text.all(byte => byte.is_digit()) }
