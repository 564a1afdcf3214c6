// Exact coordinates on the paper, which run from 0 to 1.
must not panic

import ./divisors

// A fraction is always in lowest terms, so `==` compares values.
pub type Fraction { pub readonly numerator: Int, pub readonly denominator: Int }
  where 0 <= numerator <= denominator,
    denominator >= 1,
    denominator == 1 or 0 < numerator < denominator
  claim @numerator.gcd(@denominator) == 1

pub proof fn has_one_spelling(f: Fraction, g: Fraction) {
  claim (f == g) == (f.numerator * g.denominator == g.numerator * f.denominator)

  if f.numerator * g.denominator == g.numerator * f.denominator {
    divisors.are_same_pair(
      f.denominator,
      f.numerator,
      divisors.swapped(divisors.bezout(f.numerator, f.denominator)),
      g.denominator,
      g.numerator,
      divisors.swapped(divisors.bezout(g.numerator, g.denominator)),
    )
  }
}

pub table Problem | message: Str {
  not_a_number    | "isn't a number such as 1, 3/8 or 0.375"
  too_many_digits | "has too many digits to hold exactly"
  off_the_paper   | "is off the paper, which runs from 0 to 1"
}

pub fn Fraction.new(numerator: Int, denominator: Int) -> Fraction {
  require 0 <= numerator <= denominator, denominator >= 1
  claim result.numerator * denominator == numerator * result.denominator

  common = numerator.gcd(denominator)
  proof divisors.quotients_have_no_factor(numerator, denominator)
  Fraction { numerator: numerator / common, denominator: denominator / common }
}

pub fn Fraction.is_below(self, other: Fraction) -> Bool {
  i128(@numerator) * other.denominator < i128(other.numerator) * @denominator
}

// If a/b ≤ c/d ≤ e/f then a/b ≤ e/f, and those are only equal if all three are.
pub proof fn order_carries(a: Int, b: Int, c: Int, d: Int, e: Int, f: Int) {
  require b > 0, d > 0, f > 0, a * d <= c * b, c * f <= e * d
  claim a * f <= e * b and (a * f == e * b) == (a * d == c * b and c * f == e * d)
}

pub proof fn are_ordered(f: Fraction, g: Fraction, h: Fraction) {
  claim Int(f.is_below(g)) + Int(f == g) + Int(g.is_below(f)) == 1
  claim if f.is_below(g) and g.is_below(h) { f.is_below(h) }

  has_one_spelling(f, g)
}

pub Fraction is Shown {
  fn text(self) -> Text {
    claim result == @spelling()

    if @denominator == 1 { "{@numerator}" } else { "{@numerator}/{@denominator}" }
  }
}

pub spec fn Fraction.spelling(self) -> [u8] {
  opaque

  if @denominator == 1 {
    decimal(@numerator)
  } else {
    decimal(@numerator) + ['/'] + decimal(@denominator)
  }
}

// A number as it's written, with no limit on its size.
pub spec data Ratio { above: Int, below: Int }

// What a word such as 1, 3/8 or 0.375 stands for.
pub spec fn meaning(word: [u8]) -> Ratio? {
  opaque

  if word.first() != '-' { return unsigned_meaning(word) }
  ratio = try unsigned_meaning(word[1..])
  Ratio { above: -ratio.above, below: ratio.below }
}

spec fn unsigned_meaning(word: [u8]) -> Ratio? {
  if word.cut('/') is (above, some(below)) {
    return Ratio { above: try value_of(above), below: try value_of(below) }
  }

  (whole, some(places)) = word.cut('.') else return Ratio { above: try value_of(word), below: 1 }
  below = 10.power(places.size)
  Ratio { above: (try value_of(whole)) * below + (try value_of(places)), below }
}

spec fn value_of(digits: [u8]) -> Int? {
  if digits.size > 0 and every byte in digits { '0' <= byte <= '9' } {
    value_of_digits(digits, 10)
  } else {
    none
  }
}

pub spec fn means(word: [u8], fraction: Fraction) -> Bool {
  meaning(word) is some(ratio) and ratio.is_equal(fraction.numerator, fraction.denominator)
}

spec fn Ratio.is_equal(self, numerator: Int, denominator: Int) -> Bool {
  @below > 0 and numerator * @below == @above * denominator
}

// Whether a word is a number from 0 to 1, with terms of up to 63 bits or up to 18 places.
pub spec fn is_coordinate(word: [u8]) -> Bool {
  meaning(word) is some(ratio) and ratio.is_coordinate()
}

spec fn Ratio.is_coordinate(self) -> Bool {
  0 <= @above <= @below and 0 < @below <= Int.max_value()
}

// Reads a whole number, a fraction or a decimal. Nothing is rounded.
pub fn parse(word: Str) -> Fraction {
  claim if succeeds { means(word, result) }
  claim if is_coordinate(word) { succeeds }

  (numerator, denominator) = parse_terms(word.strip_prefix("-") else word)
  if denominator <= 0 { fail Problem.not_a_number }
  if numerator > denominator or (word.starts_with("-") and numerator != 0) {
    fail Problem.off_the_paper
  }

  fraction = Fraction(numerator, denominator)
  proof if meaning(word) is some(ratio) {
    order_carries(
      fraction.numerator, fraction.denominator, numerator, denominator, ratio.above, ratio.below,
    )
  }

  fraction
}

fn parse_terms(word: Str) -> (Int, Int) {
  claim if succeeds { result.0 >= 0 }
  claim if succeeds and result.1 > 0 {
    unsigned_meaning(word) is some(ratio) and ratio.is_equal(result.0, result.1)
  }

  claim if unsigned_meaning(word) is some(ratio) and ratio.is_coordinate() {
    succeeds and 0 <= result.0 <= result.1 and result.1 > 0
  }

  if word.cut('/') is (above, some(below)) { return (parse_whole(above), parse_whole(below)) }
  (whole, some(places)) = word.cut('.') else return (parse_whole(word), 1)
  if not is_digits(places) { fail Problem.not_a_number }

  // Zeros at the end don't count against the digits that a number may have.
  count = places.bytes.find_last_where(digit => digit != '0').map(last => last + 1) else 0
  proof zeros_add_nothing(places, count)
  prove if value_of(whole) is some(n) and n >= 1 {
    n * 10.power(places.size) >= 10.power(places.size)
  }

  prove if value_of(whole) is some(n) and n >= 2 {
    n * 10.power(places.size) > 10.power(places.size)
  }

  if count == 0 { return (parse_whole(whole), 1) }
  if parse_whole(whole) > 0 { fail Problem.off_the_paper }
  denominator = 10.checked_pow(count) else fail Problem.too_many_digits
  (parse_whole(places.bytes[..count]), denominator)
}

proof fn zeros_add_nothing(places: [u8], count: Int) {
  require 0 <= count <= places.size, every i in count..places.size { places[i] == '0' }
  decreases places.size
  claim value_of_digits(places, 10) * 10.power(count)
    == value_of_digits(places[..count], 10) * 10.power(places.size)
  claim value_of_digits(places, 10) >= value_of_digits(places[..count], 10)
  claim 0 < 10.power(count) <= 10.power(places.size)

  if count < places.size { zeros_add_nothing(places[..places.size - 1], count) }
}

fn parse_whole(digits: [u8]) -> Int {
  claim if succeeds { result >= 0 and value_of(digits) == result }
  claim if value_of(digits) is some(value) and value <= Int.max_value() { succeeds }

  if not is_digits(digits) { fail Problem.not_a_number }
  digits.parse_digits(10) else fail Problem.too_many_digits
}

fn is_digits(text: [u8]) -> Bool { not text.is_empty() and text.all(byte => byte.is_digit()) }

// A fraction is printed as a word that means it.
pub proof fn spelling_is_exact(fraction: Fraction) {
  spec word = fraction.spelling()
  claim means(word, fraction) and is_coordinate(word)
  claim word.size > 0 and every byte in word { '/' <= byte <= '9' }

  spec (above, below) = (decimal(fraction.numerator), decimal(fraction.denominator))
  if fraction.denominator > 1 {
    prove word[above.size] == '/' and word.find('/') == above.size
  }
}

pub proof fn has_one_meaning(word: [u8], f: Fraction, g: Fraction) {
  require means(word, f), means(word, g)
  claim f == g

  if meaning(word) is some(ratio) {
    order_carries(f.numerator, f.denominator, ratio.above, ratio.below, g.numerator, g.denominator)
    has_one_spelling(f, g)
  }
}
