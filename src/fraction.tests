test "each spelling of a number gives its exact value" {
  expect parse(each("3/8", "6/16", "0.375", "0.37500000000000000000000000")) == Fraction(3, 8)
  expect parse(each("1", "1.0", "7/7")) == Fraction(1, 1)
  expect parse(each("0", "0/5", "-0.0")) == Fraction(0, 1)
}

test "the longest numbers are exact, and longer ones are refused" {
  expect parse("0.414213562373095049").text() == "414213562373095049/1000000000000000000"
  expect parse("1/9223372036854775807").denominator == Int.max_value()
  expect parse(each("0.4142135623730950488", "1/9223372036854775808")) fails :too_many_digits
}

test "what isn't a coordinate is refused" {
  expect parse(
    each("", "x", "1/0", "1/", "/2", ".5", "0.", "1e-3", "1/2/3", "--0", "0.5/2")
  ) fails :not_a_number
  expect parse(each("2", "3/2", "1.01", "-1/2", "-0.1")) fails :off_the_paper
}

test "fractions that a float would confuse are told apart" {
  top = Int.max_value()
  expect Fraction(top - 2, top - 1).is_below(Fraction(top - 1, top))
  expect not Fraction(top - 1, top).is_below(Fraction(top - 1, top))
}
