fn units_of(word: Str) -> Text { parse(word).units().decimal() }

test "each spelling of a number gives its exact value" {
  expect units_of(each(".5", "+0.50", "5e-1", "5.E-001", "0.005e+2")) == "5" + "0".repeat(439)
  expect parse(each("-200", "-200.0", "-0200.", "-2e2")).units() == Number.of_int(-200).units()
  expect units_of("1.4E-14") == "14" + "0".repeat(425)
  expect units_of(each("0", "-0.0", "0e400")) == "0"
}

test "the smallest and the largest numbers are exact" {
  expect units_of("-.{"0".repeat(39)}1e-400") == "-1"
  expect units_of("{"9".repeat(40)}e400") == "9".repeat(40) + "0".repeat(840)
}

test "numbers beyond the limits are refused" {
  expect parse(each("1".repeat(41), "0.{"0".repeat(40)}")) fails :too_many_digits
  expect parse(
    each("1e401", "1e-401", "0e401", "1e{"9".repeat(30)}", "1e-{"9".repeat(30)}")
  ) fails :exponent_out_of_range
}

test "what isn't a decimal is refused" {
  expect parse(
    each(
      "",
      ".",
      "-",
      "e5",
      ".e5",
      "1e",
      "1e+",
      "1e1.5",
      "+-1",
      "1.2.3",
      "1/2",
      "1,5",
      "1_0",
      "0x1",
      "NaN",
      "inf",
      "٣",
    )
  ) fails :not_a_number
}
