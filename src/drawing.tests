const border =
  "1 -200 -200 200 -200\n1 200 -200 200 200\n1 200 200 -200 200\n1 -200 200 -200 -200\n"

test "an export has the border, and then each crease in order, with y downward" {
  expect text(pattern.parse("")) == border
  expect text(pattern.parse("V 1 1 0 0\nM 1/2 1/4 0 0\nV 0 0 1 1"))
    == "{border}2 -200 200 0 100\n3 -200 200 200 -200\n3 -200 200 200 -200\n"
}

test "exported numbers are rounded to 12 places, with halves away from zero" {
  (coordinate, x, y) = each(
    ("1/3", "-66.666666666667", "66.666666666667"),
    ("5/6", "133.333333333333", "-133.333333333333"),
    ("0.525", "10", "-10"),
    ("0.49875", "-0.5", "0.5"),
    ("0.50000000000000125", "0.000000000001", "-0.000000000001"),
    ("0.49999999999999875", "-0.000000000001", "0.000000000001"),
    ("0.500000000000001249", "0", "0"),
    ("0.499999999999998751", "0", "0"),
    ("0.00000000000000125", "-200", "200"),
    ("9223372036854775806/9223372036854775807", "200", "-200"),
  )

  expect text(pattern.parse("M 0 0 {coordinate} {coordinate}")) == "{border}2 -200 200 {x} {y}\n"
}
