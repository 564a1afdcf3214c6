import ./fixtures

fn drawn(x: Str, y: Str) -> Drawn { Drawn { x: number.parse(x), y: number.parse(y) } }

const hundredth = fixtures.tolerance("1/100")

test "the paper is the box around the points, with y turned upward" {
  paper = Paper.around([drawn("7", "30"), drawn("15", "22"), drawn("5", "20")], hundredth)
  expect paper.position(drawn("5", "30"), hundredth) == pattern.origin
  expect paper.position(drawn("8.33", "22.5"), hundredth)
    == Position { x: Fraction(1, 3), y: Fraction(3, 4) }
  expect paper.position(each(drawn("4.89", "25"), drawn("10", "30.11")), hundredth) is none
}

test "the height may differ from the width by the tolerance times the width" {
  height = each("99", "101")
  paper = Paper.around([drawn("0", "0"), drawn("100", height)], hundredth)
  expect paper.position(drawn("100", "0"), snapping.default_tolerance)
    == Position { x: Fraction(1, 1), y: Fraction(1, 1) }
}

test "other boxes aren't square" {
  expect Paper.around(
    [drawn("0", "0"), drawn("100", each("98.999", "101.001", "0"))],
    hundredth,
  ) fails :oblong
  expect Paper.around([drawn("3", "0"), drawn("3.0", each("0", "1"))], hundredth) fails :no_width
}
