import random

const border =
  "1 -200 -200 200 -200\n1 200 -200 200 200\n1 200 200 -200 200\n1 -200 200 -200 -200\n"

test "an export has the border, and then each crease in order, with y downward" {
  expect text(pattern.parse("")) == border
  expect text(pattern.parse("V 1 1 0 0\nM 1/2 1/4 0 0\nV 0 0 1 1"))
    == "{border}2 -200 200 0 100\n3 -200 200 200 -200\n3 -200 200 200 -200\n"
}

test "exported numbers are rounded to 12 places, with halves away from zero" {
  (coordinate, x, y) = each(
    ("1/3", "-66.666666666667", "66.666666666667"),
    ("5/6", "133.333333333333", "-133.333333333333"),
    ("0.525", "10", "-10"),
    ("0.49875", "-0.5", "0.5"),
    ("0.50000000000000125", "0.000000000001", "-0.000000000001"),
    ("0.49999999999999875", "-0.000000000001", "0.000000000001"),
    ("0.500000000000001249", "0", "0"),
    ("0.499999999999998751", "0", "0"),
    ("0.00000000000000125", "-200", "200"),
    ("9223372036854775806/9223372036854775807", "200", "-200"),
  )

  expect text(pattern.parse("M 0 0 {coordinate} {coordinate}")) == "{border}2 -200 200 {x} {y}\n"
}

fn pieces_of(drawn: Str) -> Text {
  Pattern(read(drawn, snapping.default_tolerance).pieces).text()
}

test "with no border, the paper runs from -200 to 200" {
  expect pieces_of("") == ""
  expect pieces_of("2 -200 200 0 100") == "M 0 0 1/2 1/4\n"
}

test "the border may come last, in parts, and with gaps" {
  expect pieces_of("3 0 8 2 2\n1 0 0 3 0\n1 3 0 8 0\n1 1 8 2 8\n1 8 5 8 5") == "V 0 0 1/4 3/4\n"
}

test "a border line has to be along an edge" {
  expect pieces_of(
    "{border}1 {each("0 -200 0 200", "-200 -200 200 200", "5 5 5 5", "-200 0 -199.999 9")}"
  ) fails BadLine { number: 5, .. }
}

test "any other kind is a guide, wherever it lies" {
  imported = read(
    "{each("0", "4", "22", "18446744073709551618")} -1e400 0 7 1e400\n02 0 0 0 0",
    snapping.default_tolerance,
  )
  expect imported == Imported { pieces: [], guides: 1, specks: 1 }
}

test "blank lines, comments and line endings are as in a pattern" {
  expect pieces_of("\u{feff}# a kite\r\n\r\n\t3 200 -200 -200 200 # the diagonal\r\n")
    == "V 0 0 1 1\n"
  expect pieces_of("# a kite\r3 200 -200 -200 200\r") fails BadLine { number: 1, .. }
}

test "a mistake in a drawing is reported with its line" {
  (row, message) = each(
    ("2 0 0 1", "expected a kind and four numbers, as in 2 -200 0 200 0"),
    ("2 0 0 1 1 1", "expected a kind and four numbers, as in 2 -200 0 200 0"),
    ("+2 0 0 1 1", "+2 isn't a kind, such as 2 for a mountain or 3 for a valley"),
    ("4 0 0 1 1/2", "1/2 isn't a number such as -200, .5 or 1.4E-14"),
    ("1 1e401 0 1 1", "1e401 has an exponent that isn't from -400 to 400"),
    ("2 -200.00000041 0 0 0", "this piece is off the paper"),
    ("3 300 300 300 300", "this piece is off the paper"),
  )

  _ = pieces_of("2 -200.0000004 0 0 0\n\n{row}\n{row}") catch BadLine(bad) {
    expect bad == BadLine { number: 3, message }
    return
  }

  expect false
}

fn bent_line(drawn: Str) -> Int? {
  read(drawn, Tolerance.read("1/100") else panic("it's a tolerance")).bent_line
}

test "a piece may move by one unit in the last place, and no further" {
  expect bent_line("2 {each("0.01", "-1e-2", "0.1e-1", "1", ".001")} -200 0 200") is none
  expect bent_line("2 {each("0.02", "0.010", "-10e-3", "2")} -200 0 200") == 1
}

test "a piece may move by a billionth of the side, and no further" {
  expect bent_line("3 -200 0 200 0.000000400") is none
  expect bent_line("3 -200 0 200 0.000000401") == 1
}

test "the last place is the finest in any mountain or valley, and in nothing else" {
  expect bent_line("2 1 -200 0 200\n3 -200 0 200.0 0") == 1
  expect bent_line("2 1 -200 0 200\n4 -200 0 200.0 0\n1 -200.0 -200 200 -200\n1 0 200 0 200")
    is none
}

test "the first piece that's bent is named, even if it's a speck" {
  expect bent_line("4 2 2 3 3\n2 0 -200 0 200\n\n3 0 0 0 2\n2 2 -200 2 200") == 4
}

test "creases with denominators up to 30,000 come back from an export" (seed: Int) {
  var rng = random.new(seed), creases = List<Crease>()
  for _ in 0..10 {
    [x1, y1, x2, y2] = List.filled_by(4, _ => {
      // Fractions are closest together at the edges, and where their denominators are largest.
      below = if rng.chance(0.5) { 30_000 - rng.below(3) } else { 1 + rng.below(30_000) }
      Fraction([0, 1, below - 1, below, rng.below(below)][rng.below(5)], below)
    }) else never

    ends = (Position { x: x1, y: y1 }, Position { x: x2, y: y2 })
    crease = Crease.between(Direction.all[rng.below(2)], ends.0, ends.1) else continue
    creases.grow_by(1 + rng.below(2), crease)
  }

  expect pieces_of(text(Pattern(creases))) == Pattern(creases).text()
}
