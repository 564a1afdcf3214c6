import ./fixtures { border }
import ./pattern { Pattern }

fn pieces_of(drawn: Str) -> Text {
  Pattern(read(drawn, snapping.default_tolerance).pieces).text()
}

test "with no border, the paper runs from -200 to 200" {
  expect pieces_of("") == ""
  expect pieces_of("2 -200 200 0 100") == "M 0 0 1/2 1/4\n"
}

test "the border may come last, in parts, and with gaps" {
  expect pieces_of("3 0 8 2 2\n1 0 0 3 0\n1 3 0 8 0\n1 1 8 2 8\n1 8 5 8 5") == "V 0 0 1/4 3/4\n"
}

test "a border line has to be along an edge" {
  expect pieces_of(
    "{border}1 {each("0 -200 0 200", "-200 -200 200 200", "5 5 5 5", "-200 0 -199.999 9")}"
  ) fails BadLine { number: 5, .. }
}

test "any other kind is a guide, wherever it lies" {
  imported = read(
    "{each("0", "4", "22", "18446744073709551618")} -1e400 0 7 1e400\n02 0 0 0 0",
    snapping.default_tolerance,
  )
  expect imported == Imported { pieces: [], guides: 1, specks: 1 }
}

test "blank lines, comments and line endings are as in a pattern" {
  expect pieces_of("\u{feff}# a kite\r\n\r\n\t3 200 -200 -200 200 # the diagonal\r\n")
    == "V 0 0 1 1\n"
  expect pieces_of("# a kite\r3 200 -200 -200 200\r") fails BadLine { number: 1, .. }
}

test "a mistake in a drawing is reported with its line" {
  (row, message) = each(
    ("2 0 0 1", "expected a kind and four numbers, as in 2 -200 0 200 0"),
    ("2 0 0 1 1 1", "expected a kind and four numbers, as in 2 -200 0 200 0"),
    ("+2 0 0 1 1", "+2 isn't a kind, such as 2 for a mountain or 3 for a valley"),
    ("4 0 0 1 1/2", "1/2 isn't a number such as -200, .5 or 1.4E-14"),
    ("1 1e401 0 1 1", "1e401 has an exponent that isn't from -400 to 400"),
    ("2 -200.00000041 0 0 0", "this piece is off the paper"),
    ("3 300 300 300 300", "this piece is off the paper"),
  )

  _ = pieces_of("2 -200.0000004 0 0 0\n\n{row}\n{row}") catch BadLine(bad) {
    expect bad == BadLine { number: 3, message }
    return
  }

  expect false
}

fn bent_line(drawn: Str) -> Int? {
  read(drawn, Tolerance.read("1/100") else panic("it's a tolerance")).bent_line
}

test "a piece may move by one unit in the last place, and no further" {
  expect bent_line("2 {each("0.01", "-1e-2", "0.1e-1", "1", ".001")} -200 0 200") is none
  expect bent_line("2 {each("0.02", "0.010", "-10e-3", "2")} -200 0 200") == 1
}

test "a piece may move by a billionth of the side, and no further" {
  expect bent_line("3 -200 0 200 0.000000400") is none
  expect bent_line("3 -200 0 200 0.000000401") == 1
}

test "the last place is the finest in any mountain or valley, and in nothing else" {
  expect bent_line("2 1 -200 0 200\n3 -200 0 200.0 0") == 1
  expect bent_line("2 1 -200 0 200\n4 -200 0 200.0 0\n1 -200.0 -200 200 -200\n1 0 200 0 200")
    is none
}

test "the first piece that's bent is named, even if it's a speck" {
  expect bent_line("4 2 2 3 3\n2 0 -200 0 200\n\n3 0 0 0 2\n2 2 -200 2 200") == 4
}
