import ./fixtures { border }
import ./pattern { Pattern }
import ./snapping { default_tolerance }

fn pieces_of(drawn: Str) -> Text {
  Pattern(read(drawn, default_tolerance).pieces(default_tolerance)).text()
}

test "with no border, the paper runs from -200 to 200" {
  expect pieces_of("") == ""
  expect pieces_of("2 -200 200 0 100") == "M 0 0 1/2 1/4\n"
}

test "the border may come last, in parts, and with gaps" {
  expect pieces_of("3 0 8 2 2\n1 0 0 3 0\n1 3 0 8 0\n1 1 8 2 8\n1 8 5 8 5") == "V 0 0 1/4 3/4\n"
}

test "a border line has to be along an edge" {
  expect pieces_of(
    "{border}1 {each("0 -200 0 200", "-200 -200 200 200", "5 5 5 5", "-200 0 -199.999 9")}"
  ) fails BadLine { number: 5, .. }
}

test "blank lines, comments and line endings are as in a pattern" {
  expect pieces_of("\u{feff}# a kite\r\n\r\n\t3 200 -200 -200 200 # the diagonal\r\n")
    == "V 0 0 1 1\n"
  expect pieces_of("# a kite\r3 200 -200 -200 200\r") fails BadLine { number: 1, .. }
}

test "a mistake in a drawing is reported with its line" {
  (row, message) = each(
    ("2 0 0 1", "expected a kind and four numbers, as in 2 -200 0 200 0"),
    ("2 0 0 1 1 1", "expected a kind and four numbers, as in 2 -200 0 200 0"),
    ("+2 0 0 1 1", "+2 isn't a kind, such as 2 for a mountain or 3 for a valley"),
    ("4 0 0 1 1/2", "1/2 isn't a number such as -200, .5 or 1.4E-14"),
    ("1 1e401 0 1 1", "1e401 has an exponent that isn't from -400 to 400"),
    ("2 -200.00000041 0 0 0", "this piece is off the paper"),
    ("3 300 300 300 300", "this piece is off the paper"),
  )

  _ = pieces_of("2 -200.0000004 0 0 0\n\n{row}\n{row}") catch BadLine(bad) {
    expect bad == BadLine { number: 3, message }
    return
  }

  expect false
}
