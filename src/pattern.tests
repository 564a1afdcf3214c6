test "a pattern is printed sorted, in lowest terms and without comments" {
  text = "\u{feff}# a kite\r\nV 1 1 0 0  # the diagonal\r\n\r\n\tM 0 0 2/4 1.0\nM 1 1 0 0"
  expect parse(text).text() == "M 0 0 1/2 1\nM 0 0 1 1\nV 0 0 1 1\n"
}

test "a crease that's listed twice is kept twice" {
  expect parse("M 0 0 1 1\nM 1 1 0 0").text() == "M 0 0 1 1\nM 0 0 1 1\n"
}

test "a mistake is reported with its line" {
  (line, message) = each(
    ("M 0 0 1", "expected M or V and four coordinates, as in M 0 0 1/2 1"),
    ("M 0 0 1 1 1", "expected M or V and four coordinates, as in M 0 0 1/2 1"),
    ("B 0 0 1 1", "B isn't M for a mountain or V for a valley"),
    ("M 0 0 1 3/2", "3/2 is off the paper, which runs from 0 to 1"),
    ("M 1/2 0 0.5 0", "the crease's two ends are the same point"),
  )

  _ = parse("M 0 0 1 1\n\n{line}") catch bad {
    expect bad == BadLine { number: 3, message }
    return
  }

  expect false
}

test "any pattern reads back from its text, whatever order it was given in" (
  terms: List<(Direction, [(u32, u32); 4])>,
) {
  creases = terms.filter_map(((direction, pairs)) => {
    [x1, y1, x2, y2] = pairs.map(((a, b)) => Fraction(min(a, b), max(Int(max(a, b)), 1))) else never
    Crease.between(direction, Position { x: x1, y: y1 }, Position { x: x2, y: y2 })
  })

  expect parse(Pattern(creases).text()) == Pattern(creases.reversed())
}

test "creases that are too close for the rough sort are still put in order" {
  sorted = "M 1/99999 1 1 1\nM 1/99998 0 1 0\nM 1/99998 0 1 1/99999\nV 1/99998 0 1 1/99999\n"
  expect parse(sorted.lines().reversed().join("\n")).text() == sorted
}

test "of several mistakes, the first is reported" {
  text = "M 0 0 1 1\n".repeat(300) + "M 0 0 1 2\n" + "B 0 0 1 1\n".repeat(300)
  expect parse(text) fails BadLine { number: 301, .. }
}

test "a file whose lines end in CR isn't taken for one long comment" {
  expect parse("# a kite\rM 0 0 1/2 1\rV 0 0 1 1\r") fails BadLine { number: 1, .. }
}

// Each of these starts a new line in some editor.
table Ending          | characters: Str {
  lf                  | "\n"
  cr_lf               | "\r\n"
  cr                  | "\r"
  vertical_tab        | "\u{b}"
  form_feed           | "\u{c}"
  next_line           | "\u{85}"
  line_separator      | "\u{2028}"
  paragraph_separator | "\u{2029}"
}

test "however its lines end, a text is refused or has every crease that an editor shows" (
  lines: List<(Bool, Bool, Ending)>,
) {
  var text = ""
  for (has_crease, has_comment, ending) in lines {
    if has_crease { text.add("M 0 0 1 1") }
    if has_comment { text.add("# 22.5°") }
    text.add(ending.characters)
  }

  found = parse(text) catch _ {
    expect lines.any(line => line.2 is not :lf | :cr_lf)
    return
  }

  expect found.creases.size == lines.count(line => line.0)
}

test "a stray line break that hides nothing is let through" {
  expect parse("# a kite\r\r\n\u{c}M 0 0 1 1 # the diagonal\r").text() == "M 0 0 1 1\n"
}
