// Crease patterns, and their text: a crease on each line, as in `M 0 0 1/2 0.25`.
must not panic

part proofs/pattern

import parallel
import ./counting
import ./fraction { Fraction }

pub table Direction | letter: Str {
  mountain          | "M"
  valley            | "V"
}

// (0, 0) is the paper's bottom left corner, and (1, 1) is its top right one.
pub data Position { x: Fraction, y: Fraction }

pub const origin = Position { x: Fraction(0, 1), y: Fraction(0, 1) }

// Orders positions from left to right, and then upward. On any one line, that's their order along
// it.
pub fn Position.is_before(self, other: Position) -> Bool {
  if @x == other.x { @y.is_below(other.y) } else { @x.is_below(other.x) }
}

pub proof fn positions_are_ordered(p: Position, q: Position, r: Position) {
  claim Int(p.is_before(q)) + Int(p == q) + Int(q.is_before(p)) == 1
  claim if p.is_before(q) and q.is_before(r) { p.is_before(r) }

  fraction.are_ordered(p.x, q.x, r.x)
  fraction.are_ordered(p.y, q.y, r.y)
}

pub spec fn are_rising(points: [Position]) -> Bool {
  every j in 0..points.size {
    every i in 0..j { points[i].is_before(points[j]) }
  }
}

pub proof fn rise_by_steps(points: [Position]) {
  require every i in 1..points.size { points[i - 1].is_before(points[i]) }
  decreases points.size
  claim are_rising(points)

  if points.size > 1 {
    spec last = points.size - 1
    rise_by_steps(points[..last])
  }
}

pub proof fn rise_one_way(a: [Position], b: [Position]) {
  require are_rising(a), are_rising(b), every p in a { b.has(p) }, every p in b { a.has(p) }
  decreases a.size
  claim a == b

  if a.size > 0 and b.size > 0 { rise_one_way(a[1..], b[1..]) }
}

pub Position is Shown {
  fn text(self) -> Text { "({@x}, {@y})" }
}

pub data Crease { direction: Direction, from: Position, to: Position } where from.is_before(to)

// Returns the crease that has these ends, in either order, or none if they're the same.
pub fn Crease.between(direction: Direction, one: Position, other: Position) -> Crease? {
  claim (result is none) == (one == other) by { positions_are_ordered(one, other, other) }
  claim if result is some(crease) { crease.direction == direction and crease.joins(one, other) }

  if one.is_before(other) { return Crease { direction, from: one, to: other } }
  if other.is_before(one) { return Crease { direction, from: other, to: one } }
  none
}

pub spec fn Crease.joins(self, one: Position, other: Position) -> Bool {
  (@from == one and @to == other) or (@from == other and @to == one)
}

fn Crease.is_before(self, other: Crease) -> Bool {
  if @from != other.from { return @from.is_before(other.from) }
  if @to != other.to { return @to.is_before(other.to) }
  @direction == :mountain and other.direction == :valley
}

proof fn creases_are_ordered(a: Crease, b: Crease, c: Crease) {
  claim Int(a.is_before(b)) + Int(a == b) + Int(b.is_before(a)) == 1
  claim if a.is_before(b) and b.is_before(c) { a.is_before(c) }

  positions_are_ordered(a.from, b.from, c.from)
  positions_are_ordered(a.to, b.to, c.to)
}

fn Crease.rough_order(self) -> Int {
  cell(@from.x) * (1 << 45) + cell(@from.y) * (1 << 30) + cell(@to.x) * (1 << 15) + cell(@to.y)
}

type Cell = Int where 0 <= it < 1 << 15

fn cell(coordinate: Fraction) -> Cell {
  (32_767.0 * (F64(coordinate.numerator) / F64(coordinate.denominator))).to_int_clamped(0, 32_767)
}

// The creases are kept sorted, so patterns that have the same creases are `==`.
pub type Pattern { pub readonly creases: List<Crease> }
  claim is_in_order(@creases)

spec fn is_in_order(creases: [Crease]) -> Bool {
  every j in 0..creases.size {
    every i in 0..j { not creases[j].is_before(creases[i]) }
  }
}

pub proof fn same_creases_are_equal(one: Pattern, other: Pattern) {
  require every crease: Crease {
    one.creases.count_of(crease) == other.creases.count_of(crease)
  }

  claim one == other

  has_one_order(one.creases, other.creases)
}

proof fn has_one_order(a: [Crease], b: [Crease]) {
  require is_in_order(a),
    is_in_order(b),
    every crease: Crease { a.count_of(crease) == b.count_of(crease) }
  decreases a.size
  claim a == b

  if a.size > 0 { prove b.has(a[0]) }
  if b.size > 0 { prove a.has(b[0]) }
  if a.size > 0 and b.size > 0 {
    creases_are_ordered(a[0], b[0], b[0])
    prove a[0] == b[0]
    has_one_order(a[1..], b[1..])
  }
}

pub fn Pattern.new(take creases: List<Crease>) -> Pattern {
  claim is_permutation(result.creases, old creases)

  // The exact sort has little left to do after the rough one.
  creases.sort_by_int(crease => crease.rough_order())
  prove every a in creases {
    every b in creases {
      every c in creases {
        Int(a.is_before(b)) + Int(a == b) + Int(b.is_before(a)) == 1
          and if a.is_before(b) and b.is_before(c) { a.is_before(c) }
      }
    }
  } by {
    creases_are_ordered(a, b, c)
  }

  creases.sort_with((one, other) => one.is_before(other))
  Pattern { creases }
}

// The text

// What's left of a text without its comments and blank lines.
pub spec fn rows_of(text: Str) -> List<List<u8>> {
  text.trim_prefix("\u{feff}")
    .lines()
    .map(line => line.bytes.cut('#').0)
    .filter(row => not is_blank(row))
}

spec fn is_blank(row: [u8]) -> Bool {
  every char in utf8_chars(row) { is_blank_char(char) }
}

// Whether a row is a crease's letter, and then its two ends in either order.
pub spec fn describes(row: [u8], crease: Crease) -> Bool {
  opaque

  row.word_list() is [letter, x1, y1, x2, y2]
    and letter == [if crease.direction == :mountain { 'M' } else { 'V' }]
    and ((names(x1, y1, crease.from) and names(x2, y2, crease.to))
      or (names(x1, y1, crease.to) and names(x2, y2, crease.from)))
}

spec fn names(x: [u8], y: [u8], position: Position) -> Bool {
  fraction.means(x, position.x) and fraction.means(y, position.y)
}

// Whether a row describes some crease, with numbers that aren't too long.
pub spec fn is_good_row(row: [u8]) -> Bool {
  opaque

  (any crease: Crease { describes(row, crease) })
    and every i in 1..row.word_list().size { fraction.is_coordinate(row.word_list()[i]) }
}

// Reading a pattern's text gives the same pattern.
pub proof fn reads_back(pattern: Pattern) {
  claim parse(pattern.text()) == pattern

  rows_are_printed(pattern.text(), pattern.creases)
  prove every crease in pattern.creases { is_good_row(crease.row()) } by {
    row_describes(crease, crease)
  }

  prove every crease: Crease {
    rows_of(pattern.text()).count(row => describes(row, crease)) == pattern.creases.count_of(crease)
  } by {
    prove every each in pattern.creases { describes(each.row(), crease) == (each == crease) }

    counting.counts_match(
      rows_of(pattern.text()),
      row => describes(row, crease),
      pattern.creases,
      each => each == crease,
    )
  }

  same_creases_are_equal(parse(pattern.text()), pattern)
}

pub fn Pattern.text(self) -> Text {
  claim result == @creases.flat_map(crease => crease.row() + ['\n'])

  var text = ""
  for done, crease in @creases {
    invariant text == @creases[..done].flat_map(each => each.row() + ['\n'])

    text.add(
      "{crease.direction.letter} {crease.from.x} {crease.from.y} {crease.to.x} {crease.to.y}\n"
    )
  }

  text
}

pub data BadLine { number: Int, message: Text }

pub fn parse(text: Str) -> Pattern {
  // There's a crease for each row, and each is in the pattern as often as it's described.
  claim if succeeds { result.creases.size == rows_of(text).size }
  claim if succeeds {
    every crease: Crease {
      result.creases.count_of(crease) == rows_of(text).count(row => describes(row, crease))
    }
  }

  claim if (every row in rows_of(text) { is_good_row(row) }) and not has_hidden_line(text) {
    succeeds
  }

  rows = numbered_rows(text)
  prove if every row in rows_of(text) { is_good_row(row) } {
    every row in rows { is_good_row(row.0) }
  }

  creases = parallel.map(rows, ((content, number)) => parse_crease(content, number))
  prove every crease: Crease {
    creases.count_of(crease) == rows_of(text).count(row => describes(row, crease))
  } by {
    counting.counts_match(
      creases,
      each => each == crease,
      rows_of(text),
      row => describes(row, crease),
    )
  }

  Pattern(creases)
}

// Returns each row with its line's number. Blank lines are skipped, and so is the rest of a line
// after a #.
pub fn numbered_rows(text: Str) -> List<(Str, Int)> {
  claim fails == has_hidden_line(text)
  claim if succeeds {
    result.size == rows_of(text).size
      and every i in 0..result.size { result[i].0.bytes == rows_of(text)[i] }
  }

  lines = text.trim_prefix("\u{feff}").lines()
  if lines.find_where(line => hides_a_line(line)) is some(index) {
    fail BadLine {
      number: index + 1,
      message: "the comment runs on past a line break that isn't LF or CR LF",
    }
  }

  var rows = List<(Str, Int)>()
  for index, line in lines {
    invariant rows.map(row => row.0.bytes)
      == lines[..index].map(each => each.bytes.cut('#').0).filter(row => not is_blank(row))

    (content, _) = line.cut('#')
    if not content.is_blank() { rows.push((content, index + 1)) }
  }

  rows
}

// These don't end a line here, but an editor may show what follows them as a new one.
const other_breaks: List<Text> = ["\r", "\u{b}", "\u{c}", "\u{85}", "\u{2028}", "\u{2029}"]

// Whether a line's comment would swallow what looks like another line.
fn hides_a_line(line: Str) -> Bool {
  (_, some(comment)) = line.cut('#') else return false
  other_breaks.any(each => comment.cut_text(each).1 is some(rest) and not rest.is_blank())
}

spec fn has_hidden_line(text: Str) -> Bool {
  text.trim_prefix("\u{feff}").lines().any(line => hides_a_line(line))
}

fn parse_crease(line: Str, number: Int) -> Crease {
  claim if succeeds {
    every crease: Crease { describes(line, crease) == (crease == result) }
  }

  claim if is_good_row(line) { succeeds }

  var words = line.words()
  (some(letter), some(x1), some(y1), some(x2), some(y2), none) = (
    words.next(),
    words.next(),
    words.next(),
    words.next(),
    words.next(),
    words.next(),
  ) else fail BadLine { number, message: "expected M or V and four coordinates, as in M 0 0 1/2 1" }

  direction = Direction.all.first_where(direction => direction.letter == letter)
    else fail BadLine { number, message: "{letter} isn't M for a mountain or V for a valley" }

  one = Position { x: parse_coordinate(x1, number), y: parse_coordinate(y1, number) }
  other = Position { x: parse_coordinate(x2, number), y: parse_coordinate(y2, number) }
  prove every crease: Crease {
    describes(line, crease) == (Crease.between(direction, one, other) == crease)
  }

  Crease.between(direction, one, other)
    else fail BadLine { number, message: "the crease's two ends are the same point" }
}

fn parse_coordinate(word: Str, number: Int) -> Fraction {
  claim if succeeds {
    every each: Fraction { fraction.means(word, each) == (each == result) }
  } by {
    if fraction.means(word, each) { fraction.has_one_meaning(word, each, result) }
  }

  claim if fraction.is_coordinate(word) { succeeds }

  fraction.parse(word) catch problem {
    fail BadLine { number, message: "{word} {problem.message}" }
  }
}
