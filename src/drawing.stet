// Drawings, as editors save them in .cp files: lines such as `2 -200 0 66.67 0`, with y downward.
must not panic

import parallel
import ./number { Number }
import ./paper { Drawn, Paper }
import ./pattern { BadLine, Crease, Direction, Position }
import ./snapping { Tolerance }

// An exported paper runs from -200 to 200 both ways, and so does one that's drawn with no border.
pub const half_side = 200

type Kind = border | piece(Direction) | guide

// One line of a drawing, and its number in the file.
data Stroke { kind: Kind, from: Drawn, to: Drawn, line: Int }

// The mountains and valleys in a drawing, and how many lines were left out.
pub data Imported {
  pieces: List<Crease>,
  guides: Int,
  specks: Int,
  // The first mountain or valley that moved further than the drawing's rounding explains.
  bent_line: Int? = none,
}

pub fn read(text: Str, tolerance: Tolerance) -> Imported {
  claim terminates

  strokes = parallel.map(pattern.numbered_rows(text), ((row, line)) => parse_stroke(row, line))
  sheet = find_paper(strokes.filter(stroke => stroke.kind is :border), tolerance)
  var imported = convert(strokes, sheet, tolerance)
  imported.bent_line = first_bent_line(strokes, sheet, tolerance)
  imported
}

fn parse_stroke(row: Str, line: Int) -> Stroke {
  var words = row.words()
  (some(kind), some(x1), some(y1), some(x2), some(y2), none) = (
    words.next(),
    words.next(),
    words.next(),
    words.next(),
    words.next(),
    words.next(),
  )
    else fail BadLine {
      number: line,
      message: "expected a kind and four numbers, as in 2 -200 0 200 0",
    }

  Stroke {
    kind: parse_kind(kind, line),
    from: Drawn { x: parse_number(x1, line), y: parse_number(y1, line) },
    to: Drawn { x: parse_number(x2, line), y: parse_number(y2, line) },
    line,
  }
}

fn parse_kind(word: Str, line: Int) -> Kind {
  if not word.bytes.all(byte => byte.is_digit()) {
    fail BadLine {
      number: line,
      message: "{word} isn't a kind, such as 2 for a mountain or 3 for a valley",
    }
  }

  match word.parse_digits(10) {
    some(1) => :border
    some(2) => :piece(:mountain)
    some(3) => :piece(:valley)
    else => :guide
  }
}

fn parse_number(word: Str, line: Int) -> Number {
  number.parse(word) catch problem {
    fail BadLine { number: line, message: "{word} {problem.message}" }
  }
}

// Whether a piece has a stroke's direction, and its ends within the tolerance of the stroke's.
spec fn Stroke.gives(self, piece: Crease, sheet: Paper, tolerance: Tolerance) -> Bool {
  @kind == :piece(piece.direction)
    and (@is_near(piece.from, piece.to, sheet, tolerance)
      or @is_near(piece.to, piece.from, sheet, tolerance))
}

spec fn Stroke.is_near(
  self,
  from: Position,
  to: Position,
  sheet: Paper,
  tolerance: Tolerance,
) -> Bool {
  sheet.is_near(from, @from, tolerance) and sheet.is_near(to, @to, tolerance)
}

// Whether a stroke is a mountain or a valley with no one point near both of its ends.
spec fn Stroke.is_needed(self, sheet: Paper, tolerance: Tolerance) -> Bool {
  @kind is :piece(_) and every point: Position { not @is_near(point, point, sheet, tolerance) }
}

fn convert(strokes: [Stroke], sheet: Paper, tolerance: Tolerance) -> Imported {
  // No piece is made up, and none is lost.
  claim if succeeds {
    every piece in result.pieces {
      any stroke in strokes { stroke.gives(piece, sheet, tolerance) }
    }
  }

  claim if succeeds {
    every stroke in strokes {
      if stroke.is_needed(sheet, tolerance) {
        any piece in result.pieces { stroke.gives(piece, sheet, tolerance) }
      }
    }
  }

  pieces =
    parallel.map(strokes, stroke => piece_of(stroke, sheet, tolerance)).filter_map(piece => piece)
  Imported {
    pieces,
    guides: strokes.count(stroke => stroke.kind is :guide),
    specks: strokes.count(stroke => stroke.kind is :piece(_)) - pieces.size,
  }
}

fn find_paper(borders: [Stroke], tolerance: Tolerance) -> Paper {
  claim if succeeds and borders.size > 0 {
    result.is_around(borders.map(border => border.from) + borders.map(border => border.to))
  }

  if borders.is_empty() {
    return Paper.around([corner(-half_side), corner(half_side)], tolerance)
  }

  found =
    Paper.around(borders.map(border => border.from) + borders.map(border => border.to), tolerance)
  if parallel.find_where(borders, border => not is_along_edge(border, found, tolerance))
      is some(index) {
    fail BadLine {
      number: borders[index].line,
      message: "the paper isn't square: this border line isn't along an edge",
    }
  }

  found
}

fn corner(at: Int) -> Drawn { Drawn { x: Number.of_int(at), y: Number.of_int(at) } }

fn is_along_edge(border: Stroke, sheet: Paper, tolerance: Tolerance) -> Bool {
  from = sheet.position(border.from, tolerance) else return false
  to = sheet.position(border.to, tolerance) else return false
  (from.x == to.x and from.x.denominator == 1) or (from.y == to.y and from.y.denominator == 1)
}

// Returns none for a border line, a guide or a speck.
fn piece_of(stroke: Stroke, sheet: Paper, tolerance: Tolerance) -> Crease? {
  claim if succeeds and result is some(piece) { stroke.gives(piece, sheet, tolerance) }
  claim if succeeds and stroke.is_needed(sheet, tolerance) { result is not none }

  :piece(direction) = stroke.kind else return none
  (some(from), some(to)) = (
    sheet.position(stroke.from, tolerance),
    sheet.position(stroke.to, tolerance),
  ) else fail BadLine { number: stroke.line, message: "this piece is off the paper" }

  Crease.between(direction, from, to)
}

fn first_bent_line(strokes: [Stroke], sheet: Paper, tolerance: Tolerance) -> Int? {
  last_place = (try finest_place(strokes)).units()
  if not sheet.may_bend(tolerance, last_place) { return none }
  index = try parallel.find_where(strokes, stroke => {
    stroke.kind is :piece(_)
      and (sheet.bends(stroke.from, tolerance, last_place)
        or sheet.bends(stroke.to, tolerance, last_place))
  })

  strokes[index].line
}

// One unit in the finest decimal place that's written in any mountain or valley.
fn finest_place(strokes: [Stroke]) -> Number? {
  var finest: Number? = none
  for stroke in strokes {
    if stroke.kind is not :piece(_) { continue }
    for each in [stroke.from.x, stroke.from.y, stroke.to.x, stroke.to.y] {
      if not (finest is some(place) and place.zeros <= each.zeros) { finest = each.last_place() }
    }
  }

  finest
}

// A larger denominator is seldom meant, and more often comes from a tolerance that's too narrow.
pub const max_likely_denominator = 30_000

pub fn has_unlikely_denominator(crease: Crease) -> Bool {
  [crease.from.x, crease.from.y, crease.to.x, crease.to.y].any(
    coordinate => coordinate.denominator > max_likely_denominator
  )
}
