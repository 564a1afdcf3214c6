// Drawings, as editors save them in .cp files: lines such as `2 -200 0 66.67 0`, with y downward.
must not panic

import parallel
import ./number { Number }
import ./paper { Drawn, Paper }
import ./pattern { BadLine, Crease, Direction, Position }
import ./snapping { Tolerance }

// An exported paper runs from -200 to 200 both ways, and so does one that's drawn with no border.
pub const half_side = 200

pub type Kind = border | piece(Direction) | guide

// One line of a drawing, and its number in the file.
pub data Stroke { kind: Kind, from: Drawn, to: Drawn, line: Int }

pub data Drawing { strokes: List<Stroke>, paper: Paper }

pub fn read(text: Str, tolerance: Tolerance) -> Drawing {
  claim terminates

  strokes = parallel.map(pattern.numbered_rows(text), ((row, line)) => parse_stroke(row, line))
  paper = find_paper(strokes.filter(stroke => stroke.kind is :border), tolerance)
  Drawing { strokes, paper }
}

fn parse_stroke(row: Str, line: Int) -> Stroke {
  var words = row.words()
  (some(kind), some(x1), some(y1), some(x2), some(y2), none) = (
    words.next(),
    words.next(),
    words.next(),
    words.next(),
    words.next(),
    words.next(),
  )
    else fail BadLine {
      number: line,
      message: "expected a kind and four numbers, as in 2 -200 0 200 0",
    }

  Stroke {
    kind: parse_kind(kind, line),
    from: Drawn { x: parse_number(x1, line), y: parse_number(y1, line) },
    to: Drawn { x: parse_number(x2, line), y: parse_number(y2, line) },
    line,
  }
}

fn parse_kind(word: Str, line: Int) -> Kind {
  if not word.bytes.all(byte => byte.is_digit()) {
    fail BadLine {
      number: line,
      message: "{word} isn't a kind, such as 2 for a mountain or 3 for a valley",
    }
  }

  match word.parse_digits(10) {
    some(1) => :border
    some(2) => :piece(:mountain)
    some(3) => :piece(:valley)
    else => :guide
  }
}

fn parse_number(word: Str, line: Int) -> Number {
  number.parse(word) catch problem {
    fail BadLine { number: line, message: "{word} {problem.message}" }
  }
}

// Whether a piece has a stroke's direction, and its ends within the tolerance of the stroke's.
spec fn Stroke.gives(self, piece: Crease, paper: Paper, tolerance: Tolerance) -> Bool {
  @kind == :piece(piece.direction)
    and (@is_near(piece.from, piece.to, paper, tolerance)
      or @is_near(piece.to, piece.from, paper, tolerance))
}

spec fn Stroke.is_near(
  self,
  from: Position,
  to: Position,
  paper: Paper,
  tolerance: Tolerance,
) -> Bool {
  paper.is_near(from, @from, tolerance) and paper.is_near(to, @to, tolerance)
}

// Whether a stroke is a mountain or a valley with no one point near both of its ends.
spec fn Stroke.is_needed(self, paper: Paper, tolerance: Tolerance) -> Bool {
  @kind is :piece(_) and every point: Position { not @is_near(point, point, paper, tolerance) }
}

// Returns the mountains and valleys with their ends snapped, leaving out the specks.
pub fn Drawing.pieces(self, tolerance: Tolerance) -> List<Crease> {
  // No piece is made up, and none is lost.
  claim if succeeds {
    every piece in result {
      any stroke in @strokes { stroke.gives(piece, @paper, tolerance) }
    }
  }

  claim if succeeds {
    every stroke in @strokes {
      if stroke.is_needed(@paper, tolerance) {
        any piece in result { stroke.gives(piece, @paper, tolerance) }
      }
    }
  }

  parallel.map(@strokes, stroke => piece_of(stroke, @paper, tolerance)).filter_map(piece => piece)
}

fn find_paper(borders: [Stroke], tolerance: Tolerance) -> Paper {
  claim if succeeds and borders.size > 0 {
    result.is_around(borders.map(border => border.from) + borders.map(border => border.to))
  }

  if borders.is_empty() {
    return Paper.around([corner(-half_side), corner(half_side)], tolerance)
  }

  found =
    Paper.around(borders.map(border => border.from) + borders.map(border => border.to), tolerance)
  if parallel.find_where(borders, border => not is_along_edge(border, found, tolerance))
      is some(index) {
    fail BadLine {
      number: borders[index].line,
      message: "the paper isn't square: this border line isn't along an edge",
    }
  }

  found
}

fn corner(at: Int) -> Drawn { Drawn { x: Number.of_int(at), y: Number.of_int(at) } }

fn is_along_edge(border: Stroke, paper: Paper, tolerance: Tolerance) -> Bool {
  from = paper.position(border.from, tolerance) else return false
  to = paper.position(border.to, tolerance) else return false
  (from.x == to.x and from.x.denominator == 1) or (from.y == to.y and from.y.denominator == 1)
}

// Returns none for a border line, a guide or a speck.
fn piece_of(stroke: Stroke, paper: Paper, tolerance: Tolerance) -> Crease? {
  claim if succeeds and result is some(piece) { stroke.gives(piece, paper, tolerance) }
  claim if succeeds and stroke.is_needed(paper, tolerance) { result is not none }

  :piece(direction) = stroke.kind else return none
  (some(from), some(to)) = (
    paper.position(stroke.from, tolerance),
    paper.position(stroke.to, tolerance),
  ) else fail BadLine { number: stroke.line, message: "this piece is off the paper" }

  Crease.between(direction, from, to)
}
