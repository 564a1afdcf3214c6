// Joins the pieces that an editor has cut a crease into.
must not panic

import big { Integer }
import parallel
import ./pattern { Crease, Position }

// Joins pieces of the same direction that are on exactly one line, and touch or overlap.
pub fn join(pieces: [Crease]) -> List<Crease> {
  var sorted = parallel.map(pieces, piece => Placed { piece, line: line_along(piece) })
  sorted.sort_with((one, other) => one.is_before(other))

  var creases = List<Crease>()
  for next in sorted {
    if creases.last() is some(last) and extended(last, next.piece) is some(longer) {
      creases[creases.size - 1] = longer
    } else {
      creases.push(next.piece)
    }
  }

  creases
}

// Returns the two as one crease, if `next` begins on `crease` and runs along it.
fn extended(crease: Crease, next: Crease) -> Crease? {
  if next.direction != crease.direction { return none }
  if next.from.is_before(crease.from) or crease.to.is_before(next.from) { return none }
  if line_along(crease).compare(line_along(next)) != 0 { return none }
  if crease.to.is_before(next.to) { Crease { ..crease, to: next.to } } else { crease }
}

data Placed { piece: Crease, line: Line }

// Brings together the pieces of one direction on one line, in their order along it.
fn Placed.is_before(self, other: Placed) -> Bool {
  if @piece.direction != other.piece.direction { return @piece.direction == :mountain }
  order = @line.compare(other.line)
  if order == 0 { @piece.from.is_before(other.piece.from) } else { order < 0 }
}

// The points where ax + by + c = 0. A geometry.Line won't do, since these terms can take 200 bits.
// A crease runs rightward or straight up, so b is never negative, and is only 0 if a is negative.
// Dividing by `scale`, which is |a| + b, thus gives each line just one a and one c.
data Line { a: Integer, c: Integer, scale: Integer }

fn line_along(crease: Crease) -> Line {
  (x1, y1, w1) = terms_of(crease.from)
  (x2, y2, w2) = terms_of(crease.to)
  (a, b) = (y1.mul(w2).sub(w1.mul(y2)), w1.mul(x2).sub(x1.mul(w2)))
  Line { a, c: x1.mul(y2).sub(y1.mul(x2)), scale: a.abs().add(b) }
}

// The x, y and w of (x/w, y/w).
fn terms_of(position: Position) -> (Integer, Integer, Integer) {
  (x, y) = (position.x, position.y)
  (
    Integer.from_int(x.numerator).mul_int(y.denominator),
    Integer.from_int(y.numerator).mul_int(x.denominator),
    Integer.from_int(x.denominator).mul_int(y.denominator),
  )
}

// Orders lines by their angles, and parallel ones by where they lie. It's 0 for the same line.
fn Line.compare(self, other: Line) -> Int {
  by_angle = @a.mul(other.scale).compare(other.a.mul(@scale))
  if by_angle != 0 { by_angle } else { @c.mul(other.scale).compare(other.c.mul(@scale)) }
}
