// Joins the pieces that an editor has cut a crease into.
must not panic

part proofs/joining

import big { Integer }
import parallel
import ./divisors { Triple, cross, dot }
import ./fraction
import ./geometry
import ./pattern { Crease, Direction, Position }

// The point (x/w, y/w). Its terms have no limit, so even the shortest stretch has such points.
spec data AnyPoint { x: Int, y: Int, w: Int }

// Whether a point is on a crease's line, and between its ends.
spec fn covers(crease: Crease, point: AnyPoint) -> Bool {
  opaque

  point.w > 0
    and is_in_line(crease, point)
    and is_up_to(point_of(crease.from), point)
    and is_up_to(point, point_of(crease.to))
}

spec fn is_creased(creases: [Crease], direction: Direction, point: AnyPoint) -> Bool {
  any crease in creases { crease.direction == direction and covers(crease, point) }
}

spec fn cover_alike(one: [Crease], other: [Crease]) -> Bool {
  every direction: Direction {
    every point: AnyPoint {
      is_creased(one, direction, point) == is_creased(other, direction, point)
    }
  }
}

// Joins pieces of the same direction that are on exactly one line, and touch or overlap.
pub fn join(pieces: [Crease]) -> List<Crease> {
  // No stretch of mountain or valley is added or lost.
  claim cover_alike(result, pieces)
  claim terminates

  var sorted = parallel.map(pieces, piece => Placed { piece, line: line_along(piece) })
  prove every i in 0..pieces.size { sorted[i].piece == pieces[i] }
  sorted.sort_with((one, other) => one.is_before(other))
  spec ordered = sorted.map(each => each.piece)
  prove every piece in ordered { pieces.has(piece) }
  prove every piece in pieces { ordered.has(piece) }
  proof order_is_ignored(ordered, pieces)

  var creases = List<Crease>()
  for done, next in sorted {
    invariant cover_alike(creases, ordered[..done])

    if creases.last() is some(last) and extended(last, next.piece) is some(longer) {
      creases[creases.size - 1] = longer
    } else {
      creases.push(next.piece)
    }
  }

  creases
}

// Returns the two as one crease, if `next` begins on `crease` and runs along it.
fn extended(crease: Crease, next: Crease) -> Crease? {
  claim if result is some(longer) { is_union(longer, crease, next) }

  if next.direction != crease.direction { return none }
  if next.from.is_before(crease.from) or crease.to.is_before(next.from) { return none }
  if line_along(crease).compare(line_along(next)) != 0 { return none }
  longer = if crease.to.is_before(next.to) { Crease { ..crease, to: next.to } } else { crease }
  proof joins_exactly(crease, next, longer)
  longer
}

data Placed { piece: Crease, line: Line }

// Brings together the pieces of one direction on one line, in their order along it.
fn Placed.is_before(self, other: Placed) -> Bool {
  if @piece.direction != other.piece.direction { return @piece.direction == :mountain }
  order = @line.compare(other.line)
  if order == 0 { @piece.from.is_before(other.piece.from) } else { order < 0 }
}

// The points where ax + by + c = 0. A geometry.Line won't do, since these terms can take 200 bits.
// A crease runs rightward or straight up, so b is never negative, and is only 0 if a is negative.
// Dividing by `scale`, which is |a| + b, thus gives each line just one a and one c.
data Line { a: Integer, c: Integer, scale: Integer }

fn line_along(crease: Crease) -> Line {
  claim result.a.value() == line_terms(crease).p and result.c.value() == line_terms(crease).r
  claim result.scale.value() == scale_of(line_terms(crease))

  (x1, y1, w1) = terms_of(crease.from)
  (x2, y2, w2) = terms_of(crease.to)
  (a, b) = (y1.mul(w2).sub(w1.mul(y2)), w1.mul(x2).sub(x1.mul(w2)))
  Line { a, c: x1.mul(y2).sub(y1.mul(x2)), scale: a.abs().add(b) }
}

// The x, y and w of (x/w, y/w).
fn terms_of(position: Position) -> (Integer, Integer, Integer) {
  claim Triple { p: result.0.value(), q: result.1.value(), r: result.2.value() }
    == geometry.terms_of(position)

  (x, y) = (position.x, position.y)
  (
    Integer.from_int(x.numerator).mul_int(y.denominator),
    Integer.from_int(y.numerator).mul_int(x.denominator),
    Integer.from_int(x.denominator).mul_int(y.denominator),
  )
}

// Orders lines by their angles, and parallel ones by where they lie. It's 0 for the same line.
fn Line.compare(self, other: Line) -> Int {
  by_angle = @a.mul(other.scale).compare(other.a.mul(@scale))
  if by_angle != 0 { by_angle } else { @c.mul(other.scale).compare(other.c.mul(@scale)) }
}
