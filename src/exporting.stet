// Writes a pattern as a .cp drawing.
must not panic

part proofs/exporting

import big { Integer }
import ./drawing { half_side }
import ./fraction { Fraction }
import ./pattern { Direction, Pattern, Position }
import ./snapping { max_sure_denominator }

type Exported = Decimal(12)

const exported_border = """
  1 -200 -200 200 -200
  1 200 -200 200 200
  1 200 200 -200 200
  1 -200 200 -200 -200

  """

table kind_of(direction: Direction) -> Int {
  :mountain => 2
  :valley   => 3
}

pub fn text(pattern: Pattern) -> Text {
  var lines: Text = exported_border
  for crease in pattern.creases {
    lines.add("{kind_of(crease.direction)} {end_text(crease.from)} {end_text(crease.to)}\n")
  }

  lines
}

fn end_text(end: Position) -> Text {
  (x, y) = (from_middle(end.x), -from_middle(end.y))
  "{x.text().without_trailing_zeros()} {y.text().without_trailing_zeros()}"
}

// How far a coordinate is from the middle of the exported paper. Halves are rounded away from zero.
fn from_middle(coordinate: Fraction) -> Exported {
  claim is_rounded(result.units, coordinate)

  (part, whole) = (coordinate.numerator, coordinate.denominator)
  edge: Exported = Exported(half_side)
  edge.mul_div(part - (whole - part), whole, :half_up) else never
}

// A side of the exported paper, in the units of a number's last place.
const side_units = 400_000_000_000_000

// Whether a count of those units from the middle is within half of one of a coordinate.
spec fn is_rounded(units: Int, coordinate: Fraction) -> Bool {
  ((2 * units + side_units) * coordinate.denominator - 2 * side_units * coordinate.numerator).abs()
    <= coordinate.denominator
}

// An exported coordinate snaps back to itself, if its denominator is small enough.
// `offset / side` is where its rounded number lies on the paper.
pub proof fn snaps_back(coordinate: Fraction, offset: Integer, side: Integer) {
  require coordinate.denominator <= max_sure_denominator, side.value() > 0
  require 2 * offset.value() * side_units
    == (2 * from_middle(coordinate).units + side_units) * side.value()
  claim snapping.snap(offset, side, snapping.default_tolerance) == coordinate

  is_nearest(coordinate, coordinate, from_middle(coordinate).units, offset.value(), side.value())
  if snapping.snap(offset, side, snapping.default_tolerance) is some(found) {
    is_nearest(coordinate, found, from_middle(coordinate).units, offset.value(), side.value())
  }
}
