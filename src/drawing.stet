// Drawings, as editors save them in .cp files: lines such as `2 -200 0 66.67 0`, with y downward.
must not panic

import ./fraction { Fraction }
import ./pattern { Direction, Pattern, Position }

// Exporting

type Exported = Decimal(12)

// An exported paper runs from -200 to 200 both ways.
const half_side = 200

const exported_border = """
  1 -200 -200 200 -200
  1 200 -200 200 200
  1 200 200 -200 200
  1 -200 200 -200 -200

  """

table kind_of(direction: Direction) -> Int {
  :mountain => 2
  :valley   => 3
}

pub fn text(pattern: Pattern) -> Text {
  var lines: Text = exported_border
  for crease in pattern.creases {
    lines.add("{kind_of(crease.direction)} {end_text(crease.from)} {end_text(crease.to)}\n")
  }

  lines
}

fn end_text(end: Position) -> Text {
  (x, y) = (from_middle(end.x), -from_middle(end.y))
  "{x.text().without_trailing_zeros()} {y.text().without_trailing_zeros()}"
}

// How far a coordinate is from the middle of the exported paper. Halves are rounded away from zero.
fn from_middle(coordinate: Fraction) -> Exported {
  (part, whole) = (coordinate.numerator, coordinate.denominator)
  edge: Exported = Exported(half_side)
  edge.mul_div(part - (whole - part), whole, :half_up) else never
}
