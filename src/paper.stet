// Where the paper lies in a drawing, and so where a drawing's points lie on the paper.
must not panic

import big { Integer }
import ./number { Number }
import ./pattern { Position }
import ./snapping { Tolerance }

// A point as it's drawn, with y running downward.
pub data Drawn { x: Number, y: Number }

// These are in a Number's units.
pub type Paper { left: Integer, bottom: Integer, width: Integer, height: Integer }
  where width.sign() > 0, height.sign() > 0

pub table NotSquare | message: Str {
  no_width          | "it has no width"
  oblong            | "its height differs from its width"
}

// The smallest upright box around some points.
pub fn Paper.around(points: [Drawn], tolerance: Tolerance) -> Paper {
  require points.size > 0

  (left, right) = extent(points.map(point => point.x))
  (top, bottom) = extent(points.map(point => point.y))
  (width, height) = (right.sub(left), bottom.sub(top))
  if width.is_zero() { fail NotSquare.no_width }

  excess = height.sub(width).abs().mul_int(tolerance.limit.denominator)
  if excess.compare(width.mul_int(tolerance.limit.numerator)) > 0 { fail NotSquare.oblong }
  Paper { left, bottom, width, height }
}

// The least and the greatest of some numbers.
fn extent(numbers: [Number]) -> (Integer, Integer) {
  require numbers.size > 0

  var least = numbers[0].units(), greatest = numbers[0].units()
  for each in numbers {
    units = each.units()
    if units.compare(least) < 0 { least = units }
    if units.compare(greatest) > 0 { greatest = units }
  }

  (least, greatest)
}

// Returns none if the point is off the paper.
pub fn Paper.position(self, point: Drawn, tolerance: Tolerance) -> Position? {
  Position {
    x: try snapping.snap(point.x.units().sub(@left), @width, tolerance),
    y: try snapping.snap(@bottom.sub(point.y.units()), @height, tolerance),
  }
}
