// Where the paper lies in a drawing, and so where a drawing's points lie on the paper.
must not panic

import big { Integer }
import ./number { Number }
import ./pattern { Position }
import ./snapping { Tolerance }

// A point as it's drawn, with y running downward.
pub data Drawn { x: Number, y: Number }

// These are in a Number's units.
pub type Paper { left: Integer, bottom: Integer, width: Integer, height: Integer }
  where width.sign() > 0, height.sign() > 0

pub table NotSquare | message: Str {
  no_width          | "it has no width"
  oblong            | "its height differs from its width"
}

// Whether this is the smallest upright box around some points.
pub spec fn Paper.is_around(self, points: [Drawn]) -> Bool {
  is_extent(points.map(point => point.x), @left.value(), @left.value() + @width.value())
    and is_extent(points.map(point => point.y), @bottom.value() - @height.value(), @bottom.value())
}

spec fn is_extent(numbers: [Number], least: Int, greatest: Int) -> Bool {
  (every each in numbers { least <= each.value() <= greatest })
    and (any each in numbers { each.value() == least })
    and (any each in numbers { each.value() == greatest })
}

pub fn Paper.around(points: [Drawn], tolerance: Tolerance) -> Paper {
  require points.size > 0
  claim if succeeds { result.is_around(points) }

  (left, right) = extent(points.map(point => point.x))
  (top, bottom) = extent(points.map(point => point.y))
  (width, height) = (right.sub(left), bottom.sub(top))
  if width.is_zero() { fail NotSquare.no_width }

  excess = height.sub(width).abs().mul_int(tolerance.limit.denominator)
  if excess.compare(width.mul_int(tolerance.limit.numerator)) > 0 { fail NotSquare.oblong }
  Paper { left, bottom, width, height }
}

// The least and the greatest of some numbers.
fn extent(numbers: [Number]) -> (Integer, Integer) {
  require numbers.size > 0
  claim is_extent(numbers, result.0.value(), result.1.value())

  var least = numbers[0].units(), greatest = numbers[0].units()
  for done, each in numbers {
    invariant is_extent(numbers[..max(done, 1)], least.value(), greatest.value())

    units = each.units()
    if units.compare(least) < 0 { least = units }
    if units.compare(greatest) > 0 { greatest = units }
  }

  (least, greatest)
}

// Whether both of a position's coordinates are within the tolerance of where a point was drawn.
pub spec fn Paper.is_near(self, position: Position, point: Drawn, tolerance: Tolerance) -> Bool {
  snapping.is_near(position.x, point.x.value() - @left.value(), @width.value(), tolerance)
    and snapping.is_near(position.y, @bottom.value() - point.y.value(), @height.value(), tolerance)
}

// Returns none if the point is off the paper.
pub fn Paper.position(self, point: Drawn, tolerance: Tolerance) -> Position? {
  claim if result is some(position) { @is_near(position, point, tolerance) }
  claim every position: Position {
    if @is_near(position, point, tolerance) { result is not none }
  }

  Position {
    x: try snapping.snap(point.x.units().sub(@left), @width, tolerance),
    y: try snapping.snap(@bottom.sub(point.y.units()), @height, tolerance),
  }
}

// Whether snapping moves a coordinate of a point too far, in a drawing with this last place.
pub fn Paper.bends(self, point: Drawn, tolerance: Tolerance, last_place: Integer) -> Bool {
  is_bent(point.x.units().sub(@left), @width, tolerance, last_place)
    or is_bent(@bottom.sub(point.y.units()), @height, tolerance, last_place)
}

// Whether a tolerance is wide enough to do that to any point.
pub fn Paper.may_bend(self, tolerance: Tolerance, last_place: Integer) -> Bool {
  (above, below) = (tolerance.limit.numerator, tolerance.limit.denominator)
  is_too_far(@width.mul_int(above), below, @width, last_place)
    or is_too_far(@height.mul_int(above), below, @height, last_place)
}

fn is_bent(offset: Integer, side: Integer, tolerance: Tolerance, last_place: Integer) -> Bool {
  require side.sign() > 0

  snapped = snapping.snap(offset, side, tolerance) else return false
  distance = side.mul_int(snapped.numerator).sub(offset.mul_int(snapped.denominator)).abs()
  is_too_far(distance, snapped.denominator, side, last_place)
}

// Whether `distance / scale` is more than both 10^-9 of the side and the last place. An editor's
// arithmetic could explain the one, and its rounding the other.
fn is_too_far(distance: Integer, scale: Int, side: Integer, last_place: Integer) -> Bool {
  distance.mul_int(1_000_000_000).compare(side.mul_int(scale)) > 0
    and distance.compare(last_place.mul_int(scale)) > 0
}
