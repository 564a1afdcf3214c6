// Where the paper lies in a drawing, and so where a drawing's points lie on the paper.
must not panic

import big { Integer }
import ./fraction { Fraction }
import ./number { Number }
import ./pattern { Position }
import ./snapping { Tolerance }

// A point as it's drawn, with y running downward.
pub data Drawn { x: Number, y: Number }

// These are in a Number's units.
pub type Paper {
  left: Integer,
  bottom: Integer,
  pub readonly width: Integer,
  pub readonly height: Integer,
} where width.sign() > 0, height.sign() > 0

pub table NotSquare | message: Str {
  no_width          | "it has no width"
  oblong            | "its height differs from its width"
}

// Whether this is the smallest upright box around some points.
pub spec fn Paper.is_around(self, points: [Drawn]) -> Bool {
  is_extent(points.map(point => point.x), @left.value(), @left.value() + @width.value())
    and is_extent(points.map(point => point.y), @bottom.value() - @height.value(), @bottom.value())
}

spec fn is_extent(numbers: [Number], least: Int, greatest: Int) -> Bool {
  (every each in numbers { least <= each.value() <= greatest })
    and (any each in numbers { each.value() == least })
    and (any each in numbers { each.value() == greatest })
}

pub fn Paper.around(points: [Drawn], tolerance: Tolerance) -> Paper {
  require points.size > 0
  claim if succeeds { result.is_around(points) }

  (left, right) = extent(points.map(point => point.x))
  (top, bottom) = extent(points.map(point => point.y))
  (width, height) = (right.sub(left), bottom.sub(top))
  if width.is_zero() { fail NotSquare.no_width }

  excess = height.sub(width).abs().mul_int(tolerance.limit.denominator)
  if excess.compare(width.mul_int(tolerance.limit.numerator)) > 0 { fail NotSquare.oblong }
  Paper { left, bottom, width, height }
}

// The least and the greatest of some numbers.
fn extent(numbers: [Number]) -> (Integer, Integer) {
  require numbers.size > 0
  claim is_extent(numbers, result.0.value(), result.1.value())

  var least = numbers[0].units(), greatest = numbers[0].units()
  for done, each in numbers {
    invariant is_extent(numbers[..max(done, 1)], least.value(), greatest.value())

    units = each.units()
    if units.compare(least) < 0 { least = units }
    if units.compare(greatest) > 0 { greatest = units }
  }

  (least, greatest)
}

// Whether both of a position's coordinates are within the tolerance of where a point was drawn.
pub spec fn Paper.is_near(self, position: Position, point: Drawn, tolerance: Tolerance) -> Bool {
  snapping.is_near(position.x, point.x.value() - @left.value(), @width.value(), tolerance)
    and snapping.is_near(position.y, @bottom.value() - point.y.value(), @height.value(), tolerance)
}

// A point's x or y on the paper, before it's snapped. That's `offset / side`.
pub data Coordinate { offset: Integer, side: read Integer } where side.sign() > 0

pub fn Paper.x_of(self, point: Drawn) -> Coordinate {
  from self

  Coordinate { offset: point.x.units().sub(@left), side: @width }
}

pub fn Paper.y_of(self, point: Drawn) -> Coordinate {
  from self

  Coordinate { offset: @bottom.sub(point.y.units()), side: @height }
}

pub fn Coordinate.snap(self, tolerance: Tolerance) -> Fraction? {
  snapping.snap(@offset, @side, tolerance)
}

// Returns none if the point is off the paper.
pub fn Paper.position(self, point: Drawn, tolerance: Tolerance) -> Position? {
  claim if result is some(position) { @is_near(position, point, tolerance) }
  claim every position: Position {
    if @is_near(position, point, tolerance) { result is not none }
  }

  Position { x: try @x_of(point).snap(tolerance), y: try @y_of(point).snap(tolerance) }
}
