// Import's two warnings: that the tolerance looks too wide for a drawing, or too narrow.
must not panic

import big { Integer }
import parallel
import ./drawing { Drawing, Stroke }
import ./number { Number }
import ./paper { Coordinate, Drawn, Paper }
import ./pattern { Crease, Pattern }
import ./snapping { Tolerance, max_sure_denominator }

// It has a line if it's about one line of the drawing.
pub data Warning { line: Int?, message: Text }

// Names the first mountain or valley that moved further than the drawing's rounding explains.
pub fn too_wide(drawing: Drawing, tolerance: Tolerance) -> Warning? {
  last_place = (try finest_place(drawing.strokes)).units()
  if not may_bend(drawing.paper, tolerance, last_place) { return none }
  index = try parallel.find_where(drawing.strokes, stroke => {
    stroke.kind is :piece(_)
      and (bends(drawing.paper, stroke.from, tolerance, last_place)
        or bends(drawing.paper, stroke.to, tolerance, last_place))
  })

  Warning {
    line: drawing.strokes[index].line,
    message: "this piece moved further than the drawing's rounding explains, so try a narrower --tolerance",
  }
}

// One unit in the finest decimal place that's written in any mountain or valley.
fn finest_place(strokes: [Stroke]) -> Number? {
  var finest: Number? = none
  for stroke in strokes {
    if stroke.kind is not :piece(_) { continue }
    for each in [stroke.from.x, stroke.from.y, stroke.to.x, stroke.to.y] {
      if not (finest is some(place) and place.zeros <= each.zeros) { finest = each.last_place() }
    }
  }

  finest
}

// Whether a tolerance is wide enough to move any point too far. If not, nothing is snapped again.
fn may_bend(paper: Paper, tolerance: Tolerance, last_place: Integer) -> Bool {
  (above, below) = (tolerance.limit.numerator, tolerance.limit.denominator)
  is_too_far(paper.width.mul_int(above), below, paper.width, last_place)
    or is_too_far(paper.height.mul_int(above), below, paper.height, last_place)
}

// Whether snapping moves either coordinate of a point too far.
fn bends(paper: Paper, point: Drawn, tolerance: Tolerance, last_place: Integer) -> Bool {
  is_bent(paper.x_of(point), tolerance, last_place)
    or is_bent(paper.y_of(point), tolerance, last_place)
}

fn is_bent(exact: Coordinate, tolerance: Tolerance, last_place: Integer) -> Bool {
  snapped = exact.snap(tolerance) else return false
  distance = exact.side.mul_int(snapped.numerator).sub(exact.offset.mul_int(snapped.denominator))
  is_too_far(distance.abs(), snapped.denominator, exact.side, last_place)
}

// Whether `distance / scale` is more than both 10^-9 of the side and the last place. An editor's
// arithmetic could explain the one, and its rounding the other.
fn is_too_far(distance: Integer, scale: Int, side: Integer, last_place: Integer) -> Bool {
  distance.mul_int(1_000_000_000).compare(side.mul_int(scale)) > 0
    and distance.compare(last_place.mul_int(scale)) > 0
}

// Counts the creases with a denominator so large that it probably comes from rounding.
pub fn too_narrow(imported: Pattern) -> Warning? {
  count = imported.creases.count(crease => has_large_denominator(crease))
  if count == 0 { return none }
  found =
    "{count.with_noun("crease")} with a denominator above {max_sure_denominator.with_commas()}"
  Warning { line: none, message: "{found}: a rounded drawing may need a wider --tolerance" }
}

fn has_large_denominator(crease: Crease) -> Bool {
  [crease.from.x, crease.from.y, crease.to.x, crease.to.y].any(
    coordinate => coordinate.denominator > max_sure_denominator
  )
}
