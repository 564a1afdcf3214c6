// Finds the lines that many of some points are on. Floats only suggest them.
import parallel
import random
import ./geometry { Line, Point }
import ./sheet { Sheet }

// To find the lines that aren't level or upright, every pair of this many points is compared.
const sample_size = 1024

data Group { line: Line, points: List<Point> }

// Shares out the points among lines that aren't on the sheet, and returns each one's line. The line
// with the most points takes its share first, and a line that would get fewer than `least` gets
// none.
pub fn lines_through(points: [Point], least: Int, sheet: Sheet) -> Map<Point, Line> {
  var groups = square_groups(points, least) + sampled_groups(points, sheet)
  groups.sort_by_int(group => -group.points.size)
  var line_at = Map<Point, Line>()
  for group in groups {
    share = group.points.filter(point => not line_at.has(point))
    if share.size < least or sheet.find(group.line) is not none { continue }
    for point in share { line_at[point] = group.line }
  }

  line_at
}

// Returns the level lines that have enough points, and then the upright ones.
fn square_groups(points: [Point], least: Int) -> List<Group> {
  parallel
    .map([geometry.left_edge, geometry.bottom_edge], edge => {
      var sorted = copy points, groups = List<Group>()
      sorted.sort_by_int(point => place_along(edge, point))
      for run in sorted.chunks_by(point => place_along(edge, point)) {
        if run.size < least { continue }
        line = geometry.perpendicular(edge, run[0]) else continue
        groups.push(Group { line, points: run.filter(point => line.has(point)) })
      }

      groups
    })
    .flatten()
}

inline fn place_along(edge: Line, point: Point) -> Int {
  Int((F64(if edge.b == 0 { point.y } else { point.x }) / F64(point.w)).bits())
}

fn sampled_groups(points: [Point], sheet: Sheet) -> List<Group> {
  var rng = random.new(1)
  sample = rng.sample(points, min(points.size, sample_size))
  found = parallel.filled_by(sample.size, at => busiest_line(sample[at], sample[at + 1..], sheet))
  parallel.map(Set.of(found.filter_map(line => line)).keys(), line => Group {
    line,
    points: points.filter(point => line.has(point)),
  })
}

// Returns the new line from a point that has the most of the others, if it has at least three.
fn busiest_line(from: Point, others: [Point], sheet: Sheet) -> Line? {
  var counts = Map<u64, Int>(), best: Line? = none, to_beat = 2
  for to in others {
    edit count = counts.get_or_insert(slope(from, to).bits(), 0)
    count += 1
    if count > to_beat and geometry.through(from, to) is some(line) and sheet.find(line) is none {
      (best, to_beat) = (line, count)
    }
  }

  best
}

// Points along one line give exactly the same float, so long as their terms are below 2^26.
inline fn slope(from: Point, to: Point) -> F64 {
  (run, rise) = (to.x * from.w - from.x * to.w, to.y * from.w - from.y * to.w)
  if run == 0 { F64.infinity() } else if rise == 0 { 0.0 } else { F64(rise) / F64(run) }
}
