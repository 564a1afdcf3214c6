import ./fixtures { line }
import ./fraction { Fraction }
import ./pattern { Position }

fn point(x: Int, y: Int, cells: Int) -> Point {
  geometry.point_at(Position { x: Fraction(x, cells), y: Fraction(y, cells) }) else panic("it fits")
}

// No three of these are on a line, since they're on a parabola modulo a prime.
fn scattered(count: Int) -> List<Point> {
  List.filled_by(count, i => point(i + 1, (i + 1) * (i + 1) % 10_007, 10_007))
}

test "four points are found on a line of any slope, and three aren't" {
  (run, rise) = each((1, 0), (0, 1), (1, 1), (1, -1), (3, 2), (2, -5))
  row = List.filled_by(4, i => point(20 + i * run, 21 + i * rise, 41))
  found = lines_through(scattered(50) + row, 4, Sheet())
  expect found.size == 4 and row.all(each => found.get(each) == geometry.through(row[0], row[1]))
  expect lines_through(scattered(50) + row[1..], 4, Sheet()).is_empty()
}

test "among more points than are sampled, a short level line and a long sloping one are found" {
  level = List.filled_by(4, i => point(i + 1, 250, 251))
  sloping = List.filled_by(80, i => point(3 * i + 1, 2 * i + 7, 251))
  found = lines_through(scattered(5000) + level + sloping, 4, Sheet())
  expect found.size == 84 and (level + sloping).all(each => found.get(each)?.has(each) == true)
}

test "a point on two lines goes to the busier one, and the other needs enough without it" {
  count = each(4, 5)
  level = List.filled_by(6, i => point(i + 1, 1, 8))
  found = lines_through(level + List.filled_by(count - 1, i => point(1, i + 2, 8)), 4, Sheet())
  expect found.get(level[0]) == line("M 0 1/8 1 1/8")
  expect found.size == if count == 5 { 10 } else { 6 }
}

test "a line that's on the sheet is passed over" {
  (text, x) = each(("M 1/2 0 1/2 1", 0), ("M 1/2 0 1 1/2", 1))
  sheet = fixtures.sheet_of([:measure(fixtures.crease(text))])
  expect lines_through(List.filled_by(6, i => point(8 + i * x, i, 16)), 4, sheet).is_empty()
}
