import ./fraction

// Reads a point such as "1/2 1".
fn at(text: Str) -> Point {
  (x, some(y)) = text.cut(' ') else panic("a point has two coordinates")
  point_at(Position { x: fraction.parse(x), y: fraction.parse(y) }) else panic("it fits")
}

fn line(from: Str, to: Str) -> Line { through(at(from), at(to)) else panic("it fits") }

test "Haga's fold finds a third" {
  fold = point_onto_point(at("1 0"), at("1/2 1")) else panic("it fits")
  expect fold.ends() == (at("0 1/8"), at("1 5/8"))
  folded_edge = reflect(bottom_edge, fold) else panic("it fits")
  expect crossing(folded_edge, left_edge) == at("0 1/3")
}

test "lines fold onto each other in two ways, one way or none" {
  expect line_onto_line(left_edge, bottom_edge, true) == line("0 0", "1 1")
  expect line_onto_line(left_edge, bottom_edge, false) == Line { a: 1, b: 1, c: 0 }
  expect line_onto_line(left_edge, right_edge, false) == line("1/2 0", "1/2 1")
  expect line_onto_line(left_edge, right_edge, true) is none
  expect line_onto_line(bottom_edge, line("0 0", "3/4 1"), true) == line("0 0", "1 1/2")

  // These would be the bird base's creases, at 22.5 degrees.
  expect line_onto_line(bottom_edge, line("0 0", "1 1"), each(true, false)) is none
}

test "lines that are parallel, or that meet off the paper, have no crossing" {
  expect crossing(left_edge, each(left_edge, right_edge, line("1/2 0", "3/4 1"))) is none
}

test "a line needs two ends on the paper" {
  expect top_edge.ends() == (at("0 1"), at("1 1"))
  expect line("1 0", "0 1").ends() == (at("0 1"), at("1 0"))
  expect Line { a: 1, b: 1, c: each(0, 1, -2, -3) }.ends() is none
}

test "lines are only laid on each other where there's paper" {
  middle = line("1/2 0", "1/2 1")
  expect middle.lays(left_edge, right_edge) and middle.lays(bottom_edge, bottom_edge)
  expect not left_edge.lays(bottom_edge, bottom_edge)

  // These two meet at the edge, and the other fold between them swings one off the paper.
  (slope, low) = (line("1/2 0", "1 2/3"), line("1/2 0", "0 2/3"))
  expect middle.lays(slope, low) and not bottom_edge.lays(slope, low)
}

test "a construction that would overflow is skipped" {
  (p, q) = (at("1/1073741824 0"), at("1 1/1073741823"))
  expect through(p, q) is none and point_onto_point(p, q) is none
  expect point_at(Position { x: Fraction(1, 1 << 20), y: Fraction(1, 1025) }) is none

  (steep, flat) = (Line { a: max_term, b: -1, c: -1 }, Line { a: 3, b: 1 - max_term, c: 5 })
  expect crossing(steep, flat) is none and reflect(steep, flat) is none
  expect reflect_point(at("1/3 1/3"), Line { a: max_term, b: 1 - max_term, c: 0 }) is none
}

// The model below folds with floats, by the textbook formula. On a coarse grid nothing overflows,
// and different answers are much further apart than its rounding errors.
type Tick = Int where 0 <= it <= 12
data GridPoint { x: Tick, y: Tick }

fn GridPoint.exact(self) -> Point { at("{@x}/12 {@y}/12") }

fn Point.floats(self) -> (F64, F64) { (F64(@x) / F64(@w), F64(@y) / F64(@w)) }

fn Line.distance(self, point: (F64, F64)) -> F64 {
  (F64(@a) * point.0 + F64(@b) * point.1 + F64(@c)) / F64(@a * @a + @b * @b).sqrt()
}

fn Line.folded(self, point: (F64, F64)) -> (F64, F64) {
  shift = 2.0 * @distance(point) / F64(@a * @a + @b * @b).sqrt()
  (point.0 - shift * F64(@a), point.1 - shift * F64(@b))
}

fn is_zero(number: F64) -> Bool { number.abs() < 1e-11 }

fn is_near(p: (F64, F64), q: (F64, F64)) -> Bool { is_zero(p.0 - q.0) and is_zero(p.1 - q.1) }

test "each fold does to the paper what it says" (grid: [GridPoint; 4]) {
  [p, q, r, s] = grid.map(point => point.exact()) else never
  if p == q or r == s { return }
  l = through(p, q) else panic("it fits")
  m = through(r, s) else panic("it fits")
  expect is_zero(l.distance(p.floats())) and is_zero(l.distance(q.floats()))
  expect through(q, p) == l

  between = point_onto_point(p, q) else panic("it fits")
  expect is_near(between.folded(p.floats()), q.floats())
  expect reflect_point(p, between) == q and between.lays(l, l)

  square = perpendicular(l, r) else panic("it fits")
  expect is_zero(square.distance(r.floats())) and is_zero(l.distance(square.folded(p.floats())))
  expect square != l

  image = reflect(l, m) else panic("it fits")
  expect [p, q].all(point => is_zero(image.distance(m.folded(point.floats()))))
  if image != l {
    expect [true, false].any(is_second => line_onto_line(l, image, is_second) == m)
  }

  for is_second in [true, false] {
    fold = line_onto_line(l, m, is_second) else continue
    expect [p, q].all(point => is_zero(m.distance(fold.folded(point.floats()))))
  }

  if crossing(l, m) is some(point) {
    expect is_zero(l.distance(point.floats())) and is_zero(m.distance(point.floats()))
  }

  expect p.is_before(q) == p.position().is_before(q.position())
}

fn plain_ends(l: Line) -> (Point, Point)? {
  var points = [left_edge, right_edge, bottom_edge, top_edge].filter_map(edge => crossing(l, edge))
  points.sort_with((p, q) => p.is_before(q))
  points.dedup()
  if points is [from, to] { (from, to) } else { none }
}

fn plain_lays(fold: Line, l: Line, m: Line) -> Bool {
  (l_from, l_to) = plain_ends(l) else return false
  if l == m { return fold.side(l_from).sign() * fold.side(l_to).sign() < 0 }
  (m_from, m_to) = plain_ends(m) else return false
  pairs = [(l_from, m_from), (l_from, m_to), (l_to, m_from), (l_to, m_to)]
  pairs.any(((p, q)) => fold.is_behind(p, q)) and pairs.any(((p, q)) => fold.is_behind(q, p))
}

test "a line's ends are where it crosses the edges, and decide what can be laid on it" {
  var lines = Set<Line>()
  for a in 0..=3 {
    for b in -3..=3 {
      for c in -7..=7 { lines.add(line_of(a, b, c) else continue) }
    }
  }

  for l in lines {
    expect l.ends() == plain_ends(l)
    for fold in lines {
      image = reflect(l, fold) else panic("it fits")
      expect fold.lays(l, image) == plain_lays(fold, l, image)
    }
  }
}

test "a position's point is in lowest terms" (terms: [(u32, u32); 2]) {
  [x, y] = terms.map(((a, b)) => Fraction(min(a, b), max(Int(max(a, b)), 1))) else never
  if max(x.denominator, y.denominator) > max_term {
    expect point_at(Position { x, y }) is none
    return
  }

  expect point_at(Position { x, y }) == point_of(
    x.numerator * y.denominator,
    y.numerator * x.denominator,
    x.denominator * y.denominator,
  )
}
