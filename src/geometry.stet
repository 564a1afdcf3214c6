// Exact points and lines on the square of paper, and the folds that make one line from others.
//
// Points and lines are triples of whole numbers in lowest terms, so equal ones hash alike. Every
// construction returns none if its result would need a term above `max_term`.
must not panic

part proofs/geometry

import ./divisors { Triple, common_factor, cross, dot, is_proportional, is_scaled, is_null }
import ./fraction { Fraction }
import ./pattern { Position }

// A sum of three products of two terms fits in an Int.
pub const max_term = 1 << 30

pub type Term = Int where -max_term <= it <= max_term

// A number on its way to being reduced to a Term.
type Wide = Int where -max_wide <= it <= max_wide

pub const max_wide = 1 << 62

// The point (x/w, y/w), which is always on the paper.
pub type Point { pub readonly x: Term, pub readonly y: Term, pub readonly w: Term }
  where 0 <= x <= w, 0 <= y <= w, w > 0

// The points where ax + by + c = 0. Such a line may miss the paper.
pub type Line { pub readonly a: Term, pub readonly b: Term, pub readonly c: Term }
  where a > 0 or (a == 0 and b > 0)
  // So a line has just one spelling.
  claim common_factor(@a, @b, @c) == 1

pub const left_edge = Line { a: 1, b: 0, c: 0 }
pub const right_edge = Line { a: 1, b: 0, c: -1 }
pub const bottom_edge = Line { a: 0, b: 1, c: 0 }
pub const top_edge = Line { a: 0, b: 1, c: -1 }

pub spec fn Point.terms(self) -> Triple { Triple { p: @x, q: @y, r: @w } }

pub spec fn Line.terms(self) -> Triple { Triple { p: @a, q: @b, r: @c } }

spec fn Line.normal(self) -> Triple { Triple { p: @a, q: @b, r: 0 } }

pub spec fn is_on(p: Point, l: Line) -> Bool { dot(l.terms(), p.terms()) == 0 }

pub spec fn is_same_point(p: Point, q: Point) -> Bool {
  p.x * q.w == q.x * p.w and p.y * q.w == q.y * p.w
}

pub spec fn is_parallel(l: Line, m: Line) -> Bool { l.a * m.b == l.b * m.a }

// Whether three numbers are Terms once they're divided by their common factor.
spec fn fits(p: Wide, q: Wide, r: Wide) -> Bool {
  max(p.abs(), max(q.abs(), r.abs())) <= common_factor(p, q, r) * max_term
}

// Divides three numbers by their common factor, and by -1 too if `negate` is true.
fn reduce(p: Wide, q: Wide, r: Wide, negate: Bool) -> (Term, Term, Term)? {
  require p != 0 or q != 0 or r != 0
  claim (result is not none) == fits(p, q, r)
  claim if result is some((s, t, u)) {
    common_factor(s, t, u) == 1
      and is_scaled(Triple { p, q, r }, scale_of(p, q, r, negate), Triple { p: s, q: t, r: u })
  }

  common = p.gcd(q).gcd(r)
  divisor = if negate { -common } else { common }
  proof reduces(p, q, r, divisor)
  (try Term.of(p / divisor), try Term.of(q / divisor), try Term.of(r / divisor))
}

// The number that a triple was divided by.
spec fn scale_of(p: Wide, q: Wide, r: Wide, negate: Bool) -> Int {
  if negate { -common_factor(p, q, r) } else { common_factor(p, q, r) }
}

pub spec fn is_on_paper(x: Int, y: Int, w: Int) -> Bool {
  (w > 0 and 0 <= x <= w and 0 <= y <= w) or (w < 0 and w <= x <= 0 and w <= y <= 0)
}

fn point_of(x: Wide, y: Wide, w: Wide) -> Point? {
  claim (result is not none) == (is_on_paper(x, y, w) and fits(x, y, w))
  claim if result is some(p) {
    is_scaled(Triple { p: x, q: y, r: w }, scale_of(x, y, w, w < 0), p.terms())
  }

  is_inside = if w > 0 { 0 <= x <= w and 0 <= y <= w } else { w <= x <= 0 and w <= y <= 0 }
  if w == 0 or not is_inside { return none }
  terms = try reduce(x, y, w, w < 0)
  Point { x: terms.0, y: terms.1, w: terms.2 }
}

fn line_of(a: Wide, b: Wide, c: Wide) -> Line? {
  claim (result is not none) == ((a != 0 or b != 0) and fits(a, b, c))
  claim if result is some(l) {
    is_scaled(
      Triple { p: a, q: b, r: c },
      scale_of(a, b, c, a < 0 or (a == 0 and b < 0)),
      l.terms(),
    )
  }

  if a == 0 and b == 0 { return none }
  terms = try reduce(a, b, c, a < 0 or (a == 0 and b < 0))
  Line { a: terms.0, b: terms.1, c: terms.2 }
}

fn narrow(number: i128) -> Wide? { Wide.of(try Int.of(number)) }

pub fn point_at(position: Position) -> Point? {
  claim if result is some(p) { is_at(p, position) }

  x = position.x
  y = position.y
  if x.denominator > max_term or y.denominator > max_term { return none }

  // Over the least common denominator, the three terms have no common factor.
  common = x.denominator.gcd(y.denominator)
  (x_scale, y_scale) = (y.denominator / common, x.denominator / common)
  proof divisors.exact_quotient(x.denominator, common)
  proof divisors.exact_quotient(y.denominator, common)
  w = try Term.of(x.denominator * x_scale)
  Point { x: x.numerator * x_scale, y: y.numerator * y_scale, w }
}

pub spec fn lies_on(position: Position, line: Line) -> Bool {
  dot(line.terms(), terms_of(position)) == 0
}

pub spec fn terms_of(position: Position) -> Triple {
  (x, y) = (position.x, position.y)
  Triple {
    p: x.numerator * y.denominator,
    q: y.numerator * x.denominator,
    r: x.denominator * y.denominator,
  }
}

pub proof fn position_keeps_lines(u: Triple, position: Position, line: Line) {
  require u.r != 0
  require position.x.numerator * u.r == u.p * position.x.denominator
  require position.y.numerator * u.r == u.q * position.y.denominator
  claim lies_on(position, line) == (dot(line.terms(), u) == 0)

  spec v = terms_of(position)
  prove v.r > 0 and v.p * u.r == u.p * v.r and v.q * u.r == u.q * v.r
  proportion_keeps_dot(u, v, line.terms())
}

pub spec fn is_at(p: Point, position: Position) -> Bool {
  position.x.numerator * p.w == p.x * position.x.denominator
    and position.y.numerator * p.w == p.y * position.y.denominator
}

pub fn Point.position(self) -> Position {
  claim is_at(self, result)

  Position { x: Fraction(@x, @w), y: Fraction(@y, @w) }
}

// The same order as that of the points' positions.
pub fn Point.is_before(self, other: Point) -> Bool {
  (@x * other.w, @y * other.w) < (other.x * @w, other.y * @w)
}

// Positive on one side of the line, negative on the other, and 0 on it.
fn Line.side(self, point: Point) -> Wide { @a * point.x + @b * point.y + @c * point.w }

pub fn Line.has(self, point: Point) -> Bool { @side(point) == 0 }

pub fn Line.normal_squared(self) -> Int { @a * @a + @b * @b }

pub fn Line.is_square_to(self, other: Line) -> Bool { @a * other.a + @b * other.b == 0 }

// Returns none for lines that don't cross on the paper.
pub fn crossing(l: Line, m: Line) -> Point? {
  claim if result is some(p) { is_on(p, l) and is_on(p, m) and not is_parallel(l, m) } by {
    divisors.cross_is_square(l.terms(), m.terms())
    point_keeps_dot(cross(l.terms(), m.terms()), l.terms())
    point_keeps_dot(cross(l.terms(), m.terms()), m.terms())
  }

  claim every p: Point {
    if is_on(p, l) and is_on(p, m) and not is_parallel(l, m) { result is not none }
  } by {
    divisors.is_along_cross(l.terms(), m.terms(), p.terms())
    point_is_found(cross(l.terms(), m.terms()), p)
  }

  point_of(l.b * m.c - l.c * m.b, l.c * m.a - l.a * m.c, l.a * m.b - l.b * m.a)
}

// A point on the paper whose terms haven't been reduced, and may be too large for a Point.
pub type Meeting { pub readonly x: Wide, pub readonly y: Wide, pub readonly w: Wide }
  where 0 <= x <= w, 0 <= y <= w, w > 0

pub inline fn meeting(l: Line, m: Line) -> Meeting? {
  claim if result is some(p) { p.is_on(l) and p.is_on(m) and not is_parallel(l, m) }
  claim (result is not none)
    == is_on_paper(l.b * m.c - l.c * m.b, l.c * m.a - l.a * m.c, l.a * m.b - l.b * m.a)

  sign = (l.a * m.b - l.b * m.a).sign()
  (x, y) = (sign * (l.b * m.c - l.c * m.b), sign * (l.c * m.a - l.a * m.c))
  w = (l.a * m.b - l.b * m.a).abs()
  if w > 0 and 0 <= x <= w and 0 <= y <= w { Meeting { x, y, w } } else { none }
}

pub fn Meeting.position(self) -> Position {
  claim every line: Line { lies_on(result, line) == @is_on(line) } by {
    position_keeps_lines(@terms(), result, line)
  }

  Position { x: Fraction(@x, @w), y: Fraction(@y, @w) }
}

// Where two lines meet, if they do so on the paper.
pub spec fn position_where(l: Line, m: Line) -> Position {
  opaque

  point = meeting(l, m) else return pattern.origin
  point.position()
}

pub spec fn Meeting.terms(self) -> Triple { Triple { p: @x, q: @y, r: @w } }

pub spec fn Meeting.is_on(self, line: Line) -> Bool { dot(line.terms(), @terms()) == 0 }

// A position on a line is settled by its x, or by its y if the line is upright.
pub proof fn one_coordinate_is_enough(line: Line, p: Position, q: Position) {
  require lies_on(p, line), lies_on(q, line)
  claim if line.b == 0 { p.x == q.x } else { p.x != q.x or p.y == q.y }

  if line.b == 0 {
    divisors.cancel(p.y.denominator, p.x.numerator * line.a, -line.c * p.x.denominator)
    divisors.cancel(q.y.denominator, q.x.numerator * line.a, -line.c * q.x.denominator)
    equal_fractions(p.x, q.x, -line.c, line.a)
  } else if p.x == q.x {
    equal_fractions(
      p.y,
      q.y,
      -line.a * p.x.numerator - line.c * p.x.denominator,
      line.b * p.x.denominator,
    )
  }
}

// Lines that aren't parallel have one position in common.
pub proof fn meet_once(l: Line, m: Line, one: Position, other: Position) {
  require not is_parallel(l, m),
    lies_on(one, l),
    lies_on(one, m),
    lies_on(other, l),
    lies_on(other, m)
  claim one == other

  is_where_they_meet(l, m, one)
  spec u = cross(l.terms(), m.terms())
  equal_fractions(one.x, other.x, u.p, u.r)
  equal_fractions(one.y, other.y, u.q, u.r)
}

// The common factor of a crossing's terms. The crossing fits if its w is at most this many Terms.
pub fn shared_factor(l: Line, m: Line) -> Wide {
  (l.b * m.c - l.c * m.b).gcd(l.c * m.a - l.a * m.c).gcd(l.a * m.b - l.b * m.a)
}

// Whether `crossing` would return a point. This reduces it only if it has to.
pub inline fn crosses(l: Line, m: Line) -> Bool {
  claim result == (crossing(l, m) is not none)

  meeting(l, m) is some(point) and (point.w <= max_term or crossing(l, m) is not none)
}

// Whether two lines have a crossing, and the third passes through it.
pub fn cross_together(l: Line, m: Line, third: Line) -> Bool {
  claim result == (crosses(l, m) and meeting(l, m) is some(point) and point.is_on(third))

  Meeting { x, y, w } = meeting(l, m) else return false
  i128(x) * third.a + i128(y) * third.b + i128(w) * third.c == 0 and crosses(l, m)
}

pub fn through(p: Point, q: Point) -> Line? {
  claim if result is some(l) { is_on(p, l) and is_on(q, l) and not is_same_point(p, q) } by {
    line_keeps_dot(cross(p.terms(), q.terms()), p.terms())
  }

  claim every l: Line {
    if is_on(p, l) and is_on(q, l) and not is_same_point(p, q) { result == l }
  } by {
    divisors.is_along_cross(p.terms(), q.terms(), l.terms())
    line_is_found(cross(p.terms(), q.terms()), l)
  }

  line_of(p.y * q.w - p.w * q.y, p.w * q.x - p.x * q.w, p.x * q.y - p.y * q.x)
}

// The line through a point, at right angles to another line.
pub fn perpendicular(line: Line, point: Point) -> Line? {
  claim if result is some(l) { is_on(point, l) and l.a * line.a + l.b * line.b == 0 } by {
    line_keeps_dot(cross(line.normal(), point.terms()), point.terms())
    line_keeps_dot(cross(line.normal(), point.terms()), line.normal())
  }

  claim every l: Line {
    if is_on(point, l) and l.a * line.a + l.b * line.b == 0 { result == l }
  } by {
    divisors.is_along_cross(line.normal(), point.terms(), l.terms())
    line_is_found(cross(line.normal(), point.terms()), l)
  }

  line_of(line.b * point.w, -line.a * point.w, line.a * point.y - line.b * point.x)
}

// The fold that puts one point on another.
pub fn point_onto_point(p: Point, q: Point) -> Line? {
  claim if result is some(l) { swaps(l, p.terms(), q.terms()) and not is_same_point(p, q) }

  // It's found unless the fold, the line between the points or their middle would overflow.
  claim every middle: Point {
    if is_middle(middle, p, q) and through(p, q) is not none {
      every l: Line {
        if swaps(l, p.terms(), q.terms()) { result == l }
      }
    }
  }

  (x, y, w) = (p.x * q.w + q.x * p.w, p.y * q.w + q.y * p.w, 2 * p.w * q.w)
  prove every point: Point {
    if is_middle(point, p, q) { point_of(x, y, w) is not none }
  } by {
    middle_is_found(point, p, q)
  }

  middle = try point_of(x, y, w)
  joining = try through(p, q)
  prove every l: Line {
    swaps(l, p.terms(), q.terms()) == (is_on(middle, l) and l.a * joining.a + l.b * joining.b == 0)
  } by {
    divisors.scaling_keeps_dot(
      Triple { p: x, q: y, r: w },
      common_factor(x, y, w),
      middle.terms(),
      l.terms(),
    )
    prove is_halfway(l, p.terms(), q.terms()) == is_on(middle, l) by { halfway(l, p, q) }
    straight_across(l, joining, p, q)
  }

  perpendicular(joining, middle)
}

spec fn is_middle(middle: Point, p: Point, q: Point) -> Bool {
  (p.x * q.w + q.x * p.w) * middle.w == 2 * p.w * q.w * middle.x
    and (p.y * q.w + q.y * p.w) * middle.w == 2 * p.w * q.w * middle.y
}

// Whether folding along a line puts each of two points on the other. They may be off the paper.
pub spec fn swaps(fold: Line, u: Triple, v: Triple) -> Bool {
  u.r != 0 and v.r != 0 and is_halfway(fold, u, v) and is_straight_across(fold, u, v)
}

// Whether two points are equally far from a line, on opposite sides.
spec fn is_halfway(l: Line, u: Triple, v: Triple) -> Bool {
  dot(l.terms(), u) * v.r + dot(l.terms(), v) * u.r == 0
}

// Whether the way from one point to another is at right angles to a line.
spec fn is_straight_across(l: Line, u: Triple, v: Triple) -> Bool {
  l.a * (u.q * v.r - v.q * u.r) == l.b * (u.p * v.r - v.p * u.r)
}

// Whether folding along a line puts the points of `l`, and no others, on `m`.
pub spec fn folds_onto(fold: Line, l: Line, m: Line) -> Bool {
  every u: Triple {
    every v: Triple {
      if swaps(fold, u, v) { (dot(l.terms(), u) == 0) == (dot(m.terms(), v) == 0) }
    }
  }
}

// The terms of a line's mirror image, before they're reduced.
spec fn mirrored(line: Line, mirror: Line) -> Triple {
  scale = dot(mirror.normal(), mirror.normal())
  mixed(line, scale, mirror, -2 * dot(line.normal(), mirror.normal()))
}

spec fn mixed(l: Line, l_weight: Int, m: Line, m_weight: Int) -> Triple {
  Triple {
    p: l_weight * l.a + m_weight * m.a,
    q: l_weight * l.b + m_weight * m.b,
    r: l_weight * l.c + m_weight * m.c,
  }
}

spec fn is_wide(u: Triple) -> Bool { max(u.p.abs(), max(u.q.abs(), u.r.abs())) <= max_wide }

// One of the two folds that put a line on another. Parallel lines have only one, and where the
// folds' slopes are irrational there are none.
pub fn line_onto_line(l: Line, m: Line, is_second: Bool) -> Line? {
  claim if result is some(fold) { folds_onto(fold, l, m) }

  // Scale the lines until their normals have the same length, and then add or subtract them.
  l_squared = l.a * l.a + l.b * l.b
  m_squared = m.a * m.a + m.b * m.b
  common = l_squared.gcd(m_squared)
  l_length = try exact_root(l_squared / common)
  m_length = try exact_root(m_squared / common)
  proof lengths_match(l_squared, m_squared, common, l_length, m_length)
  proof bisects(l, m_length, m, if is_second { -l_length } else { l_length })
  mix(l, m_length, m, if is_second { -l_length } else { l_length })
}

// If any Line would put one line on another, then it's one of those two folds.
pub proof fn no_bisector_is_missed(fold: Line, l: Line, m: Line) {
  require l != m, folds_onto(fold, l, m)
  claim line_onto_line(l, m, false) == fold or line_onto_line(l, m, true) == fold

  image_is_mirrored(fold, l, m)
  bisector_is_found(fold, l, m)
}

// Where a line lands when the paper is folded along `mirror`.
pub fn reflect(line: Line, mirror: Line) -> Line? {
  claim if result is some(image) { folds_onto(mirror, line, image) } by {
    mixture_is_proportional(mirrored(line, mirror))
    if result is some(image) { mirrored_is_image(mirror, line, image) }
  }

  // It's found unless it would overflow, before or after it's reduced.
  claim every image: Line {
    if folds_onto(mirror, line, image) and is_wide(mirrored(line, mirror)) { result == image }
  } by {
    image_is_mirrored(mirror, line, image)
    mirrored_is_a_line(line, mirror)
    line_is_found(mirrored(line, mirror), image)
  }

  mirror_squared = mirror.a * mirror.a + mirror.b * mirror.b
  mix(line, mirror_squared, mirror, -2 * (line.a * mirror.a + line.b * mirror.b))
}

// Whether `reflect` in this line would take `line` to `image`. This needs no reduction.
pub inline fn Line.reflects(self, line: Line, image: Line) -> Bool {
  scale = i128(@a * @a + @b * @b)
  shift = i128(2 * (line.a * @a + line.b * @b))
  a = i128(narrow(scale * line.a - shift * @a) else return false)
  b = i128(narrow(scale * line.b - shift * @b) else return false)
  c = i128(narrow(scale * line.c - shift * @c) else return false)
  a * image.b == b * image.a and a * image.c == c * image.a and b * image.c == c * image.b
}

// Where a point lands when the paper is folded along `mirror`, if that's on the paper.
pub fn reflect_point(point: Point, mirror: Line) -> Point? {
  claim if result is some(image) { swaps(mirror, point.terms(), image.terms()) } by {
    if result is some(image) { landing_is_swapped(mirror, point, image) }
  }

  // It's found unless it would overflow, before or after it's reduced.
  claim every image: Point {
    if swaps(mirror, point.terms(), image.terms()) and is_wide(landing(point.terms(), mirror)) {
      result is not none
    }
  } by {
    swapped_is_landing(mirror, point.terms(), image.terms())
    point_is_found(landing(point.terms(), mirror), image)
  }

  scale = i128(mirror.a * mirror.a + mirror.b * mirror.b)
  shift = 2 * i128(mirror.side(point))
  point_of(
    try narrow(scale * point.x - shift * mirror.a),
    try narrow(scale * point.y - shift * mirror.b),
    try narrow(scale * point.w),
  )
}

// The terms of that point, before they're reduced.
spec fn landing(u: Triple, mirror: Line) -> Triple {
  (scale, shift) = (dot(mirror.normal(), mirror.normal()), 2 * dot(mirror.terms(), u))
  Triple { p: scale * u.p - shift * mirror.a, q: scale * u.q - shift * mirror.b, r: scale * u.r }
}

// Reflecting a point in this line overflows if the point's w is above this.
pub fn Line.reach(self) -> Int { max_wide / @normal_squared() }

fn mix(l: Line, l_weight: Wide, m: Line, m_weight: Wide) -> Line? {
  claim result == line_from(mixed(l, l_weight, m, m_weight))

  line_of(
    try narrow(i128(l_weight) * l.a + i128(m_weight) * m.a),
    try narrow(i128(l_weight) * l.b + i128(m_weight) * m.b),
    try narrow(i128(l_weight) * l.c + i128(m_weight) * m.c),
  )
}

spec fn line_from(u: Triple) -> Line? {
  if is_wide(u) { line_of(u.p, u.q, u.r) } else { none }
}

fn exact_root(square: Int) -> Wide? {
  require square >= 0

  root = square.isqrt()
  if root * root == square { root } else { none }
}

// The points where a line meets the paper's edges, in order. Returns none if it misses the paper,
// or only touches a corner.
pub fn Line.ends(self) -> (Point, Point)? {
  claim (result is not none) == @crosses_paper()
  claim if result is some((from, to)) { are_ends(self, from, to) }

  (from, to) = try @rough_ends()
  proof reducing_keeps_ends(self, from, to)
  (try point_of(from.x, from.y, from.w), try point_of(to.x, to.y, to.w))
}

// Whether two points are on a line, in order, and none of its points on the paper is beyond them.
spec fn are_ends(line: Line, from: Point, to: Point) -> Bool {
  is_on(from, line) and is_on(to, line) and from.is_before(to) and every p: Point {
    if is_on(p, line) { not p.is_before(from) and not to.is_before(p) }
  }
}

pub fn Line.crosses_paper(self) -> Bool {
  claim result == any p: Point {
    any q: Point { is_on(p, self) and is_on(q, self) and p.is_before(q) }
  }

  @rough_ends() is not none
}

// The same points, but maybe not in lowest terms.
fn Line.rough_ends(self) -> (Point, Point)? {
  claim if result is some((from, to)) { are_ends(self, from, to) } by {
    if result is some((from, to)) { edges_give_ends(self, from, to) }
  }

  claim every p: Point {
    every q: Point {
      if is_on(p, self) and is_on(q, self) and p.is_before(q) { result is not none }
    }
  } by {
    two_points_cross_paper(self, p, q)
  }

  Line { a, b, c } = self
  if b == 0 {
    return if 0 <= -c <= a { (rough(-c, 0, a), rough(-c, a, a)) } else { none }
  }

  if a == 0 {
    return if 0 <= -c <= b { (rough(0, -c, b), rough(b, -c, b)) } else { none }
  }

  if b > 0 {
    if not (0 < -c < a + b) { return none }
    from = if -c <= b { rough(0, -c, b) } else { rough(-c - b, a, a) }
    (from, if -c >= a { rough(b, -c - a, b) } else { rough(-c, 0, a) })
  } else {
    if not (-a < c < -b) { return none }
    from = if c >= 0 { rough(0, c, -b) } else { rough(-c, 0, a) }
    (from, if a + c <= -b { rough(-b, a + c, -b) } else { rough(-b - c, a, a) })
  }
}

inline fn rough(x: Int, y: Int, w: Int) -> Point { Point { x, y, w } }

// Whether folding along this line lays some of the paper's part of `l` on the paper's part of `m`,
// so that a folder can line them up. The two have to be mirror images in this line, and may be the
// same line.
pub fn Line.lays(self, l: Line, m: Line) -> Bool {
  claim result
    == (l.crosses_paper()
      and m.crosses_paper()
      and if l == m { @divides(l) } else { @starts_behind(l, m) and @starts_behind(m, l) })

  (l_from, l_to) = l.rough_ends() else return false
  proof ends_decide_sides(self, l, l_from, l_to)
  if l == m { return @side(l_from).sign() * @side(l_to).sign() < 0 }

  // Folding doesn't move a point along the fold, so the two have to overlap in that direction.
  (m_from, m_to) = m.rough_ends() else return false
  (l_back, l_front) = if @is_behind(l_from, l_to) { (l_from, l_to) } else { (l_to, l_from) }
  (m_back, m_front) = if @is_behind(m_from, m_to) { (m_from, m_to) } else { (m_to, m_from) }
  proof ends_are_extreme(self, l, l_from, l_to, l_back, l_front)
  proof ends_are_extreme(self, m, m_from, m_to, m_back, m_front)
  proof ends_decide_order(self, l, l_back, m, m_front)
  @is_behind(l_back, m_front) and @is_behind(m_back, l_front)
}

// Whether the paper's part of `l` has points on both sides of this line.
spec fn Line.divides(self, l: Line) -> Bool {
  opaque

  any p: Point {
    any q: Point {
      is_on(p, l) and is_on(q, l) and dot(@terms(), p.terms()) < 0 < dot(@terms(), q.terms())
    }
  }
}

// Whether some point of `l` comes before one of `m`, measured along this line.
spec fn Line.starts_behind(self, l: Line, m: Line) -> Bool {
  opaque

  any p: Point {
    any q: Point { is_on(p, l) and is_on(q, m) and @is_behind(p, q) }
  }
}

// Whether `p` comes before `q`, measured along this line.
fn Line.is_behind(self, p: Point, q: Point) -> Bool {
  i128(@a * p.y - @b * p.x) * q.w < i128(@a * q.y - @b * q.x) * p.w
}
