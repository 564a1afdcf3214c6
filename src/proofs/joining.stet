// Why a joined crease covers just what its pieces did.
part of joining

spec fn point_of(position: Position) -> AnyPoint {
  terms = geometry.terms_of(position)
  AnyPoint { x: terms.p, y: terms.q, w: terms.r }
}

spec fn AnyPoint.terms(self) -> Triple { Triple { p: @x, q: @y, r: @w } }

// The a, b and c of the line through a crease's ends.
spec fn line_terms(crease: Crease) -> Triple {
  cross(geometry.terms_of(crease.from), geometry.terms_of(crease.to))
}

spec fn scale_of(line: Triple) -> Int { line.p.abs() + line.q }

spec fn is_in_line(crease: Crease, point: AnyPoint) -> Bool {
  opaque

  dot(line_terms(crease), point.terms()) == 0
}

// Whether one point is left of another, straight below it or the same.
spec fn is_up_to(one: AnyPoint, other: AnyPoint) -> Bool {
  opaque

  one.x * other.w < other.x * one.w
    or (one.x * other.w == other.x * one.w and one.y * other.w <= other.y * one.w)
}

spec fn is_union(longer: Crease, one: Crease, other: Crease) -> Bool {
  longer.direction == one.direction
    and longer.direction == other.direction
    and every point: AnyPoint {
      covers(longer, point) == (covers(one, point) or covers(other, point))
    }
}

proof fn points_are_ordered(p: AnyPoint, q: AnyPoint, r: AnyPoint) {
  require p.w > 0, q.w > 0, r.w > 0
  claim is_up_to(p, q) or is_up_to(q, p)
  claim if is_up_to(p, q) and is_up_to(q, r) { is_up_to(p, r) }
}

proof fn scaling_keeps_sign(n: Int, k: Int, scaled: Int) {
  require k > 0, scaled == n * k
  claim (n < 0) == (scaled < 0) and (n == 0) == (scaled == 0)
}

proof fn points_keep_order(one: Position, other: Position) {
  spec p = point_of(one)
  spec q = point_of(other)
  claim p.w > 0 and q.w > 0
  claim is_up_to(q, p) == not one.is_before(other)

  fraction.has_one_spelling(one.x, other.x)
  scaling_keeps_sign(
    one.x.numerator * other.x.denominator - other.x.numerator * one.x.denominator,
    one.y.denominator * other.y.denominator,
    p.x * q.w - q.x * p.w,
  )
  scaling_keeps_sign(
    one.y.numerator * other.y.denominator - other.y.numerator * one.y.denominator,
    one.x.denominator * other.x.denominator,
    p.y * q.w - q.y * p.w,
  )
}

proof fn has_line(crease: Crease) {
  claim scale_of(line_terms(crease)) > 0
  claim is_in_line(crease, point_of(crease.from)) and is_in_line(crease, point_of(crease.to))

  points_keep_order(crease.from, crease.to)
  divisors.cross_is_square(geometry.terms_of(crease.from), geometry.terms_of(crease.to))
}

spec fn compare_equal(u: Triple, v: Triple) -> Bool {
  u.p * scale_of(v) == v.p * scale_of(u) and u.r * scale_of(v) == v.r * scale_of(u)
}

proof fn are_one_line(u: Triple, v: Triple, point: Triple) {
  require scale_of(u) > 0, scale_of(v) > 0, compare_equal(u, v)
  claim (dot(u, point) == 0) == (dot(v, point) == 0)

  scaling_keeps_sign(dot(u, point), scale_of(v), dot(v, point) * scale_of(u))
}

proof fn have_same_points(u: Triple, v: Triple, point: Triple) {
  require not divisors.is_null(u), not divisors.is_null(v), divisors.is_proportional(u, v)
  claim (dot(u, point) == 0) == (dot(v, point) == 0)

  prove u.p * dot(v, point) == v.p * dot(u, point)
  prove u.q * dot(v, point) == v.q * dot(u, point)
  prove u.r * dot(v, point) == v.r * dot(u, point)
}

// A crease whose ends are both on another's line has the same line.
proof fn shares_line(crease: Crease, other: Crease, point: AnyPoint) {
  require is_in_line(other, point_of(crease.from)), is_in_line(other, point_of(crease.to))
  claim is_in_line(crease, point) == is_in_line(other, point)

  has_line(crease)
  has_line(other)
  divisors.is_along_cross(
    geometry.terms_of(crease.from),
    geometry.terms_of(crease.to),
    line_terms(other),
  )
  have_same_points(line_terms(crease), line_terms(other), point.terms())
}

proof fn joins_exactly(crease: Crease, next: Crease, longer: Crease) {
  require compare_equal(line_terms(crease), line_terms(next))
  require not next.from.is_before(crease.from), not crease.to.is_before(next.from)
  require longer.from == crease.from
  require longer.to == if crease.to.is_before(next.to) { next.to } else { crease.to }
  claim every point: AnyPoint {
    covers(longer, point) == (covers(crease, point) or covers(next, point))
  } by {
    if point.w > 0 {
      has_line(crease)
      has_line(next)
      are_one_line(line_terms(crease), line_terms(next), point.terms())
      shares_line(longer, crease, point)
      spans_both(crease.from, crease.to, next.from, next.to, point)
    }
  }
}

spec fn is_within(point: AnyPoint, from: Position, to: Position) -> Bool {
  is_up_to(point_of(from), point) and is_up_to(point, point_of(to))
}

// If c is from a to b, then the spans from a to b and from c to d make up one span.
proof fn spans_both(a: Position, b: Position, c: Position, d: Position, point: AnyPoint) {
  require point.w > 0, not c.is_before(a), not b.is_before(c)
  claim is_within(point, a, if b.is_before(d) { d } else { b })
    == (is_within(point, a, b) or is_within(point, c, d))

  points_keep_order(c, a)
  points_keep_order(b, c)
  points_keep_order(b, d)
  points_are_ordered(point_of(a), point_of(c), point)
  points_are_ordered(point_of(b), point_of(d), point)
  points_are_ordered(point, point_of(b), point_of(d))
}

proof fn order_is_ignored(one: [Crease], other: [Crease]) {
  require every crease in one { other.has(crease) }, every crease in other { one.has(crease) }
  claim cover_alike(one, other)
}
