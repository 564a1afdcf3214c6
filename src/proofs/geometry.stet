// The lemmas behind geometry.stet's claims.
part of geometry

// Lowest terms

proof fn reduces(p: Wide, q: Wide, r: Wide, divisor: Int) {
  require p != 0 or q != 0 or r != 0, divisor.abs() == common_factor(p, q, r)
  claim is_scaled(Triple { p, q, r }, divisor, Triple {
    p: p / divisor,
    q: q / divisor,
    r: r / divisor,
  })

  claim common_factor(p / divisor, q / divisor, r / divisor) == 1
  claim fits(p, q, r)
    == (max((p / divisor).abs(), max((q / divisor).abs(), (r / divisor).abs())) <= max_term)

  divisors.factor_is_common(p, q, r)
  quotient_fits(p, divisor)
  quotient_fits(q, divisor)
  quotient_fits(r, divisor)
  divisors.lowest_is_exact(p, q, r)
  spec weights = divisors.bezout_of_three(p, q, r)
  if divisor > 0 {
    divisors.has_no_factor(p / divisor, q / divisor, r / divisor, weights)
  } else {
    spec negated = Triple { p: -weights.p, q: -weights.q, r: -weights.r }
    divisors.has_no_factor(p / divisor, q / divisor, r / divisor, negated)
  }
}

proof fn quotient_fits(n: Int, divisor: Int) {
  require divisors.divides(divisor.abs(), n)
  claim n == divisor * (n / divisor) and (n / divisor).abs() <= n.abs()
  claim n / divisor == if divisor > 0 { n / divisor.abs() } else { -(n / divisor.abs()) }
  claim (n.abs() <= divisor.abs() * max_term) == ((n / divisor).abs() <= max_term)

  divisors.exact_quotient(n, divisor.abs())
}

spec fn is_wide(u: Triple) -> Bool { max(u.p.abs(), max(u.q.abs(), u.r.abs())) <= max_wide }

proof fn point_keeps_dot(u: Triple, other: Triple) {
  require is_wide(u)
  claim if point_of(u.p, u.q, u.r) is some(point) {
    (dot(other, point.terms()) == 0) == (dot(u, other) == 0)
  }

  if point_of(u.p, u.q, u.r) is some(point) {
    divisors.scaling_keeps_dot(u, scale_of(u.p, u.q, u.r, u.r < 0), point.terms(), other)
  }
}

spec fn line_scale(u: Triple) -> Int {
  require is_wide(u)

  scale_of(u.p, u.q, u.r, u.p < 0 or (u.p == 0 and u.q < 0))
}

proof fn line_keeps_dot(u: Triple, other: Triple) {
  require is_wide(u)
  claim if line_of(u.p, u.q, u.r) is some(line) {
    (dot(line.terms(), other) == 0) == (dot(u, other) == 0)
  }

  if line_of(u.p, u.q, u.r) is some(line) {
    divisors.scaling_keeps_dot(u, line_scale(u), line.terms(), other)
  }
}

// If any triple of Terms is in the same proportion, then reducing doesn't overflow.
proof fn fits_if_any_does(p: Wide, q: Wide, r: Wide, other: Triple) {
  require p != 0 or q != 0 or r != 0, is_proportional(Triple { p, q, r }, other), not is_null(other)
  require max(other.p.abs(), max(other.q.abs(), other.r.abs())) <= max_term
  claim fits(p, q, r)

  divisors.lowest_is_least(p, q, r, other)
  reduces(p, q, r, common_factor(p, q, r))
  spec k = dot(divisors.bezout_of_three(p, q, r), other)
  spec least = divisors.lowest(p, q, r)
  factor_is_no_larger(other.p, k, least.p)
  factor_is_no_larger(other.q, k, least.q)
  factor_is_no_larger(other.r, k, least.r)
}

proof fn factor_is_no_larger(n: Int, k: Int, factor: Int) {
  require k != 0, n == k * factor
  claim factor.abs() <= n.abs()
}

proof fn point_is_found(u: Triple, point: Point) {
  require is_wide(u), u.r != 0, is_proportional(u, point.terms())
  claim is_on_paper(u.p, u.q, u.r) and fits(u.p, u.q, u.r)

  fits_if_any_does(u.p, u.q, u.r, point.terms())
  is_between(u.p, u.r, point.x, point.w)
  is_between(u.q, u.r, point.y, point.w)
}

proof fn is_between(n: Int, w: Int, above: Int, below: Int) {
  require 0 <= above <= below, below > 0, n * below == w * above
  claim if w >= 0 { 0 <= n <= w } else { w <= n <= 0 }
}

proof fn line_is_found(u: Triple, line: Line) {
  require is_wide(u), not is_null(u), is_proportional(u, line.terms())
  claim line_of(u.p, u.q, u.r) == line

  fits_if_any_does(u.p, u.q, u.r, line.terms())
  prove u.p != 0 or u.q != 0
  if line_of(u.p, u.q, u.r) is some(found) {
    divisors.scaling_keeps_proportion(u, line_scale(u), found.terms(), line.terms())
    has_one_spelling(line, found)
  }
}

// Two Lines that have the same points are `==`, so they hash alike.
pub proof fn has_one_spelling(l: Line, m: Line) {
  require is_proportional(l.terms(), m.terms())
  claim l == m

  spec k = dot(divisors.bezout_of_three(m.a, m.b, m.c), l.terms())
  divisors.is_whole_multiple(l.terms(), m.terms(), divisors.bezout_of_three(m.a, m.b, m.c))
  divisors.divides_product(k, m.a)
  divisors.divides_product(k, m.b)
  divisors.divides_product(k, m.c)
  divisors.divides_factor(k, l.a, l.b, l.c)
  divisors.divisor_is_smaller(k, 1)
  prove k == 1 or k == -1
}

// A point onto a point

proof fn middle_is_found(middle: Point, p: Point, q: Point) {
  require is_middle(middle, p, q)
  claim point_of(p.x * q.w + q.x * p.w, p.y * q.w + q.y * p.w, 2 * p.w * q.w) is not none

  spec sum = Triple { p: p.x * q.w + q.x * p.w, q: p.y * q.w + q.y * p.w, r: 2 * p.w * q.w }
  same_coordinates(sum, middle.terms())
  point_is_found(sum, middle)
}

proof fn same_coordinates(u: Triple, v: Triple) {
  require u.r != 0, u.p * v.r == u.r * v.p, u.q * v.r == u.r * v.q
  claim is_proportional(u, v)

  prove u.r * (u.p * v.q - u.q * v.p) == u.p * (u.r * v.q) - u.q * (u.r * v.p)
}

proof fn halfway(l: Line, p: Point, q: Point) {
  claim dot(l.terms(), p.terms()) * q.w + dot(l.terms(), q.terms()) * p.w == dot(
    Triple { p: p.x * q.w + q.x * p.w, q: p.y * q.w + q.y * p.w, r: 2 * p.w * q.w },
    l.terms(),
  )
}

proof fn straight_across(l: Line, joining: Line, p: Point, q: Point) {
  require is_on(p, joining), is_on(q, joining), not is_same_point(p, q)
  claim is_straight_across(l, p.terms(), q.terms()) == (l.a * joining.a + l.b * joining.b == 0)

  spec weights = divisors.bezout_of_three(joining.a, joining.b, joining.c)
  spec way = cross(p.terms(), q.terms())
  divisors.is_along_cross(p.terms(), q.terms(), joining.terms())
  divisors.is_whole_multiple(way, joining.terms(), weights)
  divisors.scaling_keeps_dot(way, dot(weights, way), joining.terms(), l.normal())
}
