// The lemmas behind geometry.stet's claims.
part of geometry

// Lowest terms

proof fn reduces(p: Wide, q: Wide, r: Wide, divisor: Int) {
  require p != 0 or q != 0 or r != 0, divisor.abs() == common_factor(p, q, r)
  claim is_scaled(Triple { p, q, r }, divisor, Triple {
    p: p / divisor,
    q: q / divisor,
    r: r / divisor,
  })

  claim common_factor(p / divisor, q / divisor, r / divisor) == 1
  claim fits(p, q, r)
    == (max((p / divisor).abs(), max((q / divisor).abs(), (r / divisor).abs())) <= max_term)

  quotient_fits(p, divisor)
  quotient_fits(q, divisor)
  quotient_fits(r, divisor)
  divisors.lowest_is_exact(p, q, r)
  spec weights = divisors.bezout_of_three(p, q, r)
  if divisor > 0 {
    divisors.has_no_factor(p / divisor, q / divisor, r / divisor, weights)
  } else {
    spec negated = Triple { p: -weights.p, q: -weights.q, r: -weights.r }
    divisors.has_no_factor(p / divisor, q / divisor, r / divisor, negated)
  }
}

proof fn quotient_fits(n: Int, divisor: Int) {
  require divisors.divides(divisor.abs(), n)
  claim n == divisor * (n / divisor) and (n / divisor).abs() <= n.abs()
  claim n / divisor == if divisor > 0 { n / divisor.abs() } else { -(n / divisor.abs()) }
  claim (n.abs() <= divisor.abs() * max_term) == ((n / divisor).abs() <= max_term)
}

proof fn point_keeps_dot(u: Triple, other: Triple) {
  require is_wide(u)
  claim if point_of(u.p, u.q, u.r) is some(point) {
    (dot(other, point.terms()) == 0) == (dot(u, other) == 0)
  }

  if point_of(u.p, u.q, u.r) is some(point) {
    divisors.scaling_keeps_dot(u, scale_of(u.p, u.q, u.r, u.r < 0), point.terms(), other)
  }
}

spec fn line_scale(u: Triple) -> Int {
  require is_wide(u)

  scale_of(u.p, u.q, u.r, u.p < 0 or (u.p == 0 and u.q < 0))
}

proof fn line_keeps_dot(u: Triple, other: Triple) {
  require is_wide(u)
  claim if line_of(u.p, u.q, u.r) is some(line) {
    (dot(line.terms(), other) == 0) == (dot(u, other) == 0)
  }

  if line_of(u.p, u.q, u.r) is some(line) {
    divisors.scaling_keeps_dot(u, line_scale(u), line.terms(), other)
  }
}

// If any triple of Terms is in the same proportion, then reducing doesn't overflow.
proof fn fits_if_any_does(p: Wide, q: Wide, r: Wide, other: Triple) {
  require p != 0 or q != 0 or r != 0, is_proportional(Triple { p, q, r }, other), not is_null(other)
  require max(other.p.abs(), max(other.q.abs(), other.r.abs())) <= max_term
  claim fits(p, q, r)

  divisors.lowest_is_least(p, q, r, other)
  reduces(p, q, r, common_factor(p, q, r))
  spec k = dot(divisors.bezout_of_three(p, q, r), other)
  spec least = divisors.lowest(p, q, r)
  factor_is_no_larger(other.p, k, least.p)
  factor_is_no_larger(other.q, k, least.q)
  factor_is_no_larger(other.r, k, least.r)
}

proof fn factor_is_no_larger(n: Int, k: Int, factor: Int) {
  require k != 0, n == k * factor
  claim factor.abs() <= n.abs()
}

proof fn point_is_found(u: Triple, point: Point) {
  require is_wide(u), u.r != 0, is_proportional(u, point.terms())
  claim is_on_paper(u.p, u.q, u.r) and fits(u.p, u.q, u.r)

  fits_if_any_does(u.p, u.q, u.r, point.terms())
  is_between(u.p, u.r, point.x, point.w)
  is_between(u.q, u.r, point.y, point.w)
}

proof fn is_between(n: Int, w: Int, above: Int, below: Int) {
  require 0 <= above <= below, below > 0, n * below == w * above
  claim if w >= 0 { 0 <= n <= w } else { w <= n <= 0 }
}

proof fn line_is_found(u: Triple, line: Line) {
  require is_wide(u), not is_null(u), is_proportional(u, line.terms())
  claim line_of(u.p, u.q, u.r) == line

  fits_if_any_does(u.p, u.q, u.r, line.terms())
  prove u.p != 0 or u.q != 0
  if line_of(u.p, u.q, u.r) is some(found) {
    divisors.scaling_keeps_proportion(u, line_scale(u), found.terms(), line.terms())
    has_one_spelling(line, found)
  }
}

// Two Lines that have the same points are `==`, so they hash alike.
pub proof fn has_one_spelling(l: Line, m: Line) {
  require is_proportional(l.terms(), m.terms())
  claim l == m

  spec k = dot(divisors.bezout_of_three(m.a, m.b, m.c), l.terms())
  divisors.is_whole_multiple(l.terms(), m.terms(), divisors.bezout_of_three(m.a, m.b, m.c))
  divisors.divides_product(k, m.a)
  divisors.divides_product(k, m.b)
  divisors.divides_product(k, m.c)
  divisors.divides_factor(k, l.a, l.b, l.c)
  divisors.divisor_is_smaller(k, 1)
  prove k == 1 or k == -1
}

// Positions

proof fn is_where_they_meet(l: Line, m: Line, at: Position) {
  require lies_on(at, l), lies_on(at, m)

  spec u = cross(l.terms(), m.terms())
  claim at.x.numerator * u.r == u.p * at.x.denominator
    and at.y.numerator * u.r == u.q * at.y.denominator

  divisors.is_along_cross(l.terms(), m.terms(), terms_of(at))
  divisors.cancel(at.y.denominator, at.x.numerator * u.r, u.p * at.x.denominator)
  divisors.cancel(at.x.denominator, at.y.numerator * u.r, u.q * at.y.denominator)
}

pub proof fn equal_fractions(f: Fraction, g: Fraction, above: Int, below: Int) {
  require below != 0, f.numerator * below == above * f.denominator
  require g.numerator * below == above * g.denominator
  claim f == g

  divisors.cancel(below, f.numerator * g.denominator, g.numerator * f.denominator)
  fraction.has_one_spelling(f, g)
}

// A point onto a point

proof fn middle_is_found(middle: Point, p: Point, q: Point) {
  require is_middle(middle, p, q)
  claim point_of(p.x * q.w + q.x * p.w, p.y * q.w + q.y * p.w, 2 * p.w * q.w) is not none

  spec sum = Triple { p: p.x * q.w + q.x * p.w, q: p.y * q.w + q.y * p.w, r: 2 * p.w * q.w }
  same_coordinates(sum, middle.terms())
  point_is_found(sum, middle)
}

proof fn same_coordinates(u: Triple, v: Triple) {
  require u.r != 0, u.p * v.r == u.r * v.p, u.q * v.r == u.r * v.q
  claim is_proportional(u, v)
}

proof fn halfway(l: Line, p: Point, q: Point) {
  claim dot(l.terms(), p.terms()) * q.w + dot(l.terms(), q.terms()) * p.w == dot(
    Triple { p: p.x * q.w + q.x * p.w, q: p.y * q.w + q.y * p.w, r: 2 * p.w * q.w },
    l.terms(),
  )
}

proof fn straight_across(l: Line, joining: Line, p: Point, q: Point) {
  require is_on(p, joining), is_on(q, joining), not is_same_point(p, q)
  claim is_straight_across(l, p.terms(), q.terms()) == (l.a * joining.a + l.b * joining.b == 0)

  spec weights = divisors.bezout_of_three(joining.a, joining.b, joining.c)
  spec way = cross(p.terms(), q.terms())
  divisors.is_along_cross(p.terms(), q.terms(), joining.terms())
  divisors.is_whole_multiple(way, joining.terms(), weights)
  divisors.scaling_keeps_dot(way, dot(weights, way), joining.terms(), l.normal())
}

// Mirror images

proof fn mixture_is_proportional(u: Triple) {
  claim if line_from(u) is some(line) { is_proportional(u, line.terms()) and not is_null(u) }

  if line_from(u) is some(line) {
    divisors.scaling_keeps_proportion(u, line_scale(u), line.terms(), line.terms())
  }
}

// A line's image has a normal that's longer by the square of the mirror's.
proof fn mirrored_is_a_line(line: Line, mirror: Line) {
  spec image = mirrored(line, mirror)
  spec scale = dot(mirror.normal(), mirror.normal())
  claim image.p * image.p + image.q * image.q == scale * scale * dot(line.normal(), line.normal())
  claim image.p != 0 or image.q != 0
}

proof fn swapped_is_landing(fold: Line, u: Triple, v: Triple) {
  require swaps(fold, u, v)

  spec image = landing(u, fold)
  claim image.r != 0 and image.p * v.r == image.r * v.p and image.q * v.r == image.r * v.q
  claim is_proportional(image, v)

  spec halfway = dot(fold.terms(), u) * v.r + dot(fold.terms(), v) * u.r
  spec across = fold.a * (u.q * v.r - v.q * u.r) - fold.b * (u.p * v.r - v.p * u.r)
  prove image.r * v.q - image.q * v.r == fold.b * halfway - fold.a * across
}

proof fn landing_is_swapped(fold: Line, point: Point, image: Point) {
  spec u = landing(point.terms(), fold)

  require is_wide(u), point_of(u.p, u.q, u.r) == image

  claim swaps(fold, point.terms(), image.terms())

  scaling_keeps_swap(fold, point.terms(), u, scale_of(u.p, u.q, u.r, u.r < 0), image.terms())
}

proof fn scaling_keeps_swap(fold: Line, u: Triple, v: Triple, k: Int, w: Triple) {
  require swaps(fold, u, v), is_scaled(v, k, w)
  claim swaps(fold, u, w)

  divisors.cancel(k, dot(fold.terms(), u) * w.r + dot(fold.terms(), w) * u.r, 0)
  divisors.cancel(k, fold.a * (u.q * w.r - w.q * u.r), fold.b * (u.p * w.r - w.p * u.r))
}

// A point lands on a line just if it starts on the line's image.
proof fn lands_on(fold: Line, line: Line, u: Triple, v: Triple) {
  require swaps(fold, v, u)
  claim (dot(line.terms(), u) == 0) == (dot(mirrored(line, fold), v) == 0)

  swapped_is_landing(fold, v, u)
  proportion_keeps_dot(landing(v, fold), u, line.terms())
}

proof fn proportion_keeps_dot(u: Triple, v: Triple, other: Triple) {
  require is_proportional(u, v), not is_null(u), not is_null(v)
  claim (dot(other, u) == 0) == (dot(other, v) == 0)

  spec apart = cross(u, v)
  prove dot(other, u) * v.p - dot(other, v) * u.p == other.r * apart.q - other.q * apart.r
  prove dot(other, u) * v.q - dot(other, v) * u.q == other.p * apart.r - other.r * apart.p
  prove dot(other, u) * v.r - dot(other, v) * u.r == other.q * apart.p - other.p * apart.q
}

proof fn mirrored_is_image(fold: Line, l: Line, m: Line) {
  require is_proportional(mirrored(l, fold), m.terms())
  claim folds_onto(fold, l, m)

  mirrored_is_a_line(l, fold)
  prove every u: Triple {
    every v: Triple {
      if swaps(fold, u, v) { (dot(l.terms(), u) == 0) == (dot(m.terms(), v) == 0) }
    }
  } by {
    lands_on(fold, l, u, v)
    proportion_keeps_dot(mirrored(l, fold), m.terms(), v)
  }
}

// The converse, from two points of `m`: the nearest to (0, 0), and one that's further along.
proof fn image_is_mirrored(fold: Line, l: Line, m: Line) {
  require folds_onto(fold, l, m)
  claim is_proportional(mirrored(l, fold), m.terms())

  spec near = Triple { p: -m.a * m.c, q: -m.b * m.c, r: dot(m.normal(), m.normal()) }
  spec far = Triple { p: near.p - m.b, q: near.q + m.a, r: near.r }
  is_on_mirrored(fold, l, m, near)
  is_on_mirrored(fold, l, m, far)
  divisors.is_along_cross(near, far, mirrored(l, fold))
  divisors.scaling_keeps_proportion(cross(near, far), -near.r, m.terms(), mirrored(l, fold))
}

proof fn is_on_mirrored(fold: Line, l: Line, m: Line, v: Triple) {
  require folds_onto(fold, l, m), v.r != 0, dot(m.terms(), v) == 0
  claim dot(v, mirrored(l, fold)) == 0

  prove swaps(fold, landing(v, fold), v)

  lands_on(fold, l, landing(v, fold), v)
}

// A line onto a line

proof fn lengths_match(l_squared: Int, m_squared: Int, common: Int, l_length: Int, m_length: Int) {
  require l_squared > 0, m_squared > 0, divisors.is_common(common, l_squared, m_squared)
  require l_length * l_length == l_squared / common, m_length * m_length == m_squared / common
  claim m_length * m_length * l_squared == l_length * l_length * m_squared
}

proof fn bisects(l: Line, l_weight: Int, m: Line, m_weight: Int) {
  require l_weight * l_weight * dot(l.normal(), l.normal())
    == m_weight * m_weight * dot(m.normal(), m.normal())
  claim if line_from(mixed(l, l_weight, m, m_weight)) is some(fold) { folds_onto(fold, l, m) }

  spec sum = mixed(l, l_weight, m, m_weight)
  if line_from(sum) is some(fold) {
    spec k = line_scale(sum)
    spec along = dot(l.normal(), fold.normal())
    spec scale = dot(fold.normal(), fold.normal())
    divisors.cancel(k, k * scale, 2 * l_weight * along)
    spec image = mirrored(l, fold)
    spec scaled = Triple { p: k * image.p, q: k * image.q, r: k * image.r }
    prove scaled.p == (k * scale) * l.a - 2 * along * sum.p
    prove scaled.q == (k * scale) * l.b - 2 * along * sum.q
    prove scaled.r == (k * scale) * l.c - 2 * along * sum.r
    prove is_proportional(scaled, m.terms())
    divisors.scaling_keeps_proportion(scaled, k, image, m.terms())
    mirrored_is_image(fold, l, m)
  }
}

proof fn bisector_is_found(fold: Line, l: Line, m: Line) {
  require l != m, is_proportional(mirrored(l, fold), m.terms())
  claim line_onto_line(l, m, false) == fold or line_onto_line(l, m, true) == fold

  // The image is k times m, so the normals' lengths are in the ratio of k to the fold's scale.
  spec weights = divisors.bezout_of_three(m.a, m.b, m.c)
  spec k = dot(weights, mirrored(l, fold))
  spec scale = dot(fold.normal(), fold.normal())
  spec l_squared = l.a * l.a + l.b * l.b
  spec m_squared = m.a * m.a + m.b * m.b
  divisors.is_whole_multiple(mirrored(l, fold), m.terms(), weights)
  mirrored_is_a_line(l, fold)
  prove l_squared * scale * scale == m_squared * k * k
  roots_exist(l_squared, m_squared, scale, k.abs())

  spec times = divisors.least_sum(scale, k.abs())
  spec l_length = k.abs() / times
  spec m_length = scale / times
  spec m_weight = if k > 0 { -l_length } else { l_length }
  weighted_sum_is_fold(fold, l, m_length, m, m_weight, times)
  prove line_onto_line(l, m, k > 0) == line_from(mixed(l, m_length, m, m_weight))
}

proof fn roots_exist(l_squared: Wide, m_squared: Wide, a: Int, b: Int) {
  require l_squared > 0, m_squared > 0, a > 0, b > 0, l_squared * a * a == m_squared * b * b

  spec times = divisors.least_sum(a, b)
  claim times > 0 and a == times * (a / times) and b == times * (b / times)
  claim exact_root(l_squared / l_squared.gcd(m_squared)) == b / times
  claim exact_root(m_squared / l_squared.gcd(m_squared)) == a / times
  claim 0 < a / times <= 1 << 31 and 0 < b / times <= 1 << 31

  spec common = l_squared.gcd(m_squared)
  spec unit = divisors.bezout(l_squared, m_squared)
  spec u = l_squared / common
  spec v = m_squared / common
  divisors.are_squares(u, v, unit, a, b)
  root_is_found(u, b / times)
  root_is_found(v, a / times)
}

proof fn root_is_found(square: Wide, root: Int) {
  require root >= 0, square == root * root
  claim exact_root(square) == root and root <= 1 << 31
}

proof fn weighted_sum_is_fold(
  fold: Line,
  l: Line,
  l_weight: Int,
  m: Line,
  m_weight: Int,
  times: Int,
) {
  require l != m, times > 0, 0 < l_weight <= 1 << 31, 0 < m_weight.abs() <= 1 << 31
  require dot(fold.normal(), fold.normal()) == times * l_weight
  require is_scaled(mirrored(l, fold), -times * m_weight, m.terms())
  claim line_from(mixed(l, l_weight, m, m_weight)) == fold

  spec sum = mixed(l, l_weight, m, m_weight)
  spec scaled = Triple { p: times * sum.p, q: times * sum.q, r: times * sum.r }
  prove is_scaled(scaled, 2 * dot(l.normal(), fold.normal()), fold.terms())
  prove is_proportional(scaled, fold.terms())
  divisors.scaling_keeps_proportion(scaled, times, sum, fold.terms())
  if is_null(sum) {
    spec first = Triple { p: l_weight * l.a, q: l_weight * l.b, r: l_weight * l.c }
    prove is_scaled(first, -m_weight, m.terms())
    divisors.scaling_keeps_proportion(first, l_weight, l.terms(), m.terms())
    has_one_spelling(m, l)
  }

  line_is_found(sum, fold)
}

// A line's ends

// Going right along a line, or up if it's upright, it enters the paper at this point.
spec fn enters_at(line: Line, p: Point) -> Bool {
  if line.b == 0 { return p.y == 0 }
  p.x == 0 or (line.a > 0 and p.y == if line.b > 0 { p.w } else { 0 })
}

spec fn leaves_at(line: Line, p: Point) -> Bool {
  if line.b == 0 { return p.y == p.w }
  p.x == p.w or (line.a > 0 and p.y == if line.b > 0 { 0 } else { p.w })
}

// These are positive if `q` is to the right of `p`, and if it's above it.
spec fn run(p: Point, q: Point) -> Int { q.x * p.w - p.x * q.w }

spec fn rise(p: Point, q: Point) -> Int { q.y * p.w - p.y * q.w }

spec fn lead(line: Line, p: Point, q: Point) -> Int {
  if line.b == 0 { rise(p, q) } else { run(p, q) }
}

proof fn follows_slope(line: Line, p: Point, q: Point) {
  require is_on(p, line), is_on(q, line)
  claim line.a * run(p, q) + line.b * rise(p, q) == 0
  claim p.is_before(q) == (lead(line, p, q) > 0) and q.is_before(p) == (lead(line, p, q) < 0)

  prove line.a * run(p, q) + line.b * rise(p, q)
    == dot(line.terms(), q.terms()) * p.w - dot(line.terms(), p.terms()) * q.w
  prove if line.b != 0 and run(p, q) == 0 { rise(p, q) == 0 }
}

proof fn edges_give_ends(line: Line, from: Point, to: Point) {
  require is_on(from, line), is_on(to, line), enters_at(line, from), leaves_at(line, to)
  require lead(line, from, to) > 0
  claim are_ends(line, from, to)

  prove every p: Point {
    if is_on(p, line) { not p.is_before(from) and not to.is_before(p) }
  } by {
    is_after_entry(line, from, p)
    is_before_exit(line, p, to)
  }
}

proof fn is_after_entry(line: Line, from: Point, p: Point) {
  require is_on(from, line), is_on(p, line), enters_at(line, from)
  claim not p.is_before(from)

  follows_slope(line, from, p)
  prove if from.x == 0 { run(from, p) >= 0 }
}

proof fn is_before_exit(line: Line, p: Point, to: Point) {
  require is_on(to, line), is_on(p, line), leaves_at(line, to)
  claim not to.is_before(p)

  follows_slope(line, p, to)
  prove if to.x == to.w { run(p, to) >= 0 }
}

proof fn two_points_cross_paper(line: Line, p: Point, q: Point) {
  require is_on(p, line), is_on(q, line), p.is_before(q)
  claim if line.b == 0 { 0 <= -line.c <= line.a }
  claim if line.a == 0 { 0 <= -line.c <= line.b }
  claim if line.a > 0 and line.b > 0 { 0 < -line.c < line.a + line.b }
  claim if line.a > 0 and line.b < 0 { -line.a < line.c < -line.b }

  follows_slope(line, p, q)
  prove if line.b != 0 { p.x < p.w and q.x > 0 }
  is_weighed(line, p)
  is_weighed(line, q)
}

proof fn is_weighed(line: Line, p: Point) {
  require is_on(p, line)
  claim if line.b >= 0 { 0 <= -line.c <= line.a + line.b }
  claim if line.a > 0 and p.x > 0 { -line.c > min(line.b, 0) }
  claim if line.a > 0 and p.x < p.w { -line.c < line.a + max(line.b, 0) }

  prove min(line.b, 0) * p.w <= line.b * p.y <= max(line.b, 0) * p.w
}

proof fn reducing_keeps_ends(line: Line, from: Point, to: Point) {
  require are_ends(line, from, to)
  claim point_of(from.x, from.y, from.w) is some(first)
    and point_of(to.x, to.y, to.w) is some(last)
    and are_ends(line, first, last)

  point_keeps_dot(from.terms(), line.terms())
  point_keeps_dot(to.terms(), line.terms())
  if point_of(from.x, from.y, from.w) is some(first) and point_of(to.x, to.y, to.w) is some(last) {
    reducing_keeps_order(from, first, to)
    reducing_keeps_order(to, last, first)
    prove every p: Point {
      if is_on(p, line) { not p.is_before(first) and not last.is_before(p) }
    } by {
      reducing_keeps_order(from, first, p)
      reducing_keeps_order(to, last, p)
    }
  }
}

proof fn reducing_keeps_order(p: Point, reduced: Point, q: Point) {
  require point_of(p.x, p.y, p.w) == reduced
  claim p.is_before(q) == reduced.is_before(q) and q.is_before(p) == q.is_before(reduced)

  spec k = common_factor(p.x, p.y, p.w)
  prove k > 0 and run(p, q) == k * run(reduced, q) and rise(p, q) == k * rise(reduced, q)
  prove run(p, q).sign() == run(reduced, q).sign() and rise(p, q).sign() == rise(reduced, q).sign()
}

// Laying a line on another

// A line's other points lie between its ends, so none is on a side that neither end is.
proof fn an_end_is_on_its_side(line: Line, from: Point, to: Point, p: Point, side: Triple) {
  require are_ends(line, from, to), is_on(p, line), dot(side, p.terms()) < 0
  claim dot(side, from.terms()) < 0 or dot(side, to.terms()) < 0

  follows_slope(line, from, to)
  follows_slope(line, from, p)
  follows_slope(line, p, to)
  is_a_blend(line, from, to, p, side)
}

proof fn is_a_blend(line: Line, from: Point, to: Point, p: Point, side: Triple) {
  require is_on(from, line), is_on(to, line), is_on(p, line)
  claim lead(line, from, to) * dot(side, p.terms())
    == lead(line, p, to) * dot(side, from.terms()) + lead(line, from, p) * dot(side, to.terms())

  spec span = cross(from.terms(), to.terms())
  divisors.is_along_cross(from.terms(), to.terms(), line.terms())
  if not is_null(span) { proportion_keeps_dot(span, line.terms(), p.terms()) }
  prove dot(p.terms(), span) == 0
  prove run(from, to) * dot(side, p.terms())
    == run(p, to) * dot(side, from.terms())
      + run(from, p) * dot(side, to.terms())
      + side.q * dot(p.terms(), span)
}

proof fn ends_decide_sides(fold: Line, line: Line, from: Point, to: Point) {
  require are_ends(line, from, to)
  claim fold.divides(line)
    == (fold.side(from) < 0 < fold.side(to) or fold.side(to) < 0 < fold.side(from))

  spec other_side = Triple { p: -fold.a, q: -fold.b, r: -fold.c }
  prove every p: Point {
    if is_on(p, line) and dot(fold.terms(), p.terms()) < 0 {
      fold.side(from) < 0 or fold.side(to) < 0
    }
  } by {
    an_end_is_on_its_side(line, from, to, p, fold.terms())
  }

  prove every p: Point {
    if is_on(p, line) and dot(fold.terms(), p.terms()) > 0 {
      fold.side(from) > 0 or fold.side(to) > 0
    }
  } by {
    an_end_is_on_its_side(line, from, to, p, other_side)
  }
}

spec fn is_rearmost(fold: Line, line: Line, back: Point) -> Bool {
  is_on(back, line) and every p: Point {
    if is_on(p, line) { not fold.is_behind(p, back) }
  }
}

spec fn is_foremost(fold: Line, line: Line, front: Point) -> Bool {
  is_on(front, line) and every p: Point {
    if is_on(p, line) { not fold.is_behind(front, p) }
  }
}

proof fn ends_are_extreme(
  fold: Line,
  line: Line,
  from: Point,
  to: Point,
  back: Point,
  front: Point,
) {
  require are_ends(line, from, to)
  require (back, front) == if fold.is_behind(from, to) { (from, to) } else { (to, from) }
  claim is_rearmost(fold, line, back) and is_foremost(fold, line, front)

  prove every p: Point {
    if is_on(p, line) { not fold.is_behind(p, back) }
  } by {
    spec side = Triple {
      p: -fold.b * back.w,
      q: fold.a * back.w,
      r: fold.b * back.x - fold.a * back.y,
    }

    if dot(side, p.terms()) < 0 { an_end_is_on_its_side(line, from, to, p, side) }
  }

  prove every p: Point {
    if is_on(p, line) { not fold.is_behind(front, p) }
  } by {
    spec side = Triple {
      p: fold.b * front.w,
      q: -fold.a * front.w,
      r: fold.a * front.y - fold.b * front.x,
    }

    if dot(side, p.terms()) < 0 { an_end_is_on_its_side(line, from, to, p, side) }
  }
}

proof fn ends_decide_order(fold: Line, l: Line, back: Point, m: Line, front: Point) {
  require is_rearmost(fold, l, back), is_foremost(fold, m, front)
  claim fold.starts_behind(l, m) == fold.is_behind(back, front)

  prove every p: Point {
    every q: Point {
      if is_on(p, l) and is_on(q, m) and fold.is_behind(p, q) { fold.is_behind(back, front) }
    }
  } by {
    spec (a, b) = (fold.a, fold.b)
    fraction.order_carries(
      a * back.y - b * back.x,
      back.w,
      a * p.y - b * p.x,
      p.w,
      a * q.y - b * q.x,
      q.w,
    )
    fraction.order_carries(
      a * back.y - b * back.x,
      back.w,
      a * q.y - b * q.x,
      q.w,
      a * front.y - b * front.x,
      front.w,
    )
  }
}
