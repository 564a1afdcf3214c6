// Lemmas about common factors, which the proofs about lowest terms share. Nothing here is built.

// The numbers that `gcd` takes.
pub type Whole = Int where it > Int.min_value()

pub spec fn divides(d: Int, n: Int) -> Bool { d != 0 and n % d == 0 }

pub proof fn exact_quotient(n: Int, d: Int) {
  require divides(d, n)
  claim n == d * (n / d)
}

pub proof fn divides_product(d: Int, k: Int) {
  require d != 0
  claim divides(d, d * k) and d * k / d == k
}

pub proof fn divides_sum(d: Int, s: Int, a: Int, t: Int, b: Int) {
  require divides(d, a), divides(d, b)
  claim divides(d, s * a + t * b)
}

pub proof fn divides_abs(d: Int, n: Int) {
  require divides(d, n)
  claim divides(d, n.abs())
}

pub proof fn divisor_is_smaller(d: Int, n: Int) {
  require divides(d, n), n != 0
  claim d.abs() <= n.abs()
}

pub spec fn is_common(d: Int, a: Int, b: Int) -> Bool { divides(d, a) and divides(d, b) }

// A sum of multiples of two numbers.
pub spec data Weights { s: Int, t: Int }

pub spec fn swapped(w: Weights) -> Weights { Weights { s: w.t, t: w.s } }

// Bézout's weights, by Euclid's algorithm.
spec fn weights(a: Int, b: Int) -> Weights {
  decreases b.abs()

  if b == 0 { return Weights { s: a.sign(), t: 0 } }
  next = weights(b, a % b)
  Weights { s: next.t, t: next.s - a / b * next.t }
}

pub spec fn least_sum(a: Int, b: Int) -> Int { weights(a, b).s * a + weights(a, b).t * b }

proof fn least_sum_is_common(a: Int, b: Int) {
  require a != 0 or b != 0
  decreases b.abs()
  claim least_sum(a, b) > 0 and is_common(least_sum(a, b), a, b)

  if b != 0 {
    least_sum_is_common(b, a % b)
    prove least_sum(a, b) == least_sum(b, a % b)
  }
}

pub spec fn bezout(a: Whole, b: Whole) -> Weights {
  opaque

  claim result.s * a + result.t * b == a.gcd(b) by {
    if a != 0 or b != 0 {
      least_sum_is_common(a, b)
      divisor_is_smaller(least_sum(a, b), if a != 0 { a } else { b })
      divides_sum(a.gcd(b), weights(a, b).s, a, weights(a, b).t, b)
      prove divides(least_sum(a, b), a.gcd(b))
      divisor_is_smaller(least_sum(a, b), a.gcd(b))
      divisor_is_smaller(a.gcd(b), least_sum(a, b))
    }
  }

  weights(a, b)
}

pub proof fn divides_gcd(d: Int, a: Whole, b: Whole) {
  require is_common(d, a, b)
  claim divides(d, a.gcd(b))

  divides_sum(d, bezout(a, b).s, a, bezout(a, b).t, b)
}

pub proof fn quotients_have_no_factor(a: Whole, b: Whole) {
  require a >= 0, b > 0

  spec common = a.gcd(b)
  claim a == common * (a / common) and b == common * (b / common)
  claim (a / common).gcd(b / common) == 1

  spec (s, t) = (bezout(a, b).s, bezout(a, b).t)
  cancel(common, s * (a / common) + t * (b / common), 1)
  divides_sum((a / common).gcd(b / common), s, a / common, t, b / common)
  divisor_is_smaller((a / common).gcd(b / common), 1)
}

pub proof fn gcd_is_at_most(a: Whole, b: Whole) {
  require a >= 0, b >= 0
  claim if b == 0 { a.gcd(b) == a } else { a.gcd(b) <= b }
}

// A step of Euclid's algorithm keeps the common factor, whichever multiple it takes away.
pub proof fn euclid_step(a: Whole, b: Whole, times: Int, rest: Whole) {
  require rest.abs() == (a - times * b).abs()
  claim b.gcd(rest) == a.gcd(b)

  if a != 0 or b != 0 { divides_gcd(a.gcd(b), b, rest) }
}

// Triples

pub spec data Triple { p: Int, q: Int, r: Int }

pub spec fn dot(u: Triple, v: Triple) -> Int { u.p * v.p + u.q * v.q + u.r * v.r }

pub spec fn common_factor(p: Whole, q: Whole, r: Whole) -> Int { p.gcd(q).gcd(r) }

pub spec fn bezout_of_three(p: Whole, q: Whole, r: Whole) -> Triple {
  opaque

  claim result.p * p + result.q * q + result.r * r == common_factor(p, q, r)

  (first, second) = (bezout(p, q), bezout(p.gcd(q), r))
  Triple { p: second.s * first.s, q: second.s * first.t, r: second.t }
}

pub proof fn factor_divides_dot(p: Whole, q: Whole, r: Whole, weights: Triple) {
  require p != 0 or q != 0 or r != 0
  claim divides(common_factor(p, q, r), dot(weights, Triple { p, q, r }))
}

pub proof fn divides_factor(d: Int, p: Whole, q: Whole, r: Whole) {
  require is_common(d, p, q), divides(d, r)
  claim divides(d, common_factor(p, q, r))

  divides_gcd(d, p.gcd(q), r)
}

pub spec fn cross(u: Triple, v: Triple) -> Triple {
  Triple { p: u.q * v.r - u.r * v.q, q: u.r * v.p - u.p * v.r, r: u.p * v.q - u.q * v.p }
}

pub spec fn is_null(u: Triple) -> Bool { u.p == 0 and u.q == 0 and u.r == 0 }

pub spec fn is_proportional(u: Triple, v: Triple) -> Bool { is_null(cross(u, v)) }

pub spec fn is_scaled(u: Triple, k: Int, v: Triple) -> Bool {
  u.p == k * v.p and u.q == k * v.q and u.r == k * v.r
}

pub spec fn lowest(p: Whole, q: Whole, r: Whole) -> Triple {
  require p != 0 or q != 0 or r != 0

  common = common_factor(p, q, r)
  Triple { p: p / common, q: q / common, r: r / common }
}

pub proof fn lowest_is_exact(p: Whole, q: Whole, r: Whole) {
  require p != 0 or q != 0 or r != 0
  claim is_scaled(Triple { p, q, r }, common_factor(p, q, r), lowest(p, q, r))
  claim dot(bezout_of_three(p, q, r), lowest(p, q, r)) == 1

  spec common = common_factor(p, q, r)
  exact_quotient(p, common)
  exact_quotient(q, common)
  prove common * dot(bezout_of_three(p, q, r), lowest(p, q, r)) == common
}

// Three numbers have no common factor if some sum of their multiples is 1.
pub proof fn has_no_factor(p: Whole, q: Whole, r: Whole, weights: Triple) {
  require dot(weights, Triple { p, q, r }) == 1
  claim common_factor(p, q, r) == 1

  factor_divides_dot(p, q, r, weights)
}

// Every triple in the same proportion as such a one is a whole multiple of it.
pub proof fn is_whole_multiple(u: Triple, least: Triple, weights: Triple) {
  require dot(weights, least) == 1, is_proportional(u, least)
  claim is_scaled(u, dot(weights, u), least)
}

pub proof fn scaling_keeps_proportion(u: Triple, k: Int, v: Triple, other: Triple) {
  require k != 0, is_scaled(u, k, v)
  claim is_proportional(u, other) == is_proportional(other, v)

  prove is_scaled(cross(u, other), -k, cross(other, v))
}

pub proof fn scaling_keeps_dot(u: Triple, k: Int, v: Triple, other: Triple) {
  require k != 0, is_scaled(u, k, v)
  claim (dot(u, other) == 0) == (dot(v, other) == 0)
}

// No triple in the same proportion has smaller terms than the lowest.
pub proof fn lowest_is_least(p: Whole, q: Whole, r: Whole, other: Triple) {
  require p != 0 or q != 0 or r != 0, is_proportional(Triple { p, q, r }, other)
  claim is_scaled(other, dot(bezout_of_three(p, q, r), other), lowest(p, q, r))

  lowest_is_exact(p, q, r)
  scaling_keeps_proportion(Triple { p, q, r }, common_factor(p, q, r), lowest(p, q, r), other)
  is_whole_multiple(other, lowest(p, q, r), bezout_of_three(p, q, r))
}

pub proof fn cross_is_square(u: Triple, v: Triple) {
  claim dot(cross(u, v), u) == 0 and dot(cross(u, v), v) == 0
}

// Whatever is at right angles to two triples is in proportion to their cross product.
pub proof fn is_along_cross(u: Triple, v: Triple, other: Triple) {
  require dot(u, other) == 0, dot(v, other) == 0
  claim is_proportional(cross(u, v), other)

  spec apart = cross(cross(u, v), other)
  prove apart.p == v.p * dot(u, other) - u.p * dot(v, other)
  prove apart.q == v.q * dot(u, other) - u.q * dot(v, other)
  prove apart.r == v.r * dot(u, other) - u.r * dot(v, other)
}

// If u·a² = v·b², and u and v have no common factor, then each of them is a square.
pub proof fn are_squares(u: Int, v: Int, unit: Weights, a: Int, b: Int) {
  require u > 0, v > 0, unit.s * u + unit.t * v == 1, a > 0, b > 0, u * a * a == v * b * b
  claim least_sum(a, b) > 0
  claim a == least_sum(a, b) * (a / least_sum(a, b))
    and b == least_sum(a, b) * (b / least_sum(a, b))
  claim u == (b / least_sum(a, b)) * (b / least_sum(a, b))
  claim v == (a / least_sum(a, b)) * (a / least_sum(a, b))

  least_sum_is_common(a, b)
  spec common = least_sum(a, b)
  are_squares_of(u, v, unit, a / common, b / common, common, weights(a, b))
}

proof fn are_squares_of(u: Int, v: Int, unit: Weights, a: Int, b: Int, k: Int, other: Weights) {
  require u > 0, v > 0, unit.s * u + unit.t * v == 1, k > 0
  require u * (k * a) * (k * a) == v * (k * b) * (k * b), other.s * (k * a) + other.t * (k * b) == k
  claim u == b * b and v == a * a

  cancel(k, other.s * a + other.t * b, 1)

  spec s = other.s * other.s * (other.s * a + 3 * other.t * b)
  spec t = other.t * other.t * (other.t * b + 3 * other.s * a)

  // Cubing that sum gives one for the squares, so they have no common factor either.
  spec sum = other.s * a + other.t * b
  prove s * a * a + t * b * b == sum * sum * sum
  are_same_pair(u, v, unit, b * b, a * a, Weights { s: t, t: s })
}

pub proof fn are_same_pair(u: Int, v: Int, unit: Weights, x: Int, y: Int, other: Weights) {
  require u > 0, x >= 0, u * y == v * x
  require unit.s * u + unit.t * v == 1, other.s * x + other.t * y == 1
  claim u == x and v == y

  spec k = other.s * u + other.t * v
  prove k == 1
}

pub proof fn cancel(k: Int, a: Int, b: Int) {
  require k != 0, k * a == k * b
  claim a == b
}
