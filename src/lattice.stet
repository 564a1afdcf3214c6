// Finds the common factor of a crossing's three terms, for many crossings at once.
//
// Most crossings on a large sheet overflow even in lowest terms, and reducing each one to find that
// out is slow. But the triples on a line are the whole combinations of two short ones, p and q.
// Another line m crosses it at (m·q)p - (m·p)q, whose common factor is that of m·p and m·q. Those
// are small enough for Euclid's algorithm to run on vectors.
//
// Floats only guess here: at p and q, which are then checked, and at Euclid's quotients, where any
// whole number would do. So a bad guess costs time, but can't change an answer.
must not panic

import masks { Lane32 }
import ./divisors { Triple, common_factor, cross, dot }
import ./geometry { Line, Term, max_term }

pub const lanes = 32

type Vector = [Int; 3]

// The terms of a lattice's shortest triple are below this.
const max_short = 1 << 16

type Short = Int where -max_short <= it <= max_short

// There's no basis if the guess at one was wrong, which no test has seen.
pub type Lattice { pub readonly line: Line, basis: Basis? }
  claim if @basis is some(basis) { basis.spans(@line) }

data Basis { p: [Short; 3], q: [Term; 3] }

spec fn triple(p: Int, q: Int, r: Int) -> Triple { Triple { p, q, r } }

spec fn Basis.spans(self, line: Line) -> Bool {
  cross(triple(@p[0], @p[1], @p[2]), triple(@q[0], @q[1], @q[2])) == line.terms()
}

pub fn Lattice.of(line: Line) -> Lattice {
  claim result.line == line

  Lattice { line, basis: checked_basis(line) }
}

fn checked_basis(line: Line) -> Basis? {
  claim if result is some(basis) { basis.spans(line) }

  (p, q) = try guess_basis(line)
  short = [try Short.of(p[0]), try Short.of(p[1]), try Short.of(p[2])]
  long = [try Term.of(q[0]), try Term.of(q[1]), try Term.of(q[2])]
  normal = (
    short[1] * long[2] - short[2] * long[1],
    short[2] * long[0] - short[0] * long[2],
    short[0] * long[1] - short[1] * long[0],
  )

  if normal == (line.a, line.b, line.c) { return Basis { p: short, q: long } }
  if normal != (-line.a, -line.b, -line.c) { return none }
  Basis { p: [-short[0], -short[1], -short[2]], q: long }
}

// Each of the searches here takes under half this many rounds, and gives up if it takes more.
const max_rounds = 100

fn guess_basis(line: Line) -> (Vector, Vector)? {
  (common, s, t) = try extended_gcd(line.a, line.b)
  var p: Vector = [try line.b.checked_div(common), try (-line.a).checked_div(common), 0]
  var q: Vector = [try (-line.c).checked_mul(s), try (-line.c).checked_mul(t), common]

  // Lagrange's reduction.
  for _ in 0..max_rounds {
    if rough_dot(q, q) < rough_dot(p, p) { swap(edit p, edit q) }
    ratio = rough_dot(p, q) / rough_dot(p, p)
    if ratio.abs() < 0.51 { return (p, q) }
    multiple = try ratio.round().to_int()
    for k in 0..3 { q[k] = try less(q[k], multiple, p[k]) }
  }

  none
}

// Returns a greatest common factor, of either sign, and the s and t that make it as sa + tb.
fn extended_gcd(a: Int, b: Int) -> (Int, Int, Int)? {
  var one = (a, 1, 0), other = (b, 0, 1)
  for _ in 0..max_rounds {
    if other.0 == 0 { return one }
    times = try one.0.checked_div(other.0)
    rest = (
      try less(one.0, times, other.0),
      try less(one.1, times, other.1),
      try less(one.2, times, other.2),
    )
    (one, other) = (other, rest)
  }

  none
}

inline fn less(number: Int, times: Int, part: Int) -> Int? {
  number.checked_sub(try times.checked_mul(part))
}

inline fn rough_dot(u: Vector, v: Vector) -> F64 {
  F64(u[0]) * F64(v[0]) + F64(u[1]) * F64(v[1]) + F64(u[2]) * F64(v[2])
}

pub type Large = Int where 0 <= it <= geometry.max_wide
pub type Small = Int where 0 <= it <= 3 * max_short * max_term

// Returns two numbers that have the same common factor as the terms of this line's crossing with m.
pub inline fn Lattice.pair(self, m: Line) -> (Large, Small) {
  claim result.0.gcd(result.1) == geometry.shared_factor(@line, m)

  Basis { p, q } = @basis else return (geometry.shared_factor(@line, m), 0)
  short = (m.a * p[0] + m.b * p[1] + m.c * p[2]).abs()
  long = (m.a * q[0] + m.b * q[1] + m.c * q[2]).abs()
  proof keeps_factor(@line, Basis { p, q }, m, short, long)
  if short == 0 { return (long, 0) }

  // Dividing a negative number spares the processor a guess at which kind of division to use.
  rest = -((-long - short) % short)
  proof divisors.euclid_step(long, short, long / short, rest)
  (short, rest)
}

proof fn keeps_factor(l: Line, basis: Basis, m: Line, short: Small, long: Large) {
  spec p = triple(basis.p[0], basis.p[1], basis.p[2])
  spec q = triple(basis.q[0], basis.q[1], basis.q[2])

  require basis.spans(l), short == dot(m.terms(), p).abs(), long == dot(m.terms(), q).abs()

  claim long.gcd(short) == geometry.shared_factor(l, m)

  spec point = cross(l.terms(), m.terms())
  spec (s, t) = (dot(m.terms(), p), dot(m.terms(), q))
  prove point == triple(s * q.p - t * p.p, s * q.q - t * p.q, s * q.r - t * p.r)

  // The line is in lowest terms, which lets each of the two be made from the crossing's terms.
  spec unit = divisors.bezout_of_three(l.a, l.b, l.c)
  is_made_from_point(l.terms(), m.terms(), unit, p)
  is_made_from_point(l.terms(), m.terms(), unit, q)
  if s != 0 or t != 0 {
    spec (pair, three) = (long.gcd(short), common_factor(point.p, point.q, point.r))
    prove divisors.is_common(pair, s, t)
    divisors.divides_sum(pair, q.p, s, -p.p, t)
    divisors.divides_sum(pair, q.r, s, -p.r, t)
    divisors.divides_factor(pair, point.p, point.q, point.r)
    divisors.factor_divides_dot(point.p, point.q, point.r, cross(unit, p))
    divisors.factor_divides_dot(point.p, point.q, point.r, cross(unit, q))
    divisors.divides_abs(three, s)
    divisors.divides_abs(three, t)
    divisors.divisor_is_smaller(three, pair)
  }
}

proof fn is_made_from_point(l: Triple, m: Triple, unit: Triple, v: Triple) {
  require dot(unit, l) == 1, dot(l, v) == 0
  claim dot(m, v) == dot(cross(unit, v), cross(l, m))

  // This is Lagrange's identity.
  prove dot(cross(unit, v), cross(l, m)) == dot(unit, l) * dot(m, v) - dot(unit, m) * dot(l, v)
}

// Pairs of numbers, each with the least common factor that's of interest.
pub data Batch {
  x: [Large; lanes] = [0; lanes],
  y: [Small; lanes] = [0; lanes],
  least: [Large; lanes] = [1; lanes],
}

pub spec fn Batch.is_enough(self, lane: Lane32) -> Bool { @x[lane].gcd(@y[lane]) >= @least[lane] }

// Fills a lane so as to find whether a lattice's line crosses m without overflowing.
pub inline fn Batch.set(edit self, lane: Lane32, lattice: Lattice, m: Line) {
  claim if geometry.meeting(lattice.line, m) is not none {
    @is_enough(lane) == geometry.crosses(lattice.line, m)
  }

  claim every k in 0..lanes {
    if k != lane { @is_enough(k) == (old self).is_enough(k) }
  }

  (@x[lane], @y[lane]) = lattice.pair(m)
  @least[lane] = ((lattice.line.a * m.b - lattice.line.b * m.a).abs() + max_term - 1) >> 30
}

// Returns each pair's common factor. One that's below its least may be returned as 0.
pub simd fn Batch.factors(self) -> [Large; lanes] {
  claim every k in 0..lanes {
    result[k] == @x[k].gcd(@y[k]) or (result[k] == 0 and @x[k].gcd(@y[k]) < @least[k])
  }

  var x = @x, y = @y
  for _ in 0..max_rounds {
    invariant every k in 0..lanes { x[k].gcd(y[k]) == @x[k].gcd(@y[k]) }

    var busy: u64 = 0
    for lane in 0..lanes {
      (larger, smaller, least) = (x[lane], y[lane], @least[lane])
      times = guess_quotient(larger, smaller)
      rest = (larger - times * smaller).abs()
      proof divisors.euclid_step(larger, smaller, times, rest)
      moves = max(least, rest + 1) <= smaller
      x[lane] = if moves { smaller } else { larger }
      y[lane] = if moves { rest } else { smaller }
      busy |= if moves & (rest >= least) { 1 } else { 0 }
    }

    if busy == 0 { break }
  }

  var factors = [Large(0); lanes], stuck: u64 = 0
  for lane in 0..lanes {
    invariant stuck != 0 or every k in 0..lane { y[k] < @least[k] }

    factors[lane] = if y[lane] == 0 { x[lane] } else { 0 }
    stuck |= if y[lane] >= @least[lane] { 1 } else { 0 }
  }

  // A pair gets stuck if a quotient is too large to guess, which is rare.
  if stuck != 0 {
    for lane in 0..lanes { factors[lane] = x[lane].gcd(y[lane]) }
  }

  prove every k in 0..lanes {
    if y[k] == 0 { x[k].gcd(y[k]) == x[k] } else { x[k].gcd(y[k]) <= y[k] }
  } by {
    divisors.gcd_is_at_most(x[k], y[k])
  }

  factors
}

// From here to twice this, a float's low bits count whole numbers. AVX2 can't convert otherwise.
const magic = F64(1 << 52)

inline fn guess_quotient(x: Large, y: Small) -> Int {
  ratio =
    (F64.from_bits(magic.bits() | u64(x)) - magic) / (F64.from_bits(magic.bits() | u64(y)) - magic)
  Int((ratio + magic).bits() & 0x7fff)
}
