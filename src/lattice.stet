// Finds the common factor of a crossing's three terms, for many crossings at once.
//
// Most crossings on a large sheet overflow even in lowest terms, and reducing each one to find that
// out is slow. But the triples on a line are the whole combinations of two short ones, p and q.
// Another line m crosses it at (m·q)p - (m·p)q, whose common factor is that of m·p and m·q. Those
// are small enough for floats to hold exactly, so Euclid's algorithm can run on vectors.
import ./columns { Floats }
import ./geometry { Line }

pub const lanes = 32

type Triple = [Int; 3]

pub type Lattice {
  p: [F64; 3],
  // q may be too long for exact products, so it's split into its low 15 bits and the rest.
  q_high: [F64; 3],
  q_low: [F64; 3],
}

pub fn Lattice.of(line: Line) -> Lattice {
  (common, s, t) = extended_gcd(line.a, line.b)
  var p: Triple = [line.b / common, -line.a / common, 0]
  var q: Triple = [-line.c * s, -line.c * t, common]

  // Lagrange's reduction. Any whole multiple leaves a basis, so it can be chosen with floats.
  loop {
    if dot(floats(q), floats(q)) < dot(floats(p), floats(p)) { swap(edit p, edit q) }
    ratio = dot(floats(p), floats(q)) / dot(floats(p), floats(p))
    if ratio.abs() < 0.51 { break }
    multiple = ratio.round().to_int() else panic("a term is at most 2^60")
    for k in 0..3 { q[k] -= multiple * p[k] }
  }

  low = [q[0] & 0x7fff, q[1] & 0x7fff, q[2] & 0x7fff]
  Lattice {
    p: floats(p),
    q_high: floats([q[0] - low[0], q[1] - low[1], q[2] - low[2]]),
    q_low: floats(low),
  }
}

// Returns a greatest common factor, of either sign, and the s and t that make it as sa + tb.
fn extended_gcd(a: Int, b: Int) -> (Int, Int, Int) {
  var one = (a, 1, 0), other = (b, 0, 1)
  while other.0 != 0 {
    times = one.0 / other.0
    (one, other) = (other, (one.0 % other.0, one.1 - times * other.1, one.2 - times * other.2))
  }

  one
}

inline fn floats(v: Triple) -> [F64; 3] { [F64(v[0]), F64(v[1]), F64(v[2])] }

inline fn dot(u: [F64; 3], v: [F64; 3]) -> F64 { u[0] * v[0] + u[1] * v[1] + u[2] * v[2] }

// Lines that cross a lattice's line, each with the least factor that's of interest, from 1 up.
pub data Batch {
  a: [F64; lanes] = [0.0; lanes],
  b: [F64; lanes] = [0.0; lanes],
  c: [F64; lanes] = [0.0; lanes],
  least: [F64; lanes] = [1.0; lanes],
}

pub inline fn Batch.set(edit self, lane: Size, line: Floats) {
  (@a[lane], @b[lane], @c[lane]) = (line.a, line.b, line.c)
}

// Returns each crossing's common factor. One that's below its least may be returned as 0.
pub simd fn Lattice.factors(self, batch: Batch) -> [F64; lanes] {
  var x = [[0.0; 8]; lanes / 8], y = [[0.0; 8]; lanes / 8]
  for row in 0..lanes / 8 {
    for k in 0..8 {
      (a, b, c) = (batch.a[8 * row + k], batch.b[8 * row + k], batch.c[8 * row + k])
      short = a * @p[0] + b * @p[1] + c * @p[2]
      high = a * @q_high[0] + b * @q_high[1] + c * @q_high[2]
      low = a * @q_low[0] + b * @q_low[1] + c * @q_low[2]
      rest = remainder(high, short)
      x[row][k] = (if short == 0.0 { high } else { rest }) + low
      y[row][k] = short
    }
  }

  loop {
    var busy = [u64(0); 8]
    for row in 0..lanes / 8 {
      for k in 0..8 {
        (larger, smaller, least) = (x[row][k], y[row][k], batch.least[8 * row + k])
        rest = remainder(larger, smaller)
        x[row][k] = if smaller.abs() >= least { smaller } else { larger }
        y[row][k] = if smaller.abs() >= least { rest } else { smaller }
        busy[k] |= if y[row][k].abs() >= least { 1 } else { 0 }
      }
    }

    var any_busy: u64 = 0
    for k in 0..8 { any_busy |= busy[k] }
    if any_busy == 0 { break }
  }

  var factors = [0.0; lanes]
  for row in 0..lanes / 8 {
    for k in 0..8 {
      factors[8 * row + k] = if y[row][k] == 0.0 { x[row][k].abs() } else { 0.0 }
    }
  }

  factors
}

// The remainder that's nearest to 0. Fusing the product with the sum makes it exact.
inline fn remainder(x: F64, y: F64) -> F64 { (-(x / y).round_half_even()).mul_add(y, x) }
