// Exact hashes of points and lines, which need no lowest terms and never overflow.
//
// A digest is a weighted sum of a triple's terms, divided by one of them modulo 2^64. So every
// multiple of a triple has the same one, and things that are close together don't hash alike.
import ./geometry { Line }

pub type Digest = distinct u64

pub inline fn of_line(line: Line) -> Digest { of_terms(line.a, line.b, line.c) }

// Where a line lands when the paper is folded along `mirror`.
pub inline fn of_image(line: Line, mirror: Line) -> Digest {
  (scale, shift) =
    (i128(mirror.normal_squared()), i128(2 * (line.a * mirror.a + line.b * mirror.b)))
  of_terms(
    scale * line.a - shift * mirror.a,
    scale * line.b - shift * mirror.b,
    scale * line.c - shift * mirror.c,
  )
}

// The two lines have to be different.
pub inline fn of_crossing(l: Line, m: Line) -> Digest {
  (x, y, w) = crossing_terms(l, m)
  of_terms(x, y, w)
}

// Where that crossing lands when the paper is folded along `mirror`.
pub inline fn of_landing(l: Line, m: Line, mirror: Line) -> Digest {
  (x, y, w) = crossing_terms(l, m)
  scale = i128(mirror.normal_squared())
  shift = 2 * (x * mirror.a + y * mirror.b + w * mirror.c)
  of_terms(scale * x - shift * mirror.a, scale * y - shift * mirror.b, scale * w)
}

inline fn crossing_terms(l: Line, m: Line) -> (i128, i128, i128) {
  (i128(l.b * m.c - l.c * m.b), i128(l.c * m.a - l.a * m.c), i128(l.a * m.b - l.b * m.a))
}

// Only an odd number has an inverse, so the terms are first halved until one of them is odd. The
// weights are arbitrary.
inline fn of_terms(p: i128, q: i128, r: i128) -> Digest {
  twos = trailing_zeros(p | q | r)
  (s, t, u) = (u64.wrap(p >> twos), u64.wrap(q >> twos), u64.wrap(r >> twos))
  odd = if s % 2 == 1 { s } else if t % 2 == 1 { t } else { u }
  sum = s *% 0x9e37_79b9_7f4a_7c15 +% t *% 0xbf58_476d_1ce4_e5b9 +% u *% 0x94d0_49bb_1331_11eb
  Digest(sum *% inverse(odd))
}

inline fn trailing_zeros(number: i128) -> Int {
  (low, high) = (u64.wrap(number), u64.wrap(number >> 64))
  if low != 0 { low.trailing_zeros() } else { 64 + high.trailing_zeros() }
}

// Newton's method. The first guess has 5 bits right, and each round doubles that.
inline fn inverse(odd: u64) -> u64 {
  var guess = (3 *% odd) ^ 2
  for _ in 0..4 { guess = guess *% (2 -% odd *% guess) }
  guess
}
