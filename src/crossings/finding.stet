// Finds which lines cross, by testing a band of them at a time against each earlier line.
part of crossings

import masks { Lane16 }
import ../lattice { Batch, Lattice, lanes }

// Each job works on this many lines, which is a u16's worth of bits.
const band = 16

// The terms of a band's lines, laid out for vector loops.
data Band { a: [Term; band] = [0; band], b: [Term; band] = [0; band], c: [Term; band] = [0; band] }

type Term = i32 where -max_term <= it <= max_term

spec fn Band.has(self, k: Lane16, line: Line) -> Bool {
  @a[k] == line.a and @b[k] == line.b and @c[k] == line.c
}

// A line of a band, and an earlier one.
type Pair = u16 where it < band * max_lines

// For each line before `end`, returns a bit for each later one from `first` on that crosses it.
simd fn test_band(lines: [Line], first: Size, end: Size) -> List<u16> {
  require first <= end <= lines.size <= max_lines, end <= first + band
  claim is_band(result, lines, first, end)

  var part = Band {}
  for lane in 0..end - first {
    line = lines[first + lane]
    (part.a[lane], part.b[lane], part.c[lane]) = (i32(line.a), i32(line.b), i32(line.c))
  }

  var crossed = List<u16>.filled(end, 0), doubtful = List<Pair>()
  for other in 0..end {
    invariant crossed.size == end and doubtful.size <= band * other
    invariant every pair: Pair {
      if doubtful.has(pair) { is_doubtful(lines, first, end, pair / band, pair % band) }
    }

    invariant every i in 0..other {
      every k in 0..band {
        if is_later_across(lines, first, end, i, k) {
          is_set(crossed[i], k) or doubtful.has(u16(band * i + k))
        } else {
          not is_set(crossed[i], k)
        }
      }
    }

    (meets, is_large) = part.meet(lines[other], other - first)
    proof lanes_are_lines(part, lines, first, end, other, meets, is_large)
    crossed[other] = meets & ~is_large
    add_pairs(edit doubtful, other, meets & is_large)
  }

  found = those_that_fit(lines, first, end, doubtful)
  spec sure = crossed
  for done, pair in found {
    invariant every i in 0..end {
      every k in 0..band {
        is_set(crossed[i], k) == (is_set(sure[i], k) or found[..done].has(u16(band * i + k)))
      }
    }

    crossed[pair / band] = with_bit(crossed[pair / band], pair % band)
  }

  crossed
}

spec fn is_set(bits: u16, k: Lane16) -> Bool { (bits >> k) & 1 == 1 }

inline fn with_bit(bits: u16, lane: Lane16) -> u16 {
  claim every k in 0..band { is_set(result, k) == (is_set(bits, k) or k == lane) }

  bits | (u16(1) << lane)
}

spec fn is_band(crossed: [u16], lines: [Line], first: Int, end: Int) -> Bool {
  crossed.size == end and every other in 0..end {
    every k in 0..band {
      is_set(crossed[other], k) == is_later_across(lines, first, end, other, k)
    }
  }
}

spec fn is_later_across(lines: [Line], first: Int, end: Int, other: Int, k: Int) -> Bool {
  0 <= other < first + k < end <= lines.size and is_across(lines, lines[first + k], other)
}

spec fn is_doubtful(lines: [Line], first: Int, end: Int, other: Int, k: Int) -> Bool {
  0 <= other < first + k < end <= lines.size
    and geometry.meeting(lines[first + k], lines[other]) is not none
}

// Returns a bit for each lane above `after` that meets a line on the paper, and one for each lane
// where that may overflow.
inline fn Band.meet(self, m: Line, after: Int) -> (u16, u16) {
  claim every k in 0..band { @lane_is_right(k, m, after, result.0, result.1) }

  (a, b, c) = (Int(i32(m.a)), Int(i32(m.b)), Int(i32(m.c)))
  meets = masks.bitmask_x16(k => {
    (x, y) = (Int(@b[k]) * c - Int(@c[k]) * b, Int(@c[k]) * a - Int(@a[k]) * c)
    w = Int(@a[k]) * b - Int(@b[k]) * a
    (w != 0) & (max((2 * x - w).abs(), (2 * y - w).abs()) <= w.abs()) & (k > after)
  })

  (meets, masks.bitmask_x16(k => (Int(@a[k]) * b - Int(@b[k]) * a).abs() > max_term))
}

spec fn Band.lane_is_right(
  self,
  k: Lane16,
  m: Line,
  after: Int,
  meets: u16,
  is_large: u16,
) -> Bool {
  (x, y, w) = (@b[k] * m.c - @c[k] * m.b, @c[k] * m.a - @a[k] * m.c, @a[k] * m.b - @b[k] * m.a)
  is_set(meets, k) == (k > after and geometry.is_on_paper(x, y, w))
    and is_set(is_large, k) == (w.abs() > max_term)
}

inline fn add_pairs(edit pairs: List<Pair>, other: LineId, bits: u16) {
  proved require pairs.size <= band * max_lines
  claim pairs.size <= old pairs.size + band
  claim every pair: Pair {
    pairs.has(pair)
      == ((old pairs).has(pair) or (pair / band == other and is_set(bits, pair % band)))
  }

  var rest = bits
  spec var next = 0
  while rest != 0 {
    invariant 0 <= next <= band
      and pairs.size <= old pairs.size + next
      and is_rest(rest, bits, next)
    invariant every pair: Pair {
      pairs.has(pair)
        == ((old pairs).has(pair)
          or (pair / band == other and pair % band < next and is_set(bits, pair % band)))
    }

    lane = take_lowest(edit rest)
    pairs.push(u16(band * other + lane))
    spec next = lane + 1
  }
}

// Whether `rest` has just the bits from `next` up.
spec fn is_rest(rest: u16, bits: u16, next: Int) -> Bool {
  every k in 0..band { is_set(rest, k) == (k >= next and is_set(bits, k)) }
}

inline fn take_lowest(edit bits: u16) -> Lane16 {
  require bits != 0
  claim is_set(old bits, result)
  claim every k in 0..band { is_set(bits, k) == (k != result and is_set(old bits, k)) }
  claim every k in 0..result { not is_set(old bits, k) }

  lane = bits.trailing_zeros()
  bits &= bits - 1
  lane
}

// Returns the pairs whose crossings' terms have a common factor that's large enough to make them
// fit.
simd fn those_that_fit(lines: [Line], first: Size, end: Size, pairs: [Pair]) -> List<Pair> {
  require first <= end <= lines.size
  proved require every pair in pairs { is_doubtful(lines, first, end, pair / band, pair % band) }
  claim every pair: Pair {
    result.has(pair)
      == (pairs.has(pair) and is_later_across(lines, first, end, pair / band, pair % band))
  }

  if pairs.is_empty() { return [] }
  lattices = lines[first..end].map(line => Lattice.of(line))
  var found = List<Pair>(), batch = Batch {}, start = 0
  while start < pairs.size {
    size = min(lanes, pairs.size - start)
    for lane in 0..size {
      invariant every k in 0..lane {
        pair = pairs[start + k]
        batch.is_enough(k) == is_later_across(lines, first, end, pair / band, pair % band)
      }

      pair = pairs[start + lane]
      batch.set(lane, lattices[pair % band], lines[pair / band])
    }

    factors = batch.factors()
    for lane in 0..size {
      invariant every pair: Pair {
        found.has(pair)
          == (pairs[..start + lane].has(pair)
            and is_later_across(lines, first, end, pair / band, pair % band))
      }

      if factors[lane] >= batch.least[lane] { found.push(pairs[start + lane]) }
    }

    start += size
  }

  found
}

spec fn are_bands(bands: [List<u16>], lines: [Line]) -> Bool {
  bands.size == lines.size.ceil_div(band) and every number in 0..bands.size {
    is_band(bands[number], lines, band * number, min(band * number + band, lines.size))
  }
}

// Whether these are just the lines before `end` that cross this one.
spec fn are_across(others: [u16], lines: [Line], line: Line, end: Int) -> Bool {
  others.size <= end
    and (every i in 0..others.size { is_across(lines, line, others[i]) and others[i] < end })
    and every other in 0..end {
      if is_across(lines, line, other) {
        any i in 0..others.size { others[i] == other }
      }
    }
}

// Writes down the lines that cross this one, and returns their count.
inline fn list_across(
  lines: [Line],
  bands: [List<u16>],
  id: LineId,
  edit others: [u16; max_lines],
) -> Size {
  require id < lines.size <= max_lines
  proved require are_bands(bands, lines)
  claim result <= max_lines and are_across(others[..result], lines, lines[id], lines.size)

  var count = 0
  for other, crossed in bands[id / band][..id] {
    invariant 0 <= count <= other and are_across(others[..count], lines, lines[id], other)

    others[count] = u16(other)
    count += Int((crossed >> (id % band)) & 1)
  }

  spec var next = id
  for later in id / band..bands.size {
    invariant id <= next <= min(max(band * later, id), lines.size) and 0 <= count <= next
    invariant are_across(others[..count], lines, lines[id], next)
    invariant every other in next..band * later { not is_across(lines, lines[id], other) }

    var rest = bands[later][id]
    proof later_bits(lines, bands, id, later)
    while rest != 0 {
      invariant id <= next <= min(band * later + band, lines.size) and 0 <= count <= next
      invariant are_across(others[..count], lines, lines[id], next)
      invariant every other in next..band * later { not is_across(lines, lines[id], other) }
      invariant every k in 0..band {
        is_set(rest, k)
          == (band * later + k >= next and is_across(lines, lines[id], band * later + k))
      }

      other = band * later + take_lowest(edit rest)

      others[count] = u16(other)
      count += 1
      spec next = other + 1
    }
  }

  count
}
