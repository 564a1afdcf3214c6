// For each of a set of lines, the others that cross it, in order along it.
//
// A crossing counts only if `geometry.crossing` would return it, but none is reduced here. A file's
// marks count these crossings, so whole numbers decide everything. Floats only make guesses.
must not panic

part proofs/crossings

import masks { Lane16 }
import parallel
import sorted/numbers
import ./geometry { Line, Point, crosses, max_term, position_where }
import ./lattice { Batch, Lattice, lanes }
import ./pattern { Position }
import ./sheet { LineId, max_lines }

// One line in another's row.
pub type Entry { code: u16 where it < 2 * max_lines }

inline fn Entry.new(line: LineId, is_repeat: Bool) -> Entry {
  claim result.line() == line and result.is_repeat() == is_repeat

  Entry { code: u16(2 * line + Int(is_repeat)) }
}

pub inline fn Entry.line(self) -> LineId { Int(@code) / 2 }

// Whether the entry before this one crosses at the same point.
pub inline fn Entry.is_repeat(self) -> Bool { @code % 2 == 1 }

pub type Crossings {
  pub readonly lines: List<Line>,
  pub readonly rows: List<List<Entry>>,
  // What `test_band` returned for each band. These leave out any lines that were added later.
  bands: List<List<u16>>,
}
  claim @rows.size == @lines.size and @lines.size <= max_lines
  claim every id in 0..@lines.size { is_row(@rows[id], @lines, @lines[id]) }

// Whether one of the lines has this number, and crosses `line`.
pub spec fn is_across(lines: [Line], line: Line, other: Int) -> Bool {
  opaque

  0 <= other < lines.size and crosses(line, lines[other])
}

// Where it does so.
pub spec fn position_across(lines: [Line], line: Line, other: Int) -> Position {
  opaque

  position_where(line, lines.get(other) else line)
}

// Whether a row has just the lines that cross this one, in order along it, with the repeats noted.
spec fn is_row(row: [Entry], lines: [Line], line: Line) -> Bool {
  has_all_across(row, lines, line) and is_in_order(row, lines, line)
}

spec fn has_all_across(row: [Entry], lines: [Line], line: Line) -> Bool {
  row.size <= lines.size
    and (every i in 0..row.size { is_across(lines, line, row[i].line()) })
    and every other in 0..lines.size {
      if is_across(lines, line, other) {
        any i in 0..row.size { row[i].line() == other }
      }
    }
}

spec fn is_in_order(row: [Entry], lines: [Line], line: Line) -> Bool {
  (row.size == 0 or not row[0].is_repeat())
    and every i in 1..row.size { follows(row[i], row[i - 1], lines, line) }
}

spec fn follows(entry: Entry, previous: Entry, lines: [Line], line: Line) -> Bool {
  earlier = position_across(lines, line, previous.line())
  later = position_across(lines, line, entry.line())
  if entry.is_repeat() { earlier == later } else { earlier.is_before(later) }
}

// Each job works on this many lines, which is a u16's worth of bits.
const band = 16

// The lines all have to be different.
pub fn Crossings.of(take lines: List<Line>) -> Crossings {
  require lines.size <= max_lines
  claim result.lines == old lines

  // Each pair is tested once, by its later line's band. The largest bands go first.
  count = lines.size.ceil_div(band)
  var bands = parallel.filled_by(count, later => {
    first = band * (count - 1 - later)
    test_band(lines, first, min(first + band, lines.size))
  })

  bands.reverse()
  prove are_bands(bands, lines)
  parts = parallel.filled_by(count, number => rows_of_band(lines, bands, number))
  var rows = List<List<Entry>>()
  spec all_parts = parts
  for number, part in take parts {
    invariant rows.size == min(band * number, lines.size)
    invariant every id in 0..rows.size { is_row(rows[id], lines, lines[id]) }

    rows.append(part)
  }

  Crossings { lines, rows, bands }
}

// The terms of a band's lines, laid out for vector loops.
data Band { a: [Term; band] = [0; band], b: [Term; band] = [0; band], c: [Term; band] = [0; band] }

type Term = i32 where -max_term <= it <= max_term

spec fn Band.has(self, k: Lane16, line: Line) -> Bool {
  @a[k] == line.a and @b[k] == line.b and @c[k] == line.c
}

// A line of a band, and an earlier one.
type Pair = u16 where it < band * max_lines

// For each line before `end`, returns a bit for each later one from `first` on that crosses it.
simd fn test_band(lines: [Line], first: Size, end: Size) -> List<u16> {
  require first <= end <= lines.size <= max_lines, end <= first + band
  claim is_band(result, lines, first, end)

  var part = Band {}
  for lane in 0..end - first {
    line = lines[first + lane]
    (part.a[lane], part.b[lane], part.c[lane]) = (i32(line.a), i32(line.b), i32(line.c))
  }

  var crossed = List<u16>.filled(end, 0), doubtful = List<Pair>()
  for other in 0..end {
    invariant crossed.size == end and doubtful.size <= band * other
    invariant every pair: Pair {
      if doubtful.has(pair) { is_doubtful(lines, first, end, pair / band, pair % band) }
    }

    invariant every i in 0..other {
      every k in 0..band {
        if is_later_across(lines, first, end, i, k) {
          is_set(crossed[i], k) or doubtful.has(u16(band * i + k))
        } else {
          not is_set(crossed[i], k)
        }
      }
    }

    (meets, is_large) = part.meet(lines[other], other - first)
    proof lanes_are_lines(part, lines, first, end, other, meets, is_large)
    crossed[other] = meets & ~is_large
    add_pairs(edit doubtful, other, meets & is_large)
  }

  found = those_that_fit(lines, first, end, doubtful)
  spec sure = crossed
  for done, pair in found {
    invariant every i in 0..end {
      every k in 0..band {
        is_set(crossed[i], k) == (is_set(sure[i], k) or found[..done].has(u16(band * i + k)))
      }
    }

    crossed[pair / band] = with_bit(crossed[pair / band], pair % band)
  }

  crossed
}

spec fn is_set(bits: u16, k: Lane16) -> Bool { (bits >> k) & 1 == 1 }

inline fn with_bit(bits: u16, lane: Lane16) -> u16 {
  claim every k in 0..band { is_set(result, k) == (is_set(bits, k) or k == lane) }

  bits | (u16(1) << lane)
}

spec fn is_band(crossed: [u16], lines: [Line], first: Int, end: Int) -> Bool {
  crossed.size == end and every other in 0..end {
    every k in 0..band {
      is_set(crossed[other], k) == is_later_across(lines, first, end, other, k)
    }
  }
}

spec fn is_later_across(lines: [Line], first: Int, end: Int, other: Int, k: Int) -> Bool {
  0 <= other < first + k < end <= lines.size and is_across(lines, lines[first + k], other)
}

spec fn is_doubtful(lines: [Line], first: Int, end: Int, other: Int, k: Int) -> Bool {
  0 <= other < first + k < end <= lines.size
    and geometry.meeting(lines[first + k], lines[other]) is not none
}

// Returns a bit for each lane above `after` that meets a line on the paper, and one for each lane
// where that may overflow.
inline fn Band.meet(self, m: Line, after: Int) -> (u16, u16) {
  claim every k in 0..band { @lane_is_right(k, m, after, result.0, result.1) }

  (a, b, c) = (Int(i32(m.a)), Int(i32(m.b)), Int(i32(m.c)))
  meets = masks.bitmask_x16(k => {
    (x, y) = (Int(@b[k]) * c - Int(@c[k]) * b, Int(@c[k]) * a - Int(@a[k]) * c)
    w = Int(@a[k]) * b - Int(@b[k]) * a
    (w != 0) & (max((2 * x - w).abs(), (2 * y - w).abs()) <= w.abs()) & (k > after)
  })

  (meets, masks.bitmask_x16(k => (Int(@a[k]) * b - Int(@b[k]) * a).abs() > max_term))
}

spec fn Band.lane_is_right(
  self,
  k: Lane16,
  m: Line,
  after: Int,
  meets: u16,
  is_large: u16,
) -> Bool {
  (x, y, w) = (@b[k] * m.c - @c[k] * m.b, @c[k] * m.a - @a[k] * m.c, @a[k] * m.b - @b[k] * m.a)
  is_set(meets, k) == (k > after and geometry.is_on_paper(x, y, w))
    and is_set(is_large, k) == (w.abs() > max_term)
}

inline fn add_pairs(edit pairs: List<Pair>, other: LineId, bits: u16) {
  proved require pairs.size <= band * max_lines
  claim pairs.size <= old pairs.size + band
  claim every pair: Pair {
    pairs.has(pair)
      == ((old pairs).has(pair) or (pair / band == other and is_set(bits, pair % band)))
  }

  var rest = bits
  spec var next = 0
  while rest != 0 {
    invariant 0 <= next <= band
      and pairs.size <= old pairs.size + next
      and is_rest(rest, bits, next)
    invariant every pair: Pair {
      pairs.has(pair)
        == ((old pairs).has(pair)
          or (pair / band == other and pair % band < next and is_set(bits, pair % band)))
    }

    lane = take_lowest(edit rest)
    pairs.push(u16(band * other + lane))
    spec next = lane + 1
  }
}

// Whether `rest` has just the bits from `next` up.
spec fn is_rest(rest: u16, bits: u16, next: Int) -> Bool {
  every k in 0..band { is_set(rest, k) == (k >= next and is_set(bits, k)) }
}

inline fn take_lowest(edit bits: u16) -> Lane16 {
  require bits != 0
  claim is_set(old bits, result)
  claim every k in 0..band { is_set(bits, k) == (k != result and is_set(old bits, k)) }
  claim every k in 0..result { not is_set(old bits, k) }

  lane = bits.trailing_zeros()
  bits &= bits - 1
  lane
}

// Returns the pairs whose crossings' terms have a common factor that's large enough to make them
// fit.
simd fn those_that_fit(lines: [Line], first: Size, end: Size, pairs: [Pair]) -> List<Pair> {
  require first <= end <= lines.size
  proved require every pair in pairs { is_doubtful(lines, first, end, pair / band, pair % band) }
  claim every pair: Pair {
    result.has(pair)
      == (pairs.has(pair) and is_later_across(lines, first, end, pair / band, pair % band))
  }

  if pairs.is_empty() { return [] }
  lattices = lines[first..end].map(line => Lattice.of(line))
  var found = List<Pair>(), batch = Batch {}, start = 0
  while start < pairs.size {
    size = min(lanes, pairs.size - start)
    for lane in 0..size {
      invariant every k in 0..lane {
        pair = pairs[start + k]
        batch.is_enough(k) == is_later_across(lines, first, end, pair / band, pair % band)
      }

      pair = pairs[start + lane]
      batch.set(lane, lattices[pair % band], lines[pair / band])
    }

    factors = batch.factors()
    for lane in 0..size {
      invariant every pair: Pair {
        found.has(pair)
          == (pairs[..start + lane].has(pair)
            and is_later_across(lines, first, end, pair / band, pair % band))
      }

      if factors[lane] >= batch.least[lane] { found.push(pairs[start + lane]) }
    }

    start += size
  }

  found
}

spec fn are_bands(bands: [List<u16>], lines: [Line]) -> Bool {
  bands.size == lines.size.ceil_div(band) and every number in 0..bands.size {
    is_band(bands[number], lines, band * number, min(band * number + band, lines.size))
  }
}

fn rows_of_band(lines: [Line], bands: [List<u16>], number: Size) -> List<List<Entry>> {
  require number < bands.size, lines.size <= max_lines
  proved require are_bands(bands, lines)
  claim result.size == min(band, lines.size - band * number)
  claim every k in 0..result.size { is_row(result[k], lines, lines[band * number + k]) }

  var rows = List<List<Entry>>(), others = [u16(0); max_lines]
  for id in band * number..min(band * number + band, lines.size) {
    invariant rows.size == id - band * number

    count = list_across(lines, bands, id, edit others)
    rows.push(sorted_row(lines, lines[id], others[..count]))
  }

  rows
}

// Whether these are just the lines before `end` that cross this one.
spec fn are_across(others: [u16], lines: [Line], line: Line, end: Int) -> Bool {
  others.size <= end
    and (every i in 0..others.size { is_across(lines, line, others[i]) and others[i] < end })
    and every other in 0..end {
      if is_across(lines, line, other) {
        any i in 0..others.size { others[i] == other }
      }
    }
}

// Writes down the lines that cross this one, and returns their count.
inline fn list_across(
  lines: [Line],
  bands: [List<u16>],
  id: LineId,
  edit others: [u16; max_lines],
) -> Size {
  require id < lines.size <= max_lines
  proved require are_bands(bands, lines)
  claim result <= max_lines and are_across(others[..result], lines, lines[id], lines.size)

  var count = 0
  for other, crossed in bands[id / band][..id] {
    invariant 0 <= count <= other and are_across(others[..count], lines, lines[id], other)

    others[count] = u16(other)
    count += Int((crossed >> (id % band)) & 1)
  }

  spec var next = id
  for later in id / band..bands.size {
    invariant id <= next <= min(max(band * later, id), lines.size) and 0 <= count <= next
    invariant are_across(others[..count], lines, lines[id], next)
    invariant every other in next..band * later { not is_across(lines, lines[id], other) }

    var rest = bands[later][id]
    proof later_bits(lines, bands, id, later)
    while rest != 0 {
      invariant id <= next <= min(band * later + band, lines.size) and 0 <= count <= next
      invariant are_across(others[..count], lines, lines[id], next)
      invariant every other in next..band * later { not is_across(lines, lines[id], other) }
      invariant every k in 0..band {
        is_set(rest, k)
          == (band * later + k >= next and is_across(lines, lines[id], band * later + k))
      }

      other = band * later + take_lowest(edit rest)

      others[count] = u16(other)
      count += 1
      spec next = other + 1
    }
  }

  count
}

type Magnitude = Int where 0 <= it <= geometry.max_wide

// How far along a line a point is, as a fraction: its x, or its y if the line is upright.
pub type Place { above: Magnitude, below: Magnitude }

pub inline fn Place.of(line: Line, point: Point) -> Place {
  Place { above: if line.b == 0 { point.y } else { point.x }, below: point.w }
}

// The two lines have to meet on the paper.
pub inline fn Place.across(l: Line, m: Line) -> Place {
  above = if l.b == 0 { l.c * m.a - l.a * m.c } else { l.b * m.c - l.c * m.b }
  Place { above: above.abs(), below: (l.a * m.b - l.b * m.a).abs() }
}

// This is negative if this place comes first, and 0 if the two are the same.
inline fn Place.compare(self, other: Place) -> i128 {
  i128(@above) * other.below - i128(other.above) * @below
}

// Whether this is the place of a position on the line.
pub spec fn Place.is_of(self, line: Line, position: Position) -> Bool {
  opaque

  along = if line.b == 0 { position.y } else { position.x }
  geometry.lies_on(position, line)
    and @below > 0
    and along.numerator * @below == @above * along.denominator
}

// A row is first sorted by which of this many cells each crossing seems to fall in.
const cells = (1 << 32) / max_lines - 1

fn sorted_row(lines: [Line], line: Line, others: [u16]) -> List<Entry> {
  require lines.size <= max_lines
  proved require are_across(others, lines, line, lines.size)
  claim is_row(result, lines, line)

  var keys = others.map(other => {
    place = Place.across(line, lines[other])
    cell = (F64(place.above) / F64(place.below) * F64(cells)).to_int_clamped(0, cells)
    u32(cell * max_lines + other)
  })

  spec unsorted = keys
  numbers.sort_u32s(edit keys)
  var row = keys.map(key => Entry(Int(key) % max_lines, false))
  proof keys_give_all(others, unsorted, keys, row, lines, line)
  if note_repeats(edit row, lines, line) { return row }

  // Some crossings were too close for the cells to tell apart.
  spec rough = row
  proof places_are_ordered(row, lines, line)
  row.sort_with(
    (one, other) => place_of(one, lines, line).compare(place_of(other, lines, line)) < 0
  )
  proof sorting_keeps_all(rough, row, lines, line)
  prove every i in 1..row.size { not is_earlier(row[i], row[i - 1], lines, line) }
  _ = note_repeats(edit row, lines, line)
  row
}

// A row only has lines that exist. Any other entry gets a place so that claims can compare it.
inline fn place_of(entry: Entry, lines: [Line], line: Line) -> Place {
  Place.across(line, lines.get(entry.line()) else line)
}

// Returns false if the row is out of order.
fn note_repeats(edit row: [Entry], lines: [Line], line: Line) -> Bool {
  proved require has_all_across(row, lines, line)
  claim row.size == old row.size and has_all_across(row, lines, line)
  claim if result { is_in_order(row, lines, line) }
  claim result or any i in 1..row.size { is_earlier((old row)[i], (old row)[i - 1], lines, line) }

  if row.is_empty() { return true }
  row[0] = Entry(row[0].line(), false)
  var previous = place_of(row[0], lines, line)
  for at in 1..row.size {
    invariant row.size == old row.size
      and every i in 0..row.size { row[i].line() == (old row)[i].line() }
    invariant previous == place_of(row[at - 1], lines, line) and not row[0].is_repeat()

    place = place_of(row[at], lines, line)
    order = place.compare(previous)
    proof entries_compare(row[at], row[at - 1], lines, line)
    if order < 0 { return false }
    row[at] = Entry(row[at].line(), order == 0)
    previous = place
  }

  true
}

// This is exact, except that it's always true for a line that was added by itself.
pub inline fn Crossings.may_cross(self, one: LineId, other: LineId) -> Bool {
  later = max(one, other)
  crossed = @bands.get(later / band) else return true
  later >= crossed.size or (crossed[min(one, other)] >> (later % band)) & 1 == 1
}

// Returns the first position in a line's row that isn't before a place, and whether it's there.
pub fn Crossings.locate(self, id: LineId, place: Place) -> (Size, Bool) {
  require id < @lines.size

  locate_in(@rows[id], @lines, @lines[id], place)
}

inline fn locate_in(row: [Entry], lines: [Line], line: Line, place: Place) -> (Size, Bool) {
  claim result.0 <= row.size
  claim result.0 == 0 or place_of(row[result.0 - 1], lines, line).compare(place) < 0
  claim result.0 == row.size or place_of(row[result.0], lines, line).compare(place) >= 0
  claim result.1
    == (result.0 < row.size and place_of(row[result.0], lines, line).compare(place) == 0)

  at = row.partition_point(entry => place_of(entry, lines, line).compare(place) < 0)
  (at, at < row.size and place_of(row[at], lines, line).compare(place) == 0)
}

pub spec fn crosses_at(position: Position, lines: [Line], line: Line, other: Int) -> Bool {
  lines.get(other) is some(m) and crosses(line, m) and position_where(line, m) == position
}

// Returns a line that crosses this one at a point, which has to be on it.
pub fn Crossings.across(self, id: LineId, point: Point) -> u16? {
  require id < @lines.size
  claim every position: Position {
    if result is some(other)
        and geometry.is_at(point, position)
        and geometry.lies_on(position, @lines[id]) {
      crosses_at(position, @lines, @lines[id], other)
    }
  } by {
    if result is some(other) {
      place_is_exact(@lines, @lines[id], other)
      spec (found, sought) = (Place.across(@lines[id], @lines[other]), Place.of(@lines[id], point))
      places_compare(
        @lines[id],
        found,
        position_across(@lines, @lines[id], other),
        sought,
        position,
      )
    }
  }

  (at, is_known) = @locate(id, Place.of(@lines[id], point))
  if is_known { u16(@rows[id][at].line()) } else { none }
}

pub fn Crossings.add(edit self, line: Line) {
  require @lines.size < max_lines
  claim @lines == old @lines + [line]

  id: LineId = @lines.size
  @lines.push(line)
  crossed = test_band(@lines, id, id + 1)
  var others = List<u16>()
  for other in 0..id {
    invariant @rows.size == id
    invariant every i in 0..other { is_row(@rows[i], @lines, @lines[i]) }
    invariant every i in other..id { is_row(@rows[i], old @lines, @lines[i]) }

    prove is_set(crossed[other], 0) == is_across(@lines, line, other)
    proof across_is_mutual(@lines, id, other)
    proof lists_one_more(others, others + [u16(other)], @lines, line, other, other)
    proof row_stays_in_order(@rows[other], old @lines, line, @lines[other])
    if crossed[other] & 1 == 1 {
      others.push(u16(other))
      insert_last(edit @rows[other], @lines, @lines[other])
    }
  }

  proof across_is_mutual(@lines, id, id)
  @rows.push(sorted_row(@lines, line, others))
}

// Puts the last of the lines in a row that has all the others.
fn insert_last(edit row: List<Entry>, lines: [Line], line: Line) {
  require 0 < lines.size <= max_lines
  proved require lacks_only_last(row, lines, line) and is_across(lines, line, lines.size - 1)
  claim is_row(row, lines, line)

  last = Entry(lines.size - 1, false)
  (at, is_known) = locate_in(row, lines, line, place_of(last, lines, line))
  proof if at > 0 { entries_compare(row[at - 1], last, lines, line) }
  proof if at < row.size { entries_compare(row[at], last, lines, line) }
  row.insert(at + Int(is_known), Entry(last.line(), is_known))
  proof insertion_gives_row(old row, row, at + Int(is_known), lines, line)
}

// Whether these name each point where a line is crossed, in order, by the earliest line there.
pub spec fn are_stops(stops: [u16], lines: [Line], line: Line) -> Bool {
  (every i in 0..stops.size { is_across(lines, line, stops[i]) })
    and (every i in 1..stops.size {
      position_across(lines, line, stops[i - 1]).is_before(position_across(lines, line, stops[i]))
    })
    and every other in 0..lines.size {
      if is_across(lines, line, other) { has_stop_for(other, stops, lines, line) }
    }
}

spec fn has_stop_for(other: Int, stops: [u16], lines: [Line], line: Line) -> Bool {
  any i in 0..stops.size {
    stops[i] <= other
      and position_across(lines, line, stops[i]) == position_across(lines, line, other)
  }
}

// How many different points the first entries of a row are at.
spec fn point_count(row: [Entry], end: Int) -> Int {
  require 0 <= end <= row.size
  decreases end
  claim 0 <= result <= end

  if end == 0 {
    0
  } else {
    point_count(row, end - 1) + Int(not row[end - 1].is_repeat())
  }
}

// Returns the earliest line at each point where this one is crossed, in order along it.
pub fn Crossings.stops(self, id: LineId) -> List<u16> {
  require id < @lines.size
  claim are_stops(result, @lines, @lines[id]) and result.size <= max_lines

  row = @rows[id][..]
  var stops = List<u16>.filled(row.size, 0), count = 0, earliest = 0
  for at, entry in row {
    invariant stops.size == row.size and count == point_count(row, at) and 0 <= earliest < max_lines
    invariant if at > 0 { count > 0 and stops[count - 1] == earliest }
    invariant every i in 0..count { is_across(@lines, @lines[id], stops[i]) }
    invariant every i in 1..count {
      position_across(@lines, @lines[id], stops[i - 1])
        .is_before(position_across(@lines, @lines[id], stops[i]))
    }

    invariant every i in 0..at {
      number = point_count(row, i + 1) - 1
      0 <= number < count
        and stops[number] <= row[i].line()
        and position_across(@lines, @lines[id], stops[number])
          == position_across(@lines, @lines[id], row[i].line())
    }

    prove at == 0 or follows(entry, row[at - 1], @lines, @lines[id])
    is_new = Int(not entry.is_repeat())
    count += is_new
    earliest = min(earliest + max_lines * is_new, entry.line())
    stops[count - 1] = u16(earliest)
  }

  stops.truncate(count)

  stops
}

// Whether these are the points where a line is crossed, in order.
pub spec fn are_points(points: [Position], lines: [Line], line: Line) -> Bool {
  opaque

  pattern.are_rising(points)
    and (every m in lines {
      if crosses(line, m) { points.has(position_where(line, m)) }
    })
    and every point in points {
      any m in lines { crosses(line, m) and position_where(line, m) == point }
    }
}

// So a mark's stops are the same points however the lines are numbered.
pub proof fn points_ignore_order(points: [Position], lines: [Line], reordered: [Line], line: Line) {
  require are_points(points, lines, line)
  require every m in lines { reordered.has(m) }, every m in reordered { lines.has(m) }
  claim are_points(points, reordered, line)
}

pub proof fn stops_are_points(stops: [u16], points: [Position], lines: [Line], line: Line) {
  require are_stops(stops, lines, line), are_points(points, lines, line)
  claim stops.size == points.size
  claim every i in 0..stops.size {
    stops[i] < lines.size
      and crosses(line, lines[stops[i]])
      and position_where(line, lines[stops[i]]) == points[i]
  }

  spec named = stops.map(stop => position_across(lines, line, stop))
  pattern.rise_by_steps(named)
  prove every other in 0..lines.size {
    if crosses(line, lines[other]) { named.has(position_where(line, lines[other])) }
  } by {
    prove is_across(lines, line, other) and has_stop_for(other, stops, lines, line)
  }

  pattern.rise_one_way(named, points)
}

pub spec fn Crossings.points(self, id: LineId) -> [Position] {
  require id < @lines.size

  points_of(@rows[id], @rows[id].size, @lines, @lines[id])
}

pub proof fn Crossings.has_points(self, id: LineId) {
  require id < @lines.size
  claim are_points(@points(id), @lines, @lines[id]) and pattern.are_rising(@points(id))

  row_has_points(@rows[id], @lines, @lines[id])
}

// Writes down which of this line's stops each line that crosses it is at, and returns their count.
pub fn Crossings.number_stops(self, id: LineId, edit stop_of: [u16; max_lines]) -> Size {
  require id < @lines.size
  claim are_points(@points(id), @lines, @lines[id])
    and result == @points(id).size
    and result <= max_lines
  claim every other in 0..@lines.size {
    if crosses(@lines[id], @lines[other]) {
      @points(id).get(stop_of[other]) == position_where(@lines[id], @lines[other])
    }
  } by {
    prove is_across(@lines, @lines[id], other)
    prove @points(id).get(stop_of[other]) == position_across(@lines, @lines[id], other)
  }

  row = @rows[id][..]
  spec points = @points(id)
  proof row_has_points(row, @lines, @lines[id])
  var count = 0
  for at, entry in row {
    invariant count == point_count(row, at)
    invariant every i in 0..at {
      points.get(stop_of[row[i].line()]) == position_across(@lines, @lines[id], row[i].line())
    }

    count += Int(not entry.is_repeat())
    stop_of[entry.line()] = u16(count - 1)
  }

  count
}
