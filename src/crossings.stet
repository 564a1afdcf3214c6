// For each of a set of lines, the others that cross it, in order along it.
//
// A crossing counts only if `geometry.crossing` would return it, but none is reduced here.
import masks
import parallel
import sorted/numbers
import ./columns { Columns, Floats }
import ./geometry { Line, Point, max_term }
import ./lattice { Batch, Lattice, lanes }
import ./sheet { LineId, max_lines }

// One line in another's row.
pub type Entry { code: u16 where it < 2 * max_lines }

inline fn Entry.new(line: LineId, is_repeat: Bool) -> Entry {
  Entry { code: u16(2 * line + Int(is_repeat)) }
}

pub inline fn Entry.line(self) -> LineId { Int(@code) / 2 }

// Whether the entry before this one crosses at the same point.
pub inline fn Entry.is_repeat(self) -> Bool { @code % 2 == 1 }

pub type Crossings {
  pub readonly lines: List<Line>,
  pub readonly rows: List<List<Entry>>,
  floats: Columns,
  // What `test_band` returned for each band. These leave out any lines that were added later.
  bands: List<List<u16>> = [],
}

// Each job works on this many lines, which is a u16's worth of bits.
const band = columns.block

// The lines all have to be different.
pub fn Crossings.of(take lines: List<Line>) -> Crossings {
  require lines.size <= max_lines

  var floats = Columns()
  for line in lines { floats.push(Floats.of(line)) }
  var all = Crossings { lines, rows: [], floats }

  // Each pair is tested once, by its later line's band. The largest bands go first.
  count = all.lines.size.ceil_div(band)
  is_small = all.lines.all(line => max(line.a, max(line.b.abs(), line.c.abs())) <= small_term)
  all.bands = parallel.filled_by(count, later => {
    if is_small { all.test_small_band(count - 1 - later) } else { all.test_band(count - 1 - later) }
  })

  all.bands.reverse()
  for rows in take parallel.filled_by(count, number => all.rows_of_band(number)) {
    all.rows.append(rows)
  }

  all
}

// For each line up to the end of a band, returns a bit for each later one in it that crosses it.
fn Crossings.test_band(self, number: Size) -> List<u16> {
  end = min(band * number + band, @lines.size)
  var crossed = List<u16>.filled(end, 0)
  for id in band * number..end {
    bit = u16(1) << (id % band)
    for other in @earlier_crossers(id) { crossed[other] |= bit }
  }

  crossed
}

// Lines whose terms are no larger than this never overflow when they cross, and floats are exact.
const small_term = (max_term / 2).isqrt()

// Does the same for such lines.
simd fn Crossings.test_small_band(self, number: Size) -> List<u16> {
  part = @floats.blocks[number]
  var crossed = List<u16>.filled(min(band * number + band, @lines.size), 0)
  for other, edit bits in crossed {
    m = @floats.at(other)
    bits = masks.bitmask_x16(k => surely_cross(part.at(k), m) & (band * number + k > other))
  }

  crossed
}

inline fn surely_cross(l: Floats, m: Floats) -> Bool {
  (x, y, w) = (l.b * m.c - l.c * m.b, l.c * m.a - l.a * m.c, l.a * m.b - l.b * m.a)
  (w != 0.0) & ((2.0 * x - w).abs() <= w.abs()) & ((2.0 * y - w).abs() <= w.abs())
}

fn Crossings.rows_of_band(self, number: Size) -> List<List<Entry>> {
  var rows = List<List<Entry>>(), others = [u16(0); max_lines]
  for id in band * number..@bands[number].size {
    var count = 0
    for other, crossed in @bands[number][..id] {
      others[count] = u16(other)
      count += Int((crossed >> (id % band)) & 1)
    }

    for later in number..@bands.size {
      var crossed = @bands[later][id]
      while crossed != 0 {
        others[count] = u16(band * later + crossed.trailing_zeros())
        count += 1
        crossed &= crossed - 1
      }
    }

    rows.push(@sorted_row(@lines[id], others[..count]))
  }

  rows
}

simd fn Crossings.earlier_crossers(self, id: LineId) -> List<u16> {
  (line, l) = (@lines[id], @floats.at(id))
  var found = List<u16>.filled(id + 1, 0), found_count = 0
  var large = List<u16>.filled(id + 1, 0), large_count = 0
  @floats.each_where(
    id,
    m => may_cross(l, m) & (least_factor(l, m) <= 1.0),
    other => {
      found[found_count] = u16(other)
      found_count += Int(geometry.crosses(line, @lines[other]))
    },
  )

  @floats.each_where(
    id,
    m => may_cross(l, m) & (least_factor(l, m) > 1.0),
    other => {
      large[large_count] = u16(other)
      large_count += 1
    },
  )

  found.truncate(found_count)
  if large_count == 0 { return found }
  basis = Lattice.of(line)
  var batch = Batch {}
  for others in large[..large_count].chunks(lanes) {
    for k, other in others { batch.set(k, @floats.at(other)) }
    for k in 0..lanes {
      batch.least[k] = max(1.0, least_factor(l, Floats { a: batch.a[k], b: batch.b[k], c: 0.0 }))
    }

    factors = basis.factors(batch)
    var enough = masks.bitmask_x32(k => factors[k] >= batch.least[k])
    while enough != 0 and enough.trailing_zeros() < others.size {
      k = enough.trailing_zeros()
      enough &= enough - 1
      meeting = geometry.meeting(line, @lines[others[k]]) else continue
      if F64(meeting.w.ceil_div(max_term)) <= factors[k] { found.push(others[k]) }
    }
  }

  found
}

// This is more than floats can be out by, in the terms of a crossing.
const slack = 2048.0

inline fn may_cross(l: Floats, m: Floats) -> Bool {
  (x, y, w) = (l.b * m.c - l.c * m.b, l.c * m.a - l.a * m.c, l.a * m.b - l.b * m.a)
  reach = 0.5 * w.abs() + slack
  ((x - 0.5 * w).abs() <= reach) & ((y - 0.5 * w).abs() <= reach)
}

// A crossing overflows unless its terms have a common factor that's at least this large.
inline fn least_factor(l: Floats, m: Floats) -> F64 {
  ((l.a * m.b - l.b * m.a).abs() - slack) * (1.0 / F64(max_term))
}

// How far along a line a point is, as a fraction: its x, or its y if the line is upright.
pub type Place { above: Int, below: Int }

pub inline fn Place.of(line: Line, point: Point) -> Place {
  Place { above: if line.b == 0 { point.y } else { point.x }, below: point.w }
}

// The two lines have to meet on the paper.
pub inline fn Place.across(l: Line, m: Line) -> Place {
  above = if l.b == 0 { l.c * m.a - l.a * m.c } else { l.b * m.c - l.c * m.b }
  Place { above: above.abs(), below: (l.a * m.b - l.b * m.a).abs() }
}

// This is negative if this place comes first, and 0 if the two are the same.
inline fn Place.compare(self, other: Place) -> i128 {
  i128(@above) * other.below - i128(other.above) * @below
}

// A row is first sorted by which of this many cells each crossing falls in.
const cells = (1 << 32) / max_lines - 1

fn Crossings.sorted_row(self, line: Line, others: [u16]) -> List<Entry> {
  var keys = others.map(other => {
    place = Place.across(line, @lines[other])
    cell = (F64(place.above) / F64(place.below) * F64(cells)).to_int_clamped(0, cells)
    u32(cell * max_lines + other)
  })

  numbers.sort_u32s(edit keys)
  var row = keys.map(key => Entry(Int(key) % max_lines, false)), start = 0
  for end in 1..=keys.size {
    // Rounding can move a crossing to the next cell, but no further.
    if end < keys.size and keys[end] - keys[end - 1] < 2 * max_lines { continue }
    if end - start > 1 { @sort_exactly(line, edit row[start..end]) }
    start = end
  }

  row
}

inline fn Crossings.place(self, line: Line, entry: Entry) -> Place {
  Place.across(line, @lines[entry.line()])
}

inline fn Crossings.sort_exactly(self, line: Line, edit run: [Entry]) {
  // Crossings that are this close are nearly always the same point.
  first = @place(line, run[0])
  is_one_point = run[1..].all(entry => @place(line, entry).compare(first) == 0)
  if not is_one_point {
    run.sort_with((one, other) => @place(line, one).compare(@place(line, other)) < 0)
  }

  for i in 1..run.size {
    is_repeat = is_one_point or @place(line, run[i]).compare(@place(line, run[i - 1])) == 0
    run[i] = Entry(run[i].line(), is_repeat)
  }
}

// This is exact, except that it's always true for a line that was added by itself.
pub inline fn Crossings.may_cross(self, one: LineId, other: LineId) -> Bool {
  later = max(one, other)
  crossed = @bands.get(later / band) else return true
  later >= crossed.size or (crossed[min(one, other)] >> (later % band)) & 1 == 1
}

// Returns the first position in a line's row that isn't before a place, and whether it's there.
pub fn Crossings.locate(self, id: LineId, place: Place) -> (Size, Bool) {
  (line, row) = (@lines[id], @rows[id][..])
  at = row.partition_point(entry => @place(line, entry).compare(place) < 0)
  (at, at < row.size and @place(line, row[at]).compare(place) == 0)
}

// Returns a line that crosses this one at a point, which has to be on it.
pub fn Crossings.across(self, id: LineId, point: Point) -> u16? {
  (at, is_known) = @locate(id, Place.of(@lines[id], point))
  if is_known { u16(@rows[id][at].line()) } else { none }
}

pub fn Crossings.add(edit self, line: Line) {
  id: LineId = @lines.size
  @lines.push(line)
  @floats.push(Floats.of(line))
  others = @earlier_crossers(id)
  @rows.push(@sorted_row(line, others))
  for other in others {
    (at, is_known) = @locate(other, Place.across(@lines[other], line))
    @rows[other].insert(at + Int(is_known), Entry(id, is_known))
  }
}

// Returns the earliest line at each point where this one is crossed, in order along it.
pub fn Crossings.stops(self, id: LineId) -> List<u16> {
  var stops = List<u16>.filled(@rows[id].size, 0), count = 0, earliest = 0
  for entry in @rows[id] {
    is_new = Int(not entry.is_repeat())
    count += is_new
    earliest = min(earliest + max_lines * is_new, entry.line())
    stops[count - 1] = u16(earliest)
  }

  stops.truncate(count)
  stops
}

// Writes down which of this line's stops each line that crosses it is at, and returns their count.
pub fn Crossings.number_stops(self, id: LineId, edit stop_of: [u16; max_lines]) -> Size {
  var count = 0
  for entry in @rows[id] {
    count += Int(not entry.is_repeat())
    stop_of[entry.line()] = u16(count - 1)
  }

  count
}
