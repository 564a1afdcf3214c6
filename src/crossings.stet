// For each of a set of lines, the others that cross it, in order along it.
//
// A crossing counts only if `geometry.crossing` would return it, but none is reduced here. A file's
// marks count these crossings, so whole numbers decide everything. Floats only make guesses.
must not panic

part crossings/finding, crossings/ordering, crossings/stops, proofs/crossings

import parallel
import ./geometry { Line, Point, crosses, max_term, position_where }
import ./pattern { Position }
import ./sheet { LineId, max_lines }

// One line in another's row.
pub type Entry { code: u16 where it < 2 * max_lines }

inline fn Entry.new(line: LineId, is_repeat: Bool) -> Entry {
  claim result.line() == line and result.is_repeat() == is_repeat

  Entry { code: u16(2 * line + Int(is_repeat)) }
}

pub inline fn Entry.line(self) -> LineId { Int(@code) / 2 }

// Whether the entry before this one crosses at the same point.
pub inline fn Entry.is_repeat(self) -> Bool { @code % 2 == 1 }

pub type Crossings {
  pub readonly lines: List<Line>,
  pub readonly rows: List<List<Entry>>,
  // What `test_band` returned for each band. These leave out any lines that were added later.
  bands: List<List<u16>>,
}
  claim @rows.size == @lines.size and @lines.size <= max_lines
  claim every id in 0..@lines.size { is_row(@rows[id], @lines, @lines[id]) }

// Whether one of the lines has this number, and crosses `line`.
pub spec fn is_across(lines: [Line], line: Line, other: Int) -> Bool {
  opaque

  0 <= other < lines.size and crosses(line, lines[other])
}

// Where it does so.
pub spec fn position_across(lines: [Line], line: Line, other: Int) -> Position {
  opaque

  position_where(line, lines.get(other) else line)
}

// Whether a row has just the lines that cross this one, in order along it, with the repeats noted.
spec fn is_row(row: [Entry], lines: [Line], line: Line) -> Bool {
  has_all_across(row, lines, line) and is_in_order(row, lines, line)
}

spec fn has_all_across(row: [Entry], lines: [Line], line: Line) -> Bool {
  row.size <= lines.size
    and (every i in 0..row.size { is_across(lines, line, row[i].line()) })
    and every other in 0..lines.size {
      if is_across(lines, line, other) {
        any i in 0..row.size { row[i].line() == other }
      }
    }
}

spec fn is_in_order(row: [Entry], lines: [Line], line: Line) -> Bool {
  (row.size == 0 or not row[0].is_repeat())
    and every i in 1..row.size { follows(row[i], row[i - 1], lines, line) }
}

spec fn follows(entry: Entry, previous: Entry, lines: [Line], line: Line) -> Bool {
  earlier = position_across(lines, line, previous.line())
  later = position_across(lines, line, entry.line())
  if entry.is_repeat() { earlier == later } else { earlier.is_before(later) }
}

// The lines all have to be different.
pub fn Crossings.of(take lines: List<Line>) -> Crossings {
  require lines.size <= max_lines
  claim result.lines == old lines

  // Each pair is tested once, by its later line's band. The largest bands go first.
  count = lines.size.ceil_div(band)
  var bands = parallel.filled_by(count, later => {
    first = band * (count - 1 - later)
    test_band(lines, first, min(first + band, lines.size))
  })

  bands.reverse()
  prove are_bands(bands, lines)
  parts = parallel.filled_by(count, number => rows_of_band(lines, bands, number))
  var rows = List<List<Entry>>()
  spec all_parts = parts
  for number, part in take parts {
    invariant rows.size == min(band * number, lines.size)
    invariant every id in 0..rows.size { is_row(rows[id], lines, lines[id]) }

    rows.append(part)
  }

  Crossings { lines, rows, bands }
}

fn rows_of_band(lines: [Line], bands: [List<u16>], number: Size) -> List<List<Entry>> {
  require number < bands.size, lines.size <= max_lines
  proved require are_bands(bands, lines)
  claim result.size == min(band, lines.size - band * number)
  claim every k in 0..result.size { is_row(result[k], lines, lines[band * number + k]) }

  var rows = List<List<Entry>>(), others = [u16(0); max_lines]
  for id in band * number..min(band * number + band, lines.size) {
    invariant rows.size == id - band * number

    count = list_across(lines, bands, id, edit others)
    rows.push(sorted_row(lines, lines[id], others[..count]))
  }

  rows
}

// This is exact, except that it's always true for a line that was added by itself.
pub inline fn Crossings.may_cross(self, one: LineId, other: LineId) -> Bool {
  later = max(one, other)
  crossed = @bands.get(later / band) else return true
  later >= crossed.size or (crossed[min(one, other)] >> (later % band)) & 1 == 1
}

// Returns the first position in a line's row that isn't before a place, and whether it's there.
pub fn Crossings.locate(self, id: LineId, place: Place) -> (Size, Bool) {
  require id < @lines.size

  locate_in(@rows[id], @lines, @lines[id], place)
}

pub spec fn crosses_at(position: Position, lines: [Line], line: Line, other: Int) -> Bool {
  lines.get(other) is some(m) and crosses(line, m) and position_where(line, m) == position
}

// Returns a line that crosses this one at a point, which has to be on it.
pub fn Crossings.across(self, id: LineId, point: Point) -> u16? {
  require id < @lines.size
  claim every position: Position {
    if result is some(other)
        and geometry.is_at(point, position)
        and geometry.lies_on(position, @lines[id]) {
      crosses_at(position, @lines, @lines[id], other)
    }
  } by {
    if result is some(other) {
      place_is_exact(@lines, @lines[id], other)
      spec (found, sought) = (Place.across(@lines[id], @lines[other]), Place.of(@lines[id], point))
      places_compare(
        @lines[id],
        found,
        position_across(@lines, @lines[id], other),
        sought,
        position,
      )
    }
  }

  (at, is_known) = @locate(id, Place.of(@lines[id], point))
  if is_known { u16(@rows[id][at].line()) } else { none }
}

pub fn Crossings.add(edit self, line: Line) {
  require @lines.size < max_lines
  claim @lines == old @lines + [line]

  id: LineId = @lines.size
  @lines.push(line)
  crossed = test_band(@lines, id, id + 1)
  var others = List<u16>()
  for other in 0..id {
    invariant @rows.size == id
    invariant every i in 0..other { is_row(@rows[i], @lines, @lines[i]) }
    invariant every i in other..id { is_row(@rows[i], old @lines, @lines[i]) }

    prove is_set(crossed[other], 0) == is_across(@lines, line, other)
    proof across_is_mutual(@lines, id, other)
    proof lists_one_more(others, others + [u16(other)], @lines, line, other, other)
    proof row_stays_in_order(@rows[other], old @lines, line, @lines[other])
    if crossed[other] & 1 == 1 {
      others.push(u16(other))
      insert_last(edit @rows[other], @lines, @lines[other])
    }
  }

  proof across_is_mutual(@lines, id, id)
  @rows.push(sorted_row(@lines, line, others))
}
