// Puts the lines that cross one line in order along it, which makes that line's row.
part of crossings

import sorted/numbers

type Magnitude = Int where 0 <= it <= geometry.max_wide

// How far along a line a point is, as a fraction: its x, or its y if the line is upright.
pub type Place { above: Magnitude, below: Magnitude }

pub inline fn Place.of(line: Line, point: Point) -> Place {
  Place { above: if line.b == 0 { point.y } else { point.x }, below: point.w }
}

// The two lines have to meet on the paper.
pub inline fn Place.across(l: Line, m: Line) -> Place {
  above = if l.b == 0 { l.c * m.a - l.a * m.c } else { l.b * m.c - l.c * m.b }
  Place { above: above.abs(), below: (l.a * m.b - l.b * m.a).abs() }
}

// This is negative if this place comes first, and 0 if the two are the same.
inline fn Place.compare(self, other: Place) -> i128 {
  i128(@above) * other.below - i128(other.above) * @below
}

// Whether this is the place of a position on the line.
pub spec fn Place.is_of(self, line: Line, position: Position) -> Bool {
  opaque

  along = if line.b == 0 { position.y } else { position.x }
  geometry.lies_on(position, line)
    and @below > 0
    and along.numerator * @below == @above * along.denominator
}

// A row is first sorted by which of this many cells each crossing seems to fall in.
const cells = (1 << 32) / max_lines - 1

fn sorted_row(lines: [Line], line: Line, others: [u16]) -> List<Entry> {
  require lines.size <= max_lines
  proved require are_across(others, lines, line, lines.size)
  claim is_row(result, lines, line)

  var keys = others.map(other => {
    place = Place.across(line, lines[other])
    cell = (F64(place.above) / F64(place.below) * F64(cells)).to_int_clamped(0, cells)
    u32(cell * max_lines + other)
  })

  spec unsorted = keys
  numbers.sort_u32s(edit keys)
  var row = keys.map(key => Entry(Int(key) % max_lines, false))
  proof keys_give_all(others, unsorted, keys, row, lines, line)
  if note_repeats(edit row, lines, line) { return row }

  // Some crossings were too close for the cells to tell apart.
  spec rough = row
  proof places_are_ordered(row, lines, line)
  row.sort_with(
    (one, other) => place_of(one, lines, line).compare(place_of(other, lines, line)) < 0
  )
  proof sorting_keeps_all(rough, row, lines, line)
  prove every i in 1..row.size { not is_earlier(row[i], row[i - 1], lines, line) }
  _ = note_repeats(edit row, lines, line)
  row
}

// A row only has lines that exist. Any other entry gets a place so that claims can compare it.
inline fn place_of(entry: Entry, lines: [Line], line: Line) -> Place {
  Place.across(line, lines.get(entry.line()) else line)
}

// Returns false if the row is out of order.
fn note_repeats(edit row: [Entry], lines: [Line], line: Line) -> Bool {
  proved require has_all_across(row, lines, line)
  claim row.size == old row.size and has_all_across(row, lines, line)
  claim if result { is_in_order(row, lines, line) }
  claim result or any i in 1..row.size { is_earlier((old row)[i], (old row)[i - 1], lines, line) }

  if row.is_empty() { return true }
  row[0] = Entry(row[0].line(), false)
  var previous = place_of(row[0], lines, line)
  for at in 1..row.size {
    invariant row.size == old row.size
      and every i in 0..row.size { row[i].line() == (old row)[i].line() }
    invariant previous == place_of(row[at - 1], lines, line) and not row[0].is_repeat()

    place = place_of(row[at], lines, line)
    order = place.compare(previous)
    proof entries_compare(row[at], row[at - 1], lines, line)
    if order < 0 { return false }
    row[at] = Entry(row[at].line(), order == 0)
    previous = place
  }

  true
}

inline fn locate_in(row: [Entry], lines: [Line], line: Line, place: Place) -> (Size, Bool) {
  claim result.0 <= row.size
  claim result.0 == 0 or place_of(row[result.0 - 1], lines, line).compare(place) < 0
  claim result.0 == row.size or place_of(row[result.0], lines, line).compare(place) >= 0
  claim result.1
    == (result.0 < row.size and place_of(row[result.0], lines, line).compare(place) == 0)

  at = row.partition_point(entry => place_of(entry, lines, line).compare(place) < 0)
  (at, at < row.size and place_of(row[at], lines, line).compare(place) == 0)
}

// Puts the last of the lines in a row that has all the others.
fn insert_last(edit row: List<Entry>, lines: [Line], line: Line) {
  require 0 < lines.size <= max_lines
  proved require lacks_only_last(row, lines, line) and is_across(lines, line, lines.size - 1)
  claim is_row(row, lines, line)

  last = Entry(lines.size - 1, false)
  (at, is_known) = locate_in(row, lines, line, place_of(last, lines, line))
  proof if at > 0 { entries_compare(row[at - 1], last, lines, line) }
  proof if at < row.size { entries_compare(row[at], last, lines, line) }
  row.insert(at + Int(is_known), Entry(last.line(), is_known))
  proof insertion_gives_row(old row, row, at + Int(is_known), lines, line)
}
