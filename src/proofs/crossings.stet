// The lemmas behind the claims in crossings.stet and its parts.
part of crossings

import ../fraction

// Finding the lines

proof fn across_is_mutual(lines: [Line], one: Size, other: Size) {
  require one < lines.size, other < lines.size
  claim is_across(lines, lines[one], other) == is_across(lines, lines[other], one)
  claim not is_across(lines, lines[one], one)
}

proof fn lanes_are_lines(
  part: Band,
  lines: [Line],
  first: Size,
  end: Size,
  other: Size,
  meets: u16,
  is_large: u16,
) {
  require first <= end <= lines.size, end <= first + band, other < end
  require every k in 0..end - first { part.has(k, lines[first + k]) }
  require every k in end - first..band { part.a[k] == 0 and part.b[k] == 0 }
  require every k in 0..band {
    part.lane_is_right(k, lines[other], other - first, meets, is_large)
  }

  claim every k in 0..band {
    (is_sure, is_unsure) = (is_set(meets & ~is_large, k), is_set(meets & is_large, k))
    (is_sure or is_unsure) == is_doubtful(lines, first, end, other, k)
      and if is_later_across(lines, first, end, other, k) {
        is_sure or is_unsure
      } else {
        not is_sure
      }
  }
}

proof fn later_bits(lines: [Line], bands: [List<u16>], id: LineId, later: Size) {
  require are_bands(bands, lines), id < lines.size, id / band <= later < bands.size
  claim id < bands[later].size
  claim every k in 0..band {
    is_set(bands[later][id], k)
      == (band * later + k >= id and is_across(lines, lines[id], band * later + k))
  } by {
    if band * later + k < lines.size { across_is_mutual(lines, id, band * later + k) }
  }
}

// With no crossing from `end` up to `other`, the list is right with that line if it crosses too.
proof fn lists_one_more(
  before: [u16],
  after: [u16],
  lines: [Line],
  line: Line,
  end: Int,
  other: LineId,
) {
  require are_across(before, lines, line, end), end <= other
  require every skipped in end..other { not is_across(lines, line, skipped) }
  require after.size == before.size + 1, after[before.size] == other
  require every i in 0..before.size { after[i] == before[i] }
  claim are_across(
    if is_across(lines, line, other) { after } else { after[..before.size] },
    lines,
    line,
    other + 1,
  )
}

// Putting them in order

pub proof fn place_is_exact(lines: [Line], line: Line, other: Int) {
  require is_across(lines, line, other)
  claim 0 <= other < lines.size
    and Place.across(line, lines[other]).is_of(line, position_across(lines, line, other))
}

proof fn places_compare(line: Line, one: Place, p: Position, other: Place, q: Position) {
  require one.is_of(line, p), other.is_of(line, q)
  claim (one.compare(other) < 0) == p.is_before(q)
  claim (one.compare(other) > 0) == q.is_before(p)
  claim (one.compare(other) == 0) == (p == q)

  spec (f, g) = if line.b == 0 { (p.y, q.y) } else { (p.x, q.x) }
  geometry.one_coordinate_is_enough(line, p, q)
  fraction.has_one_spelling(f, g)
}

proof fn entries_compare(one: Entry, other: Entry, lines: [Line], line: Line) {
  require is_across(lines, line, one.line()), is_across(lines, line, other.line())

  spec order = place_of(one, lines, line).compare(place_of(other, lines, line))
  spec (p, q) =
    (position_across(lines, line, one.line()), position_across(lines, line, other.line()))
  claim (order < 0) == p.is_before(q) and (order > 0) == q.is_before(p) and (order == 0) == (p == q)

  place_is_exact(lines, line, one.line())
  places_compare(line, place_of(one, lines, line), p, place_of(other, lines, line), q)
}

spec fn is_earlier(one: Entry, other: Entry, lines: [Line], line: Line) -> Bool {
  place_of(one, lines, line).compare(place_of(other, lines, line)) < 0
}

proof fn places_are_ordered(row: [Entry], lines: [Line], line: Line) {
  require has_all_across(row, lines, line)
  claim is_strict_weak_order(row, (one, other) => is_earlier(one, other, lines, line))

  prove every a in row {
    every b in row {
      every c in row {
        if is_earlier(a, c, lines, line) {
          is_earlier(a, b, lines, line) or is_earlier(b, c, lines, line)
        }
      }
    }
  } by {
    entries_compare(a, b, lines, line)
    entries_compare(a, c, lines, line)
  }
}

proof fn keys_give_all(
  others: [u16],
  unsorted: [u32],
  keys: [u32],
  row: [Entry],
  lines: [Line],
  line: Line,
) {
  require are_across(others, lines, line, lines.size), is_permutation(keys, unsorted)
  require unsorted.size == others.size,
    every i in 0..others.size { Int(unsorted[i]) % max_lines == others[i] }
  require row.size == keys.size,
    every i in 0..keys.size { row[i].line() == Int(keys[i]) % max_lines }
  claim has_all_across(row, lines, line)

  prove every j in 0..others.size {
    any i in 0..row.size { row[i].line() == others[j] }
  }
}

proof fn sorting_keeps_all(before: [Entry], after: [Entry], lines: [Line], line: Line) {
  require has_all_across(before, lines, line), is_permutation(after, before)
  claim has_all_across(after, lines, line)
}

// Adding a line

spec fn lacks_only_last(row: [Entry], lines: [Line], line: Line) -> Bool {
  row.size < lines.size
    and is_in_order(row, lines, line)
    and (every i in 0..row.size { is_across(lines, line, row[i].line()) })
    and every other in 0..lines.size - 1 {
      if is_across(lines, line, other) {
        any i in 0..row.size { row[i].line() == other }
      }
    }
}

proof fn row_stays_in_order(row: [Entry], lines: [Line], added: Line, line: Line) {
  require is_row(row, lines, line)
  claim lacks_only_last(row, lines + [added], line)

  prove every other in 0..lines.size {
    is_across(lines + [added], line, other) == is_across(lines, line, other)
      and position_across(lines + [added], line, other) == position_across(lines, line, other)
  }
}

proof fn insertion_gives_row(before: [Entry], after: [Entry], at: Size, lines: [Line], line: Line) {
  require lacks_only_last(before, lines, line), is_across(lines, line, lines.size - 1)
  require at <= before.size, after.size == before.size + 1, after[at].line() == lines.size - 1
  require every i in 0..at { after[i] == before[i] },
    every i in at..before.size { after[i + 1] == before[i] }
  require if at == 0 {
    not after[at].is_repeat()
  } else {
    follows(after[at], before[at - 1], lines, line)
  }

  require at == before.size or follows(before[at], after[at], lines, line)
  claim is_row(after, lines, line)

  prove every j in 0..before.size {
    any i in 0..after.size { after[i] == before[j] }
  }
}

// Numbering the stops

spec fn points_of(row: [Entry], end: Int, lines: [Line], line: Line) -> [Position] {
  require 0 <= end <= row.size
  decreases end
  claim result.size == point_count(row, end)

  if end == 0 { return [] }
  earlier = points_of(row, end - 1, lines, line)
  if row[end - 1].is_repeat() {
    earlier
  } else {
    earlier + [position_across(lines, line, row[end - 1].line())]
  }
}

proof fn points_so_far(row: [Entry], end: Int, lines: [Line], line: Line) {
  require is_in_order(row, lines, line), 0 <= end <= row.size
  decreases end

  spec points = points_of(row, end, lines, line)
  claim every i in 1..points.size { points[i - 1].is_before(points[i]) }
  claim every i in 0..end {
    points.get(point_count(row, i + 1) - 1) == position_across(lines, line, row[i].line())
  }

  claim every point in points {
    any i in 0..end { position_across(lines, line, row[i].line()) == point }
  }

  if end > 0 { points_so_far(row, end - 1, lines, line) }
}

proof fn row_has_points(row: [Entry], lines: [Line], line: Line) {
  require is_row(row, lines, line)

  spec points = points_of(row, row.size, lines, line)
  claim are_points(points, lines, line)
  claim every i in 0..row.size {
    points.get(point_count(row, i + 1) - 1) == position_across(lines, line, row[i].line())
  }

  points_so_far(row, row.size, lines, line)
  pattern.rise_by_steps(points)
  prove every other in 0..lines.size {
    if crosses(line, lines[other]) { points.has(position_where(line, lines[other])) }
  } by {
    prove is_across(lines, line, other)
  }

  prove every i in 0..row.size {
    any m in lines {
      crosses(line, m) and position_where(line, m) == position_across(lines, line, row[i].line())
    }
  } by {
    prove is_across(lines, line, row[i].line()) and lines.has(lines[row[i].line()])
  }
}
