// Numbers a line's stops: the different points in its row, which are what a file's marks count.
part of crossings

// Whether these name each point where a line is crossed, in order, by the earliest line there.
pub spec fn are_stops(stops: [u16], lines: [Line], line: Line) -> Bool {
  (every i in 0..stops.size { is_across(lines, line, stops[i]) })
    and (every i in 1..stops.size {
      position_across(lines, line, stops[i - 1]).is_before(position_across(lines, line, stops[i]))
    })
    and every other in 0..lines.size {
      if is_across(lines, line, other) { has_stop_for(other, stops, lines, line) }
    }
}

spec fn has_stop_for(other: Int, stops: [u16], lines: [Line], line: Line) -> Bool {
  any i in 0..stops.size {
    stops[i] <= other
      and position_across(lines, line, stops[i]) == position_across(lines, line, other)
  }
}

// How many different points the first entries of a row are at.
spec fn point_count(row: [Entry], end: Int) -> Int {
  require 0 <= end <= row.size
  decreases end
  claim 0 <= result <= end

  if end == 0 {
    0
  } else {
    point_count(row, end - 1) + Int(not row[end - 1].is_repeat())
  }
}

// Returns the earliest line at each point where this one is crossed, in order along it.
pub fn Crossings.stops(self, id: LineId) -> List<u16> {
  require id < @lines.size
  claim are_stops(result, @lines, @lines[id]) and result.size <= max_lines

  row = @rows[id][..]
  var stops = List<u16>.filled(row.size, 0), count = 0, earliest = 0
  for at, entry in row {
    invariant stops.size == row.size and count == point_count(row, at) and 0 <= earliest < max_lines
    invariant if at > 0 { count > 0 and stops[count - 1] == earliest }
    invariant every i in 0..count { is_across(@lines, @lines[id], stops[i]) }
    invariant every i in 1..count {
      position_across(@lines, @lines[id], stops[i - 1])
        .is_before(position_across(@lines, @lines[id], stops[i]))
    }

    invariant every i in 0..at {
      number = point_count(row, i + 1) - 1
      0 <= number < count
        and stops[number] <= row[i].line()
        and position_across(@lines, @lines[id], stops[number])
          == position_across(@lines, @lines[id], row[i].line())
    }

    prove at == 0 or follows(entry, row[at - 1], @lines, @lines[id])
    is_new = Int(not entry.is_repeat())
    count += is_new
    earliest = min(earliest + max_lines * is_new, entry.line())
    stops[count - 1] = u16(earliest)
  }

  stops.truncate(count)

  stops
}

// Whether these are the points where a line is crossed, in order.
pub spec fn are_points(points: [Position], lines: [Line], line: Line) -> Bool {
  opaque

  pattern.are_rising(points)
    and (every m in lines {
      if crosses(line, m) { points.has(position_where(line, m)) }
    })
    and every point in points {
      any m in lines { crosses(line, m) and position_where(line, m) == point }
    }
}

// So a mark's stops are the same points however the lines are numbered.
pub proof fn points_ignore_order(points: [Position], lines: [Line], reordered: [Line], line: Line) {
  require are_points(points, lines, line)
  require every m in lines { reordered.has(m) }, every m in reordered { lines.has(m) }
  claim are_points(points, reordered, line)
}

pub proof fn stops_are_points(stops: [u16], points: [Position], lines: [Line], line: Line) {
  require are_stops(stops, lines, line), are_points(points, lines, line)
  claim stops.size == points.size
  claim every i in 0..stops.size {
    stops[i] < lines.size
      and crosses(line, lines[stops[i]])
      and position_where(line, lines[stops[i]]) == points[i]
  }

  spec named = stops.map(stop => position_across(lines, line, stop))
  pattern.rise_by_steps(named)
  prove every other in 0..lines.size {
    if crosses(line, lines[other]) { named.has(position_where(line, lines[other])) }
  } by {
    prove is_across(lines, line, other) and has_stop_for(other, stops, lines, line)
  }

  pattern.rise_one_way(named, points)
}

pub spec fn Crossings.points(self, id: LineId) -> [Position] {
  require id < @lines.size

  points_of(@rows[id], @rows[id].size, @lines, @lines[id])
}

pub proof fn Crossings.has_points(self, id: LineId) {
  require id < @lines.size
  claim are_points(@points(id), @lines, @lines[id]) and pattern.are_rising(@points(id))

  row_has_points(@rows[id], @lines, @lines[id])
}

// Writes down which of this line's stops each line that crosses it is at, and returns their count.
pub fn Crossings.number_stops(self, id: LineId, edit stop_of: [u16; max_lines]) -> Size {
  require id < @lines.size
  claim are_points(@points(id), @lines, @lines[id])
    and result == @points(id).size
    and result <= max_lines
  claim every other in 0..@lines.size {
    if crosses(@lines[id], @lines[other]) {
      @points(id).get(stop_of[other]) == position_where(@lines[id], @lines[other])
    }
  } by {
    prove is_across(@lines, @lines[id], other)
    prove @points(id).get(stop_of[other]) == position_across(@lines, @lines[id], other)
  }

  row = @rows[id][..]
  spec points = @points(id)
  proof row_has_points(row, @lines, @lines[id])
  var count = 0
  for at, entry in row {
    invariant count == point_count(row, at)
    invariant every i in 0..at {
      points.get(stop_of[row[i].line()]) == position_across(@lines, @lines[id], row[i].line())
    }

    count += Int(not entry.is_repeat())
    stop_of[entry.line()] = u16(count - 1)
  }

  count
}
