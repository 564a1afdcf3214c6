// A plan's marks, which are written a line at a time as spans between its stops.
part of format

// For proofs: the points where a line is crossed, and the spans that are marked between them.
data Row { points: List<Position>, spans: List<Span> }

spec fn row_code(row: Row) -> [Bool] {
  opaque

  count_code(row.spans.size) + spans_code(row.spans, 0, row.points.size)
}

spec fn Row.fits(self, lines: [Line], line: Line) -> Bool {
  @spans.is_empty()
    or (crossings.are_points(@points, lines, line)
      and every span in @spans { span.fits(@points.size) })
}

spec fn crease_along(span: Span, points: [Position]) -> Crease? {
  Crease.between(span.direction(), try points.get(span.from), try points.get(span.to))
}

spec fn Row.times(self, crease: Crease) -> Int {
  opaque

  @spans.count(span => crease_along(span, @points) == crease)
}

spec fn times_marked(marks: [Mark], lines: [Line], crease: Crease) -> Int {
  marks.count(mark => crease_of(lines, mark) == crease)
}

spec fn rows_fit(rows: [Row], lines: [Line]) -> Bool {
  rows.size == lines.size and every id in 0..rows.size { rows[id].fits(lines, lines[id]) }
}

// Whether the rows have the same creases as the marks.
spec fn rows_match(rows: [Row], marks: [Mark], lines: [Line]) -> Bool {
  every crease: Crease {
    rows.sum(row => row.times(crease)) == times_marked(marks, lines, crease)
  }
}

// Whether `all` has just these lines, by these numbers.
fn is_numbering(numbers: [LineId], sheet: Sheet, all: Crossings) -> Bool {
  claim result == numbers_match(numbers, sheet.lines, all.lines)

  numbers.size == sheet.lines.size
    and (every id in 0..numbers.size { all.lines.get(numbers[id]) == sheet.lines[id] })
    and all.lines.all(line => sheet.find(line) is not none)
}

spec fn numbers_match(numbers: [LineId], lines: [Line], numbered: [Line]) -> Bool {
  numbers.size == lines.size
    and (every id in 0..numbers.size { numbered.get(numbers[id]) == lines[id] })
    and every line in numbered { lines.has(line) }
}

fn put_marks(
  edit writer: Writer,
  plan: Plan,
  all: Crossings,
  numbers: [LineId],
) -> ProofOnly<List<Row>> {
  proved require numbers_match(numbers, plan.sheet.lines, all.lines)
  claim writer.written() == (old writer).written() + result.flat_map(row_code)
  claim rows_fit(result, plan.sheet.lines) and rows_match(result, plan.marks, plan.sheet.lines)
  claim if plan.marks.is_empty() {
    every row in result { row.spans.is_empty() }
  }

  (lines, marks) = (plan.sheet.lines[..], plan.marks[..])
  var by_line = List.filled(lines.size, List<Mark>())
  for done, mark in marks {
    invariant by_line.size == lines.size
    invariant every id in 0..lines.size {
      by_line[id] == marks[..done].filter(each => each.line == id)
    }

    by_line[mark.line].push(mark)
  }

  var stop_of = [u16(0); sheet.max_lines], rows: ProofOnly<List<Row>> = proof_only([])
  for id, own in by_line {
    invariant rows.size == id
      and writer.written() == (old writer).written() + rows.flat_map(row_code)
    invariant every i in 0..id {
      rows[i].fits(lines, lines[i]) and rows[i].spans.size == by_line[i].size
    }

    invariant every crease: Crease {
      rows.sum(row => row.times(crease))
        == times_marked(marks.filter(mark => mark.line < id), lines, crease)
    }

    prove every crease: Crease {
      times_marked(marks.filter(mark => mark.line < id + 1), lines, crease)
        == times_marked(marks.filter(mark => mark.line < id), lines, crease)
          + times_marked(own, lines, crease)
    } by {
      one_more_line(marks, lines, id, crease)
    }

    row = put_row(edit writer, own, lines, id, all, numbers, edit stop_of)
    rows = proof_only(rows + [row])
  }

  prove marks.filter(mark => mark.line < lines.size) == marks
  rows
}

proof fn one_more_line(marks: [Mark], lines: [Line], id: Int, crease: Crease) {
  decreases marks.size
  claim times_marked(marks.filter(mark => mark.line < id + 1), lines, crease)
    == times_marked(marks.filter(mark => mark.line < id), lines, crease)
      + times_marked(marks.filter(mark => mark.line == id), lines, crease)

  if marks.size > 0 { one_more_line(marks[..marks.size - 1], lines, id, crease) }
}

fn put_row(
  edit writer: Writer,
  marks: [Mark],
  lines: [Line],
  id: LineId,
  all: Crossings,
  numbers: [LineId],
  edit stop_of: [u16; sheet.max_lines],
) -> ProofOnly<Row> {
  proved require numbers_match(numbers, lines, all.lines) and id < lines.size
  proved require every mark in marks { mark.line == id and is_possible(lines, mark) }
  claim writer.written() == (old writer).written() + row_code(result)
  claim result.fits(lines, lines[id]) and result.spans.size == marks.size
  claim every crease: Crease { result.times(crease) == times_marked(marks, lines, crease) }

  put_count(edit writer, marks.size)
  if marks.is_empty() { return proof_only(Row { points: [], spans: [] }) }

  stop_count = all.number_stops(numbers[id], edit stop_of)
  spec points = all.points(numbers[id])
  proof crossings.points_ignore_order(points, all.lines, lines, lines[id])

  var spans = List<Span>()
  spans.reserve_exact(marks.size)
  for done, mark in marks {
    invariant spans.size == done
    invariant every i in 0..done {
      spans[i].fits(stop_count) and crease_along(spans[i], points) == crease_of(lines, marks[i])
    }

    (one, other) = (stop_of[numbers[mark.from]], stop_of[numbers[mark.to]])
    span = Span { from: min(one, other), to: max(one, other), is_valley: mark.direction == :valley }
    proof span_is_mark(span, one, other, points, mark, lines)
    spans.push(span)
  }

  prove every crease: Crease {
    spans.count(span => crease_along(span, points) == crease) == times_marked(marks, lines, crease)
  } by {
    counting.counts_match(
      spans,
      span => crease_along(span, points) == crease,
      marks,
      mark => crease_of(lines, mark) == crease,
    )
  }

  spans.sort()
  put_spans(edit writer, spans, stop_count)
  proof_only(Row { points, spans })
}

proof fn span_is_mark(
  span: Span,
  one: Size,
  other: Size,
  points: [Position],
  mark: Mark,
  lines: [Line],
) {
  require max(mark.line, max(mark.from, mark.to)) < lines.size
  require geometry.crosses(lines[mark.line], lines[mark.from]),
    geometry.crosses(lines[mark.line], lines[mark.to])
  require points.get(one) == geometry.position_where(lines[mark.line], lines[mark.from])
  require points.get(other) == geometry.position_where(lines[mark.line], lines[mark.to])
  require span.from == min(one, other),
    span.to == max(one, other),
    span.direction() == mark.direction
  claim crease_along(span, points) == crease_of(lines, mark)
  claim is_possible(lines, mark) == (points[one] != points[other])

  mark_joins_points(lines, mark)
  pattern.positions_are_ordered(points[one], points[other], points[other])
}

fn read_marks(edit reader: Reader, all: Crossings) -> List<Mark> {
  claim every rows: List<Row> {
    if rows_fit(rows, all.lines) and rows.flat_map(row_code).is_prefix_of((old reader).rest()) {
      succeeds
        and (old reader).rest() == rows.flat_map(row_code) + reader.rest()
        and rows_match(rows, result, all.lines)
        and every mark in result { is_possible(all.lines, mark) }
    }
  }

  var marks = List<Mark>()
  for line in 0..all.lines.size {
    invariant every rows: List<Row> {
      if rows_fit(rows, all.lines) and rows.flat_map(row_code).is_prefix_of((old reader).rest()) {
        (old reader).rest() == rows[..line].flat_map(row_code) + reader.rest()
          and rows_match(rows[..line], marks, all.lines)
          and every mark in marks { is_possible(all.lines, mark) }
      }
    }

    prove every rows: List<Row> {
      if rows_fit(rows, all.lines) and rows.flat_map(row_code).is_prefix_of((old reader).rest()) {
        rows[line].fits(all.lines, all.lines[line])
          and row_code(rows[line]).is_prefix_of(reader.rest())
      }
    }

    marks.append(read_row(edit reader, all, line))
  }

  marks
}

fn read_row(edit reader: Reader, all: Crossings, line: LineId) -> List<Mark> {
  require line < all.lines.size
  claim if succeeds {
    every mark in result { is_possible(all.lines, mark) }
  }

  claim every row: Row {
    if row.fits(all.lines, all.lines[line]) and row_code(row).is_prefix_of((old reader).rest()) {
      succeeds
        and (old reader).rest() == row_code(row) + reader.rest()
        and every crease: Crease { times_marked(result, all.lines, crease) == row.times(crease) }
    }
  }

  count = reader.count()
  if count == 0 { return [] }
  stops = all.stops(line)
  spec points = all.points(line)
  proof all.has_points(line)
  proof crossings.stops_are_points(stops, points, all.lines, all.lines[line])
  prove every row: Row {
    if row.fits(all.lines, all.lines[line]) and not row.spans.is_empty() {
      row.points == points and points.size >= 2
    }
  } by {
    crossings.stops_are_points(stops, row.points, all.lines, all.lines[line])
    prove row.spans[0].fits(row.points.size)
  }

  if stops.size < 2 { fail Damage.impossible }
  spans = read_spans(edit reader, count, stops.size)
  var marks = List<Mark>()
  marks.reserve_exact(spans.size)
  for done, span in spans {
    invariant marks.size == done
    invariant every i in 0..done {
      is_possible(all.lines, marks[i])
        and crease_along(spans[i], points) == crease_of(all.lines, marks[i])
    }

    mark = Mark { direction: span.direction(), line, from: stops[span.from], to: stops[span.to] }
    proof span_is_mark(span, span.from, span.to, points, mark, all.lines)
    proof pattern.positions_are_ordered(points[span.from], points[span.to], points[span.to])
    marks.push(mark)
  }

  prove every crease: Crease {
    spans.count(span => crease_along(span, points) == crease)
      == times_marked(marks, all.lines, crease)
  } by {
    counting.counts_match(
      spans,
      span => crease_along(span, points) == crease,
      marks,
      mark => crease_of(all.lines, mark) == crease,
    )
  }

  marks
}
