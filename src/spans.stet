// The marks on one line, counting in stops: the points where other lines cross it.
//
// They're written in order along it. Each has a flag for starting where the one before ended, or
// else the gap between them, and then its length. A gap wraps around at the line's end, which is
// how marks can overlap.
part of format

type StopCount = Int where 0 <= it <= sheet.max_lines

// A mark, by the numbers of its two stops.
data Span { from: Size, to: Size, is_valley: Bool }

Span is Ordered

inline fn Span.direction(self) -> Direction {
  if @is_valley { :valley } else { :mountain }
}

spec fn Span.fits(self, stop_count: Int) -> Bool { @from < @to < stop_count }

// The code of the spans from `index` on.
spec fn spans_code(spans: [Span], index: Int, stop_count: Int) -> [Bool] {
  decreases spans.size - index

  if not (0 <= index < spans.size) { return [] }
  span_code(spans[index], end_before(spans, index), stop_count, spans.size - index)
    + spans_code(spans, index + 1, stop_count)
}

spec fn end_before(spans: [Span], index: Int) -> Int {
  if 0 < index <= spans.size { spans[index - 1].to } else { 0 }
}

fn put_spans(edit writer: Writer, spans: [Span], stop_count: StopCount) {
  proved require every span in spans { span.fits(stop_count) }
  claim writer.written() == (old writer).written() + spans_code(spans, 0, stop_count)

  var previous_end = 0
  for index, span in spans {
    invariant previous_end == end_before(spans, index)
    invariant writer.written() + spans_code(spans, index, stop_count)
      == (old writer).written() + spans_code(spans, 0, stop_count)

    put_flag(edit writer, not span.is_valley)
    put_start(edit writer, span.from, previous_end, stop_count, spans.size - index)
    put_end(edit writer, span.from, span.to, stop_count, spans.size - index)
    previous_end = span.to
  }
}

fn read_spans(edit reader: Reader, count: Size, stop_count: StopCount) -> List<Span> {
  require stop_count >= 2
  claim if succeeds {
    every span in result { span.fits(stop_count) }
  }

  claim every spans: List<Span> {
    if come_next(spans, count, stop_count, (old reader).rest()) {
      succeeds
        and result == spans
        and (old reader).rest() == spans_code(spans, 0, stop_count) + reader.rest()
    }
  }

  var found = List<Span>(), previous_end = 0
  for index in 0..count {
    invariant found.size == index
      and previous_end == end_before(found, index)
      and 0 <= previous_end < stop_count
    invariant every spans: List<Span> {
      if come_next(spans, count, stop_count, (old reader).rest()) {
        found == spans[..index]
          and spans_code(spans, index, stop_count)
              + (old reader).rest()[spans_code(spans, 0, stop_count).size..]
            == reader.rest()
      }
    }

    span = read_span(edit reader, previous_end, stop_count, count - index)
    found.push(span)
    previous_end = span.to
  }

  found
}

spec fn come_next(spans: [Span], count: Int, stop_count: Int, rest: [Bool]) -> Bool {
  spans.size == count
    and (every span in spans { span.fits(stop_count) })
    and spans_code(spans, 0, stop_count).is_prefix_of(rest)
}

// `left` counts this mark and those that follow it.
spec fn span_code(span: Span, previous_end: Int, stop_count: Int, left: Int) -> [Bool] {
  opaque

  direction_code(span.direction())
    + start_code(span.from, previous_end, stop_count, left)
    + end_code(span.from, span.to, stop_count, left)
}

inline fn read_span(
  edit reader: Reader,
  previous_end: Size,
  stop_count: StopCount,
  left: Size,
) -> Span {
  require previous_end < stop_count, left >= 1
  claim if succeeds { result.fits(stop_count) }
  claim every span: Span {
    if span.fits(stop_count)
        and span_code(span, previous_end, stop_count, left).is_prefix_of((old reader).rest()) {
      succeeds
        and result == span
        and (old reader).rest() == span_code(span, previous_end, stop_count, left) + reader.rest()
    }
  }

  is_valley = read_direction(edit reader) == :valley
  from = read_start(edit reader, previous_end, stop_count, left)
  Span { from, to: read_end(edit reader, from, stop_count, left), is_valley }
}

// Where a mark starts

spec fn start_code(from: Int, previous_end: Int, stop_count: Int, left: Int) -> [Bool] {
  opaque

  gap = if from >= previous_end { from - previous_end } else { from - previous_end + stop_count }
  if gap == 0 {
    flag_code(true)
  } else {
    flag_code(false) + skip_code(gap - 1, stop_count - 1, left)
  }
}

inline fn put_start(
  edit writer: Writer,
  from: Size,
  previous_end: Size,
  stop_count: StopCount,
  left: Size,
) {
  require from < stop_count, previous_end < stop_count, left >= 1
  claim writer.written()
    == (old writer).written() + start_code(from, previous_end, stop_count, left)

  gap = (from - previous_end).floor_mod(stop_count)
  put_flag(edit writer, gap == 0)
  if gap > 0 { put_skip(edit writer, gap - 1, stop_count - 1, left) }
}

inline fn read_start(
  edit reader: Reader,
  previous_end: Size,
  stop_count: StopCount,
  left: Size,
) -> Size {
  require previous_end < stop_count, left >= 1
  claim if succeeds { result < stop_count }
  claim every from in 0..stop_count {
    if start_code(from, previous_end, stop_count, left).is_prefix_of((old reader).rest()) {
      succeeds
        and result == from
        and (old reader).rest() == start_code(from, previous_end, stop_count, left) + reader.rest()
    }
  }

  if reader.flag() { return previous_end }
  from = previous_end + 1 + read_skip(edit reader, stop_count - 1, left)
  if from < stop_count { from } else { from - stop_count }
}

// Where it ends

// A line's last mark often runs to the paper's edge.
spec fn end_code(from: Int, to: Int, stop_count: Int, left: Int) -> [Bool] {
  opaque

  length = skip_code(to - from - 1, stop_count - from - 1, left)
  if left > 1 { return length }
  if to == stop_count - 1 { flag_code(true) } else { flag_code(false) + length }
}

inline fn put_end(edit writer: Writer, from: Size, to: Size, stop_count: StopCount, left: Size) {
  require from < to < stop_count, left >= 1
  claim writer.written() == (old writer).written() + end_code(from, to, stop_count, left)

  runs_out = left == 1 and to == stop_count - 1
  if left == 1 { put_flag(edit writer, runs_out) }
  if not runs_out {
    put_skip(edit writer, to - from - 1, stop_count - from - 1, left)
  }
}

inline fn read_end(edit reader: Reader, from: Size, stop_count: StopCount, left: Size) -> Size {
  require from < stop_count, left >= 1
  claim if succeeds { from < result < stop_count }
  claim every to in from + 1..stop_count {
    if end_code(from, to, stop_count, left).is_prefix_of((old reader).rest()) {
      succeeds
        and result == to
        and (old reader).rest() == end_code(from, to, stop_count, left) + reader.rest()
    }
  }

  runs_out = left == 1 and reader.flag()
  if not runs_out {
    return from + 1 + read_skip(edit reader, stop_count - from - 1, left)
  }

  if from == stop_count - 1 { fail Damage.impossible }
  stop_count - 1
}

// Skipping stops

// A number of stops below `room`, with `left` marks still to write. For the last mark, any is as
// likely as another. Before that, the number is split by the spacing that the marks would have if
// they were spread evenly.
spec fn skip_code(skip: Int, room: Int, left: Int) -> [Bool] {
  opaque

  if left <= 1 { return choice_code(skip, room) }
  step = max(room / (2 * left), 1)
  count_code(skip / step) + choice_code(skip % step, step)
}

fn put_skip(edit writer: Writer, skip: StopCount, room: StopCount, left: Size) {
  require skip < room, left >= 1
  claim writer.written() == (old writer).written() + skip_code(skip, room, left)

  if left == 1 { return put_below(edit writer, skip, room) }
  put_count(edit writer, skip / spacing(room, left))
  put_below(edit writer, skip % spacing(room, left), spacing(room, left))
}

fn read_skip(edit reader: Reader, room: StopCount, left: Size) -> Size {
  require left >= 1
  claim if succeeds { result < room }
  claim every skip in 0..room {
    if skip_code(skip, room, left).is_prefix_of((old reader).rest()) {
      succeeds
        and result == skip
        and (old reader).rest() == skip_code(skip, room, left) + reader.rest()
    }
  }

  if room == 0 { fail Damage.impossible }
  if left == 1 { return reader.below(room) }
  whole = reader.count()
  if whole > room / spacing(room, left) { fail Damage.impossible }
  skip = whole * spacing(room, left) + reader.below(spacing(room, left))
  if skip >= room { fail Damage.impossible }
  skip
}

fn spacing(room: StopCount, left: Size) -> StopCount {
  require left >= 1
  claim result >= 1

  max(room / (2 * left), 1)
}
