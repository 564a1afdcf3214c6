// Why a pass's renumbered steps and marks give the same lines and creases as the whole plan's.
part of passes

spec fn names(step: Step, line: Int) -> Bool {
  match step {
    :measure(_) => false
    :fold(:line_onto_line(l, m, _) | :reflect(l, m)) => line == l or line == m
    :fold(:perpendicular(l, p)) => line == l or line == p.one or line == p.other
    :fold(:through(p, q) | :point_onto_point(p, q)) =>
      line == p.one or line == p.other or line == q.one or line == q.other
  }
}

spec fn measures(step: Step, direction: Direction) -> Bool {
  step is :measure(crease) and crease.direction == direction
}

// Whether the steps that make these lines name no others.
spec fn is_closed(lines: LineSet, steps: [Step]) -> Bool {
  every i in 0..min(steps.size, max_lines - edge_count) {
    if lines[edge_count + i] {
      every line: LineId {
        if names(steps[i], line) { lines[line] }
      }
    }
  }
}

// Whether a line's new number stands for the same line as its old one.
spec fn is_carried(line: LineId, before: [Line], after: [Line], ids: NewIds) -> Bool {
  line < before.size and ids[line] < after.size and after[ids[line]] == before[line]
}

proof fn makes_same_line(step: Step, before: [Line], after: [Line], ids: NewIds) {
  require before.size <= max_lines, after.size <= max_lines
  require every line: LineId {
    if names(step, line) { is_carried(line, before, after, ids) }
  }

  claim line_among(after, renumber_step(step, ids)) == line_among(before, step)
}

spec fn times_marked(crease: Crease, marks: [Mark], lines: [Line]) -> Int {
  require lines.size <= max_lines

  marks.count(mark => crease_of(lines, mark) == crease)
}

proof fn renumbering_keeps_creases(
  marks: [Mark],
  renumbered: [Mark],
  before: [Line],
  after: [Line],
  ids: NewIds,
) {
  require before.size <= max_lines, after.size <= max_lines
  require renumbered.size == marks.size,
    every i in 0..marks.size { renumbered[i] == renumber_mark(marks[i], ids) }
  require every mark in marks {
    is_possible(before, mark)
      and is_carried(mark.line, before, after, ids)
      and is_carried(mark.from, before, after, ids)
      and is_carried(mark.to, before, after, ids)
  }

  claim every mark in renumbered { is_possible(after, mark) }
  claim every crease: Crease {
    times_marked(crease, renumbered, after) == times_marked(crease, marks, before)
  } by {
    counting.counts_match(
      renumbered,
      mark => crease_of(after, mark) == crease,
      marks,
      mark => crease_of(before, mark) == crease,
    )
  }
}
