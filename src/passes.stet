// Cuts a plan down to one pass over the paper, which marks just the mountains or just the valleys.
must not panic

part proofs/passes

import ./counting
import ./geometry { Line }
import ./pattern { Crease, Direction }
import ./plan { Mark, Plan, crease_of, is_possible }
import ./sheet { LineId, Sheet, Spot, Step, edge_count, line_among, max_lines, uses_only }

// Each of these has an item for each line of the whole plan.
type LineSet = [Bool; max_lines]
type NewIds = [LineId; max_lines]

// Keeps one direction's creases, and the lines that it takes to make them. One of those lines may
// come from measuring a crease of the other direction, which this pass mustn't mark.
pub fn cut_down(plan: Plan, direction: Direction) -> Plan {
  claim every crease: Crease {
    if crease.direction == direction { result.times(crease) == plan.times(crease) }
  }

  claim every mark in result.marks { mark.direction == direction }
  claim every crease in result.outright { crease.direction == direction }

  marks = plan.marks.filter(mark => mark.direction == direction)
  outright = plan.outright.filter(crease => crease.direction == direction)
  (kept, ids) = keep_lines(plan.sheet, needed_lines(plan.sheet, marks, direction))
  renumbered = marks.map(mark => renumber_mark(mark, ids))
  proof renumbering_keeps_creases(marks, renumbered, plan.sheet.lines, kept.lines, ids)
  prove every crease: Crease {
    if crease.direction == direction {
      kept.steps.count_of(:measure(crease)) == plan.sheet.steps.count_of(:measure(crease))
    }
  } by {
    kept.measures_once(crease)
    plan.sheet.measures_once(crease)
  }

  prove every crease: Crease {
    if crease.direction == direction {
      times_marked(crease, marks, plan.sheet.lines)
        == times_marked(crease, plan.marks, plan.sheet.lines)
    }
  }

  var cut = Plan(kept)
  if not cut.add_marks(renumbered) { never }
  cut.add_outright(outright)
  cut
}

fn needed_lines(whole: Sheet, marks: [Mark], direction: Direction) -> LineSet {
  claim every mark in marks { result[mark.line] and result[mark.from] and result[mark.to] }
  claim every i in 0..whole.steps.size {
    if measures(whole.steps[i], direction) { result[edge_count + i] }
  }

  claim is_closed(result, whole.steps)

  var is_needed = [false; max_lines]
  for done, mark in marks {
    invariant every i in 0..done {
      is_needed[marks[i].line] and is_needed[marks[i].from] and is_needed[marks[i].to]
    }

    is_needed[mark.line] = true
    is_needed[mark.from] = true
    is_needed[mark.to] = true
  }

  // A step only names earlier lines, so one sweep backward finds them all.
  for index, step in reverse whole.steps {
    invariant every i in index..whole.steps.size {
      if is_needed[edge_count + i] {
        every line: LineId {
          if names(whole.steps[i], line) { is_needed[line] }
        }
      }
    }

    id = edge_count + index
    if step is :measure(crease) and crease.direction == direction { is_needed[id] = true }
    if is_needed[id] { add_named_lines(edit is_needed, step) }
  }

  is_needed
}

fn add_named_lines(edit lines: LineSet, step: Step) {
  claim every line: LineId { lines[line] == ((old lines)[line] or names(step, line)) }

  named: List<LineId> = match step {
    :measure(_) => []
    :fold(:line_onto_line(l, m, _) | :reflect(l, m)) => [l, m]
    :fold(:perpendicular(l, p)) => [l, p.one, p.other]
    :fold(:through(p, q) | :point_onto_point(p, q)) => [p.one, p.other, q.one, q.other]
  }

  for id in named { lines[id] = true }
}

// Carries out the needed steps on a new sheet.
fn keep_lines(whole: Sheet, is_needed: LineSet) -> (Sheet, NewIds) {
  proved require is_closed(is_needed, whole.steps)
  claim every line in 0..whole.lines.size {
    if is_needed[line] { is_carried(line, whole.lines, result.0.lines, result.1) }
  }

  claim every crease: Crease {
    result.0.steps.has(:measure(crease)) == any i in 0..whole.steps.size {
      is_needed[edge_count + i] and whole.steps[i] == :measure(crease)
    }
  }

  var kept = Sheet(), ids: NewIds = [0; max_lines]
  for id in 0..edge_count {
    invariant every edge in 0..id { ids[edge] == edge }

    ids[id] = id
  }

  for index, step in whole.steps {
    invariant kept.steps.size <= index
    invariant every line in 0..edge_count + index {
      if line < edge_count or is_needed[line] { is_carried(line, whole.lines, kept.lines, ids) }
    }

    invariant every line in edge_count + index..whole.lines.size {
      not kept.lines.has(whole.lines[line])
    }

    invariant every crease: Crease {
      kept.steps.has(:measure(crease)) == any i in 0..index {
        is_needed[edge_count + i] and whole.steps[i] == :measure(crease)
      }
    }

    id = edge_count + index
    if not is_needed[id] { continue }
    proof makes_same_line(step, whole.lines[..id], kept.lines, ids)
    ids[id] = kept.add(renumber_step(step, ids)) else never
  }

  (kept, ids)
}

fn renumber_step(step: Step, ids: NewIds) -> Step {
  :fold(fold) = step else return step
  :fold(match fold {
    :line_onto_line(l, m, is_second) => :line_onto_line(ids[l], ids[m], is_second)
    :reflect(l, mirror) => :reflect(ids[l], ids[mirror])
    :perpendicular(l, p) => :perpendicular(ids[l], renumber_spot(p, ids))
    :through(p, q) => :through(renumber_spot(p, ids), renumber_spot(q, ids))
    :point_onto_point(p, q) => :point_onto_point(renumber_spot(p, ids), renumber_spot(q, ids))
  })
}

fn renumber_spot(spot: Spot, ids: NewIds) -> Spot {
  Spot { one: ids[spot.one], other: ids[spot.other] }
}

fn renumber_mark(mark: Mark, ids: NewIds) -> Mark {
  Mark { ..mark, line: ids[mark.line], from: ids[mark.from], to: ids[mark.to] }
}
