// Cuts a plan down to one pass over the paper, which marks just the mountains or just the valleys.
must not panic

import ./pattern { Direction }
import ./plan { Mark, Plan }
import ./sheet { LineId, Sheet, Spot, Step, edge_count, max_lines }

// Each of these has an item for each line of the whole plan.
type LineSet = [Bool; max_lines]
type NewIds = [LineId; max_lines]

// Keeps one direction's creases, and the lines that it takes to make them. One of those lines may
// come from measuring a crease of the other direction, which this pass mustn't mark.
pub fn cut_down(plan: Plan, direction: Direction) -> Plan {
  marks = plan.marks.filter(mark => mark.direction == direction)
  (kept, ids) = keep_lines(plan.sheet, needed_lines(plan.sheet, marks, direction))
  var cut = Plan(kept)
  if not cut.add_marks(marks.map(mark => renumber_mark(mark, ids))) { never }
  cut.add_loose(plan.loose.filter(crease => crease.direction == direction))
  cut
}

fn needed_lines(whole: Sheet, marks: [Mark], direction: Direction) -> LineSet {
  var is_needed = [false; max_lines]
  for mark in marks {
    is_needed[mark.line] = true
    is_needed[mark.from] = true
    is_needed[mark.to] = true
  }

  // A step only names earlier lines, so one sweep backward finds them all.
  for index, step in reverse whole.steps {
    id = edge_count + index
    if step is :measure(crease) and crease.direction == direction { is_needed[id] = true }
    if is_needed[id] {
      for named in named_lines(step) { is_needed[named] = true }
    }
  }

  is_needed
}

fn named_lines(step: Step) -> List<LineId> {
  match step {
    :measure(_) => []
    :fold(:line_onto_line(l, m, _) | :reflect(l, m)) => [l, m]
    :fold(:perpendicular(l, p)) => [l, p.one, p.other]
    :fold(:through(p, q) | :point_onto_point(p, q)) => [p.one, p.other, q.one, q.other]
  }
}

// Carries out the needed steps on a new sheet.
fn keep_lines(whole: Sheet, is_needed: LineSet) -> (Sheet, NewIds) {
  var kept = Sheet(), ids: NewIds = [0; max_lines]
  for id in 0..edge_count { ids[id] = id }
  for index, step in whole.steps {
    id = edge_count + index
    if is_needed[id] { ids[id] = kept.add(renumber_step(step, ids)) else never }
  }

  (kept, ids)
}

fn renumber_step(step: Step, ids: NewIds) -> Step {
  :fold(fold) = step else return step
  :fold(match fold {
    :line_onto_line(l, m, is_second) => :line_onto_line(ids[l], ids[m], is_second)
    :reflect(l, mirror) => :reflect(ids[l], ids[mirror])
    :perpendicular(l, p) => :perpendicular(ids[l], renumber_spot(p, ids))
    :through(p, q) => :through(renumber_spot(p, ids), renumber_spot(q, ids))
    :point_onto_point(p, q) => :point_onto_point(renumber_spot(p, ids), renumber_spot(q, ids))
  })
}

fn renumber_spot(spot: Spot, ids: NewIds) -> Spot {
  Spot { one: ids[spot.one], other: ids[spot.other] }
}

fn renumber_mark(mark: Mark, ids: NewIds) -> Mark {
  Mark { ..mark, line: ids[mark.line], from: ids[mark.from], to: ids[mark.to] }
}
