// Once every target's line is on the sheet, this decides how each crease is put on its line.
import ../format
import ../geometry { Point }
import ./helpers { Candidate, Depth, Pool }
import ../pattern { Crease }
import ../plan { Mark, Plan }
import ../sheet { LineId, Sheet, edge_count }
import ./targets { Grouping, Target }

// About how many folds are tried as helpers for the creases' ends.
const pool_size = 50_000

pub fn finish(take sheet: Sheet, grouping: Grouping, depth: Depth) -> Plan {
  pin_loose_ends(edit sheet, grouping.targets, depth)
  var plan = mark_creases(measure_unmarkable(sheet, grouping.targets), grouping.targets)
  plan.add_outright(grouping.leftovers)
  plan
}

// The earliest line that crosses a target at each of its stops.
fn stops_on(sheet: Sheet, target: Target) -> Map<Point, LineId> {
  Map.of(sheet.stops(target.line), stop => (stop.point, stop.across))
}

// The target's creases that have an end at which no line crosses it.
fn unmarkable(target: Target, stops: Map<Point, LineId>) -> List<Crease> {
  target.creases.filter(crease => targets.ends(crease).any(end => not stops.has(end)))
}

// Folds helpers across the loose ends on a line, if that's cheaper than measuring their creases.
fn pin_loose_ends(edit sheet: Sheet, all: [Target], depth: Depth) {
  hopeful = all.filter(target => 1 <= target.loose_ends.size <= depth)
  if hopeful.is_empty() { return }
  candidates = Pool.of(sheet, pool_size).candidates(sheet)
  for target in hopeful {
    for pin in pins_that_pay(sheet, target, candidates) else [] {
      _ = sheet.add(:fold(pin.fold)) else panic("a line through a loose end is new")
    }
  }
}

fn pins_that_pay(sheet: Sheet, target: Target, candidates: [Candidate]) -> List<Candidate>? {
  id = sheet.find(target.line) else panic("every target has been made")
  :fold(fold) = try sheet.steps.get(id - edge_count) else return none

  // Without pins, one of these creases would be measured in place of the line's fold.
  stops = stops_on(sheet, target)
  count = sheet.lines.size
  var saving = unmarkable(target, stops).sum(crease => {
    format.step_bits(:measure(crease), count)
      - targets.mark_bits(crease, target.creases.size, count)
  }) - format.step_bits(:fold(fold), id)

  var pins = List<Candidate>()
  for end in target.loose_ends.filter(end => not stops.has(end)) {
    pin = try candidates.first_where(candidate => candidate.line.has(end))
    saving -= pin.bits
    pins.push(pin)
  }

  if saving >= 0 and pins.size <= sheet.room() { pins } else { none }
}

// A crease that can't be marked has to be stored outright. That gives its line for nothing, so it
// takes the place of whichever step made that line.
fn measure_unmarkable(sheet: Sheet, all: [Target]) -> Sheet {
  var steps = copy sheet.steps
  for target in all {
    id = sheet.find(target.line) else panic("every target has been made")
    if id < edge_count or target.loose_ends.is_empty() { continue }
    first = unmarkable(target, stops_on(sheet, target)).first()
    if first is some(crease) { steps[id - edge_count] = :measure(crease) }
  }

  var revised = Sheet()
  for step in steps {
    _ = revised.add(step) else panic("the steps make the same lines as before")
  }

  revised
}

fn mark_creases(sheet: Sheet, all: [Target]) -> Plan {
  var plan = Plan(sheet)
  for target in all {
    line = sheet.find(target.line) else panic("every target has been made")
    stops = stops_on(sheet, target)
    for crease in unmeasured(sheet, line, target.creases) {
      [from, to] = targets.ends(crease)
      if (stops.get(from), stops.get(to)) is (some(start), some(end)) {
        mark = Mark { direction: crease.direction, line, from: start, to: end }
        if not plan.add_marks([mark]) { panic("a crease's ends are different stops") }
      } else {
        plan.add_outright([crease])
      }
    }
  }

  plan
}

// Leaves out the crease that the line's own step stores. If that's listed twice, one copy remains.
fn unmeasured(sheet: Sheet, line: LineId, take creases: List<Crease>) -> List<Crease> {
  if sheet.steps.get(line - edge_count) is some(:measure(crease)) {
    _ = creases.remove(
      creases.find(crease) else panic("a target is measured by one of its creases")
    )
  }

  creases
}
