// Once every target's line is on the sheet, this decides how each crease is put on its line.
import ./geometry { Point }
import ./pattern { Crease }
import ./plan { Mark, Plan }
import ./sheet { LineId, Sheet, edge_count }
import ./targets { Grouping, Target }

pub fn finish(sheet: Sheet, grouping: Grouping) -> Plan {
  var plan = mark_creases(measure_loose_creases(sheet, grouping.targets), grouping.targets)
  for crease in grouping.leftovers { plan.add_loose(crease) }
  plan
}

// The earliest line that crosses a target at each of its stops.
fn stops_on(sheet: Sheet, target: Target) -> Map<Point, LineId> {
  Map.of(sheet.stops(target.line), stop => (stop.point, stop.across))
}

// A crease that can't be marked has to be stored outright. That gives its line for nothing, so it
// takes the place of whichever step made that line.
fn measure_loose_creases(sheet: Sheet, all: [Target]) -> Sheet {
  var steps = copy sheet.steps
  for target in all {
    id = sheet.find(target.line) else panic("every target has been made")
    if id < edge_count or target.loose_ends.is_empty() { continue }
    stops = stops_on(sheet, target)
    loose =
      target.creases.first_where(crease => targets.ends(crease).any(end => not stops.has(end)))
    if loose is some(crease) { steps[id - edge_count] = :measure(crease) }
  }

  var revised = Sheet()
  for step in steps {
    _ = revised.add(step) else panic("the steps make the same lines as before")
  }

  revised
}

fn mark_creases(sheet: Sheet, all: [Target]) -> Plan {
  var plan = Plan(sheet)
  for target in all {
    line = sheet.find(target.line) else panic("every target has been made")
    stops = stops_on(sheet, target)
    for crease in unmeasured(sheet, line, target.creases) {
      [from, to] = targets.ends(crease)
      if (stops.get(from), stops.get(to)) is (some(start), some(end)) {
        mark = Mark { direction: crease.direction, line, from: start, to: end }
        if not plan.add_mark(mark) { panic("a crease's ends are different stops") }
      } else {
        plan.add_loose(crease)
      }
    }
  }

  plan
}

// Leaves out the crease that the line's own step stores. If that's listed twice, one copy remains.
fn unmeasured(sheet: Sheet, line: LineId, take creases: List<Crease>) -> List<Crease> {
  if sheet.steps.get(line - edge_count) is some(:measure(crease)) {
    _ = creases.remove(
      creases.find(crease) else panic("a target is measured by one of its creases")
    )
  }

  creases
}
