// The whole recipe for a pattern: first make the lines, and then mark the creases on them.
must not panic

import ./pattern { Crease, Direction, Pattern }
import ./sheet { LineId, Sheet, Spot }

// A crease along a line, between the points where two other lines cross it.
pub data Mark { direction: Direction, line: LineId, from: LineId, to: LineId }

// A fold is never a crease by itself. So a line that nothing is marked on is just a helper, and
// leaves no trace in the pattern.
pub type Plan {
  pub readonly sheet: Sheet,
  pub readonly marks: List<(Mark, Crease)>,
  // Creases that are stored outright, and add no line to the sheet.
  pub readonly loose: List<Crease>,
}
  // Every mark refers only to lines that have been made.
  claim every entry in @marks {
    max(entry.0.line, max(entry.0.from, entry.0.to)) < @sheet.lines.size
  }

pub fn Plan.new(take sheet: Sheet) -> Plan { Plan { sheet, marks: [], loose: [] } }

// Returns false, and changes nothing, unless the mark names two different crossings on the sheet.
pub fn Plan.add_mark(edit self, mark: Mark) -> Bool {
  from = @sheet.point(Spot { one: mark.line, other: mark.from }) else return false
  to = @sheet.point(Spot { one: mark.line, other: mark.to }) else return false
  crease = Crease.between(mark.direction, from.position(), to.position()) else return false
  @marks.push((mark, crease))
  true
}

pub fn Plan.add_loose(edit self, crease: Crease) { @loose.push(crease) }

pub fn Plan.pattern(self) -> Pattern {
  measured = @sheet.steps.filter_map(step => if step is :measure(crease) { crease } else { none })
  Pattern(measured + @marks.map(entry => entry.1) + @loose)
}

// Whether a line was folded only to help make others.
pub fn Plan.is_helper(self, line: LineId) -> Bool {
  @sheet.steps.get(line - sheet.edge_count) is some(:fold(_))
    and not @marks.any(entry => entry.0.line == line)
}
