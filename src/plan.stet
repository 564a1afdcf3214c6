// The whole recipe for a pattern: first make the lines, and then mark the creases on them.
import parallel
import ./geometry { Meeting }
import ./pattern { Crease, Direction, Pattern }
import ./sheet { LineId, Sheet, Spot }

// A crease along a line, between the points where two other lines cross it.
pub data Mark { direction: Direction, line: LineId, from: LineId, to: LineId }

// A fold is never a crease by itself. So a line that nothing is marked on is just a helper, and
// leaves no trace in the pattern.
pub type Plan {
  pub readonly sheet: Sheet,
  pub readonly marks: List<Mark>,
  // Creases that are stored outright, and add no line to the sheet.
  pub readonly loose: List<Crease>,
  is_marked: [Bool; sheet.max_lines] = [false; sheet.max_lines],
}
  // Every mark refers only to lines that have been made.
  claim every mark in @marks { max(mark.line, max(mark.from, mark.to)) < @sheet.lines.size }

pub fn Plan.new(take sheet: Sheet) -> Plan { Plan { sheet, marks: [], loose: [] } }

// Returns false, and changes nothing, unless each mark names two different crossings on the sheet.
pub fn Plan.add_marks(edit self, take marks: List<Mark>) -> Bool {
  if parallel.find_where(marks, mark => not is_possible(@sheet, mark)) is not none { return false }
  for mark in marks { @is_marked[mark.line] = true }
  if @marks.is_empty() { @marks = marks } else { @marks.append(marks) }
  true
}

fn is_possible(paper: Sheet, mark: Mark) -> Bool {
  if max(mark.line, max(mark.from, mark.to)) >= paper.lines.size { return false }
  (line, from, to) = (paper.lines[mark.line], paper.lines[mark.from], paper.lines[mark.to])
  geometry.crosses(line, from)
    and geometry.crosses(line, to)
    and not geometry.cross_together(line, from, to)
}

fn crease_of(paper: Sheet, mark: Mark) -> Crease {
  line = paper.lines[mark.line]
  from = geometry.meeting(line, paper.lines[mark.from]) else panic("a mark is possible")
  to = geometry.meeting(line, paper.lines[mark.to]) else panic("a mark is possible")
  Crease.between(mark.direction, from.position(), to.position()) else panic("a mark is possible")
}

pub fn Plan.add_loose(edit self, crease: Crease) { @loose.push(crease) }

pub fn Plan.pattern(self) -> Pattern {
  measured = @sheet.steps.filter_map(step => if step is :measure(crease) { crease } else { none })
  stored = measured + @loose
  Pattern(parallel.filled_by(@marks.size + stored.size, index => {
    if index < stored.size { stored[index] } else { crease_of(@sheet, @marks[index - stored.size]) }
  }))
}

// Whether a line was folded only to help make others.
pub fn Plan.is_helper(self, line: LineId) -> Bool {
  @sheet.steps.get(line - sheet.edge_count) is some(:fold(_)) and not @is_marked[line]
}
