// The whole recipe for a pattern: first make the lines, and then mark the creases on them.
must not panic

import parallel
import ./counting
import ./geometry { Line, crosses, lies_on, position_where }
import ./pattern { Crease, Direction, Pattern }
import ./sheet { LineId, Sheet, Spot }

// A crease along a line, between the points where two other lines cross it.
pub data Mark { direction: Direction, line: LineId, from: LineId, to: LineId }

// A fold is never a crease by itself. So a line that nothing is marked on is just a helper, and
// leaves no trace in the pattern.
pub type Plan {
  pub readonly sheet: Sheet,
  pub readonly marks: List<Mark>,
  // Creases that are stored outright, and add no line to the sheet.
  pub readonly outright: List<Crease>,
  is_marked: [Bool; sheet.max_lines] = [false; sheet.max_lines],
}
  // Every mark refers only to lines that have been made.
  claim every mark in @marks { max(mark.line, max(mark.from, mark.to)) < @sheet.lines.size }
  claim every mark in @marks { is_possible(@sheet.lines, mark) }
  claim every line in 0..sheet.max_lines {
    @is_marked[line] == @marks.any(mark => mark.line == line)
  }

pub fn Plan.new(take sheet: Sheet) -> Plan { Plan { sheet, marks: [], outright: [] } }

// Returns false, and changes nothing, unless each mark names two different crossings on the sheet.
pub fn Plan.add_marks(edit self, take marks: List<Mark>) -> Bool {
  claim result == every mark in old marks { is_possible(@sheet.lines, mark) }
  claim @marks == if result { old @marks + old marks } else { old @marks }

  if parallel.find_where(marks, mark => not is_possible(@sheet.lines, mark)) is not none {
    return false
  }

  for done, mark in marks {
    invariant every line in 0..sheet.max_lines {
      @is_marked[line] == ((old @is_marked)[line] or any i in 0..done { marks[i].line == line })
    }

    @is_marked[mark.line] = true
  }

  if @marks.is_empty() { @marks = marks } else { @marks.append(marks) }
  true
}

pub fn is_possible(lines: [Line], mark: Mark) -> Bool {
  if max(mark.line, max(mark.from, mark.to)) >= lines.size { return false }
  (line, from, to) = (lines[mark.line], lines[mark.from], lines[mark.to])
  crosses(line, from) and crosses(line, to) and not geometry.cross_together(line, from, to)
}

// Whether a crease is on a mark's line, with an end on each of the lines that the mark names.
pub spec fn is_marked_by(crease: Crease, lines: [Line], mark: Mark) -> Bool {
  max(mark.line, max(mark.from, mark.to)) < lines.size
    and crease.direction == mark.direction
    and lies_on(crease.from, lines[mark.line])
    and lies_on(crease.to, lines[mark.line])
    and ((lies_on(crease.from, lines[mark.from]) and lies_on(crease.to, lines[mark.to]))
      or (lies_on(crease.from, lines[mark.to]) and lies_on(crease.to, lines[mark.from])))
}

pub fn crease_of(lines: [Line], mark: Mark) -> Crease? {
  claim if is_possible(lines, mark) { result is not none }
  claim if result is some(crease) { is_marked_by(crease, lines, mark) }

  line = try lines.get(mark.line)
  from = try geometry.meeting(line, try lines.get(mark.from))
  to = try geometry.meeting(line, try lines.get(mark.to))
  Crease.between(mark.direction, from.position(), to.position())
}

// A mark's crease depends only on where its lines cross, and not on which lines name those points.
pub proof fn mark_joins_points(lines: [Line], mark: Mark) {
  require max(mark.line, max(mark.from, mark.to)) < lines.size
  require crosses(lines[mark.line], lines[mark.from]), crosses(lines[mark.line], lines[mark.to])

  spec from = position_where(lines[mark.line], lines[mark.from])
  spec to = position_where(lines[mark.line], lines[mark.to])
  claim is_possible(lines, mark) == (from != to)
  claim crease_of(lines, mark) == Crease.between(mark.direction, from, to)

  if lies_on(from, lines[mark.to]) {
    geometry.meet_once(lines[mark.line], lines[mark.to], from, to)
  }
}

pub fn Plan.add_outright(edit self, take creases: List<Crease>) { @outright.append(creases) }

pub spec fn Plan.is_outright(self) -> Bool { @sheet.steps.is_empty() and @marks.is_empty() }

// How many times the plan measures or marks a crease. Folding a line doesn't count.
pub spec fn Plan.times(self, crease: Crease) -> Int {
  @sheet.steps.count_of(:measure(crease))
    + @outright.count_of(crease)
    + @marks.count(mark => crease_of(@sheet.lines, mark) == crease)
}

pub fn Plan.pattern(self) -> Pattern {
  claim every crease: Crease { result.creases.count_of(crease) == @times(crease) }

  measured = @sheet.steps.filter_map(step => if step is :measure(crease) { crease } else { none })
  var creases = parallel.map(@marks, mark => crease_of(@sheet.lines, mark) else never)
  prove every crease: Crease {
    creases.count_of(crease) == @marks.count(mark => crease_of(@sheet.lines, mark) == crease)
  }

  prove every crease: Crease {
    measured.count_of(crease) == @sheet.steps.count_of(:measure(crease))
  }

  creases.extend(measured)
  creases.extend(@outright)
  Pattern(creases)
}

pub fn Plan.has_marks(self, line: LineId) -> Bool {
  claim result == any mark in @marks { mark.line == line }

  @is_marked[line]
}

// Whether a line was folded only to help make others.
pub fn Plan.is_helper(self, line: LineId) -> Bool {
  claim result
    == (@sheet.steps.get(line - sheet.edge_count) is some(:fold(_))
      and every mark in @marks { mark.line != line })

  @sheet.steps.get(line - sheet.edge_count) is some(:fold(_)) and not @is_marked[line]
}
