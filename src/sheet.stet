// A square of paper, and the lines that a series of steps has made on it.
must not panic

import ./counting
import ./geometry { Line, Point, folds_onto, is_on, is_parallel, is_same_point, lies_on, swaps }
import ./pattern { Crease }

// Finding the crossings takes time that grows with the square of this.
pub const max_lines = 2048
pub const edge_count = 4

// Lines are numbered in the order they were made. The paper's edges come first.
pub type LineId = Int where 0 <= it < max_lines

// The point where two lines cross. A corner is the crossing of two edges.
pub data Spot { one: LineId, other: LineId }

pub type Fold =
  | line_onto_line(LineId, LineId, is_second: Bool)
  | reflect(LineId, mirror: LineId)
  | perpendicular(LineId, Spot)
  | through(Spot, Spot)
  | point_onto_point(Spot, Spot)

// Each step makes one new line. `measure` stores a crease outright, and its line comes with it.
pub type Step = fold(Fold) | measure(Crease)

// Whether every line that the step mentions is among the first `count`.
pub spec fn uses_only(step: Step, count: Int) -> Bool {
  match step {
    :measure(_) => true
    :fold(:line_onto_line(l, m, _) | :reflect(l, m)) => l < count and m < count
    :fold(:perpendicular(l, p)) => l < count and p.one < count and p.other < count
    :fold(:through(p, q) | :point_onto_point(p, q)) => {
      p.one < count and p.other < count and q.one < count and q.other < count
    }
  }
}

// Whether a step, carried out among these lines, gives exactly this one.
pub spec fn makes(step: Step, lines: [Line], made: Line) -> Bool {
  uses_only(step, lines.size) and match step {
    :measure(crease) => lies_on(crease.from, made) and lies_on(crease.to, made)
    :fold(:line_onto_line(l, m, _)) =>
      folds_onto(made, lines[l], lines[m]) and made.lays(lines[l], lines[m])
    :fold(:reflect(l, mirror)) =>
      folds_onto(lines[mirror], lines[l], made) and lines[mirror].lays(lines[l], made)
    :fold(:perpendicular(l, spot)) => any p: Point {
      is_at(p, spot, lines)
        and is_on(p, made)
        and made.a * lines[l].a + made.b * lines[l].b == 0
        and made.lays(lines[l], lines[l])
    }
    :fold(:through(one, other)) => any p: Point {
      any q: Point {
        is_at(p, one, lines)
          and is_at(q, other, lines)
          and not is_same_point(p, q)
          and is_on(p, made)
          and is_on(q, made)
      }
    }
    :fold(:point_onto_point(one, other)) => any p: Point {
      any q: Point {
        is_at(p, one, lines)
          and is_at(q, other, lines)
          and not is_same_point(p, q)
          and swaps(made, p.terms(), q.terms())
      }
    }
  }
}

spec fn is_at(p: Point, spot: Spot, lines: [Line]) -> Bool {
  spot.one < lines.size
    and spot.other < lines.size
    and is_on(p, lines[spot.one])
    and is_on(p, lines[spot.other])
    and not is_parallel(lines[spot.one], lines[spot.other])
}

const edges = [geometry.left_edge, geometry.right_edge, geometry.bottom_edge, geometry.top_edge]

pub type Sheet {
  pub readonly steps: List<Step>,
  pub readonly lines: List<Line>,
  ids: Map<Line, LineId>,
}
  claim @lines.size == edge_count + @steps.size and @lines.size <= max_lines
  // Every step refers only to lines that were made before it.
  claim every i in 0..@steps.size { uses_only(@steps[i], edge_count + i) }
  // The lines are the edges, and then exactly those that the steps give.
  claim every id in 0..edge_count { @lines[id] == edges[id] }
  claim every i in 0..@steps.size {
    line_among(@lines[..edge_count + i], @steps[i]) == @lines[edge_count + i]
  }
  // Every folded line has two ends to print, and no line is made twice.
  claim every id in edge_count..@lines.size { @lines[id].crosses_paper() }
  claim every id in 0..@lines.size { @ids.get(@lines[id]) == id }
  claim every line, id in @ids { id < @lines.size and @lines[id] == line }

pub fn Sheet.new() -> Sheet {
  claim result.steps.is_empty()

  var ids = Map<Line, LineId>()
  for id in 0..edge_count { ids[edges[id]] = id }
  Sheet { steps: [], lines: copy edges[..], ids }
}

pub fn Sheet.find(self, line: Line) -> LineId? { @ids.get(line) }

pub fn Sheet.room(self) -> Int { max_lines - @lines.size }

pub fn Sheet.point(self, spot: Spot) -> Point? { point_at(@lines, spot) }

fn point_at(lines: [Line], spot: Spot) -> Point? {
  geometry.crossing(try lines.get(spot.one), try lines.get(spot.other))
}

pub fn Sheet.line_from(self, step: Step) -> Line? { line_among(@lines, step) }

// Returns the line that a step would make, or none if it can't be carried out with these lines.
pub fn line_among(lines: [Line], step: Step) -> Line? {
  claim if result is some(line) { makes(step, lines, line) }

  match step {
    :measure(crease) => line_along(crease)
    :fold(:through(p, q)) => geometry.through(try point_at(lines, p), try point_at(lines, q))
    :fold(:point_onto_point(p, q)) =>
      geometry.point_onto_point(try point_at(lines, p), try point_at(lines, q))
    :fold(:perpendicular(l, p)) => {
      base = try lines.get(l)
      fold = try geometry.perpendicular(base, try point_at(lines, p))
      if fold.lays(base, base) { fold } else { none }
    }
    :fold(:line_onto_line(l, m, is_second)) => {
      (moved, target) = (try lines.get(l), try lines.get(m))
      fold = try geometry.line_onto_line(moved, target, is_second)
      if fold.lays(moved, target) { fold } else { none }
    }
    :fold(:reflect(l, m)) => {
      (traced, mirror) = (try lines.get(l), try lines.get(m))
      image = try geometry.reflect(traced, mirror)
      if mirror.lays(traced, image) { image } else { none }
    }
  }
}

// Whether another sheet is this one as it was after its first steps.
pub spec fn Sheet.grew_from(self, earlier: Sheet) -> Bool {
  earlier.steps.size <= @steps.size
    and earlier.steps == @steps[..earlier.steps.size]
    and earlier.lines == @lines[..earlier.lines.size]
}

// Carries out a step, and returns its line. If the step is impossible, its line is there already
// or the sheet is full, this returns none and changes nothing.
pub fn Sheet.add(edit self, step: Step) -> LineId? {
  claim @steps == if result is none { old @steps } else { old @steps + [step] }
  claim @lines == if result is none { old @lines } else { old @lines + [@lines[old @lines.size]] }
  claim (result is not none)
    == (old @lines.size < max_lines
      and line_among(old @lines, step) is some(line)
      and line.crosses_paper()
      and not (old @lines).has(line))

  // Any sheet's steps can be carried out again, and give the same lines.
  claim every later: Sheet {
    if later.grew_from(old self) and later.steps.get(old @steps.size) == step {
      result is not none and later.grew_from(self)
    }
  }

  line = try @line_from(step)
  id = try LineId.of(@lines.size)
  if @ids.has(line) or not line.crosses_paper() { return none }
  @steps.push(step)
  @lines.push(line)
  @ids[line] = id
  id
}

// Changes the step that made a line. Returns false, and changes nothing, if the crease isn't on it.
pub fn Sheet.measure_instead(edit self, id: LineId, crease: Crease) -> Bool {
  claim @lines == old @lines
  claim @steps
    == if result {
      (old @steps).with_item_at(id - edge_count, :measure(crease))
    } else {
      old @steps
    }

  if not (edge_count <= id < @lines.size) or line_along(crease) != @lines[id] { return false }
  @steps[id - edge_count] = :measure(crease)
  true
}

// A crease can only be measured by the step that makes its line.
pub proof fn Sheet.measures_once(self, crease: Crease) {
  claim @steps.count_of(:measure(crease)) <= 1
  claim every id in 0..@lines.size {
    (@steps.get(id - edge_count) == :measure(crease))
      == (@steps.has(:measure(crease)) and line_along(crease) == @lines[id])
  }

  prove every i in 0..@steps.size {
    if @steps[i] == :measure(crease) { line_along(crease) == @lines[edge_count + i] }
  }

  counting.at_most_once(@steps, :measure(crease))
}

// A point on a line, and the earliest line that crosses it there.
pub data Stop { point: Point, across: LineId }

// Returns the points where other lines cross this one, in order along it.
pub fn Sheet.stops(self, line: Line) -> List<Stop> {
  var stops = List<Stop>()
  for across, other in @lines {
    if geometry.crossing(line, other) is some(point) { stops.push(Stop { point, across }) }
  }

  stops.sort_with((one, other) => one.point.is_before(other.point))
  stops.dedup_by(stop => stop.point)
  stops
}

// Returns none if the crease's numbers are too large to compute with.
pub fn line_along(crease: Crease) -> Line? {
  claim if result is some(line) { lies_on(crease.from, line) and lies_on(crease.to, line) }

  (from, to) = (try geometry.point_at(crease.from), try geometry.point_at(crease.to))
  line = try geometry.through(from, to)
  proof geometry.position_keeps_lines(from.terms(), crease.from, line)
  proof geometry.position_keeps_lines(to.terms(), crease.to, line)
  line
}
