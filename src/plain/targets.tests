// Groups a pattern's creases by the lines that they lie on, which are what the search has to make.
import ../format
import ../geometry { Line, Point }
import ../pattern { Crease, Pattern }
import ../sheet { Sheet, edge_count }

pub data Target {
  line: Line,
  creases: List<Crease>,
  // The creases' ends that no edge or other target passes through, so that no mark can name them.
  loose_ends: List<Point>,
  // The crease to store outright if the line isn't folded.
  seed: Crease,
  // Folding the line pays if it takes no more bits than this.
  price: Int,
}

pub data Grouping {
  // These include any edges that have creases on them.
  targets: List<Target>,
  // Creases whose numbers are too large to compute with, or whose lines don't fit on a sheet.
  leftovers: List<Crease>,
}

pub fn group(pattern: Pattern, room: Size) -> Grouping {
  var by_line = Map<Line, List<Crease>>(), leftovers = List<Crease>()
  for crease in pattern.creases {
    match sheet.line_along(crease) {
      some(line) => by_line.get_or_insert(line, []).push(crease)
      none => leftovers.push(crease)
    }
  }

  // If there isn't room for all the lines, those with the most creases are kept.
  var groups = by_line.into_list()
  groups.sort_by_int(group => -group.1.size)
  for (_, creases) in groups.split_off(min(room, groups.size)) { leftovers.extend(creases) }

  lines = Sheet().lines + groups.map(group => group.0)
  Grouping { targets: groups.map(((line, creases)) => target(line, creases, lines)), leftovers }
}

fn target(line: Line, creases: [Crease], lines: [Line]) -> Target {
  var loose_ends = Set<Point>()
  for crease in creases {
    for end in ends(crease) {
      if not lines.any(other => other.has(end) and other != line) { loose_ends.add(end) }
    }
  }

  // A crease with a loose end will probably be stored outright anyway.
  seed = creases.min_by(
    crease => (not ends(crease).any(end => loose_ends.has(end)), format.crease_bits(crease))
  ) else panic("a target has a crease")
  price = format.step_bits(:measure(seed), edge_count) - mark_bits(seed, creases.size, lines.size)
  Target { line, creases, loose_ends: loose_ends.keys(), seed, price }
}

pub fn ends(crease: Crease) -> [Point; 2] {
  from = geometry.point_at(crease.from) else panic("a target's creases fit the arithmetic")
  to = geometry.point_at(crease.to) else panic("a target's creases fit the arithmetic")
  [from, to]
}

// Estimates what it takes to mark a crease. The exact cost depends on how many lines cross it in
// the end. An end on the paper's edge is nearly free, and so is one that follows another crease.
pub fn mark_bits(crease: Crease, creases_on_line: Int, line_count: Size) -> Int {
  inner_ends =
    [crease.from, crease.to].count(end => end.x.denominator > 1 and end.y.denominator > 1)
  4 + inner_ends * (line_count / (4 * creases_on_line)).bit_width()
}
