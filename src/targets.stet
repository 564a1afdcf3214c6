// Groups a pattern's creases by the lines that they lie on, which are what the search has to make.
import parallel
import ./atlas { AtlasId }
import ./board { Board }
import ./format
import ./geometry { Line, Point }
import ./pattern { Crease, Pattern }
import ./sheet { Sheet, edge_count }

pub data Target {
  at: AtlasId,
  pieces: List<Piece>,
  // The creases' ends that no edge or other target passes through, so that no mark can name them.
  loose_ends: List<Point>,
  // The crease to store outright if the line isn't folded.
  seed: Crease,
  // Folding the line pays if it takes no more bits than this.
  price: Int,
}

// A crease's position in the pattern, and the atlas's number for a line across each of its ends.
pub data Piece { index: Size, from: u16?, to: u16? }

pub data Grouping {
  creases: [Crease],
  // These include any edges that have creases on them.
  targets: List<Target>,
  // Creases whose numbers are too large to compute with, or whose lines don't fit on a sheet.
  leftovers: List<Size>,
}

// Also returns a blank board whose atlas has the targets, in the same order.
pub fn group(pattern: Pattern, room: Size) -> (Grouping, Board) {
  creases = pattern.creases[..]
  var by_line = Map<Line, List<Size>>(), leftovers = List<Size>()
  for index, along in parallel.map(creases, crease => sheet.line_along(crease)) {
    match along {
      some(line) => by_line.get_or_insert(line, []).push(index)
      none => leftovers.push(index)
    }
  }

  // If there isn't room for all the lines, those with the most creases are kept.
  var groups = by_line.into_list()
  groups.sort_by_int(group => -group.1.size)
  for (_, indexes) in groups.split_off(min(room, groups.size)) { leftovers.extend(indexes) }

  edges = Sheet().lines
  board = Board(groups.map(group => group.0).filter(line => not edges.has(line)))
  all = parallel.map(
    groups,
    ((line, indexes)) => target(board, line, creases, indexes, edge_count + groups.size),
  )
  (Grouping { creases, targets: all, leftovers }, board)
}

fn target(
  board: Board,
  line: Line,
  creases: [Crease],
  indexes: [Size],
  line_count: Size,
) -> Target {
  at = board.atlas.find(line) else panic("every target is in the atlas")
  var loose_ends = Set<Point>()
  pieces = indexes.map(index => {
    [start, end] = ends(creases[index])
    (from, to) = (board.atlas.crossings.across(at, start), board.atlas.crossings.across(at, end))
    if from is none { loose_ends.add(start) }
    if to is none { loose_ends.add(end) }
    Piece { index, from, to }
  })

  // A crease with a loose end will probably be stored outright anyway.
  cheapest = pieces.min_by(
    piece => (
      piece.from is not none and piece.to is not none,
      format.crease_bits(creases[piece.index]),
    )
  ) else panic("a target has a crease")
  seed = creases[cheapest.index]
  price = format.step_bits(:measure(seed), edge_count) - mark_bits(seed, pieces.size, line_count)
  Target { at, pieces, loose_ends: loose_ends.keys(), seed, price }
}

pub fn ends(crease: Crease) -> [Point; 2] {
  from = geometry.point_at(crease.from) else panic("a target's creases fit the arithmetic")
  to = geometry.point_at(crease.to) else panic("a target's creases fit the arithmetic")
  [from, to]
}

// Estimates what it takes to mark a crease. The exact cost depends on how many lines cross it in
// the end. An end on the paper's edge is nearly free, and so is one that follows another crease.
pub fn mark_bits(crease: Crease, creases_on_line: Int, line_count: Size) -> Int {
  inner_ends =
    [crease.from, crease.to].count(end => end.x.denominator > 1 and end.y.denominator > 1)
  4 + inner_ends * (line_count / (4 * creases_on_line)).bit_width()
}
