// Groups a pattern's creases by the lines that they lie on, which are what the search has to make.
import parallel
import ./atlas { AtlasId }
import ./board { Board }
import ./counting
import ./crossings { crosses_at }
import ./format
import ./geometry { Line, Point }
import ./pattern { Crease, Pattern }
import ./sheet { Sheet, Step, edge_count }

pub data Target {
  at: AtlasId,
  pieces: List<Piece>,
  // The creases' ends that no edge or other target passes through, so that no mark can name them.
  loose_ends: List<Point>,
  // The crease to store outright if the line isn't folded.
  seed: Crease,
  // Folding the line pays if it takes no more bits than this.
  price: Int,
}

// A crease's position in the pattern, and the atlas's number for a line across each of its ends.
pub data Piece { index: Size, from: u16?, to: u16? }

// How many of these creases are this one.
pub spec fn times_listed(indexes: [Size], creases: [Crease], crease: Crease) -> Int {
  indexes.count(index => creases.get(index) == crease)
}

pub spec fn times_among(pieces: [Piece], creases: [Crease], crease: Crease) -> Int {
  pieces.count(piece => creases.get(piece.index) == crease)
}

// Whether a piece's crease is on this line, and any lines that it names cross there at its ends.
pub spec fn Piece.is_right(self, creases: [Crease], lines: [Line], line: Line) -> Bool {
  creases.get(@index) is some(crease)
    and sheet.line_along(crease) == line
    and (if @from is some(other) { crosses_at(crease.from, lines, line, other) })
    and if @to is some(other) { crosses_at(crease.to, lines, line, other) }
}

pub spec fn Target.is_right(self, creases: [Crease], lines: [Line]) -> Bool {
  @at < lines.size
    and times_among(@pieces, creases, @seed) > 0
    and every piece in @pieces { piece.is_right(creases, lines, lines[@at]) }
}

pub type Grouping {
  pub readonly creases: [Crease],
  // These include any edges that have creases on them.
  pub readonly targets: List<Target>,
  // Creases whose numbers are too large to compute with, or whose lines don't fit on a sheet.
  pub readonly leftovers: List<Size>,
  // The atlas's lines, before any helpers.
  pub readonly lines: ProofOnly<List<Line>>,
}
  claim every target in @targets { target.is_right(@creases, @lines) }
  claim every j in 0..@targets.size {
    every i in 0..j { @lines[@targets[i].at] != @lines[@targets[j].at] }
  }
  // No crease is lost or repeated.
  claim every crease: Crease {
    @creases.count_of(crease)
      == @targets.sum(target => times_among(target.pieces, @creases, crease))
        + times_listed(@leftovers, @creases, crease)
  }

// Whether a step is a fold, or measures one of the targets' creases.
pub spec fn Grouping.allows(self, step: Step) -> Bool {
  if step is :measure(crease) {
    any target in @targets { times_among(target.pieces, @creases, crease) > 0 }
  }
}

pub spec fn Grouping.allows_all(self, steps: [Step]) -> Bool {
  every step in steps { @allows(step) }
}

// Whether a board is the one that came with the grouping, after any such steps.
pub spec fn Grouping.fits(self, board: Board) -> Bool {
  @lines.is_prefix_of(board.lines()) and @allows_all(board.sheet.steps)
}

// Also returns a blank board whose atlas has the targets, in the same order.
pub fn group(pattern: Pattern, room: Size) -> (Grouping, Board) {
  claim result.0.creases == pattern.creases and result.0.fits(result.1)

  creases = pattern.creases[..]
  var (groups, leftovers) = by_line(creases)

  // If there isn't room for all the lines, those with the most creases are kept.
  spec unsorted = groups
  groups.sort_by_int(group => -group.1.size)
  spec sorted = groups
  spec uncomputable = leftovers
  dropped = groups.split_off(min(room, groups.size))
  for done, (_, indexes) in dropped {
    invariant every crease: Crease {
      times_listed(leftovers, creases, crease)
        == times_listed(uncomputable, creases, crease)
          + times_grouped(dropped[..done], creases, crease)
    }

    leftovers.extend(indexes)
  }

  prove sorted == groups + dropped and are_groups(groups, creases)
  prove every crease: Crease {
    times_grouped(unsorted, creases, crease)
      == times_grouped(groups, creases, crease) + times_grouped(dropped, creases, crease)
  }

  edges = Sheet().lines
  board = Board(groups.map(group => group.0).filter(line => not edges.has(line)))
  all = parallel.map(
    groups,
    ((line, indexes)) => target(board, line, creases, indexes, edge_count + groups.size),
  )

  prove every crease: Crease {
    all.sum(each => times_among(each.pieces, creases, crease))
      == times_grouped(groups, creases, crease)
  } by {
    counting.sums_match(
      all,
      each => times_among(each.pieces, creases, crease),
      groups,
      group => times_listed(group.1, creases, crease),
    )
  }

  (Grouping { creases, targets: all, leftovers, lines: proof_only(board.lines()) }, board)
}

// A line, and the positions of the creases on it.
type Group = (Line, List<Size>)

spec fn times_grouped(groups: [Group], creases: [Crease], crease: Crease) -> Int {
  groups.sum(group => times_listed(group.1, creases, crease))
}

spec fn are_on(indexes: [Size], creases: [Crease], line: Line) -> Bool {
  every index in indexes {
    index < creases.size and sheet.line_along(creases[index]) == line
  }
}

spec fn are_groups(groups: [Group], creases: [Crease]) -> Bool {
  (every group in groups { are_on(group.1, creases, group.0) }) and every j in 0..groups.size {
    every i in 0..j { groups[i].0 != groups[j].0 }
  }
}

// Also returns the creases whose lines would overflow.
fn by_line(creases: [Crease]) -> (List<Group>, List<Size>) {
  claim are_groups(result.0, creases)
  claim every crease: Crease {
    creases.count_of(crease)
      == times_grouped(result.0, creases, crease) + times_listed(result.1, creases, crease)
  }

  var groups = List<Group>(), places = Map<Line, Size>(), leftovers = List<Size>()
  for index, along in parallel.map(creases, crease => sheet.line_along(crease)) {
    invariant every i in 0..groups.size {
      places.get(groups[i].0) == i and are_on(groups[i].1, creases, groups[i].0)
    }

    invariant every line, i in places { i < groups.size and groups[i].0 == line }
    invariant every crease: Crease {
      creases[..index].count_of(crease)
        == times_grouped(groups, creases, crease) + times_listed(leftovers, creases, crease)
    }

    line = along else {
      leftovers.push(index)
      continue
    }

    if places.get(line) is some(place) {
      groups[place].1.push(index)
    } else {
      places[line] = groups.size
      groups.push((line, [index]))
    }
  }

  (groups, leftovers)
}

fn target(
  board: Board,
  line: Line,
  creases: [Crease],
  indexes: [Size],
  line_count: Size,
) -> Target {
  claim board.lines().get(result.at) == line
  claim if are_on(indexes, creases, line) { result.is_right(creases, board.lines()) }
  claim every crease: Crease {
    times_among(result.pieces, creases, crease) == times_listed(indexes, creases, crease)
  }

  at = board.atlas.find(line) else panic("every target is in the atlas")
  var loose_ends = Set<Point>()
  var pieces = List<Piece>()
  for done, index in indexes {
    invariant pieces.size == done and every i in 0..done { pieces[i].index == indexes[i] }

    [start, end] = ends(creases[index])
    (from, to) = (board.atlas.crossings.across(at, start), board.atlas.crossings.across(at, end))
    if from is none { loose_ends.add(start) }
    if to is none { loose_ends.add(end) }
    pieces.push(Piece { index, from, to })
  }

  // A crease with a loose end will probably be stored outright anyway.
  cheapest = pieces.min_by(
    piece => (
      piece.from is not none and piece.to is not none,
      format.crease_bits(creases[piece.index]),
    )
  ) else panic("a target has a crease")
  seed = creases[cheapest.index]
  price = format.step_bits(:measure(seed), edge_count) - mark_bits(seed, pieces.size, line_count)
  Target { at, pieces, loose_ends: loose_ends.keys(), seed, price }
}

pub fn ends(crease: Crease) -> [Point; 2] {
  claim geometry.is_at(result[0], crease.from) and geometry.is_at(result[1], crease.to)

  from = geometry.point_at(crease.from) else panic("a target's creases fit the arithmetic")
  to = geometry.point_at(crease.to) else panic("a target's creases fit the arithmetic")
  [from, to]
}

// Estimates what it takes to mark a crease. The exact cost depends on how many lines cross it in
// the end. An end on the paper's edge is nearly free, and so is one that follows another crease.
pub fn mark_bits(crease: Crease, creases_on_line: Int, line_count: Size) -> Int {
  inner_ends =
    [crease.from, crease.to].count(end => end.x.denominator > 1 and end.y.denominator > 1)
  4 + inner_ends * (line_count / (4 * creases_on_line)).bit_width()
}
