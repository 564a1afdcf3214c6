// Once every target's line is on the sheet, this decides how each crease is put on its line.
import ./board { Board, id_of }
import ./format
import ./helpers { Depth }
import ./plan { Mark, Plan }
import ./pool { Candidate, Pool }
import ./sheet { edge_count }
import ./targets { Grouping, Piece, Target }

// About how many folds are tried as helpers for the creases' ends.
const pool_size = 50_000

pub data Packed { file: List<u8>, plan: Plan }

// The targets whose loose ends might be worth this many helpers.
pub fn hopeful(grouping: Grouping, depth: Depth) -> List<Target> {
  claim if depth == 0 { result.is_empty() }

  grouping.targets.filter(target => 1 <= target.loose_ends.size <= depth)
}

// Returns the folds that might pin those loose ends, in the order that they're tried.
pub fn pin_candidates(board: Board, grouping: Grouping, depth: Depth) -> List<Candidate> {
  ends = hopeful(grouping, depth).flat_map(target => target.loose_ends)
  if ends.is_empty() { [] } else { Pool.of(board, board.sheet.lines, pool_size).through(ends) }
}

// Folds helpers across the loose ends on a line, if that's cheaper than measuring their creases.
pub fn finish(board: Board, grouping: Grouping, candidates: [Candidate], depth: Depth) -> Packed {
  claim if hopeful(grouping, depth).is_empty() {
    size_without_pins(board, grouping) == result.file.size
  }

  var pinned: Board? = none
  for target in hopeful(grouping, depth) {
    pins = if pinned is some(own) {
      pins_that_pay(own, grouping, target, candidates)
    } else {
      pins_that_pay(board, grouping, target, candidates)
    }

    for pin in pins else [] {
      if pinned is none { pinned = board }
      if edit pinned is some(own) { _ = own.add(:fold(pin.fold)) }
    }
  }

  if pinned is some(own) { mark_creases(own, grouping) } else { mark_creases(board, grouping) }
}

// For proofs, to which it's none if marking would panic.
pub fn size_without_pins(board: Board, grouping: Grouping) -> Int? {
  mark_creases(board, grouping).file.size
}

fn pins_that_pay(
  board: Board,
  grouping: Grouping,
  target: Target,
  candidates: [Candidate],
) -> List<Candidate>? {
  id = id_of(board.merit(target.at))
  :fold(fold) = try board.sheet.steps.get(id - edge_count) else return none

  var pins = List<Candidate>()
  for end in target.loose_ends {
    if board.atlas.crossings.across(target.at, end) is none {
      pins.push(try candidates.first_where(candidate => candidate.line.has(end)))
    }
  }

  // Without pins, one of the loose creases would be measured in place of the line's fold.
  count = board.sheet.lines.size
  var saving = -format.step_bits(:fold(fold), id) - pins.sum(pin => pin.bits)
  for piece in target.pieces {
    if mark_for(board, grouping, target, piece) is not none { continue }
    crease = grouping.creases[piece.index]
    saving += format.step_bits(:measure(crease), count)
      - targets.mark_bits(crease, target.pieces.size, count)
  }

  if saving >= 0 and pins.size <= board.sheet.room() { pins } else { none }
}

// Returns none if the crease has an end at which no line crosses it, even counting the helpers.
inline fn mark_for(board: Board, grouping: Grouping, target: Target, piece: Piece) -> Mark? {
  crease = grouping.creases[piece.index]
  from = try (piece.from else board.atlas.crossings.across(target.at, targets.ends(crease)[0]))
  to = try (piece.to else board.atlas.crossings.across(target.at, targets.ends(crease)[1]))
  Mark {
    direction: crease.direction,
    line: id_of(board.merit(target.at)),
    from: id_of(board.merit(from)),
    to: id_of(board.merit(to)),
  }
}

fn mark_creases(board: Board, grouping: Grouping) -> Packed {
  var revised = copy board.sheet, marks = List<Mark>(), loose = List<Size>()
  marks.reserve_exact(grouping.creases.size - grouping.leftovers.size)
  for target in grouping.targets {
    // A crease that can't be marked has to be stored outright. That gives its line for nothing, so
    // it takes the place of whichever step made that line.
    id = id_of(board.merit(target.at))
    if id >= edge_count and not target.loose_ends.is_empty() {
      piece = target.pieces.first_where(each => mark_for(board, grouping, target, each) is none)
      if piece is some(first) and not revised.measure_instead(id, grouping.creases[first.index]) {
        panic("a target's creases are on its line")
      }
    }

    // Leave out the crease that the line's own step stores. If that's listed twice, one remains.
    var measured = if revised.steps.get(id - edge_count) is some(:measure(crease)) {
      crease
    } else {
      none
    }

    for piece in target.pieces {
      if measured == grouping.creases[piece.index] {
        measured = none
      } else if mark_for(board, grouping, target, piece) is some(mark) {
        marks.push(mark)
      } else {
        loose.push(piece.index)
      }
    }
  }

  var plan = Plan(revised)
  if not plan.add_marks(marks) { panic("a crease's ends are different stops") }
  plan.add_loose((loose + grouping.leftovers).map(index => grouping.creases[index]))
  Packed { file: format.encode_with(plan, board.atlas.crossings, board.atlas_ids), plan }
}
