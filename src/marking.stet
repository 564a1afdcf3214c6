// Once every target's line is on the sheet, this decides how each crease is put on its line.
import ./board { Board, id_of }
import ./crossings { crosses_at }
import ./format
import ./geometry { Point }
import ./helpers { Depth }
import ./pattern { Crease }
import ./plan { Mark, Plan, crease_of, mark_joins_points }
import ./pool { Candidate, Pool }
import ./sheet { Sheet, edge_count }
import ./targets { Grouping, Piece, Target, times_among, times_listed }

// About how many folds are tried as helpers for the creases' ends.
const pool_size = 50_000

pub data Packed { file: List<u8>, plan: Plan }

// Whether the file stores the plan, and that has just these creases.
pub spec fn Packed.has(self, creases: [Crease]) -> Bool {
  opaque

  format.stores(@file, @plan)
    and every crease: Crease { @plan.times(crease) == creases.count_of(crease) }
}

pub spec fn is_ready(board: Board, grouping: Grouping) -> Bool {
  grouping.fits(board) and board.is_complete()
}

// The targets whose loose ends might be worth this many helpers.
pub fn hopeful(grouping: Grouping, depth: Depth) -> List<Target> {
  claim if depth == 0 { result.is_empty() }

  grouping.targets.filter(target => 1 <= target.loose_ends.size <= depth)
}

// Returns the folds that might pin those loose ends, in the order that they're tried.
pub fn pin_candidates(board: Board, grouping: Grouping, depth: Depth) -> List<Candidate> {
  ends = hopeful(grouping, depth).flat_map(target => target.loose_ends)
  if ends.is_empty() { [] } else { Pool.of(board, board.sheet.lines, pool_size).through(ends) }
}

// Folds helpers across the loose ends on a line, if that's cheaper than measuring their creases.
pub fn finish(board: Board, grouping: Grouping, candidates: [Candidate], depth: Depth) -> Packed {
  claim if hopeful(grouping, depth).is_empty() {
    size_without_pins(board, grouping) == result.file.size
  }

  claim if is_ready(board, grouping) { result.has(grouping.creases) }

  var pinned: Board? = none
  for target in hopeful(grouping, depth) {
    invariant if is_ready(board, grouping) and pinned is some(own) { is_ready(own, grouping) }

    pins = if pinned is some(own) {
      pins_that_pay(own, grouping, target, candidates)
    } else {
      pins_that_pay(board, grouping, target, candidates)
    }

    for pin in pins else [] {
      if pinned is none { pinned = board }
      if edit pinned is some(own) { _ = own.add(:fold(pin.fold)) }
    }
  }

  if pinned is some(own) { mark_creases(own, grouping) } else { mark_creases(board, grouping) }
}

// For proofs, to which it's none if marking would panic.
pub fn size_without_pins(board: Board, grouping: Grouping) -> Int? {
  mark_creases(board, grouping).file.size
}

fn pins_that_pay(
  board: Board,
  grouping: Grouping,
  target: Target,
  candidates: [Candidate],
) -> List<Candidate>? {
  id = id_of(board.merit(target.at))
  :fold(fold) = try board.sheet.steps.get(id - edge_count) else return none

  var pins = List<Candidate>()
  for end in target.loose_ends {
    if board.atlas.crossings.across(target.at, end) is none {
      pins.push(try candidates.first_where(candidate => candidate.line.has(end)))
    }
  }

  // Without pins, one of these creases would be measured in place of the line's fold.
  saving = unmarkable(board, grouping, target).sum(crease => crease.saving)
    - format.step_bits(:fold(fold), id)
    - pins.sum(pin => pin.bits)
  if saving >= 0 and pins.size <= board.sheet.room() { pins } else { none }
}

// A crease that can't be marked, because no line crosses it at one or both of its ends.
pub data Unmarkable {
  index: Size,  // Its position in the pattern.
  // If only one end is loose, it's here twice.
  loose_ends: [Point; 2],
  // About how many bits marking it would save over storing it outright.
  saving: Int,
}

// The target has to be on the sheet. A helper across an end counts like any other line.
pub fn unmarkable(board: Board, grouping: Grouping, target: Target) -> List<Unmarkable> {
  count = board.sheet.lines.size
  target.pieces.filter_map(piece => {
    if piece.from is not none and piece.to is not none { return none }
    crease = grouping.creases[piece.index]
    loose = targets.ends(crease).filter(end => board.atlas.crossings.across(target.at, end) is none)
    Unmarkable {
      index: piece.index,
      loose_ends: [try loose.first(), try loose.last()],
      saving: format.step_bits(:measure(crease), count)
        - targets.mark_bits(crease, target.pieces.size, count),
    }
  })
}

// Returns none if the crease has an end at which no line crosses it, even counting the helpers.
inline fn mark_for(board: Board, grouping: Grouping, target: Target, piece: Piece) -> Mark? {
  claim if is_ready(board, grouping)
      and grouping.targets.has(target)
      and target.pieces.has(piece)
      and result is some(mark) {
    crease_of(board.sheet.lines, mark) == grouping.creases[piece.index]
  }

  crease = grouping.creases[piece.index]
  from = try (piece.from else board.atlas.crossings.across(target.at, targets.ends(crease)[0]))
  to = try (piece.to else board.atlas.crossings.across(target.at, targets.ends(crease)[1]))
  mark = Mark {
    direction: crease.direction,
    line: id_of(board.merit(target.at)),
    from: id_of(board.merit(from)),
    to: id_of(board.merit(to)),
  }

  proof if is_ready(board, grouping) and grouping.targets.has(target) and target.pieces.has(piece) {
    prove piece.is_right(grouping.creases, grouping.lines, grouping.lines[target.at])
    prove crosses_at(crease.from, board.lines(), board.lines()[target.at], from)
    prove crosses_at(crease.to, board.lines(), board.lines()[target.at], to)
    prove board.is_made(target.at) and board.is_made(from) and board.is_made(to)
    mark_joins_points(board.sheet.lines, mark)
  }

  mark
}

fn mark_creases(board: Board, grouping: Grouping) -> Packed {
  claim if is_ready(board, grouping) { result.has(grouping.creases) }

  revised = with_loose_ends_measured(board, grouping)
  var marks = List<Mark>(), outright = List<Size>()
  marks.reserve_exact(grouping.creases.size - grouping.leftovers.size)
  for done, target in grouping.targets {
    invariant if is_ready(board, grouping) {
      every crease: Crease {
        times_put(marks, outright, board, grouping, crease)
            + Int(revised.steps.has(:measure(crease)) and is_aimed_at(grouping, done, crease))
          == grouping.targets[..done].sum(
            each => times_among(each.pieces, grouping.creases, crease)
          )
      }
    }

    mark_target(edit marks, edit outright, board, revised, grouping, target)
  }

  var plan = Plan(revised)
  if not plan.add_marks(marks) { panic("a crease's ends are different stops") }
  plan.add_outright(listed(outright, grouping.creases))
  plan.add_outright(listed(grouping.leftovers, grouping.creases))
  prove every crease: Crease {
    if is_ready(board, grouping) { plan.times(crease) == grouping.creases.count_of(crease) }
  } by {
    plan.sheet.measures_once(crease)
    if plan.sheet.steps.has(:measure(crease)) { allowed_is_aimed_at(grouping, crease) }
    prove plan.sheet.steps.count_of(:measure(crease)) == Int(plan.sheet.steps.has(:measure(crease)))
  }

  Packed { file: format.encode_with(plan, board.atlas.crossings, board.atlas_ids), plan }
}

fn listed(indexes: [Size], creases: [Crease]) -> List<Crease> {
  claim every crease: Crease {
    result.count_of(crease) == times_listed(indexes, creases, crease)
  }

  var found = List<Crease>()
  for index in indexes { found.push(creases[index]) }

  found
}

spec fn times_put(
  marks: [Mark],
  outright: [Size],
  board: Board,
  grouping: Grouping,
  crease: Crease,
) -> Int {
  marks.count(mark => crease_of(board.sheet.lines, mark) == crease)
    + times_listed(outright, grouping.creases, crease)
}

// Whether a crease is on the line of one of the first targets.
spec fn is_aimed_at(grouping: Grouping, count: Int, crease: Crease) -> Bool {
  any i in 0..min(count, grouping.targets.size) {
    sheet.line_along(crease) == grouping.lines[grouping.targets[i].at]
  }
}

proof fn allowed_is_aimed_at(grouping: Grouping, crease: Crease) {
  require grouping.allows(:measure(crease))
  claim is_aimed_at(grouping, grouping.targets.size, crease)
}

// A crease that can't be marked has to be stored outright. That gives its line for nothing, so it
// takes the place of whichever step made that line.
fn with_loose_ends_measured(board: Board, grouping: Grouping) -> Sheet {
  claim result.lines == board.sheet.lines
  claim if grouping.fits(board) { grouping.allows_all(result.steps) }

  var revised = copy board.sheet
  for target in grouping.targets {
    id = id_of(board.merit(target.at))
    if id < edge_count or target.loose_ends.is_empty() { continue }
    piece = target.pieces.first_where(each => mark_for(board, grouping, target, each) is none)
      else continue
    if not revised.measure_instead(id, grouping.creases[piece.index]) {
      panic("a target's creases are on its line")
    }
  }

  revised
}

// Marks a target's creases or lists them to store outright, apart from any that the line's own step
// stores. If that one is listed twice, one remains.
fn mark_target(
  edit marks: List<Mark>,
  edit outright: List<Size>,
  board: Board,
  revised: Sheet,
  grouping: Grouping,
  target: Target,
) {
  spec is_sound = is_ready(board, grouping)
    and grouping.targets.has(target)
    and revised.lines == board.sheet.lines
    and grouping.allows_all(revised.steps)
  claim if is_sound {
    every crease: Crease {
      times_put(marks, outright, board, grouping, crease) + Int(
        revised.steps.has(:measure(crease))
          and sheet.line_along(crease) == grouping.lines[target.at]
      )
        == times_put(old marks, old outright, board, grouping, crease)
          + times_among(target.pieces, grouping.creases, crease)
    }
  }

  step = revised.steps.get(id_of(board.merit(target.at)) - edge_count)
  prove every crease: Crease {
    if is_sound {
      (step == :measure(crease))
          == (revised.steps.has(:measure(crease))
            and sheet.line_along(crease) == grouping.lines[target.at])
        and if step == :measure(crease) { times_among(target.pieces, grouping.creases, crease) > 0 }
    }
  } by {
    prove board.is_made(target.at)
    revised.measures_once(crease)
    if step == :measure(crease) { allowed_is_on_target(grouping, target, crease) }
  }

  var measured = if step is some(:measure(crease)) { crease } else { none }
  for done, piece in target.pieces {
    invariant if measured is some(crease) {
      step == :measure(crease) and times_among(target.pieces[..done], grouping.creases, crease) == 0
    }

    invariant if is_sound {
      every crease: Crease {
        times_put(marks, outright, board, grouping, crease)
            + Int(step == :measure(crease) and measured is none)
          == times_put(old marks, old outright, board, grouping, crease)
            + times_among(target.pieces[..done], grouping.creases, crease)
      }
    }

    if measured == grouping.creases[piece.index] {
      measured = none
    } else if mark_for(board, grouping, target, piece) is some(mark) {
      marks.push(mark)
    } else {
      outright.push(piece.index)
    }
  }
}

proof fn allowed_is_on_target(grouping: Grouping, target: Target, crease: Crease) {
  require grouping.allows(:measure(crease)), grouping.targets.has(target)
  require sheet.line_along(crease) == grouping.lines[target.at]
  claim times_among(target.pieces, grouping.creases, crease) > 0

  prove every each in grouping.targets {
    if times_among(each.pieces, grouping.creases, crease) > 0 {
      sheet.line_along(crease) == grouping.lines[each.at]
    }
  }
}
