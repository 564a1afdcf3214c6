// Turns a sheet that has all of a pattern's lines into draft files.
//
// A crease with a loose end can't be marked until a line crosses that end. A pin is a helper that's
// folded across one such end, and a rail is one that's folded across many.
import parallel
import ./board { Board }
import ./draft { Draft }
import ./helpers { Depth }
import ./marking
import ./pool { Candidate }
import ./rails { Rails }
import ./targets { Grouping }

// The depths are those whose searches all led to this board, in rising order.
pub fn drafts(board: Board, grouping: Grouping, depths: [Depth]) -> List<Draft> {
  require depths.size > 0
  claim result.size > 0
  claim if marking.is_ready(board, grouping) { draft.all_have(result, grouping.creases) }
  claim if depths[0] == 0 {
    starts_plain(result, marking.size_without_pins(board, grouping), depths)
  }

  pins = marking.pin_candidates(board, grouping, depths[depths.size - 1])
  var found = with_pins(board, grouping, pins, depths)
  if depths != [0] { found.append(with_rails(board, grouping, pins, depths)) }
  found
}

// Whether the first draft has the size that no helpers give, and is alone if none were allowed.
pub spec fn starts_plain(drafts: [Draft], plain_size: Int?, depths: [Depth]) -> Bool {
  drafts.size > 0
    and plain_size == drafts[0].packed.file.size
    and (depths.size > 1 or drafts.size == 1)
}

fn with_pins(board: Board, grouping: Grouping, pins: [Candidate], depths: [Depth]) -> List<Draft> {
  // Depths that would try to pin the same loose ends give the same file, so only one is run.
  var distinct = copy depths
  distinct.dedup_by(depth => marking.hopeful(grouping, depth).size)
  parallel.map(distinct, depth => Draft {
    packed: marking.finish(board, grouping, pins, depth),
    method: :searched(depth),
  })
}

// Has a draft for each depth that finds a rail worth folding. The ends that remain get pins.
fn with_rails(board: Board, grouping: Grouping, pins: [Candidate], depths: [Depth]) -> List<Draft> {
  claim if marking.is_ready(board, grouping) { draft.all_have(result, grouping.creases) }

  rails = Rails(board, grouping)
  parallel
    .map(depths, depth => with_rails_at(board, grouping, rails, pins, depth))
    .filter_map(found => found)
}

fn with_rails_at(
  board: Board,
  grouping: Grouping,
  rails: Rails,
  pins: [Candidate],
  depth: Depth,
) -> Draft? {
  claim if marking.is_ready(board, grouping) and result is some(found) {
    found.packed.has(grouping.creases)
  }

  if depth == 0 { return none }
  folds = rails.folds(board, depth)
  if folds.is_empty() { return none }
  var railed = copy board
  for fold in folds {
    invariant if marking.is_ready(board, grouping) { marking.is_ready(railed, grouping) }

    _ = railed.add(:fold(fold))
  }

  Draft { packed: marking.finish(railed, grouping, pins, depth), method: :with_rails(depth) }
}
