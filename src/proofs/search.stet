// The search with no helpers, run by itself. Only proofs use this, and to them each result is none
// if working it out would panic.
part of search

fn start(pattern: Pattern) -> (Grouping, Progress)? {
  (grouping, board) = targets.group(pattern, max_lines - edge_count)
  (grouping, Progress(grouping, board))
}

spec fn size_from(progress: Progress, grouping: Grouping) -> Int? {
  decreases progress.prospects.board.sheet.room()

  if progress.prospects.remaining == 0 {
    return marking.size_without_pins(progress.prospects.board, grouping)
  }

  size_from(try advanced(progress, grouping), grouping)
}

// Makes one more line.
fn advanced(progress: Progress, grouping: Grouping) -> Progress? {
  claim if result is some(next) {
    next.prospects.board.sheet.room() < progress.prospects.board.sheet.room()
  }

  var next = copy progress
  target = next.fold_or_choose(grouping) else return next
  added(next, [:measure(grouping.targets[target].seed)])
}

fn added(progress: Progress, steps: [Step]) -> Progress? {
  var next = copy progress
  next.add(steps)
  next
}
