// Chooses the steps that make a pattern.
//
// The search is greedy. It always makes the line that's cheapest to fold next, since each new line
// gives the others more to refer to. When no fold pays, it looks for helpers, and failing that it
// stores the cheapest crease outright. Once all the lines are made, it also tries adding rails.
part proofs/search

import parallel
import ./board { Board }
import ./helpers { Depth, Goals }
import ./marking { Packed }
import ./pattern { Crease, Pattern }
import ./pool { Candidate }
import ./prospects { Prospects }
import ./rails { Rails }
import ./sheet { Fold, Step, edge_count, max_lines }
import ./targets { Grouping, Target }

// The nth search for helpers gets an nth of this. So a pattern that seldom needs them gets a wide
// search, and the total stays small for one that has no structure at all.
const helper_effort = 2_000_000

// How many of the cheapest targets a search for helpers aims at.
const max_goals = 8

// All that the search with no helpers depends on.
data Progress {
  prospects: Prospects,
  // The positions of the targets that may still be wanted, cheapest first.
  queue: List<Size>,
}

// The searches with different numbers of helpers are run as one, for as long as they agree.
type Search {
  progress: Progress,
  depths: List<Depth>,
  goals: Goals = Goals(),
  helper_searches: Int = 0,
}

// The smallest file without rails and the depth that gave it, and the smallest with any.
pub data Outcome { packed: Packed, depth: Depth, with_rails: Packed? = none }

pub spec fn Outcome.has(self, creases: [Crease]) -> Bool {
  @packed.has(creases) and if @with_rails is some(packed) { packed.has(creases) }
}

// Returns the smallest files that any of these depths gives. They have to be in rising order, and
// a tie without rails goes to the later one.
pub fn smallest(pattern: Pattern, depths: [Depth]) -> Outcome {
  require depths.size > 0
  claim result.has(pattern.creases)

  // Running it beside the deeper ones doesn't change what the search with no helpers finds.
  claim if depths[0] == 0 { is_no_worse(result, size_without_helpers(pattern), depths) }

  (grouping, board) = targets.group(pattern, max_lines - edge_count)
  Search { progress: Progress(grouping, board), depths }.run(grouping)
}

// The size of the file that the search with no helpers makes when it's run by itself.
pub spec fn size_without_helpers(pattern: Pattern) -> Int? {
  (grouping, progress) = try start(pattern)
  size_from(progress, grouping)
}

pub spec fn is_no_worse(found: Outcome, plain_size: Int?, depths: [Depth]) -> Bool {
  plain_size is some(size)
    and found.packed.file.size <= size
    and (depths.size > 1 or (found.packed.file.size == size and found.with_rails is none))
}

fn Progress.new(grouping: Grouping, take board: Board) -> Progress {
  claim identical(result.prospects.board, old board)

  all = grouping.targets[..]
  wanted =
    List.filled_by(all.size, index => Size(index)).filter(index => all[index].at >= edge_count)
  Progress {
    prospects: Prospects(board, wanted.map(index => all[index].price)),
    queue: wanted.sorted_by(index => all[index].price),
  }
}

spec fn Progress.fits(self, grouping: Grouping) -> Bool { grouping.fits(@prospects.board) }

// Makes the cheapest fold that pays. If there's none, this returns the target to measure.
fn Progress.fold_or_choose(edit self, grouping: Grouping) -> Size? {
  claim @prospects.board.sheet.lines.size
    == old @prospects.board.sheet.lines.size + Int(result is none)
  claim if (old self).fits(grouping) { @fits(grouping) }

  if @prospects.cheapest_fold() is some(offer) {
    @prospects.add(:fold(offer.fold))
    return none
  }

  all = grouping.targets[..]
  @queue.retain(index => @prospects.is_wanted(all[index].at))

  // A line with a loose end comes first, as measuring it probably costs nothing extra.
  @queue.first_where(index => not all[index].loose_ends.is_empty()) else @queue[0]
}

fn Progress.add(edit self, steps: [Step]) {
  claim @prospects.board.sheet.lines.size == old @prospects.board.sheet.lines.size + steps.size
  claim @prospects.board.sheet.steps == old @prospects.board.sheet.steps + steps
  claim (old self).prospects.board.lines().is_prefix_of(@prospects.board.lines())

  for step in steps { @prospects.add(step) }
}

fn Search.run(take self, grouping: Grouping) -> Outcome {
  require @depths.size > 0
  claim if (old @progress).fits(grouping) { result.has(grouping.creases) }
  claim if old @depths[0] == 0 {
    is_no_worse(result, size_from(old @progress, grouping), old @depths)
  }

  while @progress.prospects.remaining > 0 {
    invariant if (old @progress).fits(grouping) { @progress.fits(grouping) }
    invariant if @depths[0] == 0 {
      size_from(@progress, grouping) == size_from(old @progress, grouping)
    }

    spec before = @progress
    next = @progress.fold_or_choose(grouping) else {
      prove identical(advanced(before, grouping), some(@progress))
      continue
    }

    choices = @choose_without_a_fold(grouping, grouping.targets[next])
    prove if @depths[0] == 0 {
      identical(advanced(before, grouping), added(@progress, choices[0]))
    }

    if choices.any(steps => steps != choices[0]) { return @branch(grouping, choices) }
    @progress.add(choices[0])
  }

  depths = take @depths
  finish((take @progress.prospects).into_board(), grouping, depths)
}

// Goes on with the steps that each depth chose.
fn Search.branch(take self, grouping: Grouping, choices: [List<Step>]) -> Outcome {
  require @depths.size > 0 and choices.size == @depths.size
  claim if (old @progress).fits(grouping)
      and every steps in choices { grouping.allows_all(steps) } {
    result.has(grouping.creases)
  }

  claim if old @depths[0] == 0 {
    added(old @progress, choices[0]) is some(next)
      and is_no_worse(result, size_from(next, grouping), old @depths)
  }

  split = choices.find_where(steps => steps != choices[0]) else {
    @progress.add(choices[0])
    return @run(grouping)
  }

  var deeper = copy self
  deeper.depths = @depths.split_off(split)
  var sides: List<(Search?, Outcome?)> = [(self, none), (deeper, none)]
  sides.parallel_each((index, edit side) => {
    search = side.0.take() else return
    side.1 = search.branch(grouping, if index == 0 { choices[..split] } else { choices[split..] })
  })

  var outcomes = List<Outcome>()
  for side in take sides { outcomes.push(take side.1 else panic("both sides were run")) }
  best_of(outcomes)
}

fn best_of(take outcomes: List<Outcome>) -> Outcome {
  claim every each in old outcomes { result.packed.file.size <= each.packed.file.size }
  claim any each in old outcomes { identical(result.packed, each.packed) }
  claim result.with_rails is none
    or any each in old outcomes { identical(result.with_rails, each.with_rails) }

  with_rails = smallest_of(outcomes.map(each => each.with_rails))
  best = outcomes.find_min_by(each => (each.packed.file.size, -each.depth))
  Outcome { ..outcomes.swap_remove(best else panic("there's a depth")), with_rails }
}

fn smallest_of(files: [Packed?]) -> Packed? {
  claim result is none or any each in files { identical(result, each) }

  files[try files.find_min_by(each => each?.file.size else Int.max_value())]
}

fn finish(board: Board, grouping: Grouping, depths: [Depth]) -> Outcome {
  require depths.size > 0
  claim if marking.is_ready(board, grouping) { result.has(grouping.creases) }
  claim if depths[0] == 0 {
    is_no_worse(result, marking.size_without_pins(board, grouping), depths)
  }

  // Depths that would try to pin the same loose ends give the same file.
  var distinct = List<Depth>()
  for at, depth in reverse depths {
    invariant if at < depths.size {
      distinct.last() is some(last)
        and marking.hopeful(grouping, last).size == marking.hopeful(grouping, depths[at]).size
    }

    count = marking.hopeful(grouping, depth).size
    if not (distinct.last() is some(last) and marking.hopeful(grouping, last).size == count) {
      distinct.push(depth)
    }
  }

  candidates = marking.pin_candidates(board, grouping, distinct[0])
  outcomes = parallel.map(distinct, depth => Outcome {
    packed: marking.finish(board, grouping, candidates, depth),
    depth,
  })

  best = best_of(outcomes)
  if depths == [0] { return best }
  rails = Rails(board, grouping)
  railed = parallel.map(depths, depth => {
    if depth == 0 { return none }
    finish_with_rails(board, grouping, rails.folds(board, depth), candidates, depth)
  })

  Outcome { ..best, with_rails: smallest_of(railed) }
}

fn finish_with_rails(
  board: Board,
  grouping: Grouping,
  folds: [Fold],
  candidates: [Candidate],
  depth: Depth,
) -> Packed? {
  claim if marking.is_ready(board, grouping) and result is some(packed) {
    packed.has(grouping.creases)
  }

  if folds.is_empty() { return none }
  var railed = copy board
  for fold in folds {
    invariant if marking.is_ready(board, grouping) { marking.is_ready(railed, grouping) }

    _ = railed.add(:fold(fold))
  }

  marking.finish(railed, grouping, candidates, depth)
}

// Returns the next steps for each depth, when no single fold pays.
fn Search.choose_without_a_fold(edit self, grouping: Grouping, next: Target) -> List<List<Step>> {
  claim identical(@progress, old @progress)
    and @depths == old @depths
    and result.size == @depths.size
  claim if grouping.targets.has(next) {
    every steps in result { grouping.allows_all(steps) }
  }

  claim if @depths.first() == 0 { result[0] == [:measure(next.seed)] }

  (prospects, all) = (@progress.prospects, grouping.targets[..])
  measure: List<Step> = [:measure(next.seed)]

  // Helpers mustn't take the room that the targets need.
  room = prospects.board.sheet.room() - prospects.remaining
  if not next.loose_ends.is_empty() or room == 0 or @depths == [0] {
    return @depths.map(_ => measure)
  }

  @helper_searches += 1
  @goals.aim_at(prospects.board, @progress.queue.first_items(max_goals).map(index => all[index].at))
  effort = helper_effort / @helper_searches
  parallel.map(@depths, depth => {
    if depth == 0 { return measure }
    route = helpers.best_route(prospects.board, @goals, min(depth, room), next.price, effort)
    route.map(found => found.folds.map(fold => Step.fold(fold))) else measure
  })
}
