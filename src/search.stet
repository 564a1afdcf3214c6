// Chooses the steps that make a pattern.
//
// The search is greedy. It always makes the line that's cheapest to fold next, since each new line
// gives the others more to refer to. When no fold pays, it looks for helpers, and failing that it
// stores the cheapest crease outright. Once all the lines are made, finishing.stet takes over.
part proofs/search

import parallel
import ./board { Board }
import ./draft { Draft }
import ./finishing { starts_plain }
import ./helpers { Depth, Goals }
import ./marking
import ./pattern { Pattern }
import ./prospects { Prospects }
import ./sheet { Step, edge_count, max_lines }
import ./targets { Grouping, Target }

// The nth search for helpers gets an nth of this. So a pattern that seldom needs them gets a wide
// search, and the total stays small for one that has no structure at all.
const helper_effort = 2_000_000

// How many of the cheapest targets a search for helpers aims at.
const max_goals = 8

// All that the search with no helpers depends on.
data Progress {
  prospects: Prospects,
  // The positions of the targets that may still be wanted, cheapest first.
  queue: List<Size>,
}

// The searches with different numbers of helpers are run as one, for as long as they agree.
type Search {
  progress: Progress,
  depths: List<Depth>,
  goals: Goals = Goals(),
  helper_searches: Int = 0,
}

// Returns the files that these depths give, with and without rails. They have to be in rising
// order.
pub fn drafts(pattern: Pattern, depths: [Depth]) -> List<Draft> {
  require depths.size > 0
  claim result.size > 0 and draft.all_have(result, pattern.creases)

  // Running it beside the deeper ones doesn't change what the search with no helpers finds.
  claim if depths[0] == 0 { starts_plain(result, size_without_helpers(pattern), depths) }

  (grouping, board) = targets.group(pattern, max_lines - edge_count)
  Search { progress: Progress(grouping, board), depths }.run(grouping)
}

// The size of the file that the search with no helpers makes when it's run by itself.
pub spec fn size_without_helpers(pattern: Pattern) -> Int? {
  (grouping, progress) = try start(pattern)
  size_from(progress, grouping)
}

fn Progress.new(grouping: Grouping, take board: Board) -> Progress {
  claim identical(result.prospects.board, old board)

  all = grouping.targets[..]
  wanted =
    List.filled_by(all.size, index => Size(index)).filter(index => all[index].at >= edge_count)
  Progress {
    prospects: Prospects(board, wanted.map(index => all[index].price)),
    queue: wanted.sorted_by(index => all[index].price),
  }
}

spec fn Progress.fits(self, grouping: Grouping) -> Bool { grouping.fits(@prospects.board) }

// Makes the cheapest fold that pays. If there's none, this returns the target to measure.
fn Progress.fold_or_choose(edit self, grouping: Grouping) -> Size? {
  claim @prospects.board.sheet.lines.size
    == old @prospects.board.sheet.lines.size + Int(result is none)
  claim if (old self).fits(grouping) { @fits(grouping) }

  if @prospects.cheapest_fold() is some(offer) {
    @prospects.add(:fold(offer.fold))
    return none
  }

  all = grouping.targets[..]
  @queue.retain(index => @prospects.is_wanted(all[index].at))

  // A line with a loose end comes first, as measuring it probably costs nothing extra.
  @queue.first_where(index => not all[index].loose_ends.is_empty()) else @queue[0]
}

fn Progress.add(edit self, steps: [Step]) {
  claim @prospects.board.sheet.lines.size == old @prospects.board.sheet.lines.size + steps.size
  claim @prospects.board.sheet.steps == old @prospects.board.sheet.steps + steps
  claim (old self).prospects.board.lines().is_prefix_of(@prospects.board.lines())

  for step in steps { @prospects.add(step) }
}

fn Search.run(take self, grouping: Grouping) -> List<Draft> {
  require @depths.size > 0
  claim result.size > 0
  claim if (old @progress).fits(grouping) { draft.all_have(result, grouping.creases) }
  claim if old @depths[0] == 0 {
    starts_plain(result, size_from(old @progress, grouping), old @depths)
  }

  while @progress.prospects.remaining > 0 {
    invariant if (old @progress).fits(grouping) { @progress.fits(grouping) }
    invariant if @depths[0] == 0 {
      size_from(@progress, grouping) == size_from(old @progress, grouping)
    }

    spec before = @progress
    next = @progress.fold_or_choose(grouping) else {
      prove identical(advanced(before, grouping), some(@progress))
      continue
    }

    choices = @choose_without_a_fold(grouping, grouping.targets[next])
    prove if @depths[0] == 0 {
      identical(advanced(before, grouping), added(@progress, choices[0]))
    }

    if choices.any(steps => steps != choices[0]) { return @branch(grouping, choices) }
    @progress.add(choices[0])
  }

  depths = take @depths
  finishing.drafts((take @progress.prospects).into_board(), grouping, depths)
}

// Goes on with the steps that each depth chose.
fn Search.branch(take self, grouping: Grouping, choices: [List<Step>]) -> List<Draft> {
  require @depths.size > 0 and choices.size == @depths.size
  claim result.size > 0
  claim if (old @progress).fits(grouping)
      and every steps in choices { grouping.allows_all(steps) } {
    draft.all_have(result, grouping.creases)
  }

  claim if old @depths[0] == 0 {
    added(old @progress, choices[0]) is some(next)
      and starts_plain(result, size_from(next, grouping), old @depths)
  }

  split = choices.find_where(steps => steps != choices[0]) else {
    @progress.add(choices[0])
    return @run(grouping)
  }

  var deeper = copy self
  deeper.depths = @depths.split_off(split)
  var sides: List<(Search?, List<Draft>)> = [(self, []), (deeper, [])]
  sides.parallel_each((index, edit side) => {
    search = side.0.take() else return
    side.1 = search.branch(grouping, if index == 0 { choices[..split] } else { choices[split..] })
  })

  var found = replace(edit sides[0].1, [])
  found.append(replace(edit sides[1].1, []))
  found
}

// Returns the next steps for each depth, when no single fold pays.
fn Search.choose_without_a_fold(edit self, grouping: Grouping, next: Target) -> List<List<Step>> {
  claim identical(@progress, old @progress)
    and @depths == old @depths
    and result.size == @depths.size
  claim if grouping.targets.has(next) {
    every steps in result { grouping.allows_all(steps) }
  }

  claim if @depths.first() == 0 { result[0] == [:measure(next.seed)] }

  (prospects, all) = (@progress.prospects, grouping.targets[..])
  measure: List<Step> = [:measure(next.seed)]

  // Helpers mustn't take the room that the targets need.
  room = prospects.board.sheet.room() - prospects.remaining
  if not next.loose_ends.is_empty() or room == 0 or @depths == [0] {
    return @depths.map(_ => measure)
  }

  @helper_searches += 1
  @goals.aim_at(prospects.board, @progress.queue.first_items(max_goals).map(index => all[index].at))
  effort = helper_effort / @helper_searches
  parallel.map(@depths, depth => {
    if depth == 0 { return measure }
    route = helpers.best_route(prospects.board, @goals, min(depth, room), next.price, effort)
    route.map(found => found.folds.map(fold => Step.fold(fold))) else measure
  })
}
