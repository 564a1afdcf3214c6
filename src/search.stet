// Chooses the steps that make a pattern.
//
// The search is greedy. It always makes the line that's cheapest to fold next, since each new line
// gives the others more to refer to. When no fold pays, it looks for helpers, and failing that it
// stores the cheapest crease outright.
import parallel
import ./board { Board }
import ./helpers { Depth, Goals }
import ./marking { Packed }
import ./pattern { Pattern }
import ./prospects { Prospects }
import ./sheet { Step, edge_count, max_lines }
import ./targets { Grouping }

// The nth search for helpers gets an nth of this. So a pattern that seldom needs them gets a wide
// search, and the total stays small for one that has no structure at all.
const helper_effort = 2_000_000

// How many of the cheapest targets a search for helpers aims at.
const max_goals = 8

// The searches with different numbers of helpers are run as one, for as long as they agree.
type Search {
  prospects: Prospects,
  depths: List<Depth>,
  // The positions of the targets that may still be wanted, cheapest first.
  queue: List<Size>,
  goals: Goals = Goals(),
  helper_searches: Int = 0,
}

data Outcome { packed: Packed, depth: Depth }

// Returns the smallest file that any of these depths gives. They have to be in rising order, and a
// tie goes to the later one.
pub fn smallest(pattern: Pattern, depths: [Depth]) -> Packed {
  require depths.size > 0

  (grouping, board) = targets.group(pattern, max_lines - edge_count)
  all = grouping.targets[..]
  wanted =
    List.filled_by(all.size, index => Size(index)).filter(index => all[index].at >= edge_count)
  search = Search {
    prospects: Prospects(board, wanted.map(index => all[index].price)),
    depths,
    queue: wanted.sorted_by(index => all[index].price),
  }

  search.run(grouping).packed
}

fn Search.run(take self, grouping: Grouping) -> Outcome {
  while @prospects.remaining > 0 {
    if @prospects.cheapest_fold() is some(offer) {
      @prospects.add(:fold(offer.fold))
      continue
    }

    choices = @choose_without_a_fold(grouping)
    if choices.all(steps => steps == choices[0]) {
      for step in choices[0] { @prospects.add(step) }
    } else {
      return @branch(grouping, choices)
    }
  }

  depths = take @depths
  finish((take @prospects).into_board(), grouping, depths)
}

// Goes on with the steps that each depth chose.
fn Search.branch(take self, grouping: Grouping, choices: [List<Step>]) -> Outcome {
  split = choices.find_where(steps => steps != choices[0]) else {
    for step in choices[0] { @prospects.add(step) }
    return @run(grouping)
  }

  var deeper = copy self
  deeper.depths = @depths.split_off(split)
  var sides: List<(Search?, Outcome?)> = [(self, none), (deeper, none)]
  sides.parallel_each((index, edit side) => {
    search = side.0.take() else return
    side.1 = search.branch(grouping, if index == 0 { choices[..split] } else { choices[split..] })
  })

  var outcomes = List<Outcome>()
  for side in take sides { outcomes.push(take side.1 else panic("both sides were run")) }
  best_of(outcomes)
}

fn best_of(take outcomes: List<Outcome>) -> Outcome {
  best = outcomes.find_min_by(each => (each.packed.file.size, -each.depth))
  outcomes.swap_remove(best else panic("there's a depth"))
}

fn finish(board: Board, grouping: Grouping, depths: [Depth]) -> Outcome {
  // Depths that would try to pin the same loose ends give the same file.
  var distinct = depths.reversed()
  distinct.dedup_by(depth => marking.hopeful(grouping, depth).size)
  candidates = marking.pin_candidates(board, grouping, distinct[0])
  best_of(parallel.map(distinct, depth => Outcome {
    packed: marking.finish(board, grouping, candidates, depth),
    depth,
  }))
}

// Returns the next steps for each depth, when no single fold pays.
fn Search.choose_without_a_fold(edit self, grouping: Grouping) -> List<List<Step>> {
  all = grouping.targets[..]
  @queue.retain(index => @prospects.is_wanted(all[index].at))

  // A line with a loose end comes first, as measuring it probably costs nothing extra.
  next = all[@queue.first_where(index => not all[index].loose_ends.is_empty()) else @queue[0]]
  measure: List<Step> = [:measure(next.seed)]

  // Helpers mustn't take the room that the targets need.
  room = @prospects.board.sheet.room() - @prospects.remaining
  if not next.loose_ends.is_empty() or room == 0 or @depths == [0] {
    return @depths.map(_ => measure)
  }

  @helper_searches += 1
  @goals.aim_at(@prospects.board, @queue.first_items(max_goals).map(index => all[index].at))
  effort = helper_effort / @helper_searches
  parallel.map(@depths, depth => {
    if depth == 0 { return measure }
    route = helpers.best_route(@prospects.board, @goals, min(depth, room), next.price, effort)
    route.map(found => found.folds.map(fold => Step.fold(fold))) else measure
  })
}
