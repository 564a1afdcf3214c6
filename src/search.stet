// Chooses the steps that make a pattern.
//
// The search is greedy. It always makes the line that's cheapest to fold next, since each new line
// gives the others more to refer to. When no fold pays, it looks for helpers, and failing that it
// stores the cheapest crease outright.
import ./atlas { AtlasId }
import ./helpers { Depth, Goals, Route }
import ./marking
import ./pattern { Pattern }
import ./plan { Plan }
import ./prospects { Prospects }
import ./sheet { Sheet, edge_count }
import ./targets { Target }

// The nth search for helpers gets an nth of this. So a pattern that seldom needs them gets a wide
// search, and the total stays small for one that has no structure at all.
const helper_effort = 2_000_000

// How many of the cheapest targets a search for helpers aims at.
const max_goals = 8

type Search { prospects: Prospects, depth: Depth, goals: Goals = Goals(), helper_searches: Int = 0 }

// The targets that aren't edges, with their numbers in the atlas, cheapest first.
type Queue = [(AtlasId, Target)]

pub fn plan_for(pattern: Pattern, depth: Depth) -> Plan {
  blank = Sheet()
  grouping = targets.group(pattern, blank.room())
  wanted = grouping.targets.filter(target => blank.find(target.line) is none)
  queue = List
    .filled_by(wanted.size, index => (AtlasId(edge_count + index), wanted[index]))
    .sorted_by(each => each.1.price)

  var search = Search { prospects: Prospects(wanted.map(each => (each.line, each.price))), depth }
  while search.prospects.remaining > 0 { search.make_next_line(queue) }

  marking.finish(search.prospects.board, grouping, depth)
}

fn Search.make_next_line(edit self, queue: Queue) {
  if @prospects.cheapest_fold() is some(offer) { return @prospects.add(:fold(offer.fold)) }

  // A line with a loose end comes first, as measuring it probably costs nothing extra.
  (_, next) = queue.first_where(
    ((at, each)) => @prospects.is_wanted(at) and not each.loose_ends.is_empty()
  )
    else queue.first_where(((at, _)) => @prospects.is_wanted(at))
    else panic("there's a line to make")
  if next.loose_ends.is_empty() and @route_with_helpers(queue, next.price) is some(route) {
    for fold in route.folds { @prospects.add(:fold(fold)) }
  } else {
    @prospects.add(:measure(next.seed))
  }
}

fn Search.route_with_helpers(edit self, queue: Queue, limit: Int) -> Route? {
  // Helpers mustn't take the room that the targets need.
  depth = min(@depth, @prospects.board.sheet.room() - @prospects.remaining)
  if depth == 0 { return none }

  @helper_searches += 1
  wanted = queue.filter_map(((at, _)) => if @prospects.is_wanted(at) { at } else { none })
  @goals.aim_at(@prospects.board, wanted.first_items(max_goals))
  helpers.best_route(@prospects.board, @goals, depth, limit, helper_effort / @helper_searches)
}
