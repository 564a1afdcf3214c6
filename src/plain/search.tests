// This folder has the plain search, which the tests compare the fast one with. It shares only the
// geometry and the format with that one, and has to stay that way. It has no rails, so it also
// gives the files that those have to beat.
//
// Chooses the steps that make a pattern.
//
// The search is greedy. It always makes the line that's cheapest to fold next, since each new line
// gives the others more to refer to. When no fold pays, it looks for helpers, and failing that it
// stores the cheapest crease outright.
import ../geometry { Line }
import ./helpers { Depth, Route }
import ./landmarks { Landmarks }
import ./leads { Leads, Offer }
import ./marking
import ../pattern { Pattern }
import ../plan { Plan }
import ../sheet { Sheet, Step }
import ./targets { Target }

// The nth search for helpers gets an nth of this. So a pattern that seldom needs them gets a wide
// search, and the total stays small for one that has no structure at all.
const helper_effort = 2_000_000

// How many of the cheapest targets a search for helpers aims at.
const max_goals = 8

// A target that isn't on the sheet yet.
data Pending { target: Target, leads: Leads }

type Search {
  sheet: Sheet,
  landmarks: Landmarks,
  pending: List<Pending>,
  depth: Depth,
  helper_searches: Int = 0,
}

pub fn plan_for(pattern: Pattern, depth: Depth) -> Plan {
  blank = Sheet()
  grouping = targets.group(pattern, blank.room())
  landmarks = Landmarks.of(blank)
  pending = grouping.targets
    .filter(target => blank.find(target.line) is none)
    .map(target => Pending { target, leads: survey(blank, landmarks, target.line) })

  var search = Search { sheet: blank, landmarks, pending, depth }
  while not search.pending.is_empty() { search.make_next_line() }

  marking.finish(search.sheet, grouping, depth)
}

fn Search.make_next_line(edit self) {
  if @cheapest_fold() is some(offer) { return @add(:fold(offer.fold)) }

  // A line with a loose end comes first, as measuring it probably costs nothing extra.
  next = @pending.min_by(each => (each.target.loose_ends.is_empty(), each.target.price))?.target
    else panic("there's a line to make")
  if next.loose_ends.is_empty() and @route_with_helpers(next.price) is some(route) {
    for fold in route.folds { @add(:fold(fold)) }
  } else {
    @add(:measure(next.seed))
  }
}

fn Search.route_with_helpers(edit self, limit: Int) -> Route? {
  // Helpers mustn't take the room that the targets need.
  depth = min(@depth, @sheet.room() - @pending.size)
  if depth == 0 { return none }

  @helper_searches += 1
  goals = @pending.map(each => (each.target.price, each.target.line)).sorted_by(goal => goal.0)
  lines = goals.first_items(max_goals).map(goal => goal.1)
  helpers.best_route(@sheet, lines, depth, limit, helper_effort / @helper_searches)
}

// Returns the cheapest fold that makes a target for no more than its price.
fn Search.cheapest_fold(self) -> Offer? {
  count = @sheet.lines.size
  var best: (Size, Offer)? = none
  for index, each in @pending {
    offer = each.leads.best(count) else continue
    if offer.bits > each.target.price { continue }
    if not (best is some((_, rival)) and rival.bits <= offer.bits) { best = (index, offer) }
  }

  // The leads were gathered at older prices, so look at the chosen target afresh.
  (index, _) = try best
  survey(@sheet, @landmarks, @pending[index].target.line).best(count)
}

fn Search.add(edit self, step: Step) {
  id = @sheet.add(step) else panic("the search only proposes steps that can be carried out")
  @pending.retain(each => each.target.line != @sheet.lines[id])
  (known, count) = (@landmarks.count(), @sheet.lines.size)
  @landmarks.notice(@sheet, id)
  for edit each in @pending {
    each.leads.notice(@sheet, id)
    if @landmarks.best_pair(each.target.line, known, count) is some(pair) {
      each.leads.suggest(pair.fold, count)
    }
  }
}

// Gathers all that the sheet offers for a line.
fn survey(sheet: Sheet, landmarks: Landmarks, line: Line) -> Leads {
  var leads = Leads.survey(sheet, line)
  count = sheet.lines.size
  if landmarks.best_pair(line, 0, count) is some(pair) { leads.suggest(pair.fold, count) }
  leads
}
