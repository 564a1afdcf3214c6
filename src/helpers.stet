// Looks for helper folds: lines that aren't in the pattern, but make one that is cheap to fold.
//
// There are far too many folds to try them all, but only a cheap one can pay. So this tries the
// folds among the lines that are cheapest to refer to, and takes in as many lines as its effort
// allows. A unit of effort is about one trial of one helper against one wanted line.
import parallel
import ./atlas { AtlasId, Guest }
import ./board { Board }
import ./clues { Clues, Offer, consider }
import ./columns { Floats }
import ./geometry { Line, Point }
import ./net { Net, Ruler, Tripwire, nearly_zero }
import ./pool { Candidate, Pool }
import ./prices { Prices, fold_bits_bound }
import ./prints { Sieve }
import ./sheet { Fold, LineId, Spot }

// The most helpers that may be folded for the sake of one line.
pub type Depth = Int where 0 <= it <= 2, "has to be 0, 1 or 2"

// Helpers and then a wanted line, and the bits that they take in all.
pub data Route { folds: List<Fold>, bits: Int }

// Working out a candidate counts as this many trials.
const effort_per_candidate = 4

// What the search for a second helper gets, for each choice of the first.
const nested_effort = 20_000

// The lines that a search aims at, and what it takes to recognize a helper for them. The next
// search usually has most of the same goals, so this is kept from one to the next.
pub type Goals {
  ids: List<AtlasId> = [],
  rulers: Map<AtlasId, Ruler> = Map(),
  // Every line that would make one of the rulers' goals with a line of the atlas.
  partners: Sieve = Sieve(0),
  atlas_size: Size = 0,
}

// After this many goals, the old ones are cleared out.
const goals_kept = 32

pub fn Goals.new() -> Goals { Goals {} }

pub fn Goals.aim_at(edit self, board: Board, ids: [AtlasId]) {
  size = board.atlas.units.size
  if size != @atlas_size or @rulers.size >= goals_kept {
    self = Goals { partners: Sieve(2 * goals_kept * size), atlas_size: size }
  }

  @ids = ids
  for at in ids.filter(at => not @rulers.has(at)) {
    @rulers[at] = Ruler(board.atlas, at)
    net.add_all_partners(edit @partners, board.atlas, at)
  }
}

// Returns the cheapest route that's found to any of the goals, if it takes at most `limit` bits.
pub fn best_route(board: Board, goals: Goals, depth: Depth, limit: Int, effort: Int) -> Route? {
  require 1 <= depth <= board.sheet.room() - 1

  folds = try pool_for(board, board.sheet.lines, goals, effort, depth)
  best = short_route(board, goals, folds, none, limit)
  if depth == 1 { return best }

  to_beat = if best is some(route) { route.bits - 1 } else { limit }
  firsts = folds.cheapest(
    effort / depth / nested_effort,
    to_beat - folds.prices.least(),
    goals.ids.map(at => board.line(at)),
  )

  longer = parallel.map(firsts, first => route_after(board, first, goals, to_beat))
  longer.filter_map(route => route).min_by(route => route.bits) else best
}

fn pool_for(board: Board, lines: [Line], goals: Goals, effort: Int, depth: Depth) -> Pool? {
  from board, lines

  if effort < lines.size * goals.ids.size { return none }
  Pool.of(board, lines, effort / depth / (goals.ids.size + effort_per_candidate))
}

fn route_after(board: Board, first: Candidate, goals: Goals, limit: Int) -> Route? {
  lines = board.sheet.lines + [first.line]
  folds = try pool_for(board, lines, goals, nested_effort, 1)
  guest = Guest(board.atlas.units.size, first.line)
  rest = try short_route(board, goals, folds, guest, limit - first.bits)
  Route { folds: [first.fold] + rest.folds, bits: first.bits + rest.bits }
}

// Returns the cheapest route that needs at most one helper from the pool, after any guest.
fn short_route(board: Board, goals: Goals, folds: Pool, guest: Guest?, limit: Int) -> Route? {
  surveys = goals.ids.map(at => clues.survey(board, at, folds.prices, guest))

  // A helper and the fold after it never take more than twice the bound.
  var leaders = Leaders { bits: min(limit, 2 * fold_bits_bound) }
  for index, found in surveys {
    if found.best(folds.prices) is some(last) { leaders.enter(index, none, last) }
  }

  try_helpers(edit leaders, board, goals, surveys, folds, guest)
  leaders.winner(folds)
}

// Enters a route for each helper that might do as well as the leaders, and each goal that it makes.
fn try_helpers(
  edit leaders: Leaders,
  board: Board,
  goals: Goals,
  surveys: [Clues],
  folds: Pool,
  guest: Guest?,
) {
  // A helper takes a bit more than its fold, and has to leave enough for the fold after it.
  after = Prices(folds.prices.count + 1)
  overhead = 1 + after.least()
  if leaders.bits - overhead < folds.prices.least() { return }

  spare = leaders.bits - 1 - folds.prices.least()
  all_landings = goals.ids.map(at => landings(board, folds, at, spare))
  catches = folds.sift(net_for(board, goals, surveys, all_landings, guest), leaders.bits - overhead)
  var seen = Set<Line>()
  for caught in catches {
    if caught.bits + overhead > leaders.bits { break }
    helper = folds.candidate(caught) else continue
    if not seen.add(helper.line) or goals.ids.any(at => board.line(at) == helper.line) { continue }

    tried = Guest(board.atlas.units.size + Int(guest is not none), helper.line)
    for index, at in goals.ids {
      var offer =
        surveys[index].with_helper(board, at, after, guest, tried, goals.rulers[at]).best(after)
      consider_landings(edit offer, all_landings[index], helper.line, after)
      if offer is some(last) { leaders.enter(index, helper, last) }
    }
  }
}

// A route, whose helper is none if it needs none. Of two with the same bits, the one to the earlier
// goal wins, and then the one with the cheaper helper.
data Attempt { rank: (Int, Size, Int), helper: Candidate?, last: Fold }

// The attempts that tie for the best rank so far, and the most bits that another may take.
type Leaders { tied: List<Attempt> = [], bits: Int }

inline fn Leaders.enter(edit self, goal_index: Size, helper: Candidate?, last: Offer) {
  helper_bits = helper?.bits else 0
  rank = (helper_bits + last.bits, goal_index, helper_bits)
  if rank.0 > @bits { return }
  if @tied.first()?.rank is some(best) {
    if best < rank { return }
    if rank < best { @tied.clear() }
  }

  @tied.push(Attempt { rank, helper, last: last.fold })
  @bits = rank.0
}

// The pool's order of helpers settles any tie that's left.
fn Leaders.winner(self, folds: Pool) -> Route? {
  helper = folds.in_order(@tied.filter_map(each => each.helper)).first()
  best = try @tied.first_where(each => each.helper == helper)
  Route {
    folds: if helper is some(one) { [one.fold, best.last] } else { [best.last] },
    bits: @bits,
  }
}

// Catches every helper that could add to what's known about a goal.
fn net_for(
  board: Board,
  goals: Goals,
  surveys: [Clues],
  all_landings: [List<Landing>],
  guest: Guest?,
) -> Net {
  from goals

  var result = Net { lines: goals.partners, more_lines: guest.map(_ => Sieve(64 * goals.ids.size)) }
  for index, at in goals.ids {
    has_landmark = surveys[index].first is not none
    is_stop_enough = has_landmark or surveys[index].square > 0
    result.crossings.push(Tripwire {
      ruler: goals.rulers[at],
      is_stop_enough,
      is_square_enough: has_landmark,
    })

    result.points.extend(all_landings[index].map(landing => Floats.point(landing.point)))
    one = guest else continue
    edit more = result.more_lines else continue
    for print in net.partner_prints(board.atlas, at, one) { more.add(print) }
    if geometry.crosses(board.line(at), one.line) {
      result.points.push(Floats.crossing(board.line(at), one.line))
    }
  }

  result
}

// Folding the goal would put the source at this point of this line. If a helper crossed the line
// there, the goal could be folded by putting one point onto the other.
data Landing { source: Spot, point: Point, line: LineId }

// Considers the fold to each landing that a helper crosses. The prices count it as the newest line.
inline fn consider_landings(edit best: Offer?, all: [Landing], helper: Line, prices: Prices) {
  for landing in all {
    if not helper.has(landing.point) { continue }
    spot = Spot { one: landing.line, other: prices.count - 1 }
    consider(edit best, :point_onto_point(landing.source, spot), prices)
  }
}

// Leaves out some that would make a fold of more than `limit` bits.
simd fn landings(board: Board, folds: Pool, at: AtlasId, limit: Int) -> List<Landing> {
  (goal, unit, units) = (board.line(at), board.atlas.units.at(at), board.atlas.units)
  var found = List<Landing>()
  for from, source in folds.spots {
    if from.w > goal.reach() or folds.prices.least() + folds.prices.spot(source) > limit {
      continue
    }

    image = Floats.point(from).plus(-2.0 * unit.dot(Floats.point(from)), Floats { ..unit, c: 0.0 })
    if max((image.a - 0.5).abs(), (image.b - 0.5).abs()) > 0.5 + nearly_zero { continue }
    newest = Floats.unit(folds.all_lines[folds.all_lines.size - 1])
    var is_near_line = newest.at_point(image).abs() < nearly_zero
    units.each_where(
      units.size,
      line => line.at_point(image).abs() < nearly_zero,
      other => {
        if board.merit(other) > 0 { is_near_line = true }
      },
    )

    if not is_near_line { continue }
    point = geometry.reflect_point(from, goal) else continue
    line = folds.all_lines.find_where(line => line.has(point)) else continue
    if geometry.point_onto_point(from, point) == goal {
      found.push(Landing { source, point, line })
    }
  }

  found
}
