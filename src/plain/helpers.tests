// Looks for helper folds: lines that aren't in the pattern, but make one that is cheap to fold.
//
// There are far too many folds to try them all, but only a cheap one can pay. So this tries the
// folds among the lines that are cheapest to refer to, and takes in as many lines as its effort
// allows. A unit of effort is about one trial of one helper against one wanted line.
import parallel
import ../format
import ../geometry { Line, Point }
import ./leads { Leads, Offer, consider }
import ../sheet { Fold, LineId, Sheet, Spot }

// The most helpers that may be folded for the sake of one line.
pub type Depth = Int where 0 <= it <= 2, "has to be 0, 1 or 2"

// Helpers and then a wanted line, and the bits that they take in all.
pub data Route { folds: List<Fold>, bits: Int }

// A line that one fold would add to the sheet. Its bits include the one that says it has no marks.
pub data Candidate { line: Line, fold: Fold, bits: Int }

// Working out a candidate takes as long as this many trials.
const effort_per_candidate = 4

// What the search for a second helper gets, for each choice of the first.
const nested_effort = 20_000

// Returns the cheapest route that's found to any of the goals, if it takes at most `limit` bits.
pub fn best_route(sheet: Sheet, goals: [Line], depth: Depth, limit: Int, effort: Int) -> Route? {
  require 1 <= depth <= sheet.room() - 1

  if effort < sheet.lines.size * goals.size { return none }
  pool = Pool.of(sheet, effort / depth / (goals.size + effort_per_candidate))
  helpers =
    pool.candidates(sheet).filter(helper => helper.bits < limit and not goals.has(helper.line))
  var best = cheapest(parallel.map(goals, goal => route_to(sheet, goal, pool, helpers)), limit)
  if depth == 1 { return best }

  to_beat = if best is some(route) { route.bits - 1 } else { limit }
  firsts = helpers.first_items(effort / depth / nested_effort)
  longer = parallel.map(firsts, first => route_after(sheet, first, goals, depth - 1, to_beat))
  cheapest(longer, to_beat) else best
}

fn cheapest(routes: [Route?], limit: Int) -> Route? {
  routes.filter_map(route => route).filter(route => route.bits <= limit).min_by(route => route.bits)
}

fn route_after(
  take sheet: Sheet,
  first: Candidate,
  goals: [Line],
  depth: Depth,
  limit: Int,
) -> Route? {
  _ = sheet.add(:fold(first.fold)) else panic("a candidate can be folded")
  rest = try best_route(sheet, goals, depth, limit - first.bits, nested_effort)
  Route { folds: [first.fold] + rest.folds, bits: first.bits + rest.bits }
}

// Returns the cheapest route to a goal that needs at most one of the helpers, which are sorted by
// their bits. A route with none is tried first, so a helper is never folded and then not used.
fn route_to(sheet: Sheet, goal: Line, pool: Pool, helpers: [Candidate]) -> Route? {
  id: LineId = sheet.lines.size
  leads = Leads.survey(sheet, goal)
  landings = pool.landings(sheet, goal)
  var best = leads.best(id).map(offer => Route { folds: [offer.fold], bits: offer.bits })
  for helper in helpers {
    if best is some(route) and route.bits <= helper.bits { break }
    var offer = leads.best_with(sheet, helper.line)
    for landing in landings {
      if helper.line.has(landing.point) {
        consider(
          edit offer,
          :point_onto_point(landing.source, Spot { one: landing.line, other: id }),
          id + 1,
        )
      }
    }

    last = offer else continue
    bits = helper.bits + last.bits
    if not (best is some(route) and route.bits <= bits) {
      best = Route { folds: [helper.fold, last.fold], bits }
    }
  }

  best
}

// The lines that are cheapest to refer to, and the points where they cross.
pub type Pool { lines: List<LineId>, points: Map<Point, Spot> }

// Takes in lines until there are about `size` folds among them.
pub fn Pool.of(sheet: Sheet, size: Int) -> Pool {
  var pool = Pool { lines: [], points: Map() }
  for place in 0..sheet.lines.size {
    id = format.rank(place, sheet.lines.size)
    for other in pool.lines {
      spot = Spot { one: other, other: id }
      if sheet.point(spot) is some(point) { _ = pool.points.get_or_insert(point, spot) }
    }

    pool.lines.push(id)
    (lines, points) = (pool.lines.size, pool.points.size)
    if 2 * lines * lines + lines * points + points * points >= size { break }
  }

  pool
}

// Returns each new line that one fold makes from the pool, cheapest first.
pub fn Pool.candidates(self, sheet: Sheet) -> List<Candidate> {
  var by_line = Map<Line, Offer?>()
  @each_fold(fold => {
    line = sheet.line_from(:fold(fold)) else return
    if sheet.find(line) is none {
      consider(edit by_line.get_or_insert(line, none), fold, sheet.lines.size)
    }
  })

  var candidates = by_line.filter_map((line, best) => best.map(offer => Candidate {
    line,
    fold: offer.fold,
    bits: offer.bits + 1,
  }))

  candidates.sort_by_int(candidate => candidate.bits)
  candidates
}

fn Pool.each_fold(self, visit: fn(Fold)) {
  spots = @points.values()
  for l in @lines {
    for m in @lines {
      visit(:reflect(l, m))
      if l < m {
        visit(:line_onto_line(l, m, false))
        visit(:line_onto_line(l, m, true))
      }
    }

    for p in spots { visit(:perpendicular(l, p)) }
  }

  for index, p in spots {
    for q in spots[..index] {
      visit(:through(q, p))
      visit(:point_onto_point(q, p))
    }
  }
}

// Folding the goal would put the source at this point of this line. If a helper crossed the line
// there, the goal could be folded by putting one point onto the other.
data Landing { source: Spot, point: Point, line: LineId }

fn Pool.landings(self, sheet: Sheet, goal: Line) -> List<Landing> {
  @points.filter_map((from, source) => {
    point = try geometry.reflect_point(from, goal)
    if geometry.point_onto_point(from, point) != goal { return none }
    Landing { source, point, line: try sheet.lines.find_where(line => line.has(point)) }
  })
}
