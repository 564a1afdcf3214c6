// Finds the cheapest single fold that makes a wanted line.
//
// Trying every fold would take time that grows with the fourth power of the lines. So this works
// backward, from what the atlas says about the line. Folds of a point onto a point are found in
// landmarks.stet.
import ./atlas { AtlasId, Guest, Link, Role, then_by_role }
import ./board { Board, Junction, Merit, id_of, merit_of }
import ./crossings { Place }
import ./geometry { Line }
import ./net { Ruler }
import ./prices { Prices, no_fold }
import ./sheet { Fold, LineId, Spot }

// A fold, and the bits that it takes in the file.
pub data Offer { fold: Fold, bits: Int }

// A known point on the target. Its cheapest spot changes as lines are added, but the oldest line
// through it doesn't. That crosses the target only once, so it tells one point from another.
pub data Landmark { oldest: LineId, spot: Spot }

// The cheapest of each thing that the target could be folded from.
pub data Clues {
  first: Landmark? = none,   // A known point on the target.
  second: Landmark? = none,  // Another one.
  square: Merit = 0,         // A line at right angles to it.
  whole: Fold? = none,       // A fold that needs none of those.
}

// Keeps a landmark if it costs less than one of the two so far, and returns whether it did.
pub inline fn Clues.add_landmark(edit self, landmark: Landmark, cost: fn(Spot) -> Int) -> Bool {
  own = cost(landmark.spot)
  if @second is some(second) and cost(second.spot) <= own and not @beats_first(own, cost) {
    return false
  }

  is_same = @first?.oldest == landmark.oldest
  if @beats_first(own, cost) {
    if not is_same { @second = @first }
    @first = landmark
  } else if not is_same {
    @second = landmark
  }

  true
}

inline fn Clues.beats_first(self, own: Int, cost: fn(Spot) -> Int) -> Bool {
  own < cost((@first else return true).spot)
}

pub inline fn Clues.whole_bits(self, prices: Prices) -> Int {
  prices.fold(@whole else return no_fold)
}

pub inline fn Clues.best(self, prices: Prices) -> Offer? {
  var best = @whole.map(fold => Offer { fold, bits: prices.fold(fold) })
  first = @first else return best
  if @second is some(second) {
    consider(edit best, :through(first.spot, second.spot), prices)
  }

  if @square > 0 {
    consider(edit best, :perpendicular(id_of(@square), first.spot), prices)
  }

  best
}

// Keeps the cheaper of the best offer so far and a fold.
pub inline fn consider(edit best: Offer?, fold: Fold, prices: Prices) {
  bits = prices.fold(fold)
  if not (best is some(rival) and rival.bits <= bits) { best = Offer { fold, bits } }
}

pub inline fn fold_for(role: Role, line: LineId, other: LineId) -> Fold {
  match role {
    :onto_other => :line_onto_line(line, other, false)
    :onto_other_second => :line_onto_line(line, other, true)
    :mirror => :reflect(other, line)
    :traced | :traced_second => :reflect(line, other)
  }
}

// Gathers all that the sheet, with any guest added, offers for a line. Ties go to the lines with
// more merit.
pub fn survey(board: Board, target: AtlasId, prices: Prices, guest: Guest? = none) -> Clues {
  var clues = Clues {}, start = 0, to_beat = Int.max_value()
  while start < board.atlas.crossings.rows[target].size {
    junction = board.junction(target, start)
    clues.add_junction(board, junction, prices)
    start += junction.entries.size
  }

  line = board.line(target)
  board.atlas.each_square_to(line, at => clues.add_square(line, board.line(at), board.merit(at)))
  for link in board.atlas.links[target] {
    link.each_way_to(target, way => {
      clues.add_way(edit to_beat, way.role, board.merit(way.line), board.merit(way.other), prices)
    })
  }

  one = guest else return clues
  merit = board.merit_with_guests(one.id)
  if junction_across(board, target, one.line) is some(known) {
    (best, next) = (max(known.best, merit), max(known.next, min(known.best, merit)))
    clues.add_junction(board, Junction { ..known, best, next }, prices)
  }

  if line.is_square_to(one.line) { clues.add_square(line, one.line, merit) }
  board.atlas.each_link_with(target, one, link => link.each_way_to(target, way => {
    (own, other) = (board.merit_with_guests(way.line), board.merit_with_guests(way.other))
    clues.add_way(edit to_beat, way.role, own, other, prices)
  }))

  clues
}

// Fewer bits come first, and then more merit. Every merit is below 2 * max_lines, so none can make
// up for a bit.
inline fn ranking(bits: Int, merit: Merit) -> Int { 2 * sheet.max_lines * bits - merit }

inline fn Clues.add_junction(edit self, board: Board, junction: Junction, prices: Prices) {
  if junction.next == 0 { return }
  landmark = Landmark { oldest: board.oldest(junction), spot: junction.spot() }
  _ = @add_landmark(landmark, spot => ranking(prices.spot(spot), merit_of(spot.other)))
}

// The line has to be at right angles to the target.
pub inline fn Clues.add_square(edit self, target: Line, line: Line, merit: Merit) {
  if merit > @square and target.lays(line, line) { @square = merit }
}

inline fn Clues.add_way(
  edit self,
  edit to_beat: Int,
  role: Role,
  line: Merit,
  other: Merit,
  prices: Prices,
) {
  if min(line, other) == 0 { return }
  cost = then_by_role(ranking(prices.two_lines(id_of(line), id_of(other)), line), role)
  if cost < to_beat {
    (to_beat, @whole) = (cost, fold_for(role, id_of(line), id_of(other)))
  }
}

// Returns the junction where a line crosses the target, if the atlas has one there.
fn junction_across(board: Board, target: AtlasId, line: Line) -> Junction? {
  if geometry.meeting(board.line(target), line) is none { return none }
  (start, is_known) = board.atlas.crossings.locate(target, Place.across(board.line(target), line))
  if is_known { board.junction(target, start) } else { none }
}

// Returns what a survey's clues would become if a helper were added after the survey's guest.
pub fn Clues.with_helper(
  take self,
  board: Board,
  target: AtlasId,
  prices: Prices,
  guest: Guest?,
  helper: Guest,
  ruler: Ruler,
) -> Clues {
  (line, merit) = (board.line(target), board.merit_with_guests(helper.id))
  known = if ruler.may_stop(helper.unit) {
    junction_across(board, target, helper.line)
  } else {
    none
  }

  var across = known?.best else 0
  if guest is some(one) and geometry.cross_together(line, helper.line, one.line) {
    across = max(across, board.merit_with_guests(one.id))
  }

  if across > 0 {
    // If no line on the sheet passes through the point, the oldest that does is the guest.
    oldest = if known is some(junction) and junction.best > 0 {
      board.oldest(junction)
    } else {
      id_of(across)
    }

    spot = Spot { one: id_of(across), other: id_of(merit) }
    _ = @add_landmark(Landmark { oldest, spot }, each => prices.spot(each))
  }

  if line.is_square_to(helper.line) { @add_square(line, helper.line, merit) }

  // A new fold has to take fewer bits than the one so far, whatever its merit and role.
  var to_beat = then_by_role(ranking(@whole_bits(prices) - 1, 0), :onto_other)
  var links = List<Link>()
  board.atlas.each_link_with(target, helper, link => links.push(link))
  if guest is some(one) {
    board.atlas.each_link_with_both(target, one, helper, link => links.push(link))
  }

  for link in links {
    link.each_way_to(target, way => {
      if way.line != helper.id { return }
      @add_way(edit to_beat, way.role, merit, board.merit_with_guests(way.other), prices)
    })
  }

  self
}
