// Keeps the cheapest known fold for each line that's still to be made.
//
// Each new line is only compared with the clues that a target already has. Older lines get dearer
// as a sheet grows, so those may not be the cheapest any more, and a target is surveyed afresh once
// it's chosen.
import parallel
import ./atlas { AtlasId, then_by_role }
import ./board { Board, Junction, id_of, merit_of }
import ./clues { Clues, Landmark, Offer }
import ./landmarks { Dot, Landmarks, Mirrors }
import ./prices { Prices, no_fold }
import ./sheet { Fold, LineId, Spot, Step, edge_count, max_lines }

// The lists are by the atlas's numbers, so they begin with unused items for the edges.
pub type Prospects {
  pub readonly board: Board,
  // How many targets aren't on the sheet yet.
  pub readonly remaining: Size,
  landmarks: Landmarks,
  prices: Prices,
  clues: List<Clues>,
  // Folding a target pays if it takes no more bits than this.
  limits: List<Int>,
  // A target's best fold takes at least this many bits. It's `no_fold` if none pays.
  floors: [u8; max_lines] = [no_fold; max_lines],
  is_pending: [Bool; max_lines],
  // The line and the role that last gave each target a whole fold, to settle ties between roles.
  turns: [u16; max_lines] = [0; max_lines],
  // The targets that had no whole fold when this was made.
  bare: Mirrors,
  // How many of those are stale: they've since been made, or been given a whole fold.
  stale_count: Size = 0,
  // The pending targets that have a whole fold.
  covered: List<AtlasId> = [],
}
  // So once none remain, all of the atlas's lines are on the sheet.
  claim @remaining == @is_pending.count(is_pending => is_pending)
  claim every at in 0..@board.lines().size { @is_pending[at] or @board.is_made(at) }

// The board has to be blank. There's a limit for each of its atlas's lines after the edges.
pub fn Prospects.new(take board: Board, limits: [Int]) -> Prospects {
  require board.atlas.crossings.lines.size == edge_count + limits.size
  require every at in 0..edge_count { board.merit(at) > 0 }
  claim identical(result.board, old board)

  all = List.filled_by(limits.size, index => AtlasId(edge_count + index))
  var is_pending = [false; max_lines]
  for done, at in all {
    invariant every i in 0..max_lines { is_pending[i] == (edge_count <= i < edge_count + done) }

    is_pending[at] = true
  }

  var prospects = Prospects {
    remaining: limits.size,
    landmarks: Landmarks(board),
    prices: Prices(edge_count),
    clues: List.filled(edge_count + limits.size, Clues {}),
    limits: List.filled(edge_count, 0) + limits,
    is_pending,
    bare: Mirrors(board, landmarks.by_reach(board, all)),
    board,
  }

  for index, found in parallel.map(all, at => prospects.first_clues(at)) {
    at = all[index]
    (prospects.floors[at], prospects.clues[at]) = (0, found)
    if found.whole is not none { prospects.covered.push(at) }
  }

  prospects
}

fn Prospects.first_clues(self, at: AtlasId) -> Clues {
  var found = clues.survey(@board, at, @prices)
  @add_best_pair(at, edit found, no_fold)
  found
}

pub fn Prospects.is_wanted(self, at: AtlasId) -> Bool { @is_pending[at] }

pub fn Prospects.into_board(take self) -> Board {
  claim identical(result, old @board)
  claim if old @remaining == 0 { result.is_complete() }

  take @board
}

// Returns the cheapest fold that makes a target for no more than it's worth.
pub fn Prospects.cheapest_fold(edit self) -> Offer? {
  loop {
    floor = least(@floors)
    if floor == no_fold { return none }
    at = @floors.find(floor) else panic("the least is one of them")
    bits = @clues[at].best(@prices)?.bits else no_fold
    @floors[at] = u8(if bits <= @limits[at] { bits } else { no_fold })
    if @floors[at] == floor {
      var found = clues.survey(@board, at, @prices)
      @add_best_pair(at, edit found, min(bits, found.best(@prices)?.bits else bits))
      return found.best(@prices)
    }
  }
}

simd fn least(floors: [u8; max_lines]) -> u8 {
  var lanes = [u8(no_fold); 32]
  for row in 0..max_lines / 32 {
    for k in 0..32 { lanes[k] = min(lanes[k], floors[32 * row + k]) }
  }

  var found: u8 = no_fold
  for floor in lanes { found = min(found, floor) }
  found
}

// Looks for a fold of a point onto a point that takes at most `limit` bits.
fn Prospects.add_best_pair(self, at: AtlasId, edit found: Clues, limit: Int) {
  pair = @landmarks.best_pair(@board, at, @prices, min(limit, found.whole_bits(@prices) - 1))
  if pair is some(offer) { found.whole = offer.fold }
}

pub fn Prospects.add(edit self, step: Step) {
  claim @board.follows(old @board, step)

  id: LineId = @board.sheet.lines.size
  at = @board.add(step)
  @prices = Prices(id + 1)
  if @is_pending[at] {
    (@is_pending[at], @floors[at]) = (false, no_fold)
    @remaining -= 1
    if @covered.find(at) is some(index) { @covered.swap_remove(index) } else { @stale_count += 1 }
  }

  fresh = @notice_crossings(at, id)
  @notice_squares(id)
  @notice_links(at, id)
  @notice_pairs(@landmarks.add(@board.sheet, id, fresh))
}

// Returns the lines that the new one crosses at new points.
fn Prospects.notice_crossings(edit self, at: AtlasId, id: LineId) -> List<LineId> {
  size = @board.atlas.crossings.rows[at].size
  var fresh = List<LineId>.filled(size + 1, 0), count = 0, start = 0
  while start < size {
    junction = @board.junction(at, start)
    start += junction.entries.size
    fresh[count] = id_of(junction.best)
    count += Int((junction.best > 0) & (junction.next == 0))
    if junction.entries.size == 1 or junction.best == 0 { continue }
    if junction.next > 0 { @landmarks.rename(@board.sheet, junction, id) }

    spot = Spot { one: id_of(junction.best), other: id }
    landmark = Landmark { oldest: @board.oldest(junction), spot }
    for entry in junction.entries {
      target = entry.line()
      if @is_pending[target] and @clues[target].add_landmark(landmark, each => @prices.spot(each)) {
        bits = @clues[target].best(@prices)?.bits else no_fold
        @floors[target] = u8(bits)
      }
    }
  }

  fresh.truncate(count)
  fresh
}

fn Prospects.notice_squares(edit self, id: LineId) {
  line = @board.sheet.lines[id]
  @board.atlas.each_square_to(line, target => {
    if @is_pending[target]
        and merit_of(id) > @clues[target].square
        and @board.line(target).lays(line, line) {
      @clues[target].square = merit_of(id)
      @floors[target] = u8(@clues[target].best(@prices)?.bits else no_fold)
    }
  })
}

fn Prospects.notice_links(edit self, at: AtlasId, id: LineId) {
  for index in 0..@board.atlas.links[at].size {
    link = @board.atlas.links[at][index]
    link.each_way_from(at, way => {
      merit = @board.merit(way.other)
      if not (@is_pending[way.target] & (merit > 0)) { return }
      bits = @prices.two_lines(id, id_of(merit))

      // A tie keeps the fold so far, unless this same line gave it, in a later role.
      turn = u16(then_by_role(id, way.role))
      wins_tie = turn < @turns[way.target]
      if bits >= @clues[way.target].whole_bits(@prices) + Int(wins_tie) { return }
      @turns[way.target] = turn
      @set_whole(way.target, clues.fold_for(way.role, id, id_of(merit)), bits)
    })
  }
}

// Gives a pending target a whole fold that takes this many bits.
inline fn Prospects.set_whole(edit self, target: AtlasId, fold: Fold, bits: Int) {
  if @clues[target].whole is none {
    @covered.push(target)
    @stale_count += 1
  }

  @clues[target].whole = fold
  @floors[target] = min(@floors[target], u8(bits))
}

// A stale target in `bare` only wastes some reflections, and clearing it out means building the
// whole list again. So that waits until more than one in this many are stale.
const targets_per_stale = 16

fn Prospects.notice_pairs(edit self, dots: [Dot]) {
  if dots.is_empty() { return }
  if targets_per_stale * @stale_count > @bare.targets.size {
    @bare =
      Mirrors(@board, @bare.targets.filter(at => @is_pending[at] and @clues[at].whole is none))
    @stale_count = 0
  }

  // A whole fold is usually so cheap that only a pair on four favorite lines could beat it.
  cheap_dots = dots.filter(dot => @prices.is_favorite(dot.spot.one))
  (low, high) = (@prices.least_pair(0), @prices.least_pair(1))
  var dear = List<AtlasId>(), middling = List<AtlasId>()
  for at in @covered {
    bits = @clues[at].whole_bits(@prices)
    if bits > high { dear.push(at) } else if bits > low { middling.push(at) }
  }

  var pairs = @landmarks.pairs(@board, dots, @bare)
  pairs.append(@landmarks.pairs(@board, dots, Mirrors(@board, dear)))
  pairs.append(@landmarks.pairs(@board, cheap_dots, Mirrors(@board, middling)))
  pairs.sort_by_int(pair => pair.offer(@prices).bits * max_lines + pair.from.one)
  for pair in pairs {
    offer = pair.offer(@prices)
    if @is_pending[pair.target]
        and offer.bits < @clues[pair.target].whole_bits(@prices)
        and pair.is_exact(@board) {
      @set_whole(pair.target, offer.fold, offer.bits)
    }
  }
}
