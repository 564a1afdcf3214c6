// Finds the cheapest single fold that makes a wanted line.
//
// Trying every fold would take time that grows with the fourth power of the lines. So this works
// backward, from what the atlas says about the line. Folds of a point onto a point are found in
// landmarks.stet.
import ./atlas { AtlasId, Guest, Link, Role }
import ./board { Board, Merit, id_of, merit_of }
import ./format { Prices }
import ./sheet { Fold, LineId, Spot }

// A fold, and the bits that it takes in the file.
pub data Offer { fold: Fold, bits: Int }

// A known point on the target. Two are the same point if they have the same label.
pub data Landmark { label: Int, spot: Spot }

// The cheapest of each thing that the target could be folded from.
pub data Clues {
  first: Landmark? = none,   // A known point on the target.
  second: Landmark? = none,  // Another one.
  square: Merit = 0,         // A line at right angles to it.
  whole: Fold? = none,       // A fold that needs none of those.
}

// Keeps a landmark if it costs less than one of the two so far, and returns whether it did.
pub inline fn Clues.add_landmark(edit self, landmark: Landmark, cost: fn(Spot) -> Int) -> Bool {
  own = cost(landmark.spot)
  if @second is some(second) and cost(second.spot) <= own and not @beats_first(own, cost) {
    return false
  }

  is_same = @first?.label == landmark.label
  if @beats_first(own, cost) {
    if not is_same { @second = @first }
    @first = landmark
  } else if not is_same {
    @second = landmark
  }

  true
}

inline fn Clues.beats_first(self, own: Int, cost: fn(Spot) -> Int) -> Bool {
  own < cost((@first else return true).spot)
}

// More than any fold takes.
pub const no_fold = 255

pub inline fn Clues.whole_bits(self, prices: Prices) -> Int {
  prices.fold(@whole else return no_fold)
}

pub inline fn Clues.best(self, prices: Prices) -> Offer? {
  var best = @whole.map(fold => Offer { fold, bits: prices.fold(fold) })
  first = @first else return best
  if @second is some(second) {
    consider(edit best, :through(first.spot, second.spot), prices)
  }

  if @square > 0 {
    consider(edit best, :perpendicular(id_of(@square), first.spot), prices)
  }

  best
}

// Keeps the cheaper of the best offer so far and a fold.
pub inline fn consider(edit best: Offer?, fold: Fold, prices: Prices) {
  bits = prices.fold(fold)
  if not (best is some(rival) and rival.bits <= bits) { best = Offer { fold, bits } }
}

pub inline fn fold_for(role: Role, line: LineId, other: LineId) -> Fold {
  match role {
    :onto_other => :line_onto_line(line, other, false)
    :onto_other_second => :line_onto_line(line, other, true)
    :mirror => :reflect(other, line)
    :traced | :traced_second => :reflect(line, other)
  }
}

// Gathers all that the sheet offers for a line. Ties go to the lines with more merit.
pub fn survey(board: Board, target: AtlasId, prices: Prices) -> Clues {
  var clues = Clues {}, start = 0
  while start < board.atlas.crossings.rows[target].size {
    junction = board.junction(target, start)
    if junction.next > 0 {
      landmark = Landmark { label: start, spot: junction.spot() }
      _ = clues.add_landmark(landmark, spot => ranking(prices.spot(spot), merit_of(spot.other)))
    }

    start += junction.entries.size
  }

  line = board.line(target)
  board.atlas.each_square_to(line, at => {
    if board.merit(at) > clues.square and line.lays(board.line(at), board.line(at)) {
      clues.square = board.merit(at)
    }
  })

  var to_beat = Int.max_value()
  for link in board.atlas.links[target] {
    link.each_way_to(target, way => {
      (merit, other) = (board.merit(way.line), board.merit(way.other))
      if min(merit, other) == 0 { return }
      cost = 8 * ranking(prices.two_lines(id_of(merit), id_of(other)), merit) + Int(way.role)
      if cost < to_beat {
        (to_beat, clues.whole) = (cost, fold_for(way.role, id_of(merit), id_of(other)))
      }
    })
  }

  clues
}

inline fn ranking(bits: Int, merit: Merit) -> Int { 2 * sheet.max_lines * bits - merit }
