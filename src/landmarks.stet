// Every crossing on a sheet, hashed so as to find pairs that a line folds onto each other.
//
// A large sheet has hundreds of thousands of crossings, and each has to be reflected in each wanted
// line. So a crossing is only kept as the two lines that name it, under a print that's linear in
// its coordinates. The print of its image then takes two multiplications.
import parallel
import ./atlas { AtlasId }
import ./board { Board, Junction, id_of }
import ./clues { Offer }
import ./columns { Columns, Floats, block }
import ./crossings { Crossings }
import ./digests { Digest }
import ./geometry { Line }
import ./lattice { Batch, Lattice, lanes }
import ./prices { Prices }
import ./prints { Table, Value }
import ./sheet { LineId, Sheet, Spot, edge_count, max_lines }

pub type Landmarks {
  // The cheapest way to name each point, with the older line first.
  spots: Table,
  // A name for each point, by the bit width of its w.
  by_width: List<List<u32>>,
  // If no target has a reach that leaves points out, each w is just taken to be 1.
  needs_widths: Bool,
}

// A point as (x, y, 1), with a lower bound on its w.
pub data Dot { at: Floats, w: Int, spot: Spot }

inline fn Dot.new(lines: [Line], spot: Spot) -> Dot {
  Dot { at: Floats.crossing(lines[spot.one], lines[spot.other]), w: 1, spot }
}

inline fn digest_of(lines: [Line], spot: Spot) -> Digest {
  digests.of_crossing(lines[spot.one], lines[spot.other])
}

inline fn image_digest(lines: [Line], spot: Spot, mirror: Line) -> Digest {
  digests.of_landing(lines[spot.one], lines[spot.other], mirror)
}

// A coordinate of a point or its image is out by less than 2^-47. The weights are arbitrary.
const weights = Floats { a: 70_710_678_118.654, b: 57_721_566_490.153, c: 0.0 }

// The weights that give the print of a point's image in a unit line.
fn turned(mirror: Floats) -> Floats { weights.reflected(mirror) }

inline fn code_of(spot: Spot) -> Value { spot.one + max_lines * spot.other }
inline fn spot_of(code: Value) -> Spot { Spot { one: code % max_lines, other: code / max_lines } }

// Returns the corners of a blank sheet, with room for about as many points as it will have.
pub fn Landmarks.new(board: Board) -> Landmarks {
  // A point where just two lines cross is in two rows, and any other is in at least three.
  var sixths = 0, entries = 0
  for row in board.atlas.crossings.rows {
    entries += row.size
    for i in 1..row.size {
      sixths += Int(not row[i - 1].is_repeat()) * (3 - Int(row[i].is_repeat()))
    }
  }

  var landmarks = Landmarks {
    spots: Table(sixths / 6 + max_lines),
    by_width: List.filled(geometry.max_term.bit_width() + 1, []),
    needs_widths: board.atlas.crossings.lines.any(line => line.reach() < geometry.max_term),
  }

  // On a grid, where many lines cross at each point, nearly every image would then get through.
  if 4 * (sixths / 6) > entries { landmarks.foresee(board.atlas.crossings) }
  for id in 2..edge_count { _ = landmarks.add(board.sheet, id, [0, 1]) }
  landmarks
}

// Every core reads the sieve at every step, which is much quicker if it never changes.
fn Landmarks.foresee(edit self, all: Crossings) {
  var later = [u16(0); max_lines]
  for at, row in all.rows {
    var count = 0
    for entry in row {
      later[count] = u16(entry.line())
      count += Int((not entry.is_repeat()) & (entry.line() > at))
    }

    for other in later[..count] {
      @spots.foresee(Floats.crossing(all.lines[at], all.lines[other]).dot(weights))
    }
  }
}

// Adds and returns the points where a new line crosses these others, which have to be new too.
pub fn Landmarks.add(edit self, sheet: Sheet, id: LineId, others: [LineId]) -> List<Dot> {
  @spots.reserve(others.size, code => {
    (Dot(sheet.lines, spot_of(code)).at.dot(weights), digest_of(sheet.lines, spot_of(code)))
  })

  var dots = others.map(other => Dot(sheet.lines, Spot { one: other, other: id }))
  hashes = dots.map(dot => digest_of(sheet.lines, dot.spot))
  for digest in hashes { @spots.prefetch(digest) }
  if @needs_widths { find_widths(sheet.lines, id, edit dots) }
  for index, dot in dots {
    @spots.add(dot.at.dot(weights), hashes[index], code_of(dot.spot))
    @by_width[dot.w.bit_width()].push(u32(code_of(dot.spot)))
  }

  dots
}

fn find_widths(lines: [Line], id: LineId, edit dots: [Dot]) {
  (l, basis) = (lines[id], Lattice.of(lines[id]))
  var batch = Batch {}
  for start in 0..dots.size by lanes {
    edit part = dots[start..min(start + lanes, dots.size)]
    for k, dot in part { (batch.x[k], batch.y[k]) = basis.pair(lines[dot.spot.one]) }
    factors = batch.factors()
    for k, edit dot in part {
      m = lines[dot.spot.one]
      dot.w = (l.a * m.b - l.b * m.a).abs() / factors[k]
    }
  }
}

// Gives a known point a cheaper name, now that a new line passes through it. Edges are the cheapest
// lines to refer to, and after them the newest.
pub inline fn Landmarks.rename(edit self, sheet: Sheet, junction: Junction, id: LineId) {
  Spot { one: best, other: next } = junction.spot()
  if next < edge_count { return }
  name = Spot { one: min(best, next), other: max(best, next) }
  @spots.replace(
    digest_of(sheet.lines, name),
    code_of(name),
    code_of(Spot { one: best, other: id }),
  )
}

// Targets to reflect points in. That's quickest if they're in the order that `by_reach` gives.
pub type Mirrors {
  pub readonly targets: List<AtlasId>,
  turned: Columns,
  // The longest reach in each block of targets or any after it.
  reaches: List<Int>,
}

pub fn by_reach(board: Board, take targets: List<AtlasId>) -> List<AtlasId> {
  targets.sort_by_int(at => board.line(at).normal_squared())
  targets
}

pub fn Mirrors.new(board: Board, take targets: List<AtlasId>) -> Mirrors {
  var all = Columns()
  for at in targets { all.push(turned(board.atlas.units.at(at))) }
  var reaches = List.filled(all.blocks.size, 0), least = Int.max_value()
  for index, at in reverse targets {
    least = min(least, board.line(at).normal_squared())
    if index % block == 0 { reaches[index / block] = geometry.max_wide / least }
  }

  Mirrors { targets, turned: all, reaches }
}

// Two points that a target seems to fold onto each other.
pub data Pair { target: AtlasId, from: Spot, to: Spot }

// Below this many reflections, it's quicker not to wake the other cores.
const parallel_work = 8000

// Returns every pair that starts from one of these points, and a few that only seem to be pairs.
pub fn Landmarks.pairs(self, board: Board, dots: [Dot], mirrors: Mirrors) -> List<Pair> {
  if dots.size * mirrors.targets.size < parallel_work { return @pairs_from(board, dots, mirrors) }
  parallel
    .map(dots.chunks(dots.size.ceil_div(8)).list(), part => @pairs_from(board, part, mirrors))
    .flatten()
}

simd fn Landmarks.pairs_from(self, board: Board, dots: [Dot], mirrors: Mirrors) -> List<Pair> {
  var pairs = List<Pair>()
  for dot in dots {
    for number, part in mirrors.turned.blocks {
      if mirrors.reaches[number] < dot.w { break }
      columns.each_bit(@spots.sieve.matches(k => part.at(k).at_point(dot.at)), k => {
        target = mirrors.targets.get(block * number + k) else return
        @spots.each_match(image_digest(board.sheet.lines, dot.spot, board.line(target)), code => {
          if code != code_of(dot.spot) {
            pairs.push(Pair { target, from: dot.spot, to: spot_of(code) })
          }
        })
      })
    }
  }

  pairs
}

pub inline fn Pair.offer(self, prices: Prices) -> Offer {
  Offer { fold: :point_onto_point(@from, @to), bits: prices.fold(:point_onto_point(@from, @to)) }
}

pub fn Pair.is_exact(self, board: Board) -> Bool {
  line = board.line(@target)
  from = board.sheet.point(@from) else panic("a landmark is a crossing")
  to = geometry.reflect_point(from, line) else return false
  board.sheet.lines[@to.one].has(to)
    and board.sheet.lines[@to.other].has(to)
    and geometry.point_onto_point(from, to) == line
}

// Returns the cheapest fold of a point onto a point that makes the target, in at most `limit` bits.
// Of those that tie, it's the one that starts from the oldest point.
pub fn Landmarks.best_pair(
  self,
  board: Board,
  target: AtlasId,
  prices: Prices,
  limit: Int,
) -> Offer? {
  if limit < prices.least_pair(0) { return none }
  var pairs = if limit >= prices.least_pair(4) {
    in_reach = @by_width.first_items(board.line(target).reach().bit_width() + 1)
    jobs = in_reach.flat_map(anchors => anchors.chunks(anchors_per_job).list())
    parallel.map(jobs, anchors => @pairs_with(board, target, anchors)).flatten()
  } else {
    @pairs_with(board, target, favorite_anchors(board, prices, limit))
  }

  pairs.retain(pair => pair.offer(prices).bits <= limit)
  pairs.sort_by_int(pair => pair.offer(prices).bits)
  for tied in pairs.chunks_by(pair => pair.offer(prices).bits) {
    oldest = tied.filter(pair => pair.is_exact(board)).min_by(pair => {
      lines = board.lines_through(pair.from)
      (lines[1], lines[0])
    })

    if oldest is some(pair) { return pair.offer(prices) }
  }

  none
}

// Returns a point from every pair that's within the limit, which is so low that one of a pair's
// four lines has to be a favorite, or perhaps both of one point's.
fn favorite_anchors(board: Board, prices: Prices, limit: Int) -> List<u32> {
  (lines, favorites) = (board.sheet.lines[..], prices.favorites())
  var anchors = List<u32>()
  for place, one in favorites {
    if limit < prices.least_pair(2) {
      for other in favorites[..place] {
        if geometry.meeting(lines[one], lines[other]) is not none {
          anchors.push(u32(code_of(Spot { one, other })))
        }
      }
    } else {
      for entry in board.atlas.crossings.rows[board.atlas_ids[one]] {
        merit = board.merit(entry.line())
        if merit > 0 {
          anchors.push(u32(code_of(Spot { one, other: id_of(merit) })))
        }
      }
    }
  }

  anchors
}

const anchors_per_job = 1024

// Returns each pair that seems to include one of the anchors, both ways round.
simd fn Landmarks.pairs_with(self, board: Board, target: AtlasId, anchors: [u32]) -> List<Pair> {
  (lines, image_weights) = (board.sheet.lines[..], turned(board.atlas.units.at(target)))
  var pairs = List<Pair>(), images = [0.0; block]
  for part in anchors.chunks(block) {
    for k, anchor in part {
      images[k] = image_weights.at_point(Dot(lines, spot_of(anchor)).at)
    }

    columns.each_bit(@spots.sieve.matches(k => images[k]), k => {
      anchor = part.get(k) else return
      @spots.each_match(image_digest(lines, spot_of(anchor), board.line(target)), image => {
        @spots.each_match(digest_of(lines, spot_of(anchor)), own => {
          if own == image { return }
          pairs.push(Pair { target, from: spot_of(own), to: spot_of(image) })
          pairs.push(Pair { target, from: spot_of(image), to: spot_of(own) })
        })
      })
    })
  }

  pairs
}
