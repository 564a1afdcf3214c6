// The lines that are cheapest to refer to, the points where they cross, and the folds among them.
//
// The folds have a fixed order, which settles ties. There's a row of them for each line, and then a
// row for each point.
import masks
import parallel
import ./board { Board }
import ./columns { Block, Columns, Floats, block }
import ./format
import ./geometry { Line, Point }
import ./net { Net, nearly_zero }
import ./prices { Prices, fold_bits_bound, kind_bits }
import ./prints { Sieve }
import ./sheet { Fold, LineId, Spot }

pub type Pool {
  board: read Board,
  // The board's lines, and then any that's being tried on it.
  pub readonly all_lines: [Line],
  pub readonly prices: Prices,
  ids: List<LineId>,
  pub readonly spots: Map<Point, Spot>,
  lines: Operands,
  points: Operands,
}

// Lines or points, with the bits that it takes to refer to each. A line's mask has its own bit, and
// a point's has those of its lines. They spare the work on most folds that would only repeat a
// line.
type Operands {
  floats: Columns = Columns(),
  bits: List<[u8; block]> = [],
  masks: List<[u64; block]> = [],
}

fn Operands.push(edit self, floats: Floats, bits: Int, mask: u64) {
  index = @floats.size
  if index % block == 0 {
    @bits.push([255; block])
    @masks.push([0; block])
  }

  @floats.push(floats)
  @bits[index / block][index % block] = u8(bits)
  @masks[index / block][index % block] = mask
}

fn mask_of(place: Size) -> u64 {
  if place < 64 { u64(1) << place } else { 0 }
}

// Takes in lines until there are about `size` folds among them.
pub fn Pool.of(board: Board, all_lines: [Line], size: Int) -> Pool {
  prices = Prices(all_lines.size)
  var ids = List<LineId>(), spots = Map<Point, Spot>(), lines = Operands {}, points = Operands {}
  for place in 0..all_lines.size {
    id = format.rank(place, all_lines.size)
    for other_place, other in ids {
      if not board.may_cross(id, other) { continue }
      point = geometry.crossing(all_lines[id], all_lines[other]) else continue
      spot = Spot { one: other, other: id }
      index = spots.position_or_insert(point, spot)
      if index == points.floats.size { points.push(Floats.point(point), prices.spot(spot), 0) }
      points.masks[index / block][index % block] |= mask_of(place) | mask_of(other_place)
    }

    ids.push(id)
    lines.push(Floats.unit(all_lines[id]), prices.line(id), mask_of(place))
    if fold_count(ids.size, spots.size) >= size { break }
  }

  Pool { board, all_lines, prices, ids, spots, lines, points }
}

fn fold_count(lines: Size, points: Size) -> Int {
  2 * lines * lines + lines * points + points * points
}

// A fold that a net caught, and where it comes in the order.
pub data Catch { bits: Int, row: Size, column: Size }

// A pool has far fewer rows and columns than this.
const max_place = 1 << 24

inline fn Catch.place(self) -> Int { @row * max_place + @column }

fn cheapest_first(take catches: List<Catch>) -> List<Catch> {
  catches.sort_by_int(caught => caught.bits * max_place * max_place + caught.place())
  catches
}

// A job tries about this many folds.
const job_size = 2000

// Returns the folds of at most `limit` bits that a net catches, cheapest first and then in order.
pub fn Pool.sift(self, net: Net, limit: Int) -> List<Catch> {
  rows = @ids.size + @spots.size
  jobs = (fold_count(@ids.size, @spots.size) / job_size).clamp(1, 16)
  if jobs == 1 or limit < @prices.least_pair(0) - 1 {
    return cheapest_first(@sift_rows(net, limit, 0, rows, 1))
  }

  cheapest_first(parallel.filled_by(jobs, job => @sift_rows(net, limit, job, rows, jobs)).flatten())
}

// With no net, this catches every fold that may make a new line.
simd fn Pool.sift_rows(
  self,
  net: read Net?,
  limit: Int,
  start: Size,
  end: Size,
  stride: Size,
) -> List<Catch> {
  require stride > 0

  var caught = List<Catch>()
  for row in start..end by stride {
    for kind in if row < @ids.size { line_kinds[..] } else { point_kinds[..] } {
      own = @own_operand(row, kind)
      others: read Operands = if kind.takes_line { @lines } else { @points }
      spare = limit - own.bits
      if spare < (if kind.takes_line { 1 } else { 2 }) * @prices.line(0) { continue }
      count = if row < @ids.size { others.floats.size } else { row - @ids.size }
      for number, part in others.floats.blocks[..count.ceil_div(block)] {
        (bits, masks_of) = (others.bits[number], others.masks[number])
        var wanted = masks.bitmask_x16(k => bits[k] <= u8(spare))
          & masks.bitmask_x16(k => masks_of[k] & own.avoid == 0)
          & u16((1 << min(count - block * number, block)) - 1)
        if wanted == 0 { continue }
        lines = kind.lines(own.floats, part)
        if net is some(real) { wanted &= real.catches(lines) }
        columns.each_bit(wanted, k => {
          if is_on_paper(lines.at(k)) {
            caught.push(Catch {
              bits: own.bits + bits[k],
              row,
              column: @column(kind, block * number + k),
            })
          }
        })
      }
    }
  }

  caught
}

// The folds in a row, by whether their second operand is a line or a point.
table Kind         | takes_line: Bool {
  reflect          | true
  onto_line        | true
  onto_line_second | true
  perpendicular    | false
  through          | false
  onto_point       | false
}

const line_kinds: List<Kind> = [:reflect, :onto_line, :onto_line_second, :perpendicular]
const point_kinds: List<Kind> = [:through, :onto_point]

// A row's own line or point, with the bits that the fold takes apart from its other operand.
data Operand { floats: Floats, bits: Int, avoid: u64 }

inline fn Pool.own_operand(self, row: Size, kind: Kind) -> Operand {
  operands: read Operands = if row < @ids.size { @lines } else { @points }
  index = if row < @ids.size { row } else { row - @ids.size }
  own = operands.masks[index / block][index % block]
  avoid = match kind {
    :reflect => own | @mask_square_to(row)
    :perpendicular => @mask_square_to(row)
    :onto_line | :onto_line_second | :through => own
    :onto_point => 0
  }

  bits = kind_bits - Int(kind is :through) + operands.bits[index / block][index % block]
  Operand { floats: operands.floats.at(index), bits, avoid }
}

fn Pool.mask_square_to(self, place: Size) -> u64 {
  line = @all_lines[@ids[place]]
  var mask: u64 = 0
  for other, id in @ids {
    if @all_lines[id].is_square_to(line) { mask |= mask_of(other) }
  }

  mask
}

inline fn Kind.lines(self, own: Floats, others: Block) -> Block {
  match self {
    :reflect => others.map(mirror => own.reflected(mirror))
    :onto_line => others.map(line => own.plus(1.0, line))
    :onto_line_second => others.map(line => own.plus(-1.0, line))
    :perpendicular => others.map(p => Floats { a: own.b, b: -own.a, c: own.a * p.b - own.b * p.a })
    :through =>
      others.map(p => Floats { a: own.b - p.b, b: p.a - own.a, c: own.a * p.b - own.b * p.a })
    :onto_point => others.map(p => {
      (a, b) = (own.a - p.a, own.b - p.b)
      Floats { a, b, c: -0.5 * (a * (own.a + p.a) + b * (own.b + p.b)) }
    })
  }
}

inline fn is_on_paper(line: Floats) -> Bool {
  (2.0 * line.c + line.a + line.b).abs() <= line.a.abs() + line.b.abs() + nearly_zero
}

fn Pool.column(self, kind: Kind, other: Size) -> Size {
  match kind {
    :reflect | :onto_line | :onto_line_second => 3 * other + Int(kind)
    :perpendicular => 3 * @ids.size + other
    :through => 2 * other
    :onto_point => 2 * other + 1
  }
}

fn Pool.fold_at(self, row: Size, column: Size) -> Fold? {
  if row >= @ids.size {
    (q, p) = (@spots.value_at(column / 2), @spots.value_at(row - @ids.size))
    return if column % 2 == 0 { :through(q, p) } else { :point_onto_point(q, p) }
  }

  l = @ids[row]
  if column >= 3 * @ids.size {
    return :perpendicular(l, @spots.value_at(column - 3 * @ids.size))
  }

  m = @ids[column / 3]
  if column % 3 == 0 { return :reflect(l, m) }
  if l < m { :line_onto_line(l, m, column % 3 == 2) } else { none }
}

// A line that one fold would add to the sheet. Its bits include the one that says it has no marks.
pub data Candidate { line: Line, fold: Fold, bits: Int, row: Size }

// Returns none if the fold can't be carried out, or makes a line that's there already.
pub fn Pool.candidate(self, caught: Catch) -> Candidate? {
  fold = try @fold_at(caught.row, caught.column)
  line = try sheet.line_among(@all_lines, :fold(fold))
  if @board.sheet.find(line) is not none or @all_lines.last() == line { return none }
  Candidate { line, fold, bits: caught.bits + 1, row: caught.row }
}

// Returns each line that the folds make, in the order that they first make it, with the first of
// the cheapest folds for it.
fn Pool.candidates(self, take catches: List<Catch>) -> List<Candidate> {
  catches.sort_by_int(caught => caught.place())
  var by_line = Map<Line, Candidate>()
  for caught in catches {
    found = @candidate(caught) else continue
    edit best = by_line.get_or_insert(found.line, found)
    if found.bits < best.bits { best = found }
  }

  by_line.values()
}

// Returns the candidates that pass through any of these points, in order, and perhaps a few others.
pub fn Pool.through(self, points: [Point]) -> List<Candidate> {
  catches = @sift(Net { points: points.map(point => Floats.point(point)) }, fold_bits_bound)
  @candidates(catches).sorted_by(each => each.bits)
}

// Sorts candidates by their bits, and then by the first fold that makes each line, at any price.
pub fn Pool.in_order(self, take candidates: List<Candidate>) -> List<Candidate> {
  if candidates.size < 2 { return candidates }
  var sieve = Sieve(64 * candidates.size), end = 0
  for each in candidates {
    sieve.add(net.line_print(Floats.unit(each.line)))
    end = max(end, each.row + 1)
  }

  made = @candidates(@sift_rows(Net { lines: sieve }, fold_bits_bound, 0, end, 1))
  places = Map.of_pairs(List.filled_by(made.size, place => (made[place].line, place)))
  candidates.sorted_by(each => (each.bits, places[each.line]))
}

// Returns the first `count` candidates in order, leaving out some lines and any above `limit` bits.
pub fn Pool.cheapest(self, count: Size, limit: Int, except: [Line]) -> List<Candidate> {
  var by_line = Map<Line, Candidate>()
  for bits in @prices.least()..min(limit, fold_bits_bound) {
    if by_line.size >= count { break }
    all = @sift_rows(none, bits, 0, @ids.size + @spots.size, 1)
    for caught in cheapest_first(all.filter(each => each.bits == bits)) {
      found = @candidate(caught) else continue
      if not except.has(found.line) { _ = by_line.get_or_insert(found.line, found) }
    }
  }

  @in_order(by_line.values()).first_items(count)
}
