// Every crossing on a sheet, hashed so as to find pairs that a line folds onto each other.
//
// A few hundred lines have tens of thousands of crossings, and each has to be reflected in each
// wanted line. Doing that in lowest terms is slow, so it's first done modulo a prime, where it
// takes two multiplications. That never misses a pair, and what it finds is then confirmed exactly.
import bitset { BitSet }
import ../format { LineCount }
import ../geometry { Line, Point }
import ./leads { Offer }
import ../sheet { Fold, LineId, Sheet, Spot, edge_count }

// This is above any term, so a point's w has an inverse. It's 3 modulo 4, so a² + b² has one too.
const prime = (1 << 31) - 1

type Residue = Int where 0 <= it < prime

// A point's fingerprint is x + y_weight * y, modulo the prime. The weight is arbitrary.
const y_weight = 1_234_567_891
const fingerprint_mask = (1 << 23) - 1

pub type Landmarks {
  // The cheapest way to name each point, with the older line first.
  spots: Map<Point, Spot>,
  // The same points' coordinates, modulo the prime.
  residues: List<(Residue, Residue)>,
  fingerprints: BitSet,
}

pub fn Landmarks.of(sheet: Sheet) -> Landmarks {
  var landmarks = Landmarks { spots: Map(), residues: [], fingerprints: BitSet() }
  for id in 0..sheet.lines.size { landmarks.notice(sheet, id) }
  landmarks
}

pub fn Landmarks.count(self) -> Size { @residues.size }

// Adds the points where a line crosses the lines before it.
pub fn Landmarks.notice(edit self, sheet: Sheet, id: LineId) {
  for other in 0..id {
    point = geometry.crossing(sheet.lines[id], sheet.lines[other]) else continue
    if edit @spots.get(point) is some(spot) {
      // Edges are the cheapest lines to refer to, and after them the newest.
      if spot.other != id and spot.other >= edge_count {
        spot = Spot { one: if spot.one < edge_count { spot.one } else { spot.other }, other: id }
      }
    } else {
      @spots[point] = Spot { one: other, other: id }
      scale = inverse(point.w)
      (x, y) = (times(point.x, scale), times(point.y, scale))
      @residues.push((x, y))
      @fingerprints.add(((x + y_weight * y) % prime) & fingerprint_mask)
    }
  }
}

// Returns the cheapest fold of a point onto a point that makes the target. One of the two has to be
// among the points from position `start` on.
pub fn Landmarks.best_pair(self, target: Line, start: Size, count: LineCount) -> Offer? {
  // Reflecting moves a point by 2(ax + by + c) / (a² + b²) times (a, b), which is linear in x and
  // y.
  (a, b, c) = (residue(target.a), residue(target.b), residue(target.c))
  shift = times(residue(-2 * residue(a + y_weight * b)), inverse(residue(a * a + b * b)))
  (per_x, per_y, offset) = (residue(1 + shift * a), residue(y_weight + shift * b), times(shift, c))

  var best: Offer? = none
  for index, (x, y) in @residues[start..] {
    if not @fingerprints.has(((per_x * x + per_y * y + offset) % prime) & fingerprint_mask) {
      continue
    }

    point = @spots.key_at(start + index)
    image = geometry.reflect_point(point, target) else continue
    other = @spots.get(image) else continue
    fold: Fold = :point_onto_point(@spots.value_at(start + index), other)
    if best is some(rival) and rival.bits <= Offer(fold, count).bits { continue }
    if geometry.point_onto_point(point, image) == target { best = Offer(fold, count) }
  }

  best
}

fn residue(number: Int) -> Residue { number.floor_mod(prime) }

fn times(a: Residue, b: Residue) -> Residue { a * b % prime }

// By Fermat's little theorem, this is the number to the power of prime - 2.
fn inverse(number: Residue) -> Residue {
  var result: Residue = 1, power = number
  for bit in 0..31 {
    if ((prime - 2) >> bit) & 1 == 1 { result = times(result, power) }
    power = times(power, power)
  }

  result
}
