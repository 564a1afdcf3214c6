// The bits that a fold would take in a file, for the search to look up. A wrong price could make a
// file larger, but couldn't change what it means.
must only panic explicitly

import ./codes
import ./format { LineCount, favorites, rank, reference_bits }
import ./sheet { Fold, LineId, Spot, edge_count }

// Every fold takes fewer bits than this, so as a limit on a search it leaves none out.
pub const fold_bits_bound = 100

// Stands for the bits of a fold when there isn't one. It's the largest u8, so any fold beats it.
pub const no_fold = 255

// What `format.step_bits` would return for any fold on one sheet, worked out in advance.
pub type Prices { pub readonly count: LineCount, lines: [u8; sheet.max_lines] }

pub fn Prices.new(count: LineCount) -> Prices {
  var lines = [u8(0); sheet.max_lines]
  if count > 2 * favorites {
    (width, short) = codes.short_codes(count - favorites)
    lines[..count].fill(u8(1 + width))
    lines[edge_count..count - edge_count - short].fill(u8(2 + width))
  }

  for place in 0..favorite_count(count) {
    lines[rank(place, count)] = u8(reference_bits([rank(place, count)], count))
  }

  Prices { count, lines }
}

// On a small sheet, no line is set apart.
fn favorite_count(count: LineCount) -> Size {
  if count > 2 * favorites { favorites } else { count }
}

pub fn Prices.favorites(self) -> List<LineId> {
  List.filled_by(favorite_count(@count), place => rank(place, @count))
}

pub fn Prices.is_favorite(self, line: LineId) -> Bool {
  line < edge_count or @count - line <= favorite_count(@count) - edge_count
}

pub inline fn Prices.line(self, line: LineId) -> Int { @lines[line] }

pub inline fn Prices.spot(self, spot: Spot) -> Int { @line(spot.one) + @line(spot.other) }

// The bits that say which kind a fold is, with any flag. A fold through two points takes one less.
pub const kind_bits = 3

// Both of the folds that use only lines take this.
pub inline fn Prices.two_lines(self, l: LineId, m: LineId) -> Int {
  kind_bits + @line(l) + @line(m)
}

pub inline fn Prices.fold(self, fold: Fold) -> Int {
  match fold {
    :line_onto_line(l, m, _) | :reflect(l, m) => @two_lines(l, m)
    :perpendicular(l, p) => kind_bits + @line(l) + @spot(p)
    :through(p, q) => kind_bits - 1 + @spot(p) + @spot(q)
    :point_onto_point(p, q) => kind_bits + @spot(p) + @spot(q)
  }
}

// No fold takes less than this.
pub inline fn Prices.least(self) -> Int { @two_lines(0, 0) }

// No fold of a point onto a point takes less than this, if `others` of its lines aren't favorites.
pub fn Prices.least_pair(self, others: Int) -> Int {
  require 0 <= others <= 4

  other = if @count > 2 * favorites { rank(favorites, @count) } else { 0 }
  kind_bits + (4 - others) * @line(0) + others * @line(other)
}
