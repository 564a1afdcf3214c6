// Generated designs to try the command on.
import random
import ./fraction { Fraction }
import ./pattern { Crease, Direction, Pattern, Position }
import ./sheet { Fold, Sheet, Spot, edge_count }

pub type Design = miura | waterbomb | tangle

// The largest tangle has to fit on a sheet.
pub type Scale = Int where 2 <= it <= 45, "has to be from 2 to 45"

pub fn generate(design: Design, size: Scale, seed: Int) -> Pattern {
  Pattern(match design {
    :miura => miura(size)
    :waterbomb => waterbomb(size)
    :tangle => tangle(size * size, seed)
  })
}

// A crease between two points of a grid that has `cells` to a side.
fn on_grid(cells: Int, is_mountain: Bool, from: (Int, Int), to: (Int, Int)) -> Crease {
  Crease.between(
    if is_mountain { :mountain } else { :valley },
    Position { x: Fraction(from.0, cells), y: Fraction(from.1, cells) },
    Position { x: Fraction(to.0, cells), y: Fraction(to.1, cells) },
  ) else panic("a sample's crease has two ends")
}

// The Miura map fold: straight rows, crossed by columns that zigzag by half a cell.
fn miura(size: Scale) -> List<Crease> {
  var creases = List<Crease>()
  for row in 0..size {
    for column in 0..size {
      corner = miura_corner(size, column, row)
      if column > 0 {
        creases.push(
          on_grid(4 * size, column % 2 == 0, corner, miura_corner(size, column, row + 1))
        )
      }

      if row > 0 {
        next = miura_corner(size, column + 1, row)
        creases.push(on_grid(4 * size, (row + column) % 2 == 1, corner, next))
      }
    }
  }

  creases
}

// The result is in quarters of a cell.
fn miura_corner(size: Scale, column: Int, row: Int) -> (Int, Int) {
  sway = if column == 0 or column == size { 0 } else if row % 2 == 0 { -1 } else { 1 }
  (4 * column + sway, 4 * row)
}

// The "magic ball": bands of waterbomb bases, each band half a base along from the one below.
fn waterbomb(size: Scale) -> List<Crease> {
  var creases = List<Crease>()
  for y in 0..size {
    for x in 0..size {
      is_rising = (x + y + y / 2) % 2 == 0
      (from_y, to_y) = if is_rising { (y, y + 1) } else { (y + 1, y) }
      creases.push(on_grid(size, false, (x, from_y), (x + 1, to_y)))
      if x > 0 { creases.push(on_grid(size, true, (x, y), (x, y + 1))) }
      if y > 0 and y % 2 == 0 { creases.push(on_grid(size, true, (x, y), (x + 1, y))) }
    }
  }

  creases
}

// Random folds, each from any of the lines before it, with two creases on each. It doesn't fold
// flat. Its coordinates soon have eight or nine digits, so it's a hard case for the search.
fn tangle(folds: Int, seed: Int) -> List<Crease> {
  var rng = random.new(seed), creases = List<Crease>()
  sheet = random_sheet(edit rng, folds)
  for line in sheet.lines[edge_count..] {
    var stops = rng.sample(sheet.stops(line), 3).map(stop => stop.point.position())
    stops.sort_with((one, other) => one.is_before(other))
    for i in 1..stops.size {
      direction: Direction = if rng.chance(0.5) { :mountain } else { :valley }
      creases.push(Crease { direction, from: stops[i - 1], to: stops[i] })
    }
  }

  creases
}

pub fn random_sheet(edit rng: random.Rng, folds: Int) -> Sheet {
  var sheet = Sheet()
  while sheet.steps.size < folds {
    // Most attempts are impossible or repeat a line, and are just skipped.
    _ = sheet.add(:fold(random_fold(edit rng, sheet.lines.size)))
  }

  sheet
}

fn random_fold(edit rng: random.Rng, count: Int) -> Fold {
  p = Spot { one: rng.below(count), other: rng.below(count) }
  q = Spot { one: rng.below(count), other: rng.below(count) }
  match rng.below(5) {
    0 => :line_onto_line(p.one, p.other, rng.chance(0.5))
    1 => :reflect(p.one, p.other)
    2 => :perpendicular(q.one, p)
    3 => :through(p, q)
    else => :point_onto_point(p, q)
  }
}
