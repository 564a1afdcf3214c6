// What several modules' tests share.
import random
import ./board { Board }
import ./format
import ./fraction { Fraction }
import ./geometry { Line }
import ./pattern { Crease, Pattern, Position }
import ./plan { Mark, Plan }
import ./samples
import ./sheet { Fold, Sheet, Spot, Step }
import ./snapping { Tolerance }

pub const windmill: Str = embed "../samples/windmill.txt"

// The border of a drawing that runs from -200 to 200.
pub const border =
  "1 -200 -200 200 -200\n1 200 -200 200 200\n1 200 200 -200 200\n1 -200 200 -200 -200\n"

pub const left = 0
pub const right = 1
pub const bottom = 2
pub const top = 3

pub fn spot(one: Int, other: Int) -> Spot { Spot { one, other } }

pub fn crease(text: Str) -> Crease { pattern.parse(text).creases[0] }

pub fn tolerance(text: Str) -> Tolerance { Tolerance.read(text) else panic("it's a tolerance") }

// Has a crease for each number from 1 to `count`.
pub fn pattern_of(count: Int, row: fn(Int) -> Text) -> Pattern {
  pattern.parse(List.filled_by(count, i => row(i + 1)).join("\n"))
}

pub fn line(text: Str) -> Line { sheet.line_along(crease(text)) else panic("it fits") }

// A line across the paper, whose terms may be of any size that fits.
pub fn random_line(edit rng: random.Rng) -> Line {
  loop {
    ends = List.filled_by(2, _ => {
      w = 1 + rng.below(1 << rng.below(31))
      Position { x: Fraction(rng.below(w + 1), w), y: Fraction(rng.below(w + 1), w) }
    })

    between = Crease.between(:valley, ends[0], ends[1]) else continue
    return sheet.line_along(between) else continue
  }
}

pub fn sheet_of(steps: [Step]) -> Sheet {
  var sheet = Sheet()
  for step in steps { expect sheet.add(step) is not none }
  sheet
}

// The wanted lines get the atlas's numbers from 4 up.
pub fn board_of(sheet: Sheet, wanted: [Line]) -> Board {
  var board = Board(wanted + sheet.lines[4..])
  for step in sheet.steps { _ = board.add(step) }
  board
}

// A plan that has every kind of step, a helper, marks that overlap, and an outright crease.
pub fn varied_plan() -> Plan {
  var plan = Plan(sheet_of([
    :fold(:line_onto_line(left, right, false)),
    :fold(:point_onto_point(spot(right, bottom), spot(4, top))),
    :fold(:reflect(bottom, 5)),
    :fold(:perpendicular(left, spot(6, left))),
    :fold(:through(spot(left, bottom), spot(right, top))),
    :measure(crease("V 1/5 0 1/5 1/7")),
  ]))

  for mark in [
    Mark { direction: :valley, line: 5, from: left, to: right },
    Mark { direction: :mountain, line: 7, from: left, to: 8 },
    Mark { direction: :valley, line: 7, from: 9, to: 4 },
    Mark { direction: :valley, line: 7, from: 4, to: right },
    Mark { direction: :mountain, line: 8, from: 4, to: right },
  ] {
    expect plan.add_marks([mark])
  }

  plan.add_outright([crease("M 0 0 1 0.414213562373095049")])
  plan
}

// The slow and obvious search. It tries every fold that's allowed, and returns each new line with
// the bits of the cheapest fold that makes it.
pub fn cheapest_folds(sheet: Sheet, is_allowed: fn(Fold) -> Bool) -> Map<Line, Int> {
  count = sheet.lines.size
  var spots = List<Spot>(), folds = List<Fold>()
  for l in 0..count {
    for m in 0..count {
      folds.extend([:reflect(l, m), :line_onto_line(l, m, false), :line_onto_line(l, m, true)])
      if l < m and sheet.point(spot(l, m)) is not none { spots.push(spot(l, m)) }
    }
  }

  for index, p in spots {
    for l in 0..count { folds.push(:perpendicular(l, p)) }
    for q in spots[..index] { folds.extend([:through(p, q), :point_onto_point(p, q)]) }
  }

  var cheapest = Map<Line, Int>()
  for fold in folds.filter(is_allowed) {
    line = sheet.line_from(:fold(fold)) else continue
    if sheet.lines.has(line) { continue }
    bits = format.step_bits(:fold(fold), count)
    cheapest[line] = min(bits, cheapest.get(line) else bits)
  }

  cheapest
}

// Up to `count` short creases on a grid. Most are level, upright or diagonal, so many folds tie.
pub fn grid_design(edit rng: random.Rng, cells: Int, count: Int) -> Pattern {
  var creases = List<Crease>()
  for _ in 0..count {
    (x, y, length) = (rng.below(cells + 1), rng.below(cells + 1), 1 + rng.below(3))
    (across, up) = [(1, 0), (0, 1), (1, 1), (1, -1), (1, 0), (0, 1), (2, 1)][rng.below(7)]
    (to_x, to_y) = (x + length * across, y + length * up)
    if to_x > cells or not (0 <= to_y <= cells) { continue }
    creases.push(Crease {
      direction: if rng.chance(0.5) { :mountain } else { :valley },
      from: Position { x: Fraction(x, cells), y: Fraction(y, cells) },
      to: Position { x: Fraction(to_x, cells), y: Fraction(to_y, cells) },
    })
  }

  Pattern(creases)
}

// With a third of a tangle's creases left out, the rest need helpers or have loose ends.
pub fn thinned_tangle(size: samples.Scale, seed: Int) -> Pattern {
  var rng = random.new(seed)
  Pattern(samples.generate(:tangle, size, seed).creases.filter(_ => rng.below(3) > 0))
}

// A design on a grid or a thinned tangle, small enough for the plain search.
pub fn small_design(seed: Int) -> Pattern {
  var rng = random.new(seed)
  if seed % 2 == 0 {
    grid_design(edit rng, 2 + rng.below(20), rng.below(20))
  } else {
    thinned_tangle(2 + rng.below(3), seed)
  }
}

// Lines that nearly coincide. They cut off a corner, or run along the left edge.
pub fn crowded_design(edit rng: random.Rng, count: Int) -> Pattern {
  (scale, is_corner) = (1 << (8 + rng.below(23)), rng.chance(0.5))
  Pattern(List.filled_by(count, _ => {
    (one, other) = (scale - rng.below(count), scale - rng.below(count))
    if is_corner {
      crease("M 0 1/{one} 1/{other} 0")
    } else {
      crease("V 0 {one % 2} 1/{other} {1 - one % 2}")
    }
  }))
}

// Parallel creases on a grid, which are upright, level or diagonal. Each runs from an edge to a
// line.
pub fn pleat_to(edit rng: random.Rng, cells: Int, end: Line) -> Pattern {
  (kind, is_from_start) = (rng.below(4), rng.chance(0.5))
  var creases = List<Crease>()
  for i in 1..cells {
    (at, rest) = ("{i}/{cells}", "{cells - i}/{cells}")
    own = line("M {["{at} 0 {at} 1", "0 {at} 1 {at}", "0 {at} {rest} 1", "0 {at} {at} 0"][kind]}")
    (start, stop) = own.ends() else panic("it crosses the paper")
    from = if is_from_start { start } else { stop }
    to = geometry.crossing(own, end) else continue
    creases.push(Crease.between(:mountain, from.position(), to.position()) else continue)
  }

  Pattern(creases)
}
