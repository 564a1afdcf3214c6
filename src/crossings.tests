import random
import ./fixtures { grid_design, random_line }
import ./samples
import ./sheet { Sheet }

fn Crossings.expect_exact(self) {
  for id, line in @lines {
    points =
      @rows[id].map(entry => geometry.crossing(line, @lines[entry.line()]) else panic("they cross"))

    expect points.size == @lines.count(other => geometry.crossing(line, other) is not none)
    expect Set.of(@rows[id].map(entry => entry.line())).size == points.size
    for i, entry in @rows[id] {
      expect entry.is_repeat() == (i > 0 and points[i - 1] == points[i])
      expect i == 0 or not points[i].is_before(points[i - 1])
    }
  }
}

test "a tangle's stops are those that reducing every crossing finds" {
  var rng = random.new(each(1, 2))
  tangle = samples.random_sheet(edit rng, each(0, 12, 13, 200))
  all = Crossings.of(tangle.lines)
  for id, line in tangle.lines {
    expect all.stops(id) == tangle.stops(line).map(stop => u16(stop.across))
  }
}

// These are on a grid, or have terms of any size, or crowd into one cell.
fn varied_lines(seed: Int) -> List<Line> {
  var rng = random.new(seed), lines = Set.of(Sheet().lines)
  lines.extend(grid_design(edit rng, 6, 20).creases.filter_map(crease => sheet.line_along(crease)))
  for _ in 0..40 { lines.add(random_line(edit rng)) }
  for _ in 0..8 {
    size = max_term - rng.below(9)
    lines.add(fixtures.line("M 0 {rng.below(2)} {size - 1}/{size} 1"))
  }

  lines.keys()
}

test "every crossing is found, and put in its exact place" (seed: u16) {
  lines = varied_lines(seed)
  Crossings.of(lines).expect_exact()

  var grown = Crossings.of(lines[..20])
  for line in lines[20..] { grown.add(line) }
  grown.expect_exact()
}

test "so are those of lines with small terms, up to the largest that can't overflow" (seed: u16) {
  small_term = (max_term / 2).isqrt()
  var rng = random.new(seed), lines = Set.of(Sheet().lines)
  lines.extend(grid_design(edit rng, 6, 30).creases.filter_map(crease => sheet.line_along(crease)))
  size = each(small_term, small_term + 1)
  for _ in 0..4 {
    lines.add(fixtures.line("M 0 0 {size - 1 - rng.below(9)}/{size} 1"))
    lines.add(fixtures.line("M 0 1 1 {1 + rng.below(9)}/{size}"))
  }

  Crossings.of(lines.keys()).expect_exact()
}
