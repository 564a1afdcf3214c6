import random
import ./fixtures { border }
import ./importing
import ./pattern { Crease }

test "an export has the border, and then each crease in order, with y downward" {
  expect text(pattern.parse("")) == border
  expect text(pattern.parse("V 1 1 0 0\nM 1/2 1/4 0 0\nV 0 0 1 1"))
    == "{border}2 -200 200 0 100\n3 -200 200 200 -200\n3 -200 200 200 -200\n"
}

test "exported numbers are rounded to 12 places, with halves away from zero" {
  (coordinate, x, y) = each(
    ("1/3", "-66.666666666667", "66.666666666667"),
    ("5/6", "133.333333333333", "-133.333333333333"),
    ("0.525", "10", "-10"),
    ("0.49875", "-0.5", "0.5"),
    ("0.50000000000000125", "0.000000000001", "-0.000000000001"),
    ("0.49999999999999875", "-0.000000000001", "0.000000000001"),
    ("0.500000000000001249", "0", "0"),
    ("0.499999999999998751", "0", "0"),
    ("0.00000000000000125", "-200", "200"),
    ("9223372036854775806/9223372036854775807", "200", "-200"),
  )

  expect text(pattern.parse("M 0 0 {coordinate} {coordinate}")) == "{border}2 -200 200 {x} {y}\n"
}

test "creases with denominators up to 30,000 come back from an export" (seed: Int) {
  var rng = random.new(seed), creases = List<Crease>()
  for _ in 0..10 {
    [x1, y1, x2, y2] = List.filled_by(4, _ => {
      // Fractions are closest together at the edges, and where their denominators are largest.
      below = if rng.chance(0.5) { 30_000 - rng.below(3) } else { 1 + rng.below(30_000) }
      Fraction([0, 1, below - 1, below, rng.below(below)][rng.below(5)], below)
    }) else never

    ends = (Position { x: x1, y: y1 }, Position { x: x2, y: y2 })
    crease = Crease.between(Direction.all[rng.below(2)], ends.0, ends.1) else continue
    creases.grow_by(1 + rng.below(2), crease)
  }

  imported = importing.run(text(Pattern(creases)), snapping.default_tolerance, keep_pieces: true)
  expect imported.pattern.text() == Pattern(creases).text() and imported.warnings.is_empty()
}
