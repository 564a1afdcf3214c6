import random
import ./fixtures { pattern_of }
import ./fraction { Fraction }
import ./pattern { Crease, Direction, Position }
import ./plain/search as plain
import ./samples

type Tick = Int where 0 <= it <= 6

// On a coarse grid, creases often overlap, repeat, share a line or lie on an edge.
test "any pattern on a grid comes back exactly" (rows: List<(Direction, [Tick; 4])>) {
  set_time_limit(120s)
  creases = rows.filter_map(((direction, ticks)) => {
    [x1, y1, x2, y2] = ticks.map(tick => Fraction(tick, 6)) else never
    Crease.between(direction, Position { x: x1, y: y1 }, Position { x: x2, y: y2 })
  })

  unpacked = unpack(pack(Pattern(creases), 2).file).creases
  expect unpacked.size == creases.size
  for crease in creases {
    expect unpacked.count(each => each == crease) == creases.count(each => each == crease)
  }
}

type Natural = Int where it >= 0

test "a pattern with numbers of any size comes back exactly" (
  rows: List<(Direction, [(Natural, Natural); 4])>,
) {
  creases = rows.filter_map(((direction, pairs)) => {
    [x1, y1, x2, y2] = pairs.map(((a, b)) => Fraction(min(a, b), max(max(a, b), 1))) else never
    Crease.between(direction, Position { x: x1, y: y1 }, Position { x: x2, y: y2 })
  })

  expect unpack(pack(Pattern(creases), 2).file) == Pattern(creases)
}

test "a tangle takes under a third of the room that its coordinates would" {
  design = samples.generate(:tangle, 10, each(1, 2, 3))
  expect 3 * pack(design, 2).file.size < format.encode(outright_plan(design)).size
}

test "the tessellations take under half the room that their coordinates would" {
  design = samples.generate(each(:miura, :waterbomb), 8, 1)
  packed = pack(design, 2)
  expect unpack(packed.file) == design
  expect 2 * packed.file.size < format.encode(outright_plan(design)).size
}

test "the size with every crease stored outright is known without writing the file" (seed: u16) {
  var rng = random.new(seed)
  design = fixtures.grid_design(edit rng, 1 + rng.below(1000), rng.below(40))
  expect format.outright_size(design.creases) == format.encode(outright_plan(design)).size
}

test "a file is no larger than the plain search makes with no helpers, or with no folds" (
  seed: u16,
  depth: Depth,
) {
  set_time_limit(120s)
  design = fixtures.small_design(seed)
  size = pack(design, depth).file.size
  expect size <= format.encode(plain.plan_for(design, 0)).size
  expect size <= format.encode(outright_plan(design)).size
}

test "the line that a pleat ends on is folded once, whichever way it runs" {
  (cells, from, to, most_bytes) = each(
    (32, "0", "1/4", 85),
    (32, "3/4", "1", 85),
    (32, "1/4", "3/4", 100),
    (256, "0", "1/4", 620),
    (256, "3/4", "1", 620),
  )

  is_upright = each(true, false)
  design = pattern_of(cells - 1, i => {
    at = "{i}/{cells}"
    if is_upright { "M {at} {from} {at} {to}" } else { "M {from} {at} {to} {at}" }
  })

  file = pack(design, 2).file
  expect file.size <= most_bytes and unpack(file) == design
}

test "a pleat that ends on a foldable line costs about what it would if that were a crease" (
  seed: u16,
) {
  set_time_limit(120s)
  var rng = random.new(seed)
  sheet = samples.random_sheet(edit rng, 1 + rng.below(3))
  end = sheet.lines[sheet.lines.size - 1]
  pleat = fixtures.pleat_to(edit rng, 24 + rng.below(40), end)
  (from, to) = end.ends() else panic("it crosses the paper")
  crease = Crease { direction: :valley, from: from.position(), to: to.position() }

  // Two more helpers take up to 12 bytes with the line's own fold, and lengthen each mark by a bit.
  allowance = 12 + pleat.creases.size / 4
  expect pack(pleat, 2).file.size
    <= pack(Pattern(pleat.creases + [crease]), 2).file.size + allowance
}

// The plain search has no rails, so its files are those that rails have to beat.
test "rails only change a file if they make it smaller, and more helpers never make it larger" (
  seed: u16,
  depth: Depth,
) {
  set_time_limit(120s)
  var rng = random.new(seed)
  cells = 5 + rng.below(8)
  pleat =
    fixtures.pleat_to(edit rng, cells, samples.random_sheet(edit rng, 4).lines[4 + rng.below(4)])
  design = Pattern(pleat.creases + fixtures.grid_design(edit rng, cells, rng.below(10)).creases)

  // A tie goes to the search with more helpers, and then to any search.
  plans = List.filled_by(depth + 1, fewer => plain.plan_for(design, Depth(depth - fewer)))
  files = (plans + [outright_plan(design)]).map(each => format.encode(each))
  without_rails = files.min_by(file => file.size) else panic("there are files")

  file = pack(design, depth).file
  expect file == without_rails or (depth > 0 and file.size < without_rails.size)
  expect file.size <= pack(design, max(depth - 1, 0)).file.size
}
