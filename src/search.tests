import random
import ./fixtures { crowded_design, grid_design, thinned_tangle }
import ./format
import ./plain/search as plain
import ./plan { Plan }
import ./samples

fn best_without_rails(design: Pattern, depths: [Depth]) -> marking.Packed {
  draft.best(drafts(design, depths).filter(each => each.method is :searched(_))).packed
}

fn plan_for(design: Pattern, depth: Depth) -> Plan { best_without_rails(design, [depth]).plan }

fn measured(plan: Plan) -> Int {
  plan.sheet.steps.count(step => step is :measure(_)) + plan.outright.size
}

test "a blintz with its diagonals needs no coordinates" {
  design = pattern.parse("""
    M 0 0 1 1
    M 0 1 1 0
    M 1/2 0 1/2 1
    V 0 1/2 1/2 0
    V 1/2 0 1 1/2
    V 1 1/2 1/2 1
    V 1/2 1 0 1/2
    """)

  plan = plan_for(design, 2)
  expect plan.pattern() == design and measured(plan) == 0
}

test "a crease that nothing constructs is measured, and the next one is folded from it" {
  plan = plan_for(pattern.parse("M 0 10/37 1 0\nV 0 10/37 1 1"), 2)
  expect plan.sheet.steps.size == 2 and measured(plan) == 1
}

test "a crease with a loose end is measured, and its line isn't folded too" {
  design = pattern.parse("M 0 0 20/41 20/41\nV 1/2 1/2 1 1\nM 0 1 1 0")
  plan = plan_for(design, 2)
  expect plan.sheet.steps.has(:measure(design.creases[0]))
  expect plan.pattern() == design and measured(plan) == 1
}

test "creases that would overflow the arithmetic are stored as they are" {
  design = pattern.parse("M 0 0 1 0.414213562373095049\nM 1/1073741824 0 1 1/1073741823\nV 0 0 1 1")
  plan = plan_for(design, 2)
  expect plan.pattern() == design and plan.outright.size == 2
}

test "with too many lines for a sheet, those with the most creases are kept" {
  design = pattern.parse("M 0 0 1 1/2\nM 0 1 1/2 1/2\nV 1/2 1/2 1 0")
  (grouping, _) = targets.group(design, 1)
  expect grouping.targets.map(target => target.pieces.size) == [2] and grouping.leftovers.size == 1
}

test "Haga's fold puts a corner on the end of a line" {
  plan = plan_for(pattern.parse("M 1/2 0 1/2 1\nV 0 1/8 1 5/8"), 2)
  expect plan.sheet.steps[1] is :fold(:point_onto_point(_, _))
}

test "a helper is folded where it pays, and isn't among the creases" {
  design = pattern.parse("V 0 1/8 1 5/8")
  plan = plan_for(design, 1)
  expect plan.is_helper(sheet.edge_count) and measured(plan) == 0 and plan.pattern() == design
  expect measured(plan_for(design, 0)) == 1
}

test "a helper isn't folded where measuring is cheaper" {
  // Two helpers would lead to this line.
  expect plan_for(pattern.parse("V 1/3 0 1/3 1"), 2).sheet.steps is [:measure(_)]
}

test "a helper is folded across a crease's loose end, where that pays" {
  // The valley ends on the line from the top left corner to the end of the mountain.
  design = pattern.parse("M 0 0 1 100/101\nV 0 0 101/102 101/102")
  plan = plan_for(design, 1)
  expect plan.is_helper(plan.sheet.lines.size - 1) and measured(plan) == 1
  expect plan.pattern() == design and measured(plan_for(design, 0)) == 2
}

test "a loose end that's cheap to measure gets no helper" {
  expect plan_for(pattern.parse("V 0 0 1/2 1/2"), 2).sheet.steps is [:measure(_)]
}

fn expect_plain_plan(design: Pattern, depth: Depth) {
  depths = List.filled_by(depth + 1, fewer => Depth(fewer))
  files = depths.map(each => format.encode(plain.plan_for(design, each)))
  expect best_without_rails(design, [depth]).file == files[depth]
  expect best_without_rails(design, depths).file == files.reversed().min_by(file => file.size)
}

test "the samples get the plain search's plans" {
  set_time_limit(120s)
  expect_plain_plan(samples.generate(each(samples.Design.all), 7, 1), each(0, 1, 2))
}

test "designs on a grid get the plain search's plans" (seed: u16, depth: Depth) {
  set_time_limit(120s)
  var rng = random.new(seed)
  expect_plain_plan(grid_design(edit rng, 2 + rng.below(20), rng.below(40)), depth)
}

test "tangles with creases left out get the plain search's plans" (seed: u16, depth: Depth) {
  set_time_limit(120s)
  expect_plain_plan(thinned_tangle(2 + seed % 4, seed), depth)
}

test "lines that nearly coincide get the plain search's plans" (seed: u16, depth: Depth) {
  set_time_limit(120s)
  var rng = random.new(seed)
  expect_plain_plan(crowded_design(edit rng, 1 + rng.below(30)), depth)
}
