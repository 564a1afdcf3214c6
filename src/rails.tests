import ./fixtures { line, pattern_of }
import ./pattern { Pattern }
import ./plan { Plan }
import ./search

fn plan_with_rails(design: Pattern, depth: Depth) -> Plan? {
  search.drafts(design, [depth]).first_where(each => each.method is :with_rails(_))?.packed.plan
}

fn helpers_of(plan: Plan) -> List<Line> {
  plan.sheet.lines.filter(each => plan.is_helper(plan.sheet.find(each) else panic("it's there")))
}

test "a quarter-height pleat gets two helpers, and no measurements" {
  design = pattern_of(31, i => "M {i}/32 0 {i}/32 1/4")
  plan = plan_with_rails(design, each(1, 2)) else panic("a rail pays")
  expect helpers_of(plan) == [line("M 0 1/2 1 1/2"), line("M 0 1/4 1 1/4")]
  expect plan.marks.size == 31 and plan.pattern() == design
  expect plan_with_rails(design, 0) is none
}

test "a rail isn't folded if its creases' other ends are on one that can't be" {
  stranded = pattern_of(31, i => "M {i}/32 3/4 {i}/32 99990/99991")
  expect plan_with_rails(stranded, 2) is none

  beside = pattern_of(31, i => "V {i}/32 0 {i}/32 1/2")
  plan = plan_with_rails(Pattern(stranded.creases + beside.creases), 2) else panic("one rail pays")
  expect helpers_of(plan) == [line("M 0 1/2 1 1/2")]
}

test "dashes get a rail at every height" {
  design = pattern_of(8 * 15, i => {
    (x, y) = (1 + i % 15, 2 * (i % 8))
    "M {x}/16 {y}/16 {x}/16 {y + 1}/16"
  })

  plan = plan_with_rails(design, 2) else panic("rails pay")
  expect plan.marks.size == design.creases.size and plan.pattern() == design
}
