import ./compress
import ./fixtures { bottom, crease, left, right, sheet_of, top, varied_plan }

test "the other direction's lines and their helpers go, and the rest are renumbered" {
  var plan = Plan(sheet_of([
    :fold(:line_onto_line(bottom, top, false)),
    :fold(:line_onto_line(bottom, 4, false)),
    :measure(crease("V 1/5 0 1/5 1/7")),
    :fold(:line_onto_line(left, right, false)),
    :fold(:line_onto_line(left, 7, false)),
  ]))

  expect plan.add_marks([
    Mark { direction: :valley, line: 5, from: left, to: right },
    Mark { direction: :mountain, line: 8, from: bottom, to: top },
  ])

  cut = cut_down(plan, :mountain)
  expect cut.sheet.steps
    == [:fold(:line_onto_line(left, right, false)), :fold(:line_onto_line(left, 4, false))]
  expect cut.marks == [Mark { direction: :mountain, line: 5, from: bottom, to: top }]
}

test "a line of the other direction stays if a remaining fold or mark names it" {
  plan = varied_plan()

  // A mountain's line is made from a tracing across line 5, which has only a valley.
  mountains = cut_down(plan, :mountain)
  expect mountains.sheet.steps == plan.sheet.steps[..5]
  expect mountains.is_helper(5)

  // No valley needs line 8, so the one that ends on line 9 now ends on line 8.
  expect cut_down(plan, :valley).marks[1] == Mark { direction: :valley, line: 7, from: 8, to: 4 }
}

test "a pass has every crease of its direction, and no other marks" (
  seed: u16,
  direction: Direction,
) {
  set_time_limit(120s)
  design = fixtures.small_design(seed)
  cut = cut_down(compress.pack(design, 1).plan, direction)
  expect cut.pattern().creases.filter(each => each.direction == direction)
    == design.creases.filter(each => each.direction == direction)
  expect cut.marks.all(mark => mark.direction == direction)
  expect cut.outright.all(each => each.direction == direction)
}
