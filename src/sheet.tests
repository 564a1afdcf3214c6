import ./fixtures { bottom, crease, left, right, sheet_of, spot, top }

test "a step that can't be carried out changes nothing" {
  var sheet = sheet_of([:fold(:line_onto_line(left, right, false))])
  step: Step = each(
    :fold(:reflect(left, 5)),  // Line 5 would be this step's own.
    :fold(:through(spot(left, bottom), spot(9, top))),
    :fold(:through(spot(left, right), spot(4, top))),  // Parallel lines have no crossing.
    :fold(:point_onto_point(spot(4, top), spot(top, 4))),
    :fold(:line_onto_line(left, bottom, false)),  // This one only touches a corner.
    :fold(:reflect(4, left)),                     // This one lands off the paper.
    :fold(:reflect(left, 4)),                     // This one is the right edge.
    :measure(crease("M 1/2 0 1/2 1/2")),
    :measure(crease("M 0 0 1 1/9999999999")),
  )

  expect sheet.add(step) is none
  expect sheet.steps.size == 1 and sheet.lines.size == 5
}

test "stops are in order, and each names the earliest line that crosses there" {
  sheet = sheet_of([
    :measure(crease("M 0 1 1 0")),
    :measure(crease("M 0 0 1 1")),
    :measure(crease("M 1/2 0 1/2 1")),
    :measure(crease("M 0 3/4 1 3/4")),
  ])

  expect sheet.stops(sheet.lines[4]).map(stop => "{stop.across} {stop.point.position()}")
    == ["0 (0, 1)", "7 (1/4, 3/4)", "5 (1/2, 1/2)", "1 (1, 0)"]
}

test "a full sheet takes no more lines" {
  var sheet = sheet_of(List.filled_by(2044, i => :measure(crease("M 0 0 1 1/{i + 1}"))))
  expect sheet.room() == 0 and sheet.add(:measure(crease("M 0 1 1 0"))) is none
}
