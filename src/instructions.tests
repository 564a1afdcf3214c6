import ./fixtures { bottom, crease, left, right, sheet_of, top, varied_plan }
import ./plan { Mark }

test "every kind of step is put into words" {
  expect text(varied_plan()) == """
    The paper runs from (0, 0) at the bottom left to (1, 1) at the top right.

    Make the lines. Fold lightly, and unfold each time.
    1. Fold the left edge onto the right edge. Line 1, a helper, runs from (1/2, 0) to (1/2, 1).
    2. Fold the bottom right corner onto the end of line 1 at the top edge. Line 2 runs from (0, 1/8) to (1, 5/8).
    3. Fold along line 2, and trace where the bottom edge lands. Line 3, a helper, runs from (0, 1/3) to (1/2, 1).
    4. Fold the left edge onto itself, through the end of line 3 at the left edge. Line 4 runs from (0, 1/3) to (1, 1/3).
    5. Fold through the bottom left corner and the top right corner. Line 5 runs from (0, 0) to (1, 1).
    6. Measure and mark a valley from (1/5, 0) to (1/5, 1/7), and extend it lightly. Line 6 runs from (1/5, 0) to (1/5, 1).

    Mark the creases.
    7. Mark a valley on line 2, from the left edge to the right edge.
    8. Mark a mountain on line 4, from the left edge to line 5.
    9. Mark a valley on line 4, from line 6 to line 1.
    10. Mark a valley on line 4, from line 1 to the right edge.
    11. Mark a mountain on line 5, from line 1 to the right edge.
    12. Measure and mark a mountain from (0, 0) to (1, 414213562373095049/1000000000000000000).

    """
}

test "a valley that's measured to make a line isn't marked among the mountains" {
  var plan = Plan(sheet_of([
    :measure(crease("V 0 1/9 1/7 1/9")),
    :measure(crease("V 1/5 0 1/5 1/7")),
    :measure(crease("V 2/5 0 2/5 1/7")),
    :fold(:line_onto_line(bottom, top, false)),
  ]))

  expect plan.add_marks([
    Mark { direction: :mountain, line: top, from: left, to: 5 },
    Mark { direction: :mountain, line: 6, from: 7, to: top },
    Mark { direction: :valley, line: 7, from: left, to: right },
  ])

  plan.add_outright([crease("V 0 0 1/3 1/11"), crease("M 0 0 1/11 1/3")])
  expect text(plan, :mountain) == """
    The paper runs from (0, 0) at the bottom left to (1, 1) at the top right.

    Make the lines. Fold lightly, and unfold each time.
    1. Measure a line from (1/5, 0) to (1/5, 1/7), and extend it lightly. Line 1, a helper, runs from (1/5, 0) to (1/5, 1).
    2. Measure a line from (2/5, 0) to (2/5, 1/7), and extend it lightly. Line 2 runs from (2/5, 0) to (2/5, 1).
    3. Fold the bottom edge onto the top edge. Line 3, a helper, runs from (0, 1/2) to (1, 1/2).

    Mark the creases.
    4. Mark a mountain on the top edge, from the left edge to line 1.
    5. Mark a mountain on line 2, from line 3 to the top edge.
    6. Measure and mark a mountain from (0, 0) to (1/11, 1/3).

    """
}

test "a point inside the paper is named by its two lines" {
  expect spot_name(Spot { one: 9, other: 4 }) == "the crossing of lines 1 and 6"
}
