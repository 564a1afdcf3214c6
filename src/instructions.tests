import ./fixtures { varied_plan }

test "every kind of step is put into words" {
  expect text(varied_plan()) == """
    The paper runs from (0, 0) at the bottom left to (1, 1) at the top right.

    Make the lines. Fold lightly, and unfold each time.
    1. Fold the left edge onto the right edge. Line 1, a helper, runs from (1/2, 0) to (1/2, 1).
    2. Fold the bottom right corner onto the end of line 1 at the top edge. Line 2 runs from (0, 1/8) to (1, 5/8).
    3. Fold along line 2, and trace where the bottom edge lands. Line 3, a helper, runs from (0, 1/3) to (1/2, 1).
    4. Fold the left edge onto itself, through the end of line 3 at the left edge. Line 4 runs from (0, 1/3) to (1, 1/3).
    5. Fold through the bottom left corner and the top right corner. Line 5 runs from (0, 0) to (1, 1).
    6. Measure and mark a valley from (1/5, 0) to (1/5, 1/7), and extend it lightly. Line 6 runs from (1/5, 0) to (1/5, 1).

    Mark the creases.
    7. Mark a valley on line 2, from the left edge to the right edge.
    8. Mark a mountain on line 4, from the left edge to line 5.
    9. Mark a valley on line 4, from line 6 to line 1.
    10. Mark a valley on line 4, from line 1 to the right edge.
    11. Mark a mountain on line 5, from line 1 to the right edge.
    12. Measure and mark a mountain from (0, 0) to (1, 414213562373095049/1000000000000000000).

    """
}

test "a point inside the paper is named by its two lines" {
  expect spot_name(Spot { one: 9, other: 4 }) == "the crossing of lines 1 and 6"
}
