test "any other kind is a guide, wherever it lies, and a speck counts as a piece" {
  drawn = "{each("0", "4", "22", "18446744073709551618")} -1e400 0 7 1e400\n02 0 0 0 0"
  expect run(drawn, snapping.default_tolerance, keep_pieces: true) == Imported {
    pattern: Pattern([]),
    counts: Counts { pieces: 1, guides: 1, specks: 1 },
    warnings: [],
  }
}
