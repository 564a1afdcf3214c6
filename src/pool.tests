import random
import ./fixtures { board_of, cheapest_folds }
import ./plain/helpers as plain
import ./samples

test "the cheapest candidates are the plain search's, in the same order" (seed: u16) {
  var rng = random.new(seed)
  board = board_of(samples.random_sheet(edit rng, rng.below(80)), [])
  (size, count) = (rng.below(1500), each(1, 20, 10_000))
  expected = plain.Pool.of(board.sheet, size).candidates(board.sheet).first_items(count)
  expect Pool.of(board, board.sheet.lines, size)
      .cheapest(count, fold_bits_bound, [])
      .map(each => plain.Candidate { line: each.line, fold: each.fold, bits: each.bits })
    == expected
}

test "a net catches every fold through a point" (seed: u16) {
  var rng = random.new(seed)
  board = board_of(samples.random_sheet(edit rng, rng.below(80)), [])
  all = plain.Pool.of(board.sheet, 1000).candidates(board.sheet)
  (point, _) = all[rng.below(all.size)].line.ends() else panic("a fold crosses the paper")
  pool = Pool.of(board, board.sheet.lines, 1000)
  expect pool.through([point]).filter(each => each.line.has(point)).map(each => each.fold)
    == all.filter(each => each.line.has(point)).map(each => each.fold)
}

test "with enough effort, the candidates are all the lines that one fold makes" {
  var rng = random.new(each(1, 2, 3))
  sheet = samples.random_sheet(edit rng, 5)
  board = board_of(sheet, [])
  all = Pool.of(board, sheet.lines, 1_000_000).cheapest(1_000_000, fold_bits_bound, [])
  found = Map.of(all, each => (each.line, each.bits - 1))
  expect found == cheapest_folds(sheet, _ => true)
}
