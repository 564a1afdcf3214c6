import random
import ./fixtures { cheapest_folds, crease }
import ./samples

fn line(text: Str) -> Line { sheet.line_along(crease(text)) else panic("it fits") }

fn last_line(route: Route?) -> Line {
  folds = (route else panic("there is a route")).folds
  made = fixtures.sheet_of(folds.map(fold => :fold(fold)))
  made.lines[made.lines.size - 1]
}

test "with enough effort, the candidates are all the lines that one fold makes" {
  var rng = random.new(each(1, 2, 3))
  sheet = samples.random_sheet(edit rng, 5)
  found = Map.of(Pool.of(sheet, 1_000_000).candidates(sheet), each => (each.line, each.bits - 1))
  expect found == cheapest_folds(sheet, _ => true)
}

test "one helper leads to Haga's fold" {
  goal = line("V 0 1/8 1 5/8")
  route = best_route(Sheet(), [goal], each(1, 2), 100, 1_000_000)
  expect last_line(route) == goal and route?.folds.size == 2
}

test "an eighth needs two helpers" {
  goal = line("V 1/8 0 1/8 1")
  expect best_route(Sheet(), [goal], 1, 100, 1_000_000) is none
  expect last_line(best_route(Sheet(), [goal], 2, 100, 1_000_000)) == goal
}

test "a route may take as many bits as the limit, and no more" {
  // The fold to a half takes 7 bits, its count of marks 1, and the fold to a quarter 8.
  goal = line("V 1/4 0 1/4 1")
  expect best_route(Sheet(), [goal], 2, 16, 1_000_000)?.bits == 16
  expect best_route(Sheet(), [goal], 2, 15, 1_000_000) is none
}
