import random
import ./fixtures { board_of, line }
import ./plain/helpers as plain
import ./samples
import ./sheet { Sheet }

fn route_on(sheet: Sheet, lines: [Line], depth: Depth, limit: Int, effort: Int) -> Route? {
  board = board_of(sheet, lines)
  var goals = Goals()
  goals.aim_at(board, List.filled_by(lines.size, index => AtlasId(4 + index)))
  best_route(board, goals, depth, limit, effort)
}

fn last_line(route: Route?) -> Line {
  folds = (route else panic("there is a route")).folds
  made = fixtures.sheet_of(folds.map(fold => :fold(fold)))
  made.lines[made.lines.size - 1]
}

test "one helper leads to Haga's fold" {
  goal = line("V 0 1/8 1 5/8")
  route = route_on(Sheet(), [goal], each(1, 2), 100, 1_000_000)
  expect last_line(route) == goal and route?.folds.size == 2
}

test "an eighth needs two helpers" {
  goal = line("V 1/8 0 1/8 1")
  expect route_on(Sheet(), [goal], 1, 100, 1_000_000) is none
  expect last_line(route_on(Sheet(), [goal], 2, 100, 1_000_000)) == goal
}

test "a route may take as many bits as the limit, and no more" {
  // The fold to a half takes 7 bits, its count of marks 1, and the fold to a quarter 8.
  goal = line("V 1/4 0 1/4 1")
  expect route_on(Sheet(), [goal], 2, 16, 1_000_000)?.bits == 16
  expect route_on(Sheet(), [goal], 2, 15, 1_000_000) is none
}

test "the route is the plain search's" (seed: u16) {
  set_time_limit(120s)
  var rng = random.new(seed)
  made = rng.below(30)
  whole = samples.random_sheet(edit rng, made + 30)
  sheet = fixtures.sheet_of(whole.steps[..made])

  // These were folded from lines that the sheet doesn't have.
  goals = whole.lines[4 + made..]
    .filter(goal => route_on(sheet, [goal], 1, 100, 4 + made)?.folds.size != 1)
    .first_items(1 + rng.below(3))
  (depth, limit) = (1 + rng.below(2), 30 + rng.below(50))
  expect route_on(sheet, goals, depth, limit, 90_000).map(route => (route.folds, route.bits))
    == plain.best_route(sheet, goals, depth, limit, 90_000).map(route => (route.folds, route.bits))
}
