// Looks for rails: lines that aren't in the pattern, but that many of its creases end on.
//
// A crease can only be marked between two crossings. A helper across one loose end seldom pays for
// itself, but a rail is folded once for all of them. What it saves is only estimated here.
import parallel
import ./board { Board, id_of }
import ./collinear
import ./format
import ./geometry { Line, Point }
import ./helpers { Depth, Goals }
import ./marking { Unmarkable }
import ./sheet { Fold, edge_count, max_lines }
import ./targets { Grouping, Target }

// A rail needs this many loose ends of its own, and at least a thousandth of them all.
const min_ends = 4

// The search for a rail's folds gets this much effort for each bit that's at stake, but the nth
// search gets at most an nth of the limit.
const effort_per_bit = 4_000
const max_effort = 2_000_000

// The search gives up once this many more rails have been missed than folded.
const patience = 4

data Rail { line: Line, saving: Int }

pub type Rails { creases: List<Unmarkable>, rail_at: Map<Point, Line> }

// Every target has to be on the sheet.
pub fn Rails.new(board: Board, grouping: Grouping) -> Rails {
  by_target = parallel.map(grouping.targets, target => worth_marking(board, grouping, target))

  // Two lines can't share a loose end, as they'd cross there.
  ends = parallel
    .map(by_target, own => Set.of(own.flat_map(crease => copy crease.loose_ends[..])).keys())
    .flatten()
  least = max(min_ends, ends.size.ceil_div(1000))
  rail_at = collinear.lines_through(ends, least, board.sheet)
  Rails { creases: if rail_at.is_empty() { [] } else { by_target.flatten() }, rail_at }
}

// Returns the target's creases that rails could save bits on.
fn worth_marking(board: Board, grouping: Grouping, target: Target) -> List<Unmarkable> {
  if target.loose_ends.is_empty() { return [] }
  id = id_of(board.merit(target.at))
  step = board.sheet.steps.get(id - edge_count)
  var found = marking.unmarkable(board, grouping, target)

  // The crease that makes the line is stored outright anyway.
  if step is some(:measure(seed)) { found.retain(each => grouping.creases[each.index] != seed) }

  // Measuring one of them would have spared the line's fold.
  if step is some(:fold(fold)) and not found.is_empty() {
    share = format.step_bits(:fold(fold), id) / found.size
    for edit each in found { each.saving -= share }
  }

  found.filter(each => each.saving > 0)
}

// Returns the folds that make the rails which pay, with up to `depth` more helpers for each.
pub fn Rails.folds(self, board: Board, depth: Depth) -> List<Fold> {
  require depth > 0

  (made, folds) = fold_all(board, @paying(_ => true), depth)

  // A rail may be of no use without another that couldn't be folded.
  useful = @paying(line => made.has(line))
  if useful.size == made.size { folds } else { fold_all(board, useful, depth).1 }
}

// Returns what each of the allowed rails would save if they were all folded, best first. A crease
// only counts if each of its loose ends is on one.
fn Rails.paying(self, is_allowed: fn(Line) -> Bool) -> List<Rail> {
  var savings = Map<Line, Int>()
  for crease in @creases {
    one = @rail_at.get(crease.loose_ends[0]) else continue
    other = @rail_at.get(crease.loose_ends[1]) else continue
    if not (is_allowed(one) and is_allowed(other)) { continue }
    savings.get_or_insert(one, 0) += crease.saving / 2
    savings.get_or_insert(other, 0) += crease.saving - crease.saving / 2
  }

  savings.map((line, saving) => Rail { line, saving }).sorted_by(rail => -rail.saving)
}

// Folds each rail that takes no more bits than it saves. Returns those, and all the folds.
fn fold_all(board: Board, rails: [Rail], depth: Depth) -> (Set<Line>, List<Fold>) {
  var made = Set<Line>(), folds = List<Fold>()
  if rails.is_empty() { return (made, folds) }
  var trial = copy board
  for tried, rail in rails {
    // A rail that's missed stays in the atlas, and takes up room there.
    room = max_lines - trial.atlas.units.size - 1
    if room < 1 or tried - made.size >= made.size + patience { break }
    if trial.sheet.find(rail.line) is none {
      at = trial.want(rail.line)
      var goals = Goals()
      goals.aim_at(trial, [at])
      effort = min(rail.saving * effort_per_bit, max_effort / (tried + 1))
      route = helpers.best_route(trial, goals, min(depth, room), rail.saving, effort) else continue
      for fold in route.folds { _ = trial.add(:fold(fold)) }
      folds.extend(route.folds)
    }

    made.add(rail.line)
  }

  (made, folds)
}
