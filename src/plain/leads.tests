// Finds the cheapest single fold that makes a wanted line.
//
// Trying every fold would take time that grows with the fourth power of the lines. So this works
// backward: it asks what each known line would have to be paired with, and looks that up by its
// hash. Folds of a point onto a point are found in landmarks.tests, in this folder.
import ../format { LineCount, reference_bits }
import ../geometry { Line, Point }
import ../sheet { Fold, LineId, Sheet, Spot }

// A fold, and the bits that it takes in the file.
pub data Offer { fold: Fold, bits: Int }

pub fn Offer.new(fold: Fold, count: LineCount) -> Offer {
  Offer { fold, bits: format.step_bits(:fold(fold), count) }
}

// Keeps the cheaper of the best offer so far and a fold.
pub fn consider(edit best: Offer?, fold: Fold, count: LineCount) {
  offer = Offer(fold, count)
  if best is some(rival) and rival.bits <= offer.bits { return }
  best = offer
}

pub data Landmark { point: Point, spot: Spot }

pub fn Landmark.bits(self, count: LineCount) -> Int {
  reference_bits([@spot.one, @spot.other], count)
}

// The cheapest of each thing that the target could be folded from.
type Clues {
  first: Landmark? = none,   // A known point on the target.
  second: Landmark? = none,  // Another one.
  square: LineId? = none,    // A line at right angles to it.
  whole: Fold? = none,       // A fold that needs none of those.
}

// What the lines that have been noticed so far offer for one target, which isn't on the sheet.
pub type Leads {
  pub readonly target: Line,
  // The cheapest line that crosses the target at each point. A second one there makes a landmark.
  crossings: Map<Point, LineId>,
  clues: Clues,
}

// Notices all the lines on a sheet. Taking the cheapest first makes `best` the cheapest fold of
// all.
pub fn Leads.survey(sheet: Sheet, target: Line) -> Leads {
  var leads = Leads { target, crossings: Map(), clues: Clues {} }
  for place in 0..sheet.lines.size { leads.notice(sheet, format.rank(place, sheet.lines.size)) }
  leads
}

// Takes account of one more line. Older lines get dearer as a sheet grows, so after this is called
// for new lines, `best` still finds a fold whenever there is one, but maybe not the cheapest.
pub fn Leads.notice(edit self, sheet: Sheet, id: LineId) {
  (line, count) = (sheet.lines[id], sheet.lines.size)
  crossing = geometry.crossing(line, @target)
  @clues = @clues_with(sheet, line, id, crossing, count)
  if crossing is some(point) {
    edit across = @crossings.get_or_insert(point, id)
    if is_cheaper(id, across, count) { across = id }
  }
}

// Takes account of a fold that was found some other way.
pub fn Leads.suggest(edit self, fold: Fold, count: LineCount) { @clues.add_fold(fold, count) }

pub fn Leads.best(self, count: LineCount) -> Offer? { @clues.best(count) }

// What `best` would be if one more line were added to the sheet.
pub fn Leads.best_with(self, sheet: Sheet, line: Line) -> Offer? {
  id = sheet.lines.size
  @clues_with(sheet, line, id, geometry.crossing(line, @target), id + 1).best(id + 1)
}

fn Leads.clues_with(
  self,
  sheet: Sheet,
  line: Line,
  id: LineId,
  crossing: Point?,
  count: LineCount,
) -> Clues {
  var clues = @clues
  if crossing is some(point) and @crossings.get(point) is some(other) {
    clues.add_landmark(Landmark { point, spot: Spot { one: other, other: id } }, count)
  }

  if line.is_square_to(@target) and @target.lays(line, line) {
    if not (clues.square is some(rival) and is_cheaper(rival, id, count)) { clues.square = id }
  }

  each_fold_of_two_lines(sheet, @target, line, id, fold => clues.add_fold(fold, count))
  clues
}

// Visits each fold that makes the target from `line` and a line on the sheet. Each is tried forward
// too, since a fold can overflow in one direction only.
fn each_fold_of_two_lines(sheet: Sheet, target: Line, line: Line, id: LineId, visit: fn(Fold)) {
  if geometry.reflect(line, target) is some(image) and sheet.find(image) is some(other) {
    for is_second in [false, true] {
      if geometry.line_onto_line(line, image, is_second) == target and target.lays(line, image) {
        visit(:line_onto_line(id, other, is_second))
      }
    }
  }

  if geometry.reflect(target, line) is some(source) and sheet.find(source) is some(other) {
    if traces(source, line, target) { visit(:reflect(other, id)) }
  }

  for is_second in [false, true] {
    mirror = geometry.line_onto_line(line, target, is_second) else continue
    if sheet.find(mirror) is some(other) and traces(line, mirror, target) {
      visit(:reflect(id, other))
    }
  }
}

fn traces(source: Line, mirror: Line, target: Line) -> Bool {
  geometry.reflect(source, mirror) == target and mirror.lays(source, target)
}

fn is_cheaper(line: LineId, other: LineId, count: LineCount) -> Bool {
  format.rank(line, count) < format.rank(other, count)
}

fn Clues.add_landmark(edit self, landmark: Landmark, count: LineCount) {
  // The two that are kept have to be different points.
  if @first is some(first) and first.point == landmark.point {
    if beats(landmark, first, count) { @first = landmark }
  } else if beats(landmark, @first, count) {
    @second = @first
    @first = landmark
  } else if beats(landmark, @second, count) {
    @second = landmark
  }
}

fn beats(landmark: Landmark, rival: Landmark?, count: LineCount) -> Bool {
  landmark.bits(count) < (rival else return true).bits(count)
}

fn Clues.add_fold(edit self, fold: Fold, count: LineCount) {
  if @whole is some(rival) and Offer(rival, count).bits <= Offer(fold, count).bits { return }
  @whole = fold
}

fn Clues.best(self, count: LineCount) -> Offer? {
  var best = @whole.map(fold => Offer(fold, count))
  if @first is some(first) {
    if @second is some(second) {
      consider(edit best, :through(first.spot, second.spot), count)
    }

    if @square is some(line) { consider(edit best, :perpendicular(line, first.spot), count) }
  }

  best
}
