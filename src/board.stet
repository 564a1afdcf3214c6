// A sheet that's being folded, beside the atlas of the lines that it will have.
import ./atlas { Atlas, AtlasId }
import ./crossings { Entry, Place }
import ./geometry { Line }
import ./sheet { LineId, Sheet, Spot, Step, edge_count, max_lines }

// Of two lines, the one with more merit is never dearer to refer to, however the sheet grows. A
// line that hasn't been made has none.
pub type Merit = Int where 0 <= it < max_lines + edge_count

pub inline fn merit_of(id: LineId) -> Merit {
  if id < edge_count { max_lines + edge_count - 1 - id } else { id }
}

pub inline fn id_of(merit: Merit) -> LineId {
  if merit >= max_lines { max_lines + edge_count - 1 - merit } else { merit }
}

pub type Board {
  pub readonly sheet: Sheet,
  pub readonly atlas: Atlas,
  // The atlas's number for each line on the sheet.
  pub readonly atlas_ids: List<AtlasId>,
  merits: [u16; max_lines],
}
  // A merit leads to the sheet's number for the same line.
  claim every at in 0..@atlas.crossings.lines.size {
    @merits[at] < max_lines + edge_count
      and if @merits[at] > 0 {
        @sheet.lines.get(id_of(@merits[at])) == @atlas.crossings.lines[at]
      }
  }

// Returns a blank sheet, with an atlas of the edges and then these lines.
pub fn Board.new(wanted: [Line]) -> Board {
  claim result.sheet.steps.is_empty() and result.lines() == result.sheet.lines + wanted
  claim every at in 0..edge_count { result.is_made(at) }

  sheet = Sheet()
  var merits = [u16(0); max_lines]
  for id in 0..edge_count { merits[id] = u16(merit_of(id)) }

  Board { atlas: Atlas.of(sheet.lines + wanted), sheet, atlas_ids: [0, 1, 2, 3], merits }
}

pub spec fn Board.lines(self) -> [Line] { @atlas.crossings.lines }

pub spec fn Board.is_made(self, at: Int) -> Bool { 0 <= at < @lines().size and @merits[at] > 0 }

pub spec fn Board.is_complete(self) -> Bool {
  every at in 0..@lines().size { @is_made(at) }
}

// Whether this is another board after one more step.
pub spec fn Board.follows(self, earlier: Board, step: Step) -> Bool {
  @sheet.steps == earlier.sheet.steps + [step] and earlier.lines().is_prefix_of(@lines())
}

pub inline fn Board.line(self, at: AtlasId) -> Line { @atlas.crossings.lines[at] }

pub inline fn Board.merit(self, at: AtlasId) -> Merit { @merits[at] }

// Guests are numbered on from the atlas's lines, and are tried as the sheet's next lines.
pub fn Board.merit_with_guests(self, at: AtlasId) -> Merit {
  if at < @atlas.units.size {
    @merit(at)
  } else {
    merit_of(@sheet.lines.size + at - @atlas.units.size)
  }
}

// A quick test that rules out most pairs that don't cross. It allows for lines that aren't made.
pub inline fn Board.may_cross(self, one: LineId, other: LineId) -> Bool {
  max(one, other) >= @atlas_ids.size
    or @atlas.crossings.may_cross(@atlas_ids[one], @atlas_ids[other])
}

pub fn Board.add(edit self, step: Step) -> AtlasId {
  claim @follows(old self, step) and @is_made(result)
  claim every at in 0..@lines().size {
    at == result or (at < (old self).lines().size and @is_made(at) == (old self).is_made(at))
  }

  id = @sheet.add(step) else panic("the search only proposes steps that can be carried out")
  at = @atlas.find_or_add(@sheet.lines[id])
  @merits[at] = u16(merit_of(id))
  @atlas_ids.push(at)
  at
}

// Adds a line to the atlas, so that a search can aim at it. It mustn't be on the sheet.
pub fn Board.want(edit self, line: Line) -> AtlasId {
  at = @atlas.find_or_add(line)
  @merits[at] = 0
  at
}

// The lines that cross another at one point, and the two best merits among them.
pub data Junction { entries: [Entry], best: Merit, next: Merit }

// The cheapest way to name the point by two of those lines.
pub inline fn Junction.spot(self) -> Spot { Spot { one: id_of(@best), other: id_of(@next) } }

// Returns the junction that starts at this position in a line's row.
pub inline fn Board.junction(self, at: AtlasId, start: Size) -> Junction {
  row = @atlas.crossings.rows[at][..]
  var best = @merit(row[start].line()), next: Merit = 0, end = start + 1
  while end < row.size and row[end].is_repeat() {
    merit = @merit(row[end].line())
    (best, next) = (max(best, merit), max(next, min(best, merit)))
    end += 1
  }

  Junction { entries: row[start..end], best, next }
}

// The oldest of a junction's lines. At least one of them has to be made.
pub inline fn Board.oldest(self, junction: Junction) -> LineId {
  var found = id_of(junction.best)
  for entry in junction.entries {
    merit = @merit(entry.line())
    found = min(found, if merit > 0 { id_of(merit) } else { found })
  }

  found
}

// Returns the lines on the sheet that pass through a spot, oldest first.
pub fn Board.lines_through(self, spot: Spot) -> List<LineId> {
  at = @atlas_ids[spot.one]
  place = Place.across(@sheet.lines[spot.one], @sheet.lines[spot.other])
  var ids: List<LineId> = [spot.one]
  for entry in @junction(at, @atlas.crossings.locate(at, place).0).entries {
    if @merit(entry.line()) > 0 { ids.push(id_of(@merit(entry.line()))) }
  }

  ids.sorted()
}
