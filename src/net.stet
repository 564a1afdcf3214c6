// Catches the few folds, among very many, whose lines could be of use.
//
// It works on floats, 16 lines at a time. A line's terms can be of any scale up to about 2, and may
// be out by 2^-48. Whenever that leaves any doubt, the line is caught.
import masks
import ./atlas { Atlas, AtlasId, Guest }
import ./columns { Block, Floats }
import ./prints { Sieve }

pub data Net {
  // Catches the lines whose prints are in either of these.
  lines: read Sieve? = none,
  more_lines: Sieve? = none,
  // Catches any line through one of these points.
  points: List<Floats> = [],
  crossings: List<Tripwire> = [],
}

// Catches lines by where they cross a goal.
pub data Tripwire {
  ruler: read Ruler,
  // If neither of these is enough, it takes both.
  is_stop_enough: Bool,
  is_square_enough: Bool,
}

// A line, and the prints of the places where the atlas's lines cross it.
pub type Ruler { middle: Floats, direction: Floats, stops: Sieve }

// Anything that's exactly 0 comes out smaller than this.
pub const nearly_zero = 1e-12

// A line's print can be trusted if its normal's square is above this.
const least_normal = 1e-7

// A place's print can be trusted if the line that crosses there is steeper than this.
const least_slope = 3e-5
const place_scale = 19_999_999.0

pub inline fn line_print(line: Floats) -> F64 {
  weighted = line.dot(Floats { a: 6_180.339, b: 4_142.135, c: 3_183.098 })
  weighted * weighted / (line.a * line.a + line.b * line.b)
}

pub fn Ruler.new(atlas: Atlas, at: AtlasId) -> Ruler {
  (unit, lines) = (atlas.units.at(at), atlas.crossings.lines[..])
  center = Floats { a: 0.5, b: 0.5, c: 1.0 }
  middle = center.plus(-unit.dot(center), Floats { ..unit, c: 0.0 })
  direction = Floats { a: -unit.b, b: unit.a, c: 0.0 }
  var stops = Sieve(6 * atlas.crossings.rows[at].size)
  for entry in atlas.crossings.rows[at] {
    point = Floats.crossing(lines[at], lines[entry.line()])
    stops.add(place_scale * middle.plus(-1.0, point).dot(direction))
  }

  Ruler { middle, direction, stops }
}

// Whether a unit line might cross the ruler where one of the atlas's lines does.
pub fn Ruler.may_stop(self, line: Floats) -> Bool {
  slope = line.a.mul_add(@direction.a, line.b * @direction.b)
  slope.abs() < 2.0 * least_slope or @stops.may_have(place_scale * line.at_point(@middle) / slope)
}

// Returns a bit for each line that's caught.
pub inline fn Net.catches(self, lines: Block) -> u16 {
  var caught: u16 = 0
  if @lines is some(sieve) {
    var prints = [0.0; 16]
    for k in 0..16 { prints[k] = line_print(lines.at(k)) }
    if @more_lines is some(more) { caught = more.matches(k => prints[k]) }
    caught |= sieve.matches(k => prints[k])
      | masks.bitmask_x16(k => lines.a[k] * lines.a[k] + lines.b[k] * lines.b[k] < least_normal)
  }

  for point in @points {
    caught |= masks.bitmask_x16(k => lines.at(k).at_point(point).abs() < nearly_zero)
  }

  for wire in @crossings { caught |= wire.catches(lines) }
  caught
}

inline fn Tripwire.catches(self, lines: Block) -> u16 {
  (middle, along) = (@ruler.middle, @ruler.direction)
  square = masks.bitmask_x16(k => (lines.a[k] * along.b - lines.b[k] * along.a).abs() < nearly_zero)
  if square == 0 and not @is_stop_enough { return 0 }

  var slopes = [0.0; 16], heights = [0.0; 16]
  for k in 0..16 {
    slopes[k] = lines.a[k].mul_add(along.a, lines.b[k] * along.b)
    heights[k] = lines.at(k).at_point(middle)
  }

  at_stop = @ruler.stops.matches(k => place_scale * heights[k] / slopes[k])
    | masks.bitmask_x16(k => slopes[k].abs() + heights[k].abs() < 2.0 * least_slope)
  (if @is_stop_enough { at_stop } else { at_stop & square })
    | (if @is_square_enough { square } else { 0 })
}

// Returns the prints of the lines that could make a goal with this one: each one's image in the
// other, and the folds that lay them on each other.
pub fn partner_prints(atlas: Atlas, goal: AtlasId, guest: Guest) -> List<F64> {
  unit = atlas.units.at(goal)
  var prints: List<F64> = [
    line_print(guest.unit.reflected(unit)),
    line_print(unit.reflected(guest.unit)),
  ]
  if guest.class == atlas.classes[goal] {
    columns.each_bisector(atlas.crossings.lines[goal], unit, guest.line, guest.unit, bisector => {
      prints.push(line_print(bisector))
    })
  }

  prints
}

// Adds those prints for every line in the atlas.
pub simd fn add_all_partners(edit sieve: Sieve, atlas: Atlas, goal: AtlasId) {
  unit = atlas.units.at(goal)
  for part in atlas.units.blocks {
    var theirs = [0.0; 16], own = [0.0; 16]
    for k in 0..16 {
      theirs[k] = line_print(part.at(k).reflected(unit))
      own[k] = line_print(unit.reflected(part.at(k)))
    }

    for print in theirs { sieve.add(print) }
    for print in own { sieve.add(print) }
  }

  lines = atlas.crossings.lines[..]
  for at, class in atlas.classes {
    if class != atlas.classes[goal] { continue }
    columns.each_bisector(lines[goal], unit, lines[at], atlas.units.at(at), bisector => {
      sieve.add(line_print(bisector))
    })
  }
}
