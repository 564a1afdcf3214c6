// How all the lines that a pattern needs are related, whether or not they've been made yet.
//
// The search makes these lines in an order that it only learns as it goes, but which of them cross,
// mirror each other or meet at right angles doesn't depend on the order. So that's worked out once,
// on all cores. An atlas has its own numbers for the lines, which begin with the edges.
import parallel
import ./columns { Columns, Floats, block }
import ./crossings { Crossings }
import ./digests
import ./geometry { Line }
import ./prints { Table }
import ./sheet { LineId, max_lines }

pub type AtlasId = LineId

pub type Atlas {
  pub readonly crossings: Crossings,
  // The lines, scaled so that their normals have a length of 1.
  pub readonly units: Columns,
  // Each line's links.
  pub readonly links: List<List<Link>>,
  pub readonly classes: List<u16>,
  by_print: Table,
  by_slope: Map<(Int, Int), List<u16>>,
}

// Says that folding along a mirror lays one line on an other. Each of the three has a link, which
// holds the numbers of the remaining two, and the flags below.
pub type Link { code: u32 }

// A reflection can overflow in one direction only.
const one_reflects: u32 = 1 << 22
const other_reflects: u32 = 1 << 23

// The mirror is the second of the two folds that lay the pair on each other.
const second_fold: u32 = 1 << 24

// This is the mirror's link, to the one and the other. If not, it's the one's, to the mirror and
// the other.
const mirrors_link: u32 = 1 << 25

// Returns none if the lines aren't linked.
fn flags_for(mirror: Line, one: Line, other: Line) -> u32? {
  (forth, back) = (mirror.reflects(one, other), mirror.reflects(other, one))
  if one == other or not (forth or back) or not mirror.lays(one, other) { return none }
  is_second =
    (one.a * mirror.a + one.b * mirror.b > 0) != (other.a * mirror.a + other.b * mirror.b > 0)
  u32(Int(forth)) * one_reflects
    + u32(Int(back)) * other_reflects
    + u32(Int(is_second)) * second_fold
}

inline fn Link.new(near: AtlasId, far: AtlasId, flags: u32) -> Link {
  Link { code: u32(near + max_lines * far) | flags }
}

inline fn Link.near(self) -> AtlasId { Int(@code) % max_lines }
inline fn Link.far(self) -> AtlasId { Int(@code) / max_lines % max_lines }
inline fn Link.has(self, flags: u32) -> Bool { @code & flags == flags }

// Given a mirror's link, visits the other two lines with theirs.
inline fn Link.each_partner(self, mirror: AtlasId, visit: fn(AtlasId, Link)) {
  (forth, back, second) = (@code & one_reflects, @code & other_reflects, @code & second_fold)
  visit(@near(), Link(mirror, @far(), forth | back | second))
  visit(@far(), Link(mirror, @near(), (forth << 1) | (back >> 1) | second))
}

// How `line` and `other` make a target. If two of these cost the same, the earlier one is used.
pub type Role = onto_other | onto_other_second | mirror | traced | traced_second

// Orders ways by a key, and then by their roles. It's one number so that it's quick to compare.
pub inline fn then_by_role(key: Int, role: Role) -> Int { Role.all.size * key + Int(role) }

pub data Way { target: AtlasId, line: AtlasId, other: AtlasId, role: Role }

inline fn Link.onto(self) -> Role {
  if @has(second_fold) { :onto_other_second } else { :onto_other }
}

inline fn Link.traced(self) -> Role {
  if @has(second_fold) { :traced_second } else { :traced }
}

// Visits the ways to make the line whose link this is.
pub inline fn Link.each_way_to(self, target: AtlasId, visit: fn(Way)) {
  (near, far) = (@near(), @far())
  if @has(mirrors_link) {
    if @has(one_reflects) { visit(Way { target, line: near, other: far, role: @onto() }) }
    if @has(other_reflects) { visit(Way { target, line: far, other: near, role: @onto() }) }
  } else if @has(other_reflects) {
    if @has(one_reflects) { visit(Way { target, line: near, other: far, role: :mirror }) }
    visit(Way { target, line: far, other: near, role: @traced() })
  }
}

// Visits the ways that start from the line whose link this is.
pub inline fn Link.each_way_from(self, line: AtlasId, visit: fn(Way)) {
  (near, far) = (@near(), @far())
  if @has(mirrors_link | one_reflects | other_reflects) {
    visit(Way { target: near, line, other: far, role: :mirror })
    visit(Way { target: far, line, other: near, role: :mirror })
  } else if @has(one_reflects) and not @has(mirrors_link) {
    visit(Way { target: near, line, other: far, role: @onto() })
    visit(Way { target: far, line, other: near, role: @traced() })
  }
}

// Each term of a unit line, or of its image, is out by less than 2^-47. The weights are arbitrary.
const weights = Floats { a: 31_830_988_618.379, b: 43_429_448_190.325, c: 27_182_818_284.590 }

// The lines all have to be different, and to cross the paper.
pub fn Atlas.of(lines: [Line]) -> Atlas {
  claim result.crossings.lines == lines

  var atlas = Atlas {
    crossings: Crossings.of(lines),
    units: Columns(),
    links: [],
    classes: [],
    by_print: Table(4 * max_lines),
    by_slope: Map(),
  }

  for line in lines { atlas.index(line) }
  atlas.links = parallel.filled_by(lines.size, mirror => atlas.links_across(mirror))

  own = atlas.links.map(links => links.size)
  var more = List.filled(lines.size, 0)
  for mirror, links in atlas.links {
    for link in links {
      link.each_partner(mirror, (id, _) => { more[id] += 1 })
    }
  }

  for id, count in more { atlas.links[id].reserve_exact(count) }
  for mirror, count in own {
    for i in 0..count { atlas.share(mirror, atlas.links[mirror][i]) }
  }

  atlas
}

fn Atlas.index(edit self, line: Line) {
  (id, unit) = (@units.size, Floats.unit(line))
  @units.push(unit)
  @classes.push(class_of(line))
  @by_print.add(unit.dot(weights), digests.of_line(line), id)
  @by_print.add(-unit.dot(weights), digests.of_line(line), id)
  @by_slope.get_or_insert(slope(line.a, line.b), []).push(u16(id))
}

inline fn Atlas.share(edit self, mirror: AtlasId, link: Link) {
  link.each_partner(mirror, (id, theirs) => @links[id].push(theirs))
}

// Returns the links in which this line is the mirror.
simd fn Atlas.links_across(self, mirror: AtlasId) -> List<Link> {
  // An image's print is linear in the line that's reflected.
  m = @units.at(mirror)
  turned = weights.plus(-2.0 * weights.dot(m), Floats { ..m, c: 0.0 })
  lines = @crossings.lines
  var links = List<Link>()
  for number, part in @units.blocks {
    columns.each_bit(@by_print.sieve.matches(k => part.at(k).dot(turned)), k => {
      one = block * number + k
      @by_print.each_match(digests.of_image(lines.get(one) else return, lines[mirror]), other => {
        if one < other and flags_for(lines[mirror], lines[one], lines[other]) is some(flags) {
          links.push(Link(one, other, flags | mirrors_link))
        }
      })
    })
  }

  links
}

// Visits the links that `id` would have with a line from outside the atlas, and one that's in it.
pub fn Atlas.each_link_with(self, id: AtlasId, guest: Guest, visit: fn(Link)) {
  lines = @crossings.lines
  (line, unit) = (lines[id], @units.at(id))
  @each_like_image(guest.line, guest.unit, line, unit, other => {
    if flags_for(line, guest.line, lines[other]) is some(flags) {
      visit(Link(guest.id, other, flags | mirrors_link))
    }
  })

  @each_like_image(line, unit, guest.line, guest.unit, other => {
    if flags_for(guest.line, line, lines[other]) is some(flags) {
      visit(Link(guest.id, other, flags))
    }
  })

  if @classes[id] != guest.class { return }
  var may_have_bisector = false
  columns.each_bisector(line, unit, guest.line, guest.unit, bisector => {
    if @by_print.sieve.may_have(bisector.dot(weights)) { may_have_bisector = true }
  })

  if not may_have_bisector { return }
  for is_second in [false, true] {
    bisector = geometry.line_onto_line(line, guest.line, is_second) else continue
    mirror = @find(bisector) else continue
    if flags_for(bisector, line, guest.line) is some(flags) { visit(Link(mirror, guest.id, flags)) }
  }
}

// Visits a line's image in a mirror, if the atlas has it, and now and then another line.
inline fn Atlas.each_like_image(
  self,
  line: Line,
  unit: Floats,
  mirror: Line,
  mirror_unit: Floats,
  visit: fn(AtlasId),
) {
  if not @by_print.sieve.may_have(unit.reflected(mirror_unit).dot(weights)) { return }
  @by_print.each_match(digests.of_image(line, mirror), id => visit(id))
}

// Visits the links that `id` would have with two lines from outside the atlas.
pub fn Atlas.each_link_with_both(self, id: AtlasId, one: Guest, other: Guest, visit: fn(Link)) {
  line = @crossings.lines[id]
  if one.class == other.class and flags_for(line, one.line, other.line) is some(flags) {
    visit(Link(one.id, other.id, flags | mirrors_link))
  }

  for (mirror, image) in [(one, other), (other, one)] {
    if image.class == @classes[id] and flags_for(mirror.line, line, image.line) is some(flags) {
      visit(Link(mirror.id, image.id, flags))
    }
  }
}

// A line that's being tried, under a number that the atlas doesn't use.
pub data Guest { id: AtlasId, line: Line, unit: Floats, class: u16 }

pub fn Guest.new(id: AtlasId, line: Line) -> Guest {
  Guest { id, line, unit: Floats.unit(line), class: class_of(line) }
}

pub fn Atlas.find(self, line: Line) -> AtlasId? {
  claim if result is some(id) { @crossings.lines.get(id) == line }

  var found: AtlasId? = none
  @by_print.each_match(digests.of_line(line), id => {
    if @crossings.lines[id] == line { found = id }
  })

  found
}

// Returns a line's number, adding the line if it's new.
pub fn Atlas.find_or_add(edit self, line: Line) -> AtlasId {
  claim @crossings.lines.get(result) == line
  claim @crossings.lines == old @crossings.lines
    or (@crossings.lines == old @crossings.lines + [line] and result == old @crossings.lines.size)

  if @find(line) is some(id) { return id }
  guest = Guest(@crossings.lines.size, line)
  var found = List<(AtlasId, Link)>()
  for mirror in 0..guest.id {
    @each_like_image(line, guest.unit, @crossings.lines[mirror], @units.at(mirror), other => {
      if flags_for(@crossings.lines[mirror], line, @crossings.lines[other]) is some(flags) {
        found.push((mirror, Link(guest.id, other, flags | mirrors_link)))
      }
    })
  }

  @crossings.add(line)
  @index(line)
  @links.push([])
  found.extend(@links_across(guest.id).map(link => (guest.id, link)))
  for (mirror, link) in found {
    @links[mirror].push(link)
    @share(mirror, link)
  }

  guest.id
}

// Visits the lines that are at right angles to this one.
pub inline fn Atlas.each_square_to(self, line: Line, visit: fn(AtlasId)) {
  for id in @by_slope.get(slope(line.b, -line.a)) else return { visit(id) }
}

fn slope(a: Int, b: Int) -> (Int, Int) {
  common = a.gcd(b) * (if a == 0 { b } else { a }).sign()
  (a / common, b / common)
}

// Two lines can only be mirror images if the product of their a² + b² is a square. Then modulo any
// prime, both of those are squares or neither is, and the two lines have the same class.
fn class_of(line: Line) -> u16 {
  n = u64(line.a * line.a + line.b * line.b)
  is_square(n, 3)
    + 2 * is_square(n, 7)
    + 4 * is_square(n, 11)
    + 8 * is_square(n, 19)
    + 16 * is_square(n, 23)
    + 32 * is_square(n, 31)
    + 64 * is_square(n, 43)
    + 128 * is_square(n, 47)
}

// For each modulus, a bit for each square.
const squares: List<u64> = List.filled_by(48, modulus => {
  var bits: u64 = 0
  for root in 1..modulus { bits |= u64(1) << (root * root % modulus) }
  bits
})

inline fn is_square(number: u64, prime: u64) -> u16 {
  require number > 0, 1 < prime < 48

  var rest = number
  while rest % prime == 0 { rest /= prime }
  u16((squares[Int(prime)] >> Int(rest % prime)) & 1)
}
