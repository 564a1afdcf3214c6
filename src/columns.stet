// A list of triples of floats, laid out for vector loops.
import masks { Lane16 }
import ./geometry { Line, Point }

// Loops take this many triples at a time.
pub const block = 16

pub data Floats { a: F64, b: F64, c: F64 }

pub inline fn Floats.of(line: Line) -> Floats {
  Floats { a: F64(line.a), b: F64(line.b), c: F64(line.c) }
}

pub inline fn Floats.dot(self, other: Floats) -> F64 { @a * other.a + @b * other.b + @c * other.c }

// The same, for a point (x, y, 1).
pub inline fn Floats.at_point(self, point: Floats) -> F64 {
  @a.mul_add(point.a, @b.mul_add(point.b, @c))
}

pub inline fn Floats.point(point: Point) -> Floats {
  Floats { a: F64(point.x) / F64(point.w), b: F64(point.y) / F64(point.w), c: 1.0 }
}

// The lines mustn't be parallel. Each coordinate is right to a few units in its last place.
pub inline fn Floats.crossing(l: Line, m: Line) -> Floats {
  scale = 1.0 / F64(l.a * m.b - l.b * m.a)
  Floats { a: F64(l.b * m.c - l.c * m.b) * scale, b: F64(l.c * m.a - l.a * m.c) * scale, c: 1.0 }
}

// A line whose normal has a length of 1.
pub inline fn Floats.unit(line: Line) -> Floats {
  scale = 1.0 / F64(line.a * line.a + line.b * line.b).sqrt()
  Floats { a: F64(line.a) * scale, b: F64(line.b) * scale, c: F64(line.c) * scale }
}

pub inline fn Floats.plus(self, times: F64, other: Floats) -> Floats {
  Floats { a: @a + times * other.a, b: @b + times * other.b, c: @c + times * other.c }
}

// A line's image in a unit line.
pub inline fn Floats.reflected(self, mirror: Floats) -> Floats {
  @plus(-2.0 * (@a * mirror.a + @b * mirror.b), mirror)
}

// Visits the two folds that lay a pair of lines on each other, as unit lines. It may visit some
// that `geometry.line_onto_line` doesn't return.
pub inline fn each_bisector(l: Line, l_unit: Floats, m: Line, m_unit: Floats, visit: fn(Floats)) {
  for is_second in [false, true] {
    sum = l_unit.plus(if is_second { -1.0 } else { 1.0 }, m_unit)
    square = sum.a * sum.a + sum.b * sum.b

    // Between lines that are nearly parallel, the sum has lost too many digits.
    visit(
      if square > 1e-3 {
        Floats { a: 0.0, b: 0.0, c: 0.0 }.plus(1.0 / square.sqrt(), sum)
      } else {
        Floats.unit(geometry.line_onto_line(l, m, is_second) else continue)
      }
    )
  }
}

pub data Block {
  a: [F64; block] = [0.0; block],
  b: [F64; block] = [0.0; block],
  c: [F64; block] = [0.0; block],
}

pub inline fn Block.at(self, k: Lane16) -> Floats { Floats { a: @a[k], b: @b[k], c: @c[k] } }

pub inline fn Block.map(self, change: fn(Floats) -> Floats) -> Block {
  var changed = Block {}
  for k in 0..block {
    Floats { a, b, c } = change(@at(k))
    (changed.a[k], changed.b[k], changed.c[k]) = (a, b, c)
  }

  changed
}

pub inline fn each_bit(mask: u16, visit: fn(Lane16)) {
  var rest = mask
  while rest != 0 {
    visit(rest.trailing_zeros())
    rest &= rest - 1
  }
}

pub type Columns { pub readonly size: Size = 0, pub readonly blocks: List<Block> = [] }

pub fn Columns.new() -> Columns { Columns {} }

pub inline fn Columns.push(edit self, item: Floats) {
  if @size == block * @blocks.size { @blocks.push(Block {}) }
  edit last = @blocks[@size / block]
  (last.a[@size % block], last.b[@size % block], last.c[@size % block]) = (item.a, item.b, item.c)
  @size += 1
}

pub inline fn Columns.at(self, index: Size) -> Floats { @blocks[index / block].at(index % block) }

// Visits the positions below `end` whose triples pass a test, which should have no branches.
pub inline fn Columns.each_where(self, end: Size, passes: fn(Floats) -> Bool, visit: fn(Size)) {
  for number, part in @blocks[..end.ceil_div(block)] {
    each_bit(masks.bitmask_x16(k => passes(part.at(k))), k => {
      if block * number + k < end { visit(block * number + k) }
    })
  }
}
