// A list of triples of floats, laid out for vector loops.
import masks
import ./geometry { Line }

// Loops take this many triples at a time.
pub const block = 16

pub data Floats { a: F64, b: F64, c: F64 }

pub inline fn Floats.of(line: Line) -> Floats {
  Floats { a: F64(line.a), b: F64(line.b), c: F64(line.c) }
}

pub inline fn Floats.dot(self, other: Floats) -> F64 { @a * other.a + @b * other.b + @c * other.c }

pub data Block {
  a: [F64; block] = [0.0; block],
  b: [F64; block] = [0.0; block],
  c: [F64; block] = [0.0; block],
}

pub type Columns { pub readonly size: Size = 0, pub readonly blocks: List<Block> = [] }

pub fn Columns.new() -> Columns { Columns {} }

pub inline fn Columns.push(edit self, item: Floats) {
  if @size == block * @blocks.size { @blocks.push(Block {}) }
  edit last = @blocks[@size / block]
  (last.a[@size % block], last.b[@size % block], last.c[@size % block]) = (item.a, item.b, item.c)
  @size += 1
}

pub inline fn Columns.at(self, index: Size) -> Floats {
  part = @blocks[index / block]
  Floats { a: part.a[index % block], b: part.b[index % block], c: part.c[index % block] }
}

// Visits the positions below `end` whose triples pass a test, which should have no branches.
pub inline fn Columns.each_where(self, end: Size, passes: fn(Floats) -> Bool, visit: fn(Size)) {
  for number, part in @blocks[..end.ceil_div(block)] {
    var mask =
      u64(masks.bitmask_x16(k => passes(Floats { a: part.a[k], b: part.b[k], c: part.c[k] })))
    while mask != 0 {
      index = block * number + masks.first_set_bit(mask)
      if index < end { visit(index) }
      mask = masks.clear_first_set_bit(mask)
    }
  }
}
