import ./fixtures { bottom, crease, left, right, sheet_of, top, varied_plan }
import ./instructions

test "the format, worked by hand" {
  var plan = Plan(sheet_of([:fold(:line_onto_line(left, right, false))]))
  expect plan.add_marks([Mark { direction: :mountain, line: 4, from: bottom, to: top }])

  // One step: 010. Line onto line, left, right, first: 00 00 01 0. No marks on the edges: 1111. One
  // on the fold: 010, a mountain from the first stop to the last: 111. Nothing outright: 1.
  body: List<u8> = [0b010_00_00_0, 0b1_0_1111_01, 0b0_111_1_000]
  checksum: List<u8> = [0xd8, 0x5, 0x4f, 0x77]  // From zlib.
  expect encode(plan) == concat(["CF1", body, checksum])
}

test "a plan reads back with the same steps and creases" {
  plan = varied_plan()
  decoded = decode(encode(plan))
  expect decoded.sheet.steps == plan.sheet.steps and decoded.pattern() == plan.pattern()
}

type Tick = Int where 0 <= it < 10

test "any marks on a grid read back, even if they overlap" (
  marks: List<(Direction, Bool, Tick, Tick)>,
) {
  rows: List<Step> = List.filled_by(10, i => :measure(crease("M 0 {i + 1}/11 1 {i + 1}/11")))
  var plan = Plan(sheet_of(rows))
  for (direction, is_left, from, to) in marks {
    line = if is_left { left } else { right }
    expect plan.add_marks([Mark { direction, line, from: 2 + from, to: 2 + to }]) == (from != to)
  }

  expect decode(encode(plan)).pattern() == plan.pattern()
}

test "every reference reads back, and a better rank never takes more bits" {
  for count in [4, 5, 15, 16, 17, 24, 25, 2047, 2048] {
    var previous_bits = 0
    for place in 0..count {
      line = rank(place, count)
      var writer = Writer(), tally = Tally()
      put_line(edit writer, line, count)
      put_line(edit tally, line, count)
      bytes = writer.finish()
      var reader = Reader(bytes)
      expect read_line(edit reader, count) == line and tally.bits >= previous_bits
      previous_bits = tally.bits
    }
  }
}

test "a file with any bit flipped, any tail cut off or a byte added is refused" {
  file = encode(varied_plan())
  for at in 0..file.size {
    damage: Damage = if at < magic.size { :not_packed } else { :bad_checksum }
    expect damage_in(file[..at]) == damage
    for bit in 0..8 {
      var changed = copy file
      changed[at] ^= u8(1) << bit
      expect damage_in(changed) == damage
    }
  }

  expect damage_in(file + [0]) == :bad_checksum
}

fn damage_in(file: [u8]) -> Damage? {
  _ = decode(file) catch damage { return damage }
  none
}

test "a good checksum doesn't excuse bad contents" {
  file = encode(varied_plan())
  body = file[magic.size..file.size - checksum_size]
  for size in 0..body.size { expect damage_in(seal(body[..size])) == :malformed }
  expect damage_in(seal(concat([body, [u8(0)]]))) == :malformed

  // An empty plan, and then the same with a 1 in its padding.
  expect damage_in(seal([0b1_1111_1_00])) is none
  expect damage_in(seal([0b1_1111_1_01])) == :malformed

  // This folds the left edge onto itself.
  expect damage_in(seal([0b010_00_00_0, 0b0_0_11111_1])) == :impossible

  // This starts a mark at the left edge's last stop, and runs it to the end.
  expect damage_in(seal([0b1_010_1_0_1_1, 0b11_1_00000])) == :impossible

  // The same, but cut short after that mark. The first fault is the one that's reported.
  expect damage_in(seal([0b1_010_1_0_1_0])) == :impossible
}

test "a forged file is refused, or is a plan that can be printed and packed again" (
  changes: List<(u8, u8)>,
) {
  file = encode(varied_plan())
  var body = copy file[magic.size..file.size - checksum_size]
  for (at, bit) in changes.first_items(3) { body[Int(at) % body.size] ^= u8(1) << (bit % 8) }
  plan = decode(seal(body)) catch _ { return }
  expect not instructions.text(plan).is_empty()
  expect decode(encode(plan)).pattern() == plan.pattern()
}

// An earlier release packed this. Never pack it again: the proofs show that writing and reading
// agree, but would still pass if both changed together.
const saved_file: [u8] = embed "saved/tangle.cf"
const saved_text: Str = embed "saved/tangle.txt"

test "a file that was saved earlier still has the same creases" {
  plan = decode(saved_file)
  expect plan.pattern().text() == saved_text

  // It has every kind of step, and large crossings that fit and that don't.
  expect Set.of(plan.sheet.steps.map(step => step_kind(step))).size == Kind.all.size
  lines = plan.sheet.lines
  for fits in [true, false] {
    expect lines.any(l => lines.any(m => {
      geometry.meeting(l, m) is some(point)
        and point.w > geometry.max_term
        and geometry.crosses(l, m) == fits
    }))
  }
}

fn step_kind(step: Step) -> Int {
  var writer = Writer()
  put_step(edit writer, step, sheet.max_lines)
  bytes = writer.finish()
  var reader = Reader(bytes)
  reader.below(Kind.all.size)
}
