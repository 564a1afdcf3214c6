// The packed file. codes.stet has the codes for a flag, a count, a choice and a fraction.
//
//   "CF1"
//   steps     a count, and for each a choice among six kinds, and its line references or its crease
//   marks     for each line, edges included: a count, and each mark's direction and two stops
//   outright  a count, and each crease that's stored outright without making a line
//   zeros up to the end of the byte, and a big-endian CRC-32 of all that came before
//
// A reference is a choice among the lines made so far, so there's no way to spell a later one.
must only panic explicitly

part marks, spans

import crc
import ./codes {
  Count, Reader, Sink, Tally, Writer, choice_code, count_code, flag_code, put_below, put_count,
  put_flag,
}
import ./counting
import ./crossings { Crossings }
import ./geometry { Line }
import ./pattern { Crease, Direction, Position }
import ./plan { Mark, Plan, crease_of, is_possible, mark_joins_points }
import ./sheet { Fold, LineId, Sheet, Spot, Step, edge_count, uses_only }

pub const magic = "CF1"
const checksum_size = 4

pub table Damage | message: Str {
  not_packed     | "this isn't a packed crease pattern"
  bad_checksum   | "the file is damaged: its checksum doesn't match"
  malformed      | "the file is damaged: its contents are incomplete or out of range"
  impossible     | "the file is damaged: it has a step that can't be carried out"
}

// Whether a file is one that `encode` could write for a plan.
pub spec fn stores(file: [u8], plan: Plan) -> Bool {
  opaque

  any rows: List<Row> { is_sealed(file) and spells(body_of(file), plan, rows) }
}

spec fn is_sealed(file: [u8]) -> Bool {
  magic.size + checksum_size <= file.size <= 1 << 48 and file.starts_with(magic) and is_intact(file)
}

spec fn body_of(file: [u8]) -> [u8] {
  require file.size >= magic.size + checksum_size

  file[magic.size..file.size - checksum_size]
}

spec fn spells(body: [u8], plan: Plan, rows: [Row]) -> Bool {
  code = sheet_code(plan.sheet.steps) + rows.flat_map(row_code) + outright_code(plan.outright)
  codes.bits_of(body) == code + codes.padding(code.size)
    and rows_fit(rows, plan.sheet.lines)
    and rows_match(rows, plan.marks, plan.sheet.lines)
}

// Whether two plans have the same steps and creases. Their marks may name other lines.
pub spec fn is_alike(one: Plan, other: Plan) -> Bool {
  one.sheet.steps == other.sheet.steps
    and every crease: Crease { one.times(crease) == other.times(crease) }
}

// Decoding undoes encoding.
pub proof fn reads_back(plan: Plan) {
  claim decode(encode(plan)).sheet.steps == plan.sheet.steps
  claim decode(encode(plan)).pattern() == plan.pattern()

  pattern.same_creases_are_equal(decode(encode(plan)).pattern(), plan.pattern())
}

pub fn encode(plan: Plan) -> List<u8> {
  claim stores(result, plan)
  claim if plan.is_outright() { result.size == outright_size_spec(plan.outright) }

  lines = plan.sheet.lines[..]
  encode_with(plan, Crossings.of(lines), List.filled_by(lines.size, id => LineId(id)))
}

// The same, given the crossings of the plan's lines, and the number that each line has in those.
pub fn encode_with(plan: Plan, all: Crossings, numbers: [LineId]) -> List<u8> {
  claim stores(result, plan)
  claim if plan.is_outright() { result.size == outright_size_spec(plan.outright) }

  if not is_numbering(numbers, plan.sheet, all) {
    panic("the crossings are those of the plan's lines")
  }

  var writer = Writer()
  put_sheet(edit writer, plan.sheet)
  rows = put_marks(edit writer, plan, all, numbers)
  put_outright(edit writer, plan.outright)
  proof if plan.is_outright() { empty_rows_take_a_bit(rows) }
  file = seal(writer.finish())
  file
}

// What `outright_size` is proved to return. With no steps or marks, a file has five counts of 0
// before its creases.
pub spec fn outright_size_spec(creases: [Crease]) -> Int {
  magic.size + (1 + edge_count + outright_code(creases).size + 7) / 8 + checksum_size
}

proof fn empty_rows_take_a_bit(rows: [Row]) {
  require every row in rows { row.spans.is_empty() }
  decreases rows.size
  claim rows.flat_map(row_code).size == rows.size and sheet_code([]).size == 1

  if rows.size > 0 { empty_rows_take_a_bit(rows[..rows.size - 1]) }
}

// The size of the file that has no steps, and stores these creases outright.
pub fn outright_size(creases: [Crease]) -> Int {
  claim result == outright_size_spec(creases)

  var tally = Tally()
  tally.put_bits(0, 1 + edge_count)
  put_outright(edit tally, creases)
  magic.size + tally.bits.ceil_div(8) + checksum_size
}

fn seal(body: [u8]) -> List<u8> {
  claim is_sealed(result) and body_of(result) == body

  var file = concat([magic, body])
  file.put_be32(crc.crc32(0, file))
  file
}

pub fn decode(file: [u8]) -> Plan fails Damage {
  claim never panics
  claim terminates
  claim if succeeds { is_intact(file) }
  claim every plan: Plan {
    if stores(file, plan) { succeeds and is_alike(result, plan) }
  }

  if not file.starts_with(magic) { fail Damage.not_packed }
  end = file.size - checksum_size
  if end < magic.size or not is_intact(file) { fail Damage.bad_checksum }
  read_plan(file[magic.size..end]) catch codes.Malformed(_) { fail Damage.malformed }
}

fn is_intact(file: [u8]) -> Bool {
  end = file.size - checksum_size
  end >= 0 and file.be32(end) == crc.crc32(0, file[..end])
}

// Changing any one byte of a file that's accepted gives a file that's refused.
pub proof fn a_changed_byte_is_refused(file: [u8], changed: [u8], at: Size, byte: u8) {
  require at < file.size, byte != file[at], changed == file.with_item_at(at, byte)
  claim not (decode(file) succeeds and decode(changed) succeeds)

  end = file.size - checksum_size
  if at < end { crc.crc32_shows_change(0, file[..end], at, byte) }
}

// A file may have been made by hand, so a good checksum is no reason to trust it.
fn read_plan(body: [u8]) -> Plan {
  claim every plan: Plan {
    every rows: List<Row> {
      if spells(body, plan, rows) { succeeds and is_alike(result, plan) }
    }
  }

  var reader = Reader(body)
  var found = Plan(read_sheet(edit reader))
  marks = read_marks(edit reader, Crossings.of(found.sheet.lines))
  if not found.add_marks(marks) { fail Damage.impossible }
  found.add_outright(read_outright(edit reader))
  if not reader.finish() { fail Damage.malformed }
  found
}

// Steps

spec fn sheet_code(steps: [Step]) -> [Bool] {
  opaque

  count_code(steps.size) + steps_code(steps, 0)
}

// The code of the steps from `index` on.
spec fn steps_code(steps: [Step], index: Int) -> [Bool] {
  decreases steps.size - index

  if not (0 <= index < steps.size) { return [] }
  step_code(steps[index], edge_count + index) + steps_code(steps, index + 1)
}

fn put_sheet(edit writer: Writer, sheet: Sheet) {
  claim writer.written() == (old writer).written() + sheet_code(sheet.steps)

  put_count(edit writer, sheet.steps.size)
  for index, step in sheet.steps {
    invariant writer.written() + steps_code(sheet.steps, index)
      == (old writer).written() + sheet_code(sheet.steps)

    put_step(edit writer, step, edge_count + index)
  }
}

fn read_sheet(edit reader: Reader) -> Sheet {
  claim every sheet: Sheet {
    if sheet_code(sheet.steps).is_prefix_of((old reader).rest()) {
      succeeds
        and result.steps == sheet.steps
        and result.lines == sheet.lines
        and (old reader).rest() == sheet_code(sheet.steps) + reader.rest()
    }
  }

  count = reader.count()
  var found = Sheet()
  for index in 0..count {
    invariant found.steps.size == index
    invariant every sheet: Sheet {
      if sheet_code(sheet.steps).is_prefix_of((old reader).rest()) {
        count == sheet.steps.size
          and sheet.grew_from(found)
          and reader.rest()
            == steps_code(sheet.steps, index) + (old reader).rest()[sheet_code(sheet.steps).size..]
      }
    }

    if found.add(read_step(edit reader, found.lines.size)) is none { fail Damage.impossible }
  }

  found
}

// How many lines there are on a sheet.
pub type LineCount = Int where edge_count <= it <= sheet.max_lines

// The bits that a step takes on a sheet of `count` lines.
pub fn step_bits(step: Step, count: LineCount) -> Int {
  var tally = Tally()
  put_step(edit tally, step, count)
  tally.bits
}

// The first two kinds have the shorter codes.
type Kind = line_onto_line | through | point_onto_point | perpendicular | reflect | measure

spec fn kind_code(kind: Kind) -> [Bool] { choice_code(Int(kind), Kind.all.size) }

fn put_kind<S: Sink>(edit sink: S, kind: Kind) {
  claim sink.written() == (old sink).written() + kind_code(kind)

  put_below(edit sink, Int(kind), Kind.all.size)
}

spec fn kind_of(step: Step) -> Kind {
  match step {
    :fold(:line_onto_line(_, _, _)) => :line_onto_line
    :fold(:through(_, _)) => :through
    :fold(:point_onto_point(_, _)) => :point_onto_point
    :fold(:perpendicular(_, _)) => :perpendicular
    :fold(:reflect(_, _)) => :reflect
    :measure(_) => :measure
  }
}

spec fn operands_code(step: Step, count: Int) -> [Bool] {
  opaque

  match step {
    :fold(:line_onto_line(l, m, is_second)) =>
      line_code(l, count) + line_code(m, count) + flag_code(is_second)
    :fold(:through(p, q) | :point_onto_point(p, q)) => spot_code(p, count) + spot_code(q, count)
    :fold(:perpendicular(l, p)) => line_code(l, count) + spot_code(p, count)
    :fold(:reflect(l, mirror)) => line_code(l, count) + line_code(mirror, count)
    :measure(crease) => crease_code(crease)
  }
}

spec fn step_code(step: Step, count: Int) -> [Bool] {
  opaque

  kind_code(kind_of(step)) + operands_code(step, count)
}

fn put_step<S: Sink>(edit sink: S, step: Step, count: LineCount) {
  claim sink.written() == (old sink).written() + step_code(step, count)

  match step {
    :fold(:line_onto_line(l, m, is_second)) => {
      put_kind(edit sink, :line_onto_line)
      put_line(edit sink, l, count)
      put_line(edit sink, m, count)
      put_flag(edit sink, is_second)
    }
    :fold(:through(p, q)) => {
      put_kind(edit sink, :through)
      put_spot(edit sink, p, count)
      put_spot(edit sink, q, count)
    }
    :fold(:point_onto_point(p, q)) => {
      put_kind(edit sink, :point_onto_point)
      put_spot(edit sink, p, count)
      put_spot(edit sink, q, count)
    }
    :fold(:perpendicular(l, p)) => {
      put_kind(edit sink, :perpendicular)
      put_line(edit sink, l, count)
      put_spot(edit sink, p, count)
    }
    :fold(:reflect(l, mirror)) => {
      put_kind(edit sink, :reflect)
      put_line(edit sink, l, count)
      put_line(edit sink, mirror, count)
    }
    :measure(crease) => {
      put_kind(edit sink, :measure)
      put_crease(edit sink, crease)
    }
  }
}

fn read_step(edit reader: Reader, count: LineCount) -> Step {
  claim every step: Step {
    if uses_only(step, count) and step_code(step, count).is_prefix_of((old reader).rest()) {
      succeeds and result == step and (old reader).rest() == step_code(step, count) + reader.rest()
    }
  }

  kind = Kind.all[reader.below(Kind.all.size)]
  read_operands(edit reader, kind, count)
}

fn read_operands(edit reader: Reader, kind: Kind, count: LineCount) -> Step {
  claim every step: Step {
    if kind_of(step) == kind
        and uses_only(step, count)
        and operands_code(step, count).is_prefix_of((old reader).rest()) {
      succeeds
        and result == step
        and (old reader).rest() == operands_code(step, count) + reader.rest()
    }
  }

  match kind {
    :line_onto_line => {
      :fold(
        :line_onto_line(read_line(edit reader, count), read_line(edit reader, count), reader.flag())
      )
    }
    :through => :fold(:through(read_spot(edit reader, count), read_spot(edit reader, count)))
    :point_onto_point =>
      :fold(:point_onto_point(read_spot(edit reader, count), read_spot(edit reader, count)))
    :perpendicular =>
      :fold(:perpendicular(read_line(edit reader, count), read_spot(edit reader, count)))
    :reflect => :fold(:reflect(read_line(edit reader, count), read_line(edit reader, count)))
    :measure => :measure(read_crease(edit reader))
  }
}

// Line references

// Lines are ranked with the edges first and then the newest, and a better rank never takes more
// bits. Once the sheet has over twice this many lines, a flag sets the best ones apart.
pub const favorites = 8

// Gives a line's rank, and also the line that has a rank.
pub fn rank(line: Int, count: LineCount) -> LineId {
  require 0 <= line < count
  claim result < count

  if line < edge_count { line } else { count - 1 - line + edge_count }
}

// The bits that it takes to refer to these lines.
pub fn reference_bits(lines: [LineId], count: LineCount) -> Int {
  claim 0 <= result <= 64 * lines.size

  var tally = Tally()
  for line in lines { put_line(edit tally, line, count) }

  tally.bits
}

spec fn line_code(line: Int, count: Int) -> [Bool] {
  opaque

  claim result.size <= 64

  place = if line < edge_count { line } else { count - 1 - line + edge_count }
  if count <= 2 * favorites { return choice_code(place, count) }
  if place < favorites { return flag_code(true) + choice_code(place, favorites) }
  flag_code(false) + choice_code(place - favorites, count - favorites)
}

fn put_line<S: Sink>(edit sink: S, line: LineId, count: LineCount) {
  claim sink.written() == (old sink).written() + line_code(line, count)

  if line >= count { panic("a step refers to a line that isn't made yet") }
  place = rank(line, count)
  if count <= 2 * favorites {
    put_below(edit sink, place, count)
  } else if place < favorites {
    put_flag(edit sink, true)
    put_below(edit sink, place, favorites)
  } else {
    put_flag(edit sink, false)
    put_below(edit sink, place - favorites, count - favorites)
  }
}

spec fn spot_code(spot: Spot, count: Int) -> [Bool] {
  opaque

  line_code(spot.one, count) + line_code(spot.other, count)
}

fn put_spot<S: Sink>(edit sink: S, spot: Spot, count: LineCount) {
  claim sink.written() == (old sink).written() + spot_code(spot, count)

  put_line(edit sink, spot.one, count)
  put_line(edit sink, spot.other, count)
}

fn read_line(edit reader: Reader, count: LineCount) -> LineId {
  claim every line: LineId {
    if line < count and line_code(line, count).is_prefix_of((old reader).rest()) {
      succeeds and result == line and (old reader).rest() == line_code(line, count) + reader.rest()
    }
  }

  place = if count <= 2 * favorites {
    reader.below(count)
  } else if reader.flag() {
    reader.below(favorites)
  } else {
    favorites + reader.below(count - favorites)
  }

  rank(place, count)
}

fn read_spot(edit reader: Reader, count: LineCount) -> Spot {
  claim every spot: Spot {
    if max(spot.one, spot.other) < count
        and spot_code(spot, count).is_prefix_of((old reader).rest()) {
      succeeds and result == spot and (old reader).rest() == spot_code(spot, count) + reader.rest()
    }
  }

  Spot { one: read_line(edit reader, count), other: read_line(edit reader, count) }
}

// Creases that are stored outright

spec fn outright_code(creases: [Crease]) -> [Bool] {
  opaque

  count_code(creases.size) + creases.flat_map(crease_code)
}

fn put_outright<S: Sink>(edit sink: S, creases: [Crease]) {
  claim sink.written() == (old sink).written() + outright_code(creases)

  put_count(edit sink, creases.size)
  for done, crease in creases {
    invariant sink.written()
      == (old sink).written() + count_code(creases.size) + creases[..done].flat_map(crease_code)

    put_crease(edit sink, crease)
  }
}

fn read_outright(edit reader: Reader) -> List<Crease> {
  claim every creases: List<Crease> {
    if outright_code(creases).is_prefix_of((old reader).rest()) {
      succeeds
        and result == creases
        and (old reader).rest() == outright_code(creases) + reader.rest()
    }
  }

  count = reader.count()
  var found = List<Crease>()
  for done in 0..count {
    invariant every creases: List<Crease> {
      if outright_code(creases).is_prefix_of((old reader).rest()) {
        count == creases.size
          and found == creases[..done]
          and (old reader).rest()
            == count_code(count) + creases[..done].flat_map(crease_code) + reader.rest()
      }
    }

    prove every creases: List<Crease> {
      if outright_code(creases).is_prefix_of((old reader).rest()) {
        crease_code(creases[done]).is_prefix_of(reader.rest())
      }
    }

    found.push(read_crease(edit reader))
  }

  found
}

pub fn crease_bits(crease: Crease) -> Int {
  var tally = Tally()
  put_crease(edit tally, crease)
  tally.bits
}

spec fn crease_code(crease: Crease) -> [Bool] {
  opaque

  direction_code(crease.direction) + position_code(crease.from) + position_code(crease.to)
}

spec fn direction_code(direction: Direction) -> [Bool] { flag_code(direction == :mountain) }

fn put_crease<S: Sink>(edit sink: S, crease: Crease) {
  claim sink.written() == (old sink).written() + crease_code(crease)

  put_flag(edit sink, crease.direction == :mountain)
  put_position(edit sink, crease.from)
  put_position(edit sink, crease.to)
}

fn read_crease(edit reader: Reader) -> Crease {
  claim every crease: Crease {
    if crease_code(crease).is_prefix_of((old reader).rest()) {
      succeeds and result == crease and (old reader).rest() == crease_code(crease) + reader.rest()
    }
  }

  Crease.between(
    read_direction(edit reader),
    read_position(edit reader),
    read_position(edit reader),
  ) else fail Damage.impossible
}

fn read_direction(edit reader: Reader) -> Direction {
  claim every direction: Direction {
    if direction_code(direction).is_prefix_of((old reader).rest()) {
      succeeds
        and result == direction
        and (old reader).rest() == direction_code(direction) + reader.rest()
    }
  }

  if reader.flag() { :mountain } else { :valley }
}

// The two coordinates often have the same denominator, which is then written once.
spec fn position_code(position: Position) -> [Bool] {
  opaque

  is_shared = position.y.denominator == position.x.denominator
  codes.denominator_code(position.x)
    + codes.numerator_code(position.x)
    + flag_code(is_shared)
    + (if is_shared { [] } else { codes.denominator_code(position.y) })
    + codes.numerator_code(position.y)
}

fn put_position<S: Sink>(edit sink: S, position: Position) {
  claim sink.written() == (old sink).written() + position_code(position)

  codes.put_denominator(edit sink, position.x)
  codes.put_numerator(edit sink, position.x)
  is_shared = position.y.denominator == position.x.denominator
  put_flag(edit sink, is_shared)
  if not is_shared { codes.put_denominator(edit sink, position.y) }
  codes.put_numerator(edit sink, position.y)
}

fn read_position(edit reader: Reader) -> Position {
  claim every position: Position {
    if position_code(position).is_prefix_of((old reader).rest()) {
      succeeds
        and result == position
        and (old reader).rest() == position_code(position) + reader.rest()
    }
  }

  x = reader.fraction_over(reader.denominator())
  y = reader.fraction_over(if reader.flag() { x.denominator } else { reader.denominator() })
  Position { x, y }
}
