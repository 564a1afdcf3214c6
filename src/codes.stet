// Numbers as runs of bits, highest bit first.
//
// Each code has a spec function that gives its bits. Its writer claims to add those. Its reader
// claims that if they come next, it returns the same number and moves past them.
must only panic explicitly

part proofs/codes

import cursor/bits
import ./fraction { Fraction }

type Natural = Int where it >= 0
type Width = Int where 0 <= it <= 62

// The lowest bits of a number.
pub spec fn field(value: Int, width: Int) -> [Bool] {
  decreases width
  claim result.size == max(width, 0)

  if width <= 0 { [] } else { field(value / 2, width - 1) + [value % 2 == 1] }
}

pub spec fn bits_of(bytes: [u8]) -> [Bool] {
  decreases bytes.size
  claim result.size == 8 * bytes.size

  last = bytes.last() else return []
  bits_of(bytes[..bytes.size - 1]) + field(last, 8)
}

// Where bits go. The search prices a step by writing it to a Tally, so its prices are exactly what
// the file pays.
pub trait Sink {
  spec written(self) -> [Bool]
  put_bits(edit self, value: Natural, width: Width)
    proved require value < 1 << width
    claim @written() == (old self).written() + field(value, width)
}

pub type Tally { pub readonly bits: Int = 0, seen: ProofOnly<List<Bool>> = proof_only([]) }
  claim @bits == @seen.size

pub fn Tally.new() -> Tally {
  claim result.written() == []

  Tally {}
}

pub Tally is Sink {
  spec fn written(self) -> [Bool] { @seen }

  fn put_bits(edit self, value: Natural, width: Width) {
    @bits = @bits.checked_add(width) else panic("no pattern has that many bits")
    @seen = proof_only(@seen + field(value, width))
  }
}

// The last bits wait in `word` until there's a byte of them.
pub type Writer { bytes: List<u8> = [], word: Natural = 0, pending: Width = 0 }
  claim @pending < 8 and @word < 1 << @pending

pub fn Writer.new() -> Writer {
  claim result.written() == []

  Writer {}
}

// The zeros that fill the last byte, after this many bits.
pub spec fn padding(size: Int) -> [Bool] { field(0, (8 - size % 8) % 8) }

pub fn Writer.finish(take self) -> List<u8> {
  claim bits_of(result) == (old self).written() + padding((old self).written().size)

  @put_short(0, (8 - @pending) % 8)
  take @bytes
}

pub Writer is Sink {
  spec fn written(self) -> [Bool] { bits_of(@bytes) + field(@word, @pending) }

  fn put_bits(edit self, value: Natural, width: Width) {
    if width <= 32 { return @put_short(value, width) }
    proof splits(value, width - 32, 32)
    @put_short(value >> 32, width - 32)
    @put_short(value % (1 << 32), 32)
  }
}

fn Writer.put_short(edit self, value: Natural, width: Width) {
  proved require width <= 32 and value < 1 << width
  claim @written() == (old self).written() + field(value, width)

  proof joins(@word, @pending, value, width)
  var word = @word * (1 << width) + value, pending = @pending + width
  while pending >= 8 {
    invariant 0 <= pending < 40 and 0 <= word < 1 << pending

    pending -= 8
    proof splits(word, 8, pending)
    @bytes.push(u8(word >> pending))
    word %= 1 << pending
  }

  (@word, @pending) = (word, pending)
}

// The bits ran out, or spelled something that no writer would.
pub type Malformed = cut_short | out_of_range

pub type Reader { pub readonly bytes: [u8], pub readonly position: Int = 0 }
  where 0 <= position <= 8 * bytes.size

pub fn Reader.new(bytes: [u8]) -> Reader {
  claim result.rest() == bits_of(bytes)

  Reader { bytes }
}

pub spec fn Reader.rest(self) -> [Bool] { bits_of(@bytes)[@position..] }

// Whether all that's left is the padding that `Writer.finish` adds.
pub fn Reader.finish(edit self) -> Bool {
  claim every size in 0..8 {
    if (old self).rest() == field(0, size) { result }
  }

  left = 8 * @bytes.size - @position
  left < 8 and (@short_bits(left) catch _ { return false }) == 0
}

pub fn Reader.bits(edit self, width: Width) -> Natural {
  claim if succeeds { result < 1 << width and @position == old @position + width }
  claim @bytes == old @bytes
  claim every value in 0..1 << width {
    if field(value, width).is_prefix_of((old self).rest()) {
      succeeds and result == value and (old self).rest() == field(value, width) + @rest()
    }
  }

  if width <= 32 { return @short_bits(width) }
  prove every value in 0..1 << width {
    field(value, width) == field(value >> 32, width - 32) + field(value % (1 << 32), 32)
      and 0 <= value >> 32 < 1 << (width - 32)
  } by {
    splits(value, width - 32, 32)
  }

  high = @short_bits(width - 32)
  high * (1 << 32) + @short_bits(32)
}

inline fn Reader.short_bits(edit self, width: Width) -> Natural {
  require width <= 32
  claim if succeeds { result < 1 << width and @position == old @position + width }
  claim @bytes == old @bytes
  claim every value in 0..1 << width {
    if field(value, width).is_prefix_of((old self).rest()) {
      succeeds and result == value and (old self).rest() == field(value, width) + @rest()
    }
  } by {
    if field(value, width).is_prefix_of((old self).rest()) {
      is_number_at(@bytes, old @position, value, width)
    }
  }

  if width > 8 * @bytes.size - @position { fail Malformed.cut_short }
  word = bits.peek_at(@bytes, @position)
  proof bits.top_bits_are_number(word, @bytes, @position, width)
  @position += width
  Int((word >> 1) >> (63 - width))
}

pub spec fn flag_code(flag: Bool) -> [Bool] { field(Int(flag), 1) }

pub fn put_flag<S: Sink>(edit sink: S, flag: Bool) {
  claim sink.written() == (old sink).written() + flag_code(flag)

  sink.put_bits(Int(flag), 1)
}

pub fn Reader.flag(edit self) -> Bool {
  claim @bytes == old @bytes and if succeeds { @position == old @position + 1 }
  claim every flag: Bool {
    if flag_code(flag).is_prefix_of((old self).rest()) {
      succeeds and result == flag and (old self).rest() == flag_code(flag) + @rest()
    }
  }

  @short_bits(1) == 1
}

// Returns the width of the shorter codes for a choice among `limit`, and how many are that short.
pub fn short_codes(limit: Int) -> (Width, Natural) {
  require limit > 0
  claim 1 << result.0 <= limit and result.1 == 2 * (1 << result.0) - limit and result.1 > 0

  width = limit.bit_width() - 1
  (width, (1 << width) - (limit - (1 << width)))
}

pub spec fn choice_code(value: Int, limit: Int) -> [Bool] {
  opaque

  claim result.size < 64

  if not (0 < limit <= Int.max_value()) { return [] }
  (width, short) = short_codes(limit)
  if value < short { return field(value, width) }
  field(short + (value - short) / 2, width) + flag_code((value - short) % 2 == 1)
}

// One of `limit` choices, in truncated binary: the lower ones may be a bit shorter.
pub fn put_below<S: Sink>(edit sink: S, value: Int, limit: Int) {
  require 0 <= value < limit
  claim sink.written() == (old sink).written() + choice_code(value, limit)

  (width, short) = short_codes(limit)
  if value < short {
    sink.put_bits(value, width)
  } else {
    sink.put_bits(short + (value - short) / 2, width)
    put_flag(edit sink, (value - short) % 2 == 1)
  }
}

pub fn Reader.below(edit self, limit: Int) -> Int {
  require limit > 0
  claim if succeeds { 0 <= result < limit }
  claim every value in 0..limit {
    if choice_code(value, limit).is_prefix_of((old self).rest()) {
      succeeds and result == value and (old self).rest() == choice_code(value, limit) + @rest()
    }
  }

  (width, short) = short_codes(limit)
  start = @bits(width)
  if start < short { start } else { short + 2 * (start - short) + Int(@flag()) }
}

// No list is longer than this, and a reader takes any count up to it.
pub type Count = Int where 0 <= it <= 1 << 48

pub spec fn count_code(value: Int) -> [Bool] {
  opaque

  if not (0 <= value <= 1 << 48) { return [] }
  zeros = (value + 1).bit_width() - 1
  field(0, zeros) + flag_code(true) + field(value + 1 - (1 << zeros), zeros)
}

// A number that's usually small, in Elias's gamma code: 0 is 1, 1 is 010, 2 is 011, 3 is 00100.
pub fn put_count<S: Sink>(edit sink: S, value: Count) {
  claim sink.written() == (old sink).written() + count_code(value)

  width = (value + 1).bit_width()
  proof joins(1, 1, value + 1 - (1 << (width - 1)), width - 1)
  sink.put_bits(0, width - 1)
  sink.put_bits(value + 1, width)
}

pub fn Reader.count(edit self) -> Size {
  claim every value: Count {
    if count_code(value).is_prefix_of((old self).rest()) {
      succeeds and result == value and (old self).rest() == count_code(value) + @rest()
    }
  }

  zeros = @zeros()
  (1 << zeros) - 1 + @bits(zeros)
}

// Counts the zeros before the next 1, and moves past them all.
inline fn Reader.zeros(edit self) -> Width {
  claim if succeeds { result <= 55 }
  claim every zeros in 0..=55 {
    if (field(0, zeros) + flag_code(true)).is_prefix_of((old self).rest()) {
      succeeds
        and result == zeros
        and (old self).rest() == field(0, zeros) + flag_code(true) + @rest()
    }
  }

  for seen in 0..56 {
    invariant @bytes == old @bytes and @position == old @position + seen

    prove every zeros in seen..=55 {
      if (field(0, zeros) + flag_code(true)).is_prefix_of((old self).rest()) {
        flag_code(seen == zeros).is_prefix_of(@rest())
      }
    } by {
      is_all_zeros(zeros)
    }

    if @flag() { return seen }
  }

  fail Malformed.out_of_range
}

pub spec fn denominator_code(fraction: Fraction) -> [Bool] {
  opaque

  width = fraction.denominator.bit_width() - 1
  count_code(width) + field(fraction.denominator - (1 << width), width)
}

// A denominator is its width in bits, and then its bits after the first.
pub fn put_denominator<S: Sink>(edit sink: S, fraction: Fraction) {
  claim sink.written() == (old sink).written() + denominator_code(fraction)

  width = fraction.denominator.bit_width() - 1
  put_count(edit sink, width)
  sink.put_bits(fraction.denominator - (1 << width), width)
}

pub fn Reader.denominator(edit self) -> Int {
  claim if succeeds { result >= 1 }
  claim every fraction: Fraction {
    if denominator_code(fraction).is_prefix_of((old self).rest()) {
      succeeds
        and result == fraction.denominator
        and (old self).rest() == denominator_code(fraction) + @rest()
    }
  }

  width = Width.of(@count()) else fail Malformed.out_of_range
  (1 << width) + @bits(width)
}

pub spec fn numerator_code(fraction: Fraction) -> [Bool] {
  opaque

  if fraction.denominator == 1 {
    flag_code(fraction.numerator == 1)
  } else {
    choice_code(fraction.numerator - 1, fraction.denominator - 1)
  }
}

// In lowest terms, only a whole number can be 0 or 1.
pub fn put_numerator<S: Sink>(edit sink: S, fraction: Fraction) {
  claim sink.written() == (old sink).written() + numerator_code(fraction)

  if fraction.denominator == 1 {
    put_flag(edit sink, fraction.numerator == 1)
  } else {
    put_below(edit sink, fraction.numerator - 1, fraction.denominator - 1)
  }
}

pub fn Reader.fraction_over(edit self, denominator: Int) -> Fraction {
  require denominator >= 1
  claim every written: Fraction {
    if written.denominator == denominator
        and numerator_code(written).is_prefix_of((old self).rest()) {
      succeeds and result == written and (old self).rest() == numerator_code(written) + @rest()
    }
  }

  numerator = if denominator == 1 { Int(@flag()) } else { 1 + @below(denominator - 1) }
  fraction = Fraction(numerator, denominator)
  if fraction.denominator != denominator { fail Malformed.out_of_range }
  fraction
}
