// Numbers as runs of bits, highest bit first.
must only panic explicitly

import cursor/bits
import ./fraction { Fraction }

type Natural = Int where it >= 0
type Width = Int where 0 <= it <= 62

// Where bits go. The search prices a step by writing it to a Tally, so its prices are exactly what
// the file pays.
pub trait Sink { put_bits(edit self, value: Natural, width: Width) }

pub type Tally { pub readonly bits: Int = 0 }

pub fn Tally.new() -> Tally { Tally {} }

pub Tally is Sink {
  fn put_bits(edit self, _value: Natural, width: Width) {
    @bits = @bits.checked_add(width) else panic("no pattern has that many bits")
  }
}

pub type Writer { output: bits.Writer }

pub fn Writer.new() -> Writer { Writer { output: bits.Writer.new() } }

// Pads the last byte with zeros.
pub fn Writer.finish(take self) -> List<u8> { (take @output).finish() }

pub Writer is Sink {
  fn put_bits(edit self, value: Natural, width: Width) {
    if width > 32 { @output.put(value >> 32, width - 32) }
    @output.put(value, min(width, 32))
  }
}

// The bits ran out, or spelled something that no writer would.
pub type Malformed = cut_short | out_of_range

pub type Reader { input: bits.Reader }

pub fn Reader.new(bytes: [u8]) -> Reader { Reader { input: bits.reader(bytes) } }

// Whether all that's left is the padding that `Writer.finish` adds.
pub fn Reader.finish(edit self) -> Bool { @input.align() == 0 and @input.remaining() == 0 }

pub fn Reader.bits(edit self, width: Width) -> Natural {
  claim if succeeds { result < 1 << width }

  if width <= 32 { return @short_bits(width) }
  high = @short_bits(width - 32)
  high * (1 << 32) + @short_bits(32)
}

inline fn Reader.short_bits(edit self, width: Width) -> Natural {
  require width <= 32
  claim if succeeds { result < 1 << width }

  @input.unsigned(width) catch _ { fail Malformed.cut_short }
}

pub fn put_flag<S: Sink>(edit sink: S, flag: Bool) { sink.put_bits(Int(flag), 1) }

pub fn Reader.flag(edit self) -> Bool { @short_bits(1) == 1 }

// Returns the width of the shorter codes for a choice among `limit`, and how many are that short.
pub fn short_codes(limit: Int) -> (Width, Natural) {
  require limit > 0

  width = limit.bit_width() - 1
  (width, (1 << width) - (limit - (1 << width)))
}

// One of `limit` choices, in truncated binary: the lower ones may be a bit shorter.
pub fn put_below<S: Sink>(edit sink: S, value: Int, limit: Int) {
  require 0 <= value < limit

  (width, short) = short_codes(limit)
  if value < short {
    sink.put_bits(value, width)
  } else {
    sink.put_bits(short + (value - short) / 2, width)
    put_flag(edit sink, (value - short) % 2 == 1)
  }
}

pub fn Reader.below(edit self, limit: Int) -> Int {
  require limit > 0
  claim if succeeds { 0 <= result < limit }

  (width, short) = short_codes(limit)
  start = @bits(width)
  if start < short { start } else { short + 2 * (start - short) + @bits(1) }
}

// A number that's usually small, in Elias's gamma code: 0 is 1, 1 is 010, 2 is 011, 3 is 00100.
pub fn put_count<S: Sink>(edit sink: S, value: Size) {
  width = (value + 1).bit_width()
  sink.put_bits(0, width - 1)
  sink.put_bits(value + 1, width)
}

pub fn Reader.count(edit self) -> Size {
  var zeros = 0
  while not @flag() {
    if zeros == 55 { fail Malformed.out_of_range }
    zeros += 1
  }

  (1 << zeros) - 1 + @bits(zeros)
}

// A denominator is its width in bits, and then its bits after the first.
pub fn put_denominator<S: Sink>(edit sink: S, fraction: Fraction) {
  width = fraction.denominator.bit_width() - 1
  put_count(edit sink, width)
  sink.put_bits(fraction.denominator - (1 << width), width)
}

pub fn Reader.denominator(edit self) -> Int {
  claim if succeeds { result >= 1 }

  width = Width.of(@count()) else fail Malformed.out_of_range
  (1 << width) + @bits(width)
}

// In lowest terms, only a whole number can be 0 or 1.
pub fn put_numerator<S: Sink>(edit sink: S, fraction: Fraction) {
  if fraction.denominator == 1 {
    put_flag(edit sink, fraction.numerator == 1)
  } else {
    put_below(edit sink, fraction.numerator - 1, fraction.denominator - 1)
  }
}

pub fn Reader.fraction_over(edit self, denominator: Int) -> Fraction {
  require denominator >= 1

  numerator = if denominator == 1 { @bits(1) } else { 1 + @below(denominator - 1) }
  fraction = Fraction(numerator, denominator)
  if fraction.denominator != denominator { fail Malformed.out_of_range }
  fraction
}
