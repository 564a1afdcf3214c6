test "the codes, worked by hand" {
  var writer = Writer()
  put_count(edit writer, 4)                     // 00101
  put_below(edit writer, 1, 6)                  // 01
  put_below(edit writer, 3, 6)                  // 101
  put_below(edit writer, 0, 1)                  // A choice of one takes no bits.
  put_denominator(edit writer, Fraction(2, 5))  // 011 01
  put_numerator(edit writer, Fraction(2, 5))    // 01
  expect writer.finish() == [0b00101_01_1, 0b01_011_01_0, 0b1_0000000]
}

type Positive = Int where it > 0
type Field = flag(Bool) | count(u32) | below(Natural, Positive) | fraction(Natural, Positive)

fn put_field<S: Sink>(edit sink: S, field: Field) {
  match field {
    :flag(flag) => put_flag(edit sink, flag)
    :count(count) => put_count(edit sink, count)
    :below(value, limit) => put_below(edit sink, value % limit, limit)
    :fraction(above, below) => {
      put_denominator(edit sink, Fraction(min(above, below), below))
      put_numerator(edit sink, Fraction(min(above, below), below))
    }
  }
}

test "any series of numbers reads back, and takes as many bits as a tally says" (
  fields: List<Field>,
) {
  var writer = Writer(), tally = Tally()
  for field in fields {
    put_field(edit writer, field)
    put_field(edit tally, field)
  }

  bytes = writer.finish()
  var reader = Reader(bytes)
  for field in fields {
    match field {
      :flag(flag) => expect reader.flag() == flag
      :count(count) => expect reader.count() == count
      :below(value, limit) => expect reader.below(limit) == value % limit
      :fraction(above, below) => {
        denominator = reader.denominator()
        expect reader.fraction_over(denominator) == Fraction(min(above, below), below)
      }
    }
  }

  expect reader.position == tally.bits
  expect reader.finish()
}

test "the largest choice reads back" {
  value = each(0, 1, Int.max_value() - 2, Int.max_value() - 1)
  var writer = Writer()
  put_below(edit writer, value, Int.max_value())
  bytes = writer.finish()
  var reader = Reader(bytes)
  expect reader.below(Int.max_value()) == value
}

test "bits that no writer would make are refused" {
  zeros = [u8(0); 16]
  var reader = Reader(zeros)
  expect reader.count() fails :out_of_range
  reader = Reader(zeros[..2])
  expect reader.count() fails :cut_short

  // These are 2/4, and then a denominator of 64 bits.
  bytes: List<u8> = [0b10_000000, 0b1000000_0]
  reader = Reader(bytes)
  expect reader.fraction_over(4) fails :out_of_range
  expect reader.denominator() fails :out_of_range
}
