// The lemmas behind codes.stet's claims.
part of codes

proof fn joins(high: Int, high_width: Int, low: Int, low_width: Int) {
  require high_width >= 0, low_width >= 0, 0 <= high < 1 << high_width, 0 <= low < 1 << low_width
  decreases low_width
  claim field(high * (1 << low_width) + low, high_width + low_width)
    == field(high, high_width) + field(low, low_width)
  claim 0 <= high * (1 << low_width) + low < 1 << (high_width + low_width)

  if low_width > 0 { joins(high, high_width, low / 2, low_width - 1) }
}

proof fn splits(value: Int, high_width: Width, low_width: Width) {
  require 0 <= value < 1 << (high_width + low_width)
  claim 0 <= value >> low_width < 1 << high_width
  claim field(value, high_width + low_width)
    == field(value >> low_width, high_width) + field(value % (1 << low_width), low_width)

  joins(value >> low_width, high_width, value % (1 << low_width), low_width)
}

proof fn is_all_zeros(width: Int) {
  decreases width
  claim every i in 0..width { not field(0, width)[i] }

  if width > 0 { is_all_zeros(width - 1) }
}

proof fn is_bit_at(bytes: [u8], at: Int) {
  require 0 <= at < 8 * bytes.size
  decreases bytes.size
  claim Int(bits_of(bytes)[at]) == bits.bit_at(bytes, at)

  if at / 8 < bytes.size - 1 { is_bit_at(bytes[..bytes.size - 1], at) }
}

proof fn is_number_at(bytes: [u8], at: Int, value: Int, width: Int) {
  require 0 <= at <= 8 * bytes.size, width >= 0, 0 <= value < 1 << width
  require field(value, width).is_prefix_of(bits_of(bytes)[at..])
  decreases width
  claim bits.number_at(bytes, at, width) == value

  if width > 0 {
    is_number_at(bytes, at, value / 2, width - 1)
    is_bit_at(bytes, at + width - 1)
  }
}
