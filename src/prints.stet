// Hashing by floats, which is much quicker than putting a point or a line in lowest terms.
//
// A print is a float that's worked out from a point or a line. Each kind is scaled so that two ways
// of working out the same one differ by less than `tolerance`. So a lookup never misses, but it may
// find things that only look alike, and whatever it finds has to be confirmed exactly.
import masks { Lane16 }
import ./digests { Digest }

const tolerance = 1.0 / 64.0

// Adding this leaves the nearest whole number in a float's low bits.
const rounder = F64(3 << 51)

inline fn key_of(print: F64) -> u64 { (print + rounder).bits() }

// A print that could be rounded either way is stored under both keys.
inline fn each_key(print: F64, visit: fn(u64)) {
  (low, high) = (key_of(print - tolerance), key_of(print + tolerance))
  visit(low)
  if high != low { visit(high) }
}

inline fn scrambled(key: u64) -> u64 { ((key & 0xffff_ffff) * 0x9e37_79b1) >> 24 }

inline fn bit(number: u64) -> u64 { u64(1) << Int(number & 63) }

inline fn bits_of(key: u64) -> u64 { bit(key) | bit(key >> 6) | bit(key >> 12) | bit(key >> 18) }

fn power_of_two_above(number: Size) -> Size { 1 << number.bit_width() }

// A Bloom filter, which sets four bits of one word for each key.
pub type Sieve { words: List<u64> } where words.size.is_power_of_two()

// It can take more than `capacity` prints, but then lets more of the others through.
pub fn Sieve.new(capacity: Size) -> Sieve {
  Sieve { words: List.filled(power_of_two_above(capacity / 4), 0) }
}

inline fn Sieve.word_for(self, key: u64) -> Size { Int(scrambled(key)) & (@words.size - 1) }

pub inline fn Sieve.add(edit self, print: F64) {
  each_key(print, key => { @words[@word_for(key)] |= bits_of(key) })
}

// The same, but it leaves the word in other cores' caches if it has the bits already.
inline fn Sieve.add_if_new(edit self, print: F64) {
  each_key(print, key => {
    if bits_of(key) & ~@words[@word_for(key)] != 0 { @words[@word_for(key)] |= bits_of(key) }
  })
}

pub inline fn Sieve.may_have(self, print: F64) -> Bool {
  key = key_of(print)
  bits_of(key) & ~@words[@word_for(key)] == 0
}

// Returns a bit for each of 16 prints that the sieve may have.
pub inline fn Sieve.matches(self, print: fn(Lane16) -> F64) -> u16 {
  var keys = [u64(0); 16], places = [0; 16], words = [u64(0); 16]
  for k in 0..16 { keys[k] = key_of(print(k)) }
  for k in 0..16 { places[k] = @word_for(keys[k]) }
  for k in 0..16 { words[k] = @words[places[k]] }
  masks.bitmask_x16(k => bits_of(keys[k]) & ~words[k] == 0)
}

const value_bits = 22

pub type Value = Int where 0 <= it < 1 << value_bits

// A hash table from points or lines to numbers. Prints rule out most lookups, and the slots go by
// digests, since any number of things can be too close together for prints to tell apart. A slot is
// 0, or has a number and some bits of its digest.
pub type Table { pub readonly sieve: Sieve, slots: List<u32>, pub readonly size: Size = 0 }

pub fn Table.new(capacity: Size) -> Table {
  Table { sieve: Sieve(capacity), slots: List.filled(capacity + capacity / 2 + 8, 0) }
}

fn Table.has_room(self, more: Size) -> Bool { 8 * (@size + more) <= 7 * @slots.size }

inline fn Table.home(self, digest: Digest) -> Size { Int(u64(digest).mul_high(u64(@slots.size))) }

inline fn Table.after(self, at: Size) -> Size {
  if at + 1 == @slots.size { 0 } else { at + 1 }
}

inline fn slot_for(digest: Digest, value: Value) -> u32 {
  ((u32((u64(digest) >> 32) & 511) + 1) << value_bits) | u32(value)
}

// Returns where a slot is, or else the empty place where it would go.
inline fn Table.place_of(self, digest: Digest, slot: u32) -> Size {
  var at = @home(digest)
  while @slots[at] != 0 and @slots[at] != slot { at = @after(at) }
  at
}

// Says that a print will be added later, so that the sieve won't have to change then.
pub inline fn Table.foresee(edit self, print: F64) { @sieve.add(print) }

pub inline fn Table.prefetch(self, digest: Digest) { @slots.prefetch(@home(digest)) }

pub inline fn Table.add(edit self, print: F64, digest: Digest, value: Value) {
  require @has_room(1)

  @sieve.add_if_new(print)
  at = @place_of(digest, slot_for(digest, value))
  @size += Int(@slots[at] == 0)
  @slots[at] = slot_for(digest, value)
}

// Makes room for more numbers. If the table has to grow, it asks for the hashes of those it has.
pub fn Table.reserve(edit self, more: Size, hashes_of: fn(Value) -> (F64, Digest)) {
  if @has_room(more) { return }
  var larger = Table(@size + @size / 2 + more)
  for slot in @slots {
    if slot == 0 { continue }
    value = Int(slot) % (1 << value_bits)
    (print, digest) = hashes_of(value)
    larger.add(print, digest, value)
  }

  self = larger
}

pub inline fn Table.replace(edit self, digest: Digest, value: Value, new_value: Value) {
  at = @place_of(digest, slot_for(digest, value))
  if @slots[at] == 0 { panic("a number is only replaced once it's been added") }
  @slots[at] = slot_for(digest, new_value)
}

// Visits the number that was added with this digest, if there is one, and now and then another.
pub inline fn Table.each_match(self, digest: Digest, visit: fn(Value)) {
  var at = @home(digest)
  while @slots[at] != 0 {
    if Value.of(Int(@slots[at] ^ slot_for(digest, 0))) is some(value) { visit(value) }
    at = @after(at)
  }
}
