fn digest_for(number: Int) -> Digest { Digest(u64(number) *% 0x9e37_79b9_7f4a_7c15) }

fn Table.matches(self, digest: Digest) -> List<Value> {
  var found = List<Value>()
  @each_match(digest, value => found.push(value))
  found
}

fn Table.has(self, print: F64, digest: Digest, value: Value) -> Bool {
  @sieve.may_have(print) and @matches(digest).has(value)
}

test "a print is found whichever way it's rounded" (wholes: List<i32>) {
  var table = Table(wholes.size)
  part = each(0.0, 0.49, 0.5, 0.51)
  for value, whole in wholes { table.add(F64(whole) + part, digest_for(value), value) }
  for value, whole in wholes {
    (print, digest) = (F64(whole) + part, digest_for(value))
    expect table.has(print - 0.015, digest, value) and table.has(print + 0.015, digest, value)
    expect table.sieve.matches(k => print + F64(k - 8) / 600.0) == 0xffff
  }
}

test "a full sieve stops nearly all other prints" {
  var sieve = Sieve(1000)
  for i in 0..1000 { sieve.add(F64(i) * 7_654_321.123) }
  expect List.filled_by(10_000, i => F64(i + 1) * 1_234_567.891).count(p => sieve.may_have(p)) < 100
}

test "a table keeps its numbers as it grows, and as they're replaced" {
  var table = Table(0)
  for value in 0..300 {
    table.reserve(1, each => (F64(each) * 1000.01, digest_for(each)))
    table.add(F64(value) * 1000.01, digest_for(value), value)
  }

  for value in 0..300 {
    (print, digest) = (F64(value) * 1000.01 - 0.015, digest_for(value))
    table.replace(digest, value, value + 300)
    expect table.has(print, digest, value + 300) and not table.has(print, digest, value)
  }
}

test "numbers that share a print are told apart" {
  var table = Table(1000)
  for value in 0..1000 { table.add(0.0, digest_for(value), value) }
  for value in 0..1000 { expect table.matches(digest_for(value)) == [value] }
}
