fn Table.has(self, print: F64, value: Value) -> Bool {
  var is_found = false
  @each_match(print, each => { is_found = is_found or each == value })
  is_found
}

test "a print is found whichever way it's rounded" (wholes: List<i32>) {
  var table = Table(2 * wholes.size)
  part = each(0.0, 0.49, 0.5, 0.51)
  for value, whole in wholes { table.add(F64(whole) + part, value) }
  for value, whole in wholes {
    print = F64(whole) + part
    expect table.has(print - 0.015, value) and table.has(print + 0.015, value)
    expect table.sieve.matches(k => print + F64(k - 8) / 600.0) == 0xffff
  }
}

test "a full sieve stops nearly all other prints" {
  var sieve = Sieve(1000)
  for i in 0..1000 { sieve.add(F64(i) * 7_654_321.123) }
  expect List.filled_by(10_000, i => F64(i + 1) * 1_234_567.891).count(p => sieve.may_have(p)) < 100
}

test "a table keeps its numbers as it grows, and as they're replaced" {
  var table = Table(0)
  for value in 0..300 {
    table.reserve(1, each => F64(each) * 1000.01)
    table.add(F64(value) * 1000.01, value)
  }

  for value in 0..300 {
    print = F64(value) * 1000.01
    table.replace(print + 0.015, value, value + 300)
    expect table.has(print - 0.015, value + 300) and not table.has(print - 0.015, value)
  }
}
