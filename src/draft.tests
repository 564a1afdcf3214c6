const in_order: List<Method> = [
  :searched(2),
  :searched(1),
  :searched(0),
  :outright,
  :with_rails(1),
  :with_rails(2),
]

test "a smaller file wins, however it was made" (size: u16, one: Method, other: Method) {
  expect rank(size, one) < rank(Int(size) + 1, other)
}

test "a tie goes to the deepest search, then to measuring everything, and last to rails" {
  for i in 1..in_order.size { expect rank(20, in_order[i - 1]) < rank(20, in_order[i]) }
}
