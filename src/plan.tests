import ./fixtures { left, right, varied_plan }

test "a plan's pattern has its marked and measured creases, and no helper folds" {
  plan = varied_plan()
  expect plan.pattern() == pattern.parse("""
    V 0 1/8 1 5/8
    M 0 1/3 1/3 1/3
    V 1/5 1/3 1/2 1/3
    V 1/2 1/3 1 1/3
    M 1/2 1/2 1 1
    V 1/5 0 1/5 1/7
    M 0 0 1 0.414213562373095049
    """)

  for line in 0..10 { expect plan.is_helper(line) == (line == 4 or line == 6) }
}

test "a mark needs two different crossings that have been made" {
  var plan = varied_plan()
  (line, from, to) = each((10, left, right), (7, left, 10), (7, left, 6), (4, left, 7))
  expect not plan.add_marks([Mark { direction: :valley, line, from, to }])
  expect plan.pattern() == varied_plan().pattern()
}
