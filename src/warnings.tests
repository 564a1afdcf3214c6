import ./fixtures { tolerance }

fn bent_line(drawn: Str) -> Int? {
  widest = tolerance("1/100")
  too_wide(drawing.read(drawn, widest), widest)?.line
}

test "a piece may move by one unit in the last place, and no further" {
  expect bent_line("2 {each("0.01", "-1e-2", "0.1e-1", "1", ".001")} -200 0 200") is none
  expect bent_line("2 {each("0.02", "0.010", "-10e-3", "2")} -200 0 200") == 1
}

test "a piece may move by a billionth of the side, and no further" {
  expect bent_line("3 -200 0 200 0.000000400") is none
  expect bent_line("3 -200 0 200 0.000000401") == 1
}

test "the last place is the finest in any mountain or valley, and in nothing else" {
  expect bent_line("2 1 -200 0 200\n3 -200 0 200.0 0") == 1
  expect bent_line("2 1 -200 0 200\n4 -200 0 200.0 0\n1 -200.0 -200 200 -200\n1 0 200 0 200")
    is none
}

test "the first piece that's bent is named, even if it's a speck" {
  expect bent_line("4 2 2 3 3\n2 0 -200 0 200\n\n3 0 0 0 2\n2 2 -200 2 200") == 4
}
