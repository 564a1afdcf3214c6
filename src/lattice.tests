import random
import ./fixtures { random_line }

test "the factors are those that reducing finds, for lines of any size" (seed: u16) {
  var rng = random.new(seed)
  l = random_line(edit rng)
  others = List.filled_by(lanes, _ => random_line(edit rng))
  var batch = Batch {}
  for k, m in others {
    (batch.x[k], batch.y[k]) = Lattice.of(l).pair(m)
    batch.least[k] = 1 + rng.below(3)
  }

  factors = batch.factors()
  for k, m in others {
    common = (l.b * m.c - l.c * m.b).gcd(l.c * m.a - l.a * m.c).gcd(l.a * m.b - l.b * m.a)
    expect factors[k] == common or (factors[k] == 0 and common < batch.least[k])
  }
}

// The proofs would allow every guess to be wrong, but then large sheets would be slow.
test "any line has a basis" (seed: u16, line: Line) {
  var rng = random.new(seed)
  expect Lattice.of(line).basis is not none
  for _ in 0..100 { expect Lattice.of(random_line(edit rng)).basis is not none }
}

// `Lattice.pair` only gives a larger number than these beside a 0.
test "a quotient is guessed to the nearest whole number" (smaller: u32, times: u8) {
  (y, nearest) = (Int(smaller) + 3, 100 * Int(times) + 1)
  expect guess_quotient(nearest * y + each(-y / 3, 0, y / 3), y) == nearest
}

test "a quotient that's too large to guess still gives the right factor" {
  var batch = Batch {}
  (batch.x[5], batch.y[5]) = (21 * ((1 << 40) + 1), 21 * 1024)
  expect batch.factors()[5] == 21
}
