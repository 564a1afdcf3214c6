import random
import ./fixtures { random_line }

test "the factors are those that reducing finds, for lines of any size" (seed: u16) {
  var rng = random.new(seed)
  l = random_line(edit rng)
  others = List.filled_by(lanes, _ => random_line(edit rng))
  var batch = Batch {}
  for k, m in others {
    (batch.a[k], batch.b[k], batch.c[k]) = (F64(m.a), F64(m.b), F64(m.c))
    batch.least[k] = F64(1 + rng.below(3))
  }

  factors = Lattice.of(l).factors(batch)
  for k, m in others {
    common = F64((l.b * m.c - l.c * m.b).gcd(l.c * m.a - l.a * m.c).gcd(l.a * m.b - l.b * m.a))
    expect factors[k] == common or (factors[k] == 0.0 and common < batch.least[k])
  }
}
