import random
import ./fixtures { random_line }

test "every bisector is visited, even between lines that are nearly parallel" (seed: u16) {
  var rng = random.new(seed)
  line = random_line(edit rng)
  steep = fixtures.line("M 1/2 0 {501 + rng.below(40)}/1000 1")
  for (l, mirror) in [(line, random_line(edit rng)), (geometry.left_edge, steep)] {
    m = geometry.reflect(l, mirror) else continue
    if l == m { continue }
    var nearest = 1.0
    each_bisector(l, Floats.unit(l), m, Floats.unit(m), bisector => {
      for sign in [1.0, -1.0] {
        error = bisector.plus(sign, Floats.unit(mirror))
        nearest = min(nearest, error.dot(error).sqrt())
      }
    })

    expect nearest < 3e-14
  }
}
