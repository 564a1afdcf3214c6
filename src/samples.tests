import ./fixtures

fn Fraction.float(self) -> F64 { F64(@numerator) / F64(@denominator) }

// Maekawa's and Kawasaki's conditions, at each vertex inside the paper.
fn expect_flat_vertices(design: Pattern) {
  var rays = Map<Position, List<(F64, Direction)>>()
  for crease in design.creases {
    for (at, to) in [(crease.from, crease.to), (crease.to, crease.from)] {
      if at.x.denominator == 1 or at.y.denominator == 1 { continue }
      angle = (to.y.float() - at.y.float()).atan2(to.x.float() - at.x.float())
      rays.get_or_insert(at, []).push((angle, crease.direction))
    }
  }

  expect rays.size > 0
  for _, around in rays {
    sorted = around.sorted_by(ray => ray.0)
    var alternate = 0.0
    for i in 1..sorted.size by 2 { alternate += sorted[i].0 - sorted[i - 1].0 }

    // A straight crease may be listed in two pieces.
    if sorted.size > 2 or sorted[0].1 != sorted[1].1 {
      expect (2 * sorted.count(ray => ray.1 == :mountain) - sorted.size).abs() == 2
    }

    expect (alternate.to_degrees() - 180.0).abs() < 1e-9
  }
}

test "every vertex of the real designs folds flat" {
  expect_flat_vertices(generate(each(:miura, :waterbomb), each(2, 7, 16), 1))
  expect_flat_vertices(pattern.parse(fixtures.windmill))
}

test "a tangle depends only on its size and seed" {
  expect generate(:tangle, 5, 7) == generate(:tangle, 5, 7)
  expect generate(:tangle, 5, 7) != generate(:tangle, 5, 8)
}

test "in a Miura fold, the odd crease at a vertex is the one between the two acute angles" {
  // The zigzag points to the right here, so that's the crease on the left.
  expect generate(:miura, 2, 1) == pattern.parse("""
    V 3/8 0 5/8 1/2
    V 5/8 1/2 3/8 1
    M 0 1/2 5/8 1/2
    V 5/8 1/2 1 1/2
    """)
}
