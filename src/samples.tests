import math { tau }
import ./fixtures

fn Fraction.float(self) -> F64 { F64(@numerator) / F64(@denominator) }

// Maekawa's and Kawasaki's conditions, and then the order of the layers, at each inner vertex.
fn expect_flat_vertices(design: Pattern) {
  var rays = Map<Position, List<(F64, Direction)>>()
  for crease in design.creases {
    for (at, to) in [(crease.from, crease.to), (crease.to, crease.from)] {
      if at.x.denominator == 1 or at.y.denominator == 1 { continue }
      angle = (to.y.float() - at.y.float()).atan2(to.x.float() - at.x.float())
      rays.get_or_insert(at, []).push((angle, crease.direction))
    }
  }

  expect rays.size > 0
  for _, around in rays {
    sorted = around.sorted_by(ray => ray.0)
    var alternate = 0.0
    for i in 1..sorted.size by 2 { alternate += sorted[i].0 - sorted[i - 1].0 }

    // A straight crease may be listed in two pieces.
    if sorted.size > 2 or sorted[0].1 != sorted[1].1 {
      expect (2 * sorted.count(ray => ray.1 == :mountain) - sorted.size).abs() == 2
    }

    expect (alternate.to_degrees() - 180.0).abs() < 1e-9
    expect can_be_crimped(List.filled_by(sorted.size, i => Sector {
      angle: if i + 1 < sorted.size {
        sorted[i + 1].0 - sorted[i].0
      } else {
        sorted[0].0 + tau - sorted[i].0
      },
      crease: sorted[i].1,
    }))
  }
}

// A crease at a vertex, and the angle from it to the next one.
data Sector { crease: Direction, angle: F64 }

// Whether the layers at a vertex can be stacked without passing through each other. A sector that's
// no wider than its neighbors can be tucked between them, if it has a mountain and a valley for
// sides. Doing that again and again has to leave a single fold.
fn can_be_crimped(sectors: [Sector]) -> Bool {
  if sectors.size == 2 { return sectors[0].crease == sectors[1].crease }
  for start in 0..sectors.size {
    turned = List.filled_by(sectors.size, i => sectors[(start + i) % sectors.size])
    (before, narrow, after) = (turned[0], turned[1], turned[2])
    if narrow.angle < min(before.angle, after.angle) + 1e-9 and narrow.crease != after.crease {
      merged = Sector { ..before, angle: before.angle - narrow.angle + after.angle }
      return can_be_crimped([merged] + turned[3..])
    }
  }

  false
}

test "every vertex of the real designs folds flat" {
  expect_flat_vertices(generate(each(:miura, :waterbomb), each(2..=45), 1))
  expect_flat_vertices(pattern.parse(fixtures.windmill))
}

test "a tangle depends only on its size and seed" {
  expect generate(:tangle, 5, 7) == generate(:tangle, 5, 7)
  expect generate(:tangle, 5, 7) != generate(:tangle, 5, 8)
}

test "in a Miura fold, the odd crease at a vertex is the one between the two acute angles" {
  // The zigzag points to the right here, so that's the crease on the left.
  expect generate(:miura, 2, 1) == pattern.parse("""
    V 3/8 0 5/8 1/2
    V 5/8 1/2 3/8 1
    M 0 1/2 5/8 1/2
    V 5/8 1/2 1 1/2
    """)
}
