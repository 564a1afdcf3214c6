import random
import ./fixtures { crowded_design, random_line }
import ./sheet

test "every multiple of a triple has the same digest" (p: i32, q: i32, r: i32, times: i32) {
  if times == 0 or (p, q, r) == (0, 0, 0) { return }
  scale = i128(times) << each(0, 1, 33, 63)
  expect of_terms(scale * p, scale * q, scale * r) == of_terms(p, q, r)
}

test "a reflection has the digest of the line or the point that it gives" (seed: u16) {
  var rng = random.new(seed)
  for _ in 0..50 {
    (l, m, mirror) = (random_line(edit rng), random_line(edit rng), random_line(edit rng))
    if geometry.reflect(l, mirror) is some(image) { expect of_image(l, mirror) == of_line(image) }
    point = geometry.crossing(l, m) else continue
    expect of_crossing(l, m) == of_terms(point.x, point.y, point.w)
    landed = geometry.reflect_point(point, mirror) else continue
    expect of_landing(l, m, mirror) == of_terms(landed.x, landed.y, landed.w)
  }
}

test "crossings have different digests, however close together they are" (seed: u16) {
  var rng = random.new(seed)
  lines = crowded_design(edit rng, 40).creases.filter_map(crease => sheet.line_along(crease))
  var by_digest = Map<u64, geometry.Point>()
  for l in lines {
    for m in lines {
      point = geometry.crossing(l, m) else continue
      expect by_digest.get_or_insert(u64(of_crossing(l, m)), point) == point
    }
  }
}
