test "the search's prices are what the file pays" {
  count = each(4, 5, 15, 16, 17, 24, 25, 264, 265, 2047, 2048)
  prices = Prices(count)
  for l in 0..count {
    (p, q) = (Spot { one: l / 2, other: l }, Spot { one: count - 1, other: l % 7 % count })
    folds: List<Fold> = [
      :line_onto_line(l, 2, true),
      :reflect(3, l),
      :perpendicular(l, q),
      :through(p, q),
      :point_onto_point(p, q),
    ]

    for fold in folds {
      expect prices.fold(fold) == format.step_bits(:fold(fold), count)
      expect prices.fold(fold) < fold_bits_bound
    }

    others = [p.one, p.other, q.one, q.other].count(line => not prices.is_favorite(line))
    expect prices.fold(:point_onto_point(p, q)) >= prices.least_pair(others)
    expect prices.is_favorite(l) == prices.favorites().has(l)
  }
}
