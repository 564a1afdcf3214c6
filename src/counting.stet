// Lemmas about counting the items of lists. Nothing here is built.

pub proof fn counts_match<T: Exact, U: Exact>(
  xs: [T],
  f: fn(T) -> Bool,
  ys: [U],
  g: fn(U) -> Bool,
) {
  require xs.size == ys.size, every i in 0..xs.size { f(xs[i]) == g(ys[i]) }
  decreases xs.size
  claim xs.count(f) == ys.count(g)

  if xs.size > 0 { counts_match(xs[..xs.size - 1], f, ys[..ys.size - 1], g) }
}

pub proof fn sums_match<T: Exact, U: Exact>(xs: [T], f: fn(T) -> Int, ys: [U], g: fn(U) -> Int) {
  require xs.size == ys.size, every i in 0..xs.size { f(xs[i]) == g(ys[i]) }
  decreases xs.size
  claim xs.sum(f) == ys.sum(g)

  if xs.size > 0 { sums_match(xs[..xs.size - 1], f, ys[..ys.size - 1], g) }
}

pub proof fn at_most_once<T: Exact>(xs: [T], x: T) {
  require every j in 0..xs.size {
    every i in 0..j { xs[i] != x or xs[j] != x }
  }

  decreases xs.size
  claim xs.count_of(x) == Int(xs.has(x))

  if xs.size > 0 { at_most_once(xs[..xs.size - 1], x) }
}
