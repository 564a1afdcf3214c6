// Why snapping finds the simplest fraction, and why its terms stay small.
part of snapping

// The numbers from `low / scale` to `high / scale`.
spec data Range { low: Int, high: Int, scale: Int }

spec fn Range.has(self, f: Fraction) -> Bool {
  @low * f.denominator <= f.numerator * @scale <= @high * f.denominator
}

spec fn Range.is_wide(self) -> Bool { 0 < @scale <= (@high - @low) * finest }

proof fn is_range(offset: Int, side: Int, tolerance: Tolerance, low: Int, high: Int, scale: Int) {
  spec (parts, whole) = (tolerance.limit.numerator, tolerance.limit.denominator)

  require side > 0, scale == side * whole
  require low == offset * whole - side * parts, high == offset * whole + side * parts

  spec range = Range { low, high, scale }
  claim range.is_wide() and high - low < scale
  claim every f: Fraction { is_near(f, offset, side, tolerance) == range.has(f) }
  claim every f: Fraction {
    if is_near(f, offset, side, tolerance) { high >= 0 and low <= scale }
  }
}

// How far a fraction is below `bound / scale`, times both of their denominators.
spec fn shortfall(terms: Terms, bound: Int, scale: Int) -> Int {
  bound * terms.below - scale * terms.above
}

// This is 1 or -1 for neighbors in the tree, and positive if `one` is the smaller.
spec fn determinant(one: Terms, other: Terms) -> Int {
  other.above * one.below - one.above * other.below
}

spec fn Range.is_between(self, under: Terms, over: Terms) -> Bool {
  determinant(under, over) == 1
    and shortfall(under, @low, @scale) > 0
    and shortfall(over, @high, @scale) < 0
}

// Whether the bound is between two neighbors, and not too close to the second.
spec fn has_room(start: Terms, other: Terms, bound: Int, scale: Int) -> Bool {
  (room, stride) = (shortfall(start, bound, scale), shortfall(other, bound, scale))
  0 < scale <= stride.abs() * finest
    and ((determinant(start, other) == 1 and stride < 0 < room)
      or (determinant(start, other) == -1 and room < 0 < stride))
}

proof fn can_approach(under: Terms, over: Terms, range: Range) {
  require range.is_wide(), range.is_between(under, over)
  claim has_room(under, over, range.low, range.scale)
  claim has_room(over, under, range.high, range.scale)
}

proof fn strides_fit(start: Terms, other: Terms, bound: Int, scale: Int, times: Int) {
  spec (room, stride) = (shortfall(start, bound, scale).abs(), shortfall(other, bound, scale).abs())

  require has_room(start, other, bound, scale), times * stride < room <= (times + 1) * stride

  claim 0 <= times <= times * other.below and start.below + times * other.below <= finest
  claim 0 <= times * other.above <= times * other.below

  prove stride * start.below + room * other.below == scale
  prove stride * (start.below + times * other.below) < stride * finest
}

proof fn mediant_is_simplest(under: Terms, over: Terms, range: Range, mediant: Fraction) {
  spec (above, below) = (under.above + over.above, under.below + over.below)

  require range.is_wide(), range.is_between(under, over)
  require range.low * below <= above * range.scale <= range.high * below
  require mediant.numerator * below == above * mediant.denominator

  claim range.has(mediant)
  claim every f: Fraction {
    if range.has(f) { mediant == f or mediant.denominator < f.denominator }
  } by {
    is_no_simpler(under, over, range, f)
  }

  divisors.are_same_pair(
    below,
    above,
    divisors.Weights { s: -under.above, t: under.below },
    mediant.denominator,
    mediant.numerator,
    divisors.swapped(divisors.bezout(mediant.numerator, mediant.denominator)),
  )
}

// A fraction between two neighbors has terms that are sums of theirs, with at least one of each.
proof fn is_no_simpler(under: Terms, over: Terms, range: Range, f: Fraction) {
  require range.scale > 0, range.is_between(under, over), range.has(f)
  claim f.denominator > under.below + over.below
    or (f.denominator == under.below + over.below and f.numerator == under.above + over.above)

  spec unders = over.above * f.denominator - f.numerator * over.below
  spec overs = f.numerator * under.below - under.above * f.denominator
  prove unders >= 1 and overs >= 1
  prove f.denominator == unders * under.below + overs * over.below
  prove f.numerator == unders * under.above + overs * over.above
}
