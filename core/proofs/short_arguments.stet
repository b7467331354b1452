part of series

// The rest from the first of some steps, given the rest after them.
spec fn before(steps: Steps, rest: Fraction) -> Fraction {
  Fraction {
    numerator: steps.total * rest.denominator + steps.coefficient * rest.numerator,
    denominator: steps.denominator * rest.denominator,
  }
}

proof fn SeriesAt.rest_splits(self, first: Int, middle: Int, last: Int) {
  spec x = as_fraction(@x)
  spec later = @series.rest(x, middle + 1, last)

  require first <= middle + 1, middle <= last
  decreases middle + 1 - first

  claim @series.rest(x, first, last) == before(@true_steps(first, middle), later)

  if first <= middle { @rest_splits(first + 1, middle, last) }
}

proof fn fraction_is_held(x: Dyadic, bounds: Interval) {
  require x.exponent < 0, bounds.exponent == x.exponent
  require bounds.low == x.mantissa, bounds.high == x.mantissa
  claim bounds.holds(as_fraction(x))

  grains.two_to_splits(0, x.exponent)
}

// The same as `before`, times the steps' denominator.
spec fn scaled_before(steps: Steps, rest: Fraction) -> Fraction {
  Fraction { ..before(steps, rest), denominator: rest.denominator }
}

// A rest from 0 to 2 moves a total by at most twice the coefficient.
proof fn scaled_rest_is_held(bounds: Interval, steps: Steps, rest: Fraction) {
  spec error = 2 * max(steps.coefficient, -steps.coefficient)
  spec size = max(steps.total, -steps.total)
  spec scaled = scaled_before(steps, rest)

  require rest.denominator > 0, 0 <= rest.numerator <= 2 * rest.denominator, scaled.numerator >= 0
  require bounds.exponent == 0, bounds.low.value() == max(0, size - error)
  require bounds.high.value() == size + error

  claim bounds.holds(scaled)

  intervals.whole_bounds_hold(bounds, scaled)
}
