part of series

proof fn Series.terms_join(self, x: Fraction, first: Int, middle: Int, last: Int) {
  require first <= middle + 1, middle <= last
  decreases middle + 1 - first
  claim @terms(x, first, last) == @terms(x, first, middle).then(@terms(x, middle + 1, last))

  if first > middle { return }
  @terms_join(x, first + 1, middle, last)
}

// The rest from the first of some terms, given the rest after them.
spec fn Terms.before(self, rest: Fraction) -> Fraction {
  Fraction {
    numerator: @total * rest.denominator + @coefficient * rest.numerator,
    denominator: @denominator * rest.denominator,
  }
}

proof fn Series.rest_splits(self, x: Fraction, first: Int, middle: Int, last: Int) {
  require first <= middle + 1, middle <= last
  decreases middle + 1 - first
  claim @rest(x, first, last) == @terms(x, first, middle).before(@rest(x, middle + 1, last))

  if first > middle { return }
  @rest_splits(x, first + 1, middle, last)
}

proof fn fraction_is_held(x: Dyadic, bounds: Interval) {
  require x.exponent < 0, bounds.exponent == x.exponent
  require bounds.low == x.mantissa, bounds.high == x.mantissa
  claim bounds.holds(as_fraction(x))

  grains.two_to_splits(0, x.exponent)
}

proof fn whole_is_held(n: Int, bounds: Interval) {
  require bounds.exponent >= 0, bounds.low == bounds.high
  require n == bounds.low.value() * power(2, bounds.exponent)
  claim bounds.holds(Fraction { numerator: n })

  grains.two_to_splits(bounds.exponent, 0)
}

// The same as `before`, times the terms' denominator.
spec fn Terms.scaled(self, rest: Fraction) -> Fraction {
  Fraction { ..@before(rest), denominator: rest.denominator }
}

// A rest from 0 to 2 moves a total by at most twice the coefficient.
proof fn scaled_rest_is_held(bounds: Interval, terms: Terms, rest: Fraction) {
  spec error = 2 * max(terms.coefficient, -terms.coefficient)
  spec size = max(terms.total, -terms.total)
  spec scaled = terms.scaled(rest)

  require rest.denominator > 0, 0 <= rest.numerator <= 2 * rest.denominator, scaled.numerator >= 0
  require bounds.exponent == 0, bounds.low.value() == max(0, size - error)
  require bounds.high.value() == size + error

  claim bounds.holds(scaled)

  intervals.whole_bounds_hold(bounds, scaled)
}
