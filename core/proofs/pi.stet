part of pi

proof fn steps_are_positive(first: Int, last: Int) {
  spec run = steps(first, last)

  require first >= 1
  decreases last + 1 - first

  claim run.coefficient > 0 and run.total >= 0 and run.denominator > 0

  if first <= last { steps_are_positive(first + 1, last) }
}

// Any number of terms add up to no more than twice the first of them.
proof fn rest_is_small(first: Int, last: Int) {
  spec rest = steps(first, last)

  require first >= 1
  decreases last + 1 - first

  claim rest.total <= 2 * true_weight(first - 1) * rest.denominator

  if first > last { return }
  rest_is_small(first + 1, last)
  steps_are_positive(first + 1, last)
  (ratio, later) = (true_ratio(first), steps(first + 1, last))

  // Each term is at most half of the one before.
  mul_monotonic(
    2 * true_weight(first) * ratio.numerator,
    true_weight(first - 1) * ratio.denominator,
    later.denominator,
  )
}

// The total of a longer run, over the denominator of a shorter one.
spec fn scaled_total(shorter: Int, longer: Int) -> Fraction {
  Fraction {
    numerator: steps(1, longer).total,
    denominator: steps(shorter + 1, longer).denominator,
  }
}

proof fn longer_run_is_held(bounds: Interval, shorter: Int, longer: Int) {
  spec first = steps(1, shorter)

  require 0 <= shorter <= longer, bounds.exponent == 0, bounds.low.value() == first.total
  require bounds.high.value() == first.total + 2 * first.coefficient * true_weight(shorter)

  claim bounds.holds(scaled_total(shorter, longer))

  Ramanujan {}.halves_join(1, shorter, longer)
  steps_are_positive(1, shorter)
  steps_are_positive(shorter + 1, longer)
  rest_is_small(shorter + 1, longer)
  intervals.whole_bounds_hold(bounds, scaled_total(shorter, longer))
}
