part of pi

proof fn runs_join(first: Int, middle: Int, last: Int) {
  spec left = terms(first, middle)
  spec right = terms(middle + 1, last)

  require 0 <= first <= middle + 1, middle <= last
  decreases middle + 1 - first

  claim terms(first, last).coefficient == left.coefficient * right.coefficient
  claim terms(first, last).denominator == left.denominator * right.denominator
  claim terms(first, last).total == left.total * right.denominator + left.coefficient * right.total

  if first <= middle { runs_join(first + 1, middle, last) }
}

// Any number of later terms add up to no more than the one before them.
proof fn rest_is_small(before: Int, last: Int) {
  spec rest = terms(before + 1, last)

  require 0 <= before
  decreases last - before

  claim rest.total <= true_weight(before) * rest.denominator

  if before >= last { return }
  rest_is_small(before + 1, last)
  (ratio, later) = (true_ratio(before + 1), terms(before + 2, last))

  // Each term is at most half of the one before.
  mul_monotonic(
    2 * true_weight(before + 1) * ratio.numerator,
    true_weight(before) * ratio.denominator,
    later.denominator,
  )
}

// The total of a longer run, over the denominator of a shorter one.
spec fn scaled_total(shorter: Int, longer: Int) -> Fraction {
  Fraction {
    numerator: terms(0, longer).total,
    denominator: terms(shorter + 1, longer).denominator,
  }
}

proof fn longer_run_is_held(bounds: Interval, shorter: Int, longer: Int) {
  spec first = terms(0, shorter)

  require 0 <= shorter <= longer, bounds.exponent == 0, bounds.low.value() == first.total
  require bounds.high.value() == first.total + first.coefficient * true_weight(shorter)

  claim bounds.holds(scaled_total(shorter, longer))

  runs_join(0, shorter, longer)
  rest_is_small(shorter, longer)
  intervals.whole_bounds_hold(bounds, scaled_total(shorter, longer))
}
