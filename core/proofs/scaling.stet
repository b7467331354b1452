part of scaling

// 10^count, in grains.
spec fn ten_to(count: Int) -> Int { big.power(10, count) * two_to(0) }

spec fn is_bound(bound: Int, is_exact: Bool, exact: Int, is_upper: Bool) -> Bool {
  bound > 0
    and if is_exact { bound == exact } else if is_upper { bound > exact } else { bound < exact }
}

// The answer that a bound would give, if it were the power of ten.
spec fn scaled_truth(number: Dyadic, tens: Int, power: Dyadic) -> Truth {
  require power.value() > 0

  if tens < 0 {
    true_quotient(number.value(), power.value())
  } else {
    true_product(number.value(), power.value())
  }
}

proof fn bounds_multiply(
  a: Dyadic,
  a_tens: Int,
  is_a_exact: Bool,
  b: Dyadic,
  b_tens: Int,
  is_b_exact: Bool,
  total: Dyadic,
  is_upper: Bool,
) {
  require a_tens >= 0, is_bound(a.value(), is_a_exact, ten_to(a_tens), is_upper)
  require b_tens >= 0, is_bound(b.value(), is_b_exact, ten_to(b_tens), is_upper)
  require true_product(a.value(), b.value()) == Truth { grains: total.value() }

  claim is_bound(total.value(), is_a_exact and is_b_exact, ten_to(a_tens + b_tens), is_upper)

  big.exponents_add(10, a_tens, b_tens)
  prove total.value() * two_to(0) == a.value() * b.value()
  prove ten_to(a_tens + b_tens) * two_to(0) == ten_to(a_tens) * ten_to(b_tens)
}

// Whether the first of two answers is less, as far as their whole grains can show.
spec fn is_under(low: Truth, high: Truth) -> Bool { high.versus(low.grains) > 0 }

// A bound of the power gives a bound of the answer.
proof fn scaling_keeps_order(number: Dyadic, tens: Int, power: Dyadic) {
  spec truth = true_scaling(number.value(), 10, tens)
  spec exact = ten_to(max(tens, -tens))

  require number.value() > 0, power.value() > 0

  claim scaled_truth(number, tens, power).versus(0) > 0
  claim if power.value() == exact {
    scaled_truth(number, tens, power) == truth
  } else if (power.value() > exact) == (tens < 0) {
    is_under(scaled_truth(number, tens, power), truth)
  } else {
    is_under(truth, scaled_truth(number, tens, power))
  }

  (n, whole) = (number.value(), big.power(10, max(tens, -tens)))
  if tens < 0 {
    grains.ratios_compare(n * two_to(0), power.value(), n, whole)
  } else {
    grains.ratios_compare(n * power.value(), two_to(0), n * whole, 1)
  }
}

proof fn cut_keeps_top(number: Truncated, truth: Truth, cut: Dyadic) {
  spec top = number.kept.exponent + number.kept.width()

  require number.leads(truth), number.kept.value() > 0, cut.exponent < top
  require truth.grains < cut.value() + two_to(cut.exponent)

  claim cut.exponent + cut.width() >= top

  number.kept.is_below_top(top - 1)
  cut.is_below_top(top - 1)
  grains.two_to_splits(top - 1, cut.exponent)
}
