part of intervals

// Whether the other's bounds are within these.
spec fn Interval.covers(self, other: Interval) -> Bool {
  @lower() <= other.lower() and other.upper() <= @upper()
}

proof fn cover_holds(outer: Interval, inner: Interval, x: Fraction) {
  require outer.covers(inner)
  claim if inner.holds(x) { outer.holds(x) }
}

pub proof fn whole_bounds_hold(bounds: Interval, x: Fraction) {
  require bounds.exponent == 0, x.denominator > 0
  require bounds.low.value() * x.denominator <= x.numerator <= bounds.high.value() * x.denominator
  claim bounds.holds(x)
}

// A number that's below the divisor is cut to the same bounds by any larger one.
proof fn cut_is_outward(n: Int, divisor: Int, step: Int, unit: Int) {
  require n >= 0, 0 < divisor <= step, divisor == step or n < divisor, unit > 0
  claim n / divisor * (step * unit) <= n * unit < (n / divisor + 1) * (step * unit)
  claim n * unit <= (n / divisor + Int(n % divisor != 0)) * (step * unit)
}

proof fn cut_is_long(whole: Interval, cut: Interval, bits: Int) {
  spec top = whole.exponent + big.bit_size(whole.low.value())

  require bits >= 0, whole.low.value() > 0, cut.exponent == top - bits - 1
  require whole.lower() < cut.lower() + two_to(cut.exponent)

  claim big.bit_size(cut.low.value()) > bits

  Dyadic { mantissa: whole.low, exponent: whole.exponent }.is_below_top(top - 1)
  grains.two_to_splits(top - 1, cut.exponent)
  grains.size_decides(cut.low.value(), bits)
}

proof fn excess_scales(a: Int, b: Int, unit: Int) {
  require unit > 0
  claim max(0, a - b) * unit == max(0, a * unit - b * unit)
}

proof fn square_scales(root: Int, square: Int, unit: Int, scaled: Int) {
  require unit > 0, scaled == square * unit * unit
  claim if root * root <= square { (root * unit) * (root * unit) <= scaled }
  claim if root * root >= square { (root * unit) * (root * unit) >= scaled }
}

proof fn mantissas_divide(a: Interval, b: Interval, quotient: Interval, shift: Int) {
  require shift >= 0, quotient.exponent == a.exponent - shift - b.exponent
  require quotient.low.value() * b.high.value() <= a.low.value() * power(2, shift)
  require a.high.value() * power(2, shift) <= quotient.high.value() * b.low.value()
  claim quotient.lower() * b.upper() <= a.lower() * two_to(0)
  claim a.upper() * two_to(0) <= quotient.upper() * b.lower()

  unit = two_to(quotient.exponent) * two_to(b.exponent)
  grains.two_to_splits(quotient.exponent + shift, quotient.exponent)
  grains.places_add(quotient.exponent + shift, b.exponent)
  mul_monotonic(quotient.low.value() * b.high.value(), a.low.value() * power(2, shift), unit)
  mul_monotonic(a.high.value() * power(2, shift), quotient.high.value() * b.low.value(), unit)
}

proof fn sum_holds(a: Interval, b: Interval, total: Interval, x: Fraction, y: Fraction) {
  require a.holds(x), b.holds(y)
  require total.lower() <= a.lower() + b.lower(), a.upper() + b.upper() <= total.upper()
  claim total.holds(x.plus(y))

  common_denominator(a, x, y.denominator)
  common_denominator(b, y, x.denominator)
}

proof fn distance_holds(a: Interval, b: Interval, gap: Interval, x: Fraction, y: Fraction) {
  require a.holds(x), b.holds(y)
  require gap.lower() <= max(0, max(a.lower() - b.upper(), b.lower() - a.upper()))
  require max(a.upper() - b.lower(), b.upper() - a.lower()) <= gap.upper()
  claim gap.holds(x.minus(y).abs())

  common = x.denominator * y.denominator
  common_denominator(a, x, y.denominator)
  common_denominator(b, y, x.denominator)
  if gap.lower() <= a.lower() - b.upper() {
    mul_monotonic(gap.lower(), a.lower() - b.upper(), common)
  } else if gap.lower() <= b.lower() - a.upper() {
    mul_monotonic(gap.lower(), b.lower() - a.upper(), common)
  }

  mul_monotonic(a.upper() - b.lower(), gap.upper(), common)
  mul_monotonic(b.upper() - a.lower(), gap.upper(), common)
}

proof fn common_denominator(a: Interval, x: Fraction, factor: Int) {
  require a.holds(x), factor > 0
  claim a.lower() * x.denominator * factor <= x.numerator * factor * two_to(0)
  claim x.numerator * factor * two_to(0) <= a.upper() * x.denominator * factor
}

proof fn product_holds(a: Interval, b: Interval, total: Interval, x: Fraction, y: Fraction) {
  require a.holds(x), b.holds(y)
  require total.lower() * two_to(0) <= a.lower() * b.lower()
  require a.upper() * b.upper() <= total.upper() * two_to(0)
  claim total.holds(x.times(y))

  (one, common) = (two_to(0), x.denominator * y.denominator)
  products_keep_order(
    a.lower() * x.denominator,
    x.numerator * one,
    b.lower() * y.denominator,
    y.numerator * one,
  )
  products_keep_order(
    x.numerator * one,
    a.upper() * x.denominator,
    y.numerator * one,
    b.upper() * y.denominator,
  )

  // The total's lower bound is at most the product of the two lower bounds.
  mul_monotonic(total.lower() * one, a.lower() * b.lower(), common)

  // The upper bound mirrors the lower.
  mul_monotonic(a.upper() * b.upper(), total.upper() * one, common)
  factor_cancels(total.lower() * common, x.numerator * y.numerator * one, one)
  factor_cancels(x.numerator * y.numerator * one, total.upper() * common, one)
}

proof fn quotient_holds(a: Interval, b: Interval, total: Interval, x: Fraction, y: Fraction) {
  require a.holds(x), b.holds(y), b.lower() > 0
  require total.lower() * b.upper() <= a.lower() * two_to(0)
  require a.upper() * two_to(0) <= total.upper() * b.lower()
  claim total.holds(x.over(y))

  (one, common) = (two_to(0), x.denominator * y.denominator)
  mul_monotonic(y.numerator * one, b.upper() * y.denominator, total.lower() * x.denominator)
  mul_monotonic(b.lower() * y.denominator, y.numerator * one, total.upper() * x.denominator)
  mul_monotonic(total.lower() * b.upper(), a.lower() * one, common)

  // The upper bound mirrors the lower.
  mul_monotonic(a.upper() * one, total.upper() * b.lower(), common)
  common_denominator(a, x, y.denominator * one)
  factor_cancels(
    total.lower() * x.denominator * y.numerator,
    x.numerator * y.denominator * one,
    one,
  )
  factor_cancels(
    x.numerator * y.denominator * one,
    total.upper() * x.denominator * y.numerator,
    one,
  )
}

proof fn products_keep_order(a: Int, b: Int, c: Int, d: Int) {
  require 0 <= a <= b, 0 <= c <= d
  claim a * c <= b * d
}

proof fn factor_cancels(a: Int, b: Int, factor: Int) {
  require factor > 0, a * factor <= b * factor
  claim a <= b
}

pub proof fn whole_is_held(n: Int, bounds: Interval) {
  require bounds.exponent >= 0, bounds.low == bounds.high
  require n == bounds.low.value() * power(2, bounds.exponent)
  claim bounds.holds(Fraction { numerator: n })

  grains.two_to_splits(bounds.exponent, 0)
}
