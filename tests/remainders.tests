import anyfloat { Float, Precision, Rounding, Undefined, exponent_limit }
import random
import ./model { Fraction, expect_rounded, fraction, whole }
import ./samples {
  float, outcome, random_float, random_precision, small_floats, spelled_smallest, top_power,
}

fn true_remainder(a: Float, b: Float, round: Round) -> Fraction {
  ratio = fraction(a).over(fraction(b))
  numerator = ratio.numerator.div_rounded(ratio.denominator, round) else panic("b is zero")
  fraction(a).minus(fraction(b).times(Fraction { ..whole(1), numerator }))
}

fn expect_remainders(a: Float, b: Float, precision: Precision?, rounding: Rounding) {
  if b.is_zero() {
    expect a.rem(b) fails :remainder_by_zero
    expect a.rem_nearest(b) fails :remainder_by_zero
    return
  }

  bits = precision else max(a.precision, b.precision)
  (truncated, nearest) = (true_remainder(a, b, :down), true_remainder(a, b, :half_even))
  expect_rounded(a.rem(b, precision, rounding), :ratio(truncated), bits, rounding)
  expect_rounded(a.rem_nearest(b, precision, rounding), :ratio(nearest), bits, rounding)
  expect a.rem(b).accuracy == :exact and a.rem_nearest(b).accuracy == :exact
}

test "every remainder of two small values agrees with the model" {
  for a in small_floats() {
    for b in small_floats() { expect_remainders(a, b, none, :nearest_even) }
  }
}

test "mixed remainders agree with the model" (seed: u64, rounding: Rounding) {
  var rng = random.new(seed)
  for _ in 0..10 {
    (a, b, bits) = (random_float(edit rng), random_float(edit rng), random_precision(edit rng))
    expect_remainders(a, b, if rng.below(4) == 0 { none } else { bits }, rounding)
  }
}

test "a remainder is exact across the widest gap" {
  (high, low) = (top_power(), float(3, -exponent_limit))

  // An odd power of two is one less than a multiple of 3.
  expect outcome(high.rem(low)) == ("1p{1 - exponent_limit}", :exact)
  expect outcome(high.rem_nearest(low)) == ("-" + spelled_smallest, :exact)
  expect outcome(low.rem(high)) == ("3p{-exponent_limit}", :exact)
  expect outcome(low.rem_nearest(high)) == ("3p{-exponent_limit}", :exact)
}

test "remainders with zeros and infinities follow IEEE 754" {
  infinity = Float.infinity(8)
  expect outcome(float(-6).rem(float(3))) == ("-0", :exact)
  expect outcome(float(6).rem_nearest(float(-3), 8, :toward_negative)) == ("0", :exact)
  expect outcome(Float.zero(8).neg().rem_nearest(float(3))) == ("-0", :exact)
  expect outcome(float(-7).rem(infinity)) == ("-7p0", :exact)
  expect outcome(float(7).rem_nearest(infinity, 2, :toward_zero)) == ("3p1", :rounded_down)
  expect infinity.rem(float(3)) fails :remainder_of_infinity
  expect infinity.rem_nearest(infinity) fails :remainder_of_infinity
}

test "an infinity has no remainder, even by zero" {
  (infinity, zero) = (each(Float.infinity(53), Float.infinity(53).neg()), Float.zero(53))
  expect infinity.rem(zero) fails :remainder_of_infinity
  expect infinity.rem_nearest(zero) fails :remainder_of_infinity
  expect "{Undefined.remainder_of_infinity}" == "an infinity has no remainder"
}
