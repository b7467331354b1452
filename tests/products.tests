import anyfloat { Float, Rounding, Undefined, exponent_limit }
import random
import ./model { expect_rounded, fraction }
import ./samples {
  float, outcome, random_float, random_precision, small_floats, smallest, spelled_top_power,
  top_power,
}

test "every product and quotient of two small values agrees with the model" {
  (bits, rounding) = (each(1, 2, 4), each(Rounding.all))
  for a in small_floats() {
    for mantissa in [4, -5, 6, -7] {
      b = float(mantissa, 0, 3)
      (x, y) = (fraction(a), fraction(b))
      expect_rounded(a.mul(b, bits, rounding), :ratio(x.times(y)), bits, rounding)
      expect_rounded(a.div(b, bits, rounding), :ratio(x.over(y)), bits, rounding)
    }
  }
}

test "mixed products and quotients agree with the model" (seed: u64, rounding: Rounding) {
  var rng = random.new(seed)
  for _ in 0..10 {
    (a, b, bits) = (random_float(edit rng), random_float(edit rng), random_precision(edit rng))
    (x, y, highest) = (fraction(a), fraction(b), max(a.precision, b.precision))
    expect_rounded(a.mul(b, bits, rounding), :ratio(x.times(y)), bits, rounding)
    expect_rounded(a.mul(b), :ratio(x.times(y)), highest, :nearest_even)
    if b.is_zero() { continue }
    expect_rounded(a.div(b, bits, rounding), :ratio(x.over(y)), bits, rounding)
    expect_rounded(a.div(b), :ratio(x.over(y)), highest, :nearest_even)

    // This division leaves no remainder, so it may be exact or a tie.
    product = a.mul(b, a.precision + b.precision).value
    expect_rounded(product.div(b, bits, rounding), :ratio(x), bits, rounding)
  }
}

test "multiply-adds agree with the model" (seed: u64, rounding: Rounding) {
  var rng = random.new(seed)
  for _ in 0..5 {
    (a, b, bits) = (random_float(edit rng), random_float(edit rng), random_precision(edit rng))

    // The second addend leaves only the bits that a rounded product would lose.
    for c in [random_float(edit rng), a.mul(b, bits).value.neg()] {
      truth = fraction(a).times(fraction(b)).plus(fraction(c))
      highest = max(a.precision, max(b.precision, c.precision))
      expect_rounded(a.mul_add(b, c, bits, rounding), :ratio(truth), bits, rounding)
      expect_rounded(a.mul_add(b, c), :ratio(truth), highest, :nearest_even)
    }
  }
}

test "products and quotients overflow and underflow" {
  (high, low) = (top_power(), smallest())
  expect outcome(high.mul(high.neg())) == ("-inf", :rounded_down)
  expect outcome(high.div(low)) == ("inf", :rounded_up)
  expect outcome(low.mul(low)) == ("0", :rounded_down)
  expect outcome(low.neg().div(high)) == ("-0", :rounded_up)
}

test "a zero that came from an underflow multiplies and adds like any other" {
  var zero = smallest().mul(smallest()).value
  for _ in 0..10 { zero = zero.mul(zero).value }
  expect outcome(zero.add(float(3))) == ("3p0", :exact)
}

test "a multiply-add's product may lie outside the exponent's range" {
  (high, low) = (top_power(3), smallest(3))
  expect outcome(high.mul_add(float(2), high.neg())) == (spelled_top_power, :exact)
  expect outcome(high.mul_add(high, Float.infinity(3).neg())) == ("-inf", :exact)
  expect outcome(high.mul_add(high, low)) == ("inf", :rounded_up)
  expect outcome(low.mul_add(low, high, 3, :away_from_zero))
    == ("5p{exponent_limit - 3}", :rounded_up)
  expect outcome(low.mul_add(low.neg(), Float.zero(3))) == ("-0", :rounded_up)
}

test "zeros and infinities multiply and divide as in IEEE 754" {
  (zero, infinity) = (Float.zero(8), Float.infinity(8))
  expect outcome(zero.mul(float(-3))) == ("-0", :exact)
  expect outcome(infinity.neg().mul(float(-3))) == ("inf", :exact)
  expect outcome(zero.div(float(-3))) == ("-0", :exact)
  expect outcome(float(3).div(zero.neg())) == ("-inf", :exact)
  expect outcome(float(-3).div(infinity)) == ("-0", :exact)
  expect outcome(infinity.div(zero.neg())) == ("-inf", :exact)
  expect outcome(zero.mul_add(float(-3), zero.neg())) == ("-0", :exact)
  expect zero.mul(infinity) fails :zero_times_infinity
  expect infinity.mul_add(zero, infinity) fails :zero_times_infinity
  expect infinity.mul_add(float(-1), infinity) fails :infinity_minus_infinity
  expect zero.div(zero) fails :zero_over_zero
  expect infinity.div(infinity) fails :infinity_over_infinity
}

expect "{Undefined.zero_over_zero}" == "zero divided by zero is undefined"
