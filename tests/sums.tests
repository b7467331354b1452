import anyfloat { Float, Rounding, exponent_limit }
import random
import ./model { expect_rounded, fraction }
import ./samples {
  float, outcome, random_float, random_precision, small_floats, smallest, spelled_top_power,
  top_power,
}

test "every sum of two small values agrees with the model" {
  (precision, rounding) = (each(1, 2, 4), each(Rounding.all))
  for a in small_floats() {
    for b in small_floats() {
      truth = fraction(a).plus(fraction(b))
      expect_rounded(a.add(b, precision, rounding), :ratio(truth), precision, rounding)
    }
  }
}

test "sums and differences of mixed precisions agree with the model" (
  seed: u64,
  rounding: Rounding,
) {
  var rng = random.new(seed)
  for _ in 0..10 {
    (a, b, bits) = (random_float(edit rng), random_float(edit rng), random_precision(edit rng))
    (x, y) = (fraction(a), fraction(b))
    expect_rounded(a.add(b, bits, rounding), :ratio(x.plus(y)), bits, rounding)
    expect_rounded(a.sub(b, bits, rounding), :ratio(x.minus(y)), bits, rounding)
    expect_rounded(a.add(b), :ratio(x.plus(y)), max(a.precision, b.precision), :nearest_even)

    // Nearly all of the bits cancel.
    near = a.with_precision(bits).value
    truth = x.minus(fraction(near))
    expect_rounded(a.sub(near), :ratio(truth), max(a.precision, bits), :nearest_even)
  }
}

// Lining these up would take 2^61 bits.
test "the smallest value still nudges a sum across the widest gap" {
  (high, low) = (top_power(3), smallest(3))
  expect outcome(high.add(low)) == (spelled_top_power, :rounded_down)
  expect outcome(low.add(high, rounding: :toward_positive))
    == ("5p{exponent_limit - 3}", :rounded_up)
  expect outcome(high.sub(low)) == (spelled_top_power, :rounded_up)
  expect outcome(low.sub(high, rounding: :toward_zero)) == ("-7p{exponent_limit - 4}", :rounded_up)
}

test "a sum can overflow, and a difference can underflow" {
  expect outcome(top_power().add(top_power())) == ("inf", :rounded_up)
  expect outcome(float(4, -exponent_limit - 2).sub(float(5, -exponent_limit - 2)))
    == ("-0", :rounded_up)
}

test "a sum of zero has the sign that IEEE 754 gives it" {
  rounding = each(Rounding.all)
  zero = Float.zero(8)
  canceled = if rounding == :toward_negative { "-0" } else { "0" }
  expect outcome(zero.add(zero, 8, rounding)) == ("0", :exact)
  expect outcome(zero.neg().sub(zero, 8, rounding)) == ("-0", :exact)
  expect outcome(zero.add(zero.neg(), 8, rounding)) == (canceled, :exact)
  expect outcome(float(-5).sub(float(-5, 0, 3), 8, rounding)) == (canceled, :exact)
}

test "an infinity absorbs anything but its opposite" {
  infinity = Float.infinity(8)
  expect outcome(infinity.add(float(-5))) == ("inf", :exact)
  expect outcome(float(5).sub(infinity, 8, :toward_zero)) == ("-inf", :exact)
  expect outcome(infinity.neg().sub(infinity)) == ("-inf", :exact)
  expect infinity.sub(infinity) fails :infinity_minus_infinity
  expect infinity.neg().add(infinity) fails :infinity_minus_infinity
}
