import anyfloat { Float, Rounding, exponent_limit }
import random
import ./model { expect_rounded, fraction }
import ./samples { float, outcome, random_float, random_precision, smallest }

test "the root of every small value agrees with the model" {
  (bits, rounding) = (each(1..5), each(Rounding.all))
  for mantissa in 0..130 {
    for exponent in [-3, 0] {
      x = float(mantissa, exponent)
      expect_rounded(x.sqrt(bits, rounding), :root(fraction(x)), bits, rounding)
    }
  }
}

test "roots agree with the model, even at and beside a square" (seed: u64, rounding: Rounding) {
  var rng = random.new(seed)
  for _ in 0..5 {
    (x, bits) = (random_float(edit rng).abs(), random_precision(edit rng))
    expect_rounded(x.sqrt(), :root(fraction(x)), x.precision, :nearest_even)
    square = x.mul(x, 2 * x.precision).value
    nudged = square.mul_add(float(rng.between(-1, 1), -500), square, 1000).value
    for y in [x, nudged] {
      expect_rounded(y.sqrt(bits, rounding), :root(fraction(y)), bits, rounding)
    }
  }
}

test "roots follow IEEE 754 for zeros, infinities and the ends of the range" {
  expect outcome(smallest().sqrt()) == ("1p{-exponent_limit / 2}", :exact)
  expect outcome(float(9, exponent_limit - 4).sqrt()) == ("3p{exponent_limit / 2 - 2}", :exact)
  expect outcome(Float.zero(8).sqrt()) == ("0", :exact)
  expect outcome(Float.zero(8).neg().sqrt()) == ("-0", :exact)
  expect outcome(Float.infinity(8).sqrt()) == ("inf", :exact)
  expect smallest().neg().sqrt() fails :root_of_negative
  expect Float.infinity(8).neg().sqrt() fails :root_of_negative
}
