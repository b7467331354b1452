import anyfloat { Float, Rounding, exponent_limit }
import random
import ../core/growth
import ./model { fraction, whole }
import ./reference { expect_answer, expect_bounds }
import ./samples { dyadic, float, huge, outcome, random_below, random_precision, shown, smallest }

expect shown(float(10, 0, 53).ln()) == "2.302585092994046 rounded_up"
expect outcome(huge().ln()) == ("2772588722239781p-2", :rounded_down)

test "logarithms and their bounds agree with the model, even beside 1" (seed: u64) {
  var rng = random.new(seed)
  (precision, bits) = (random_precision(edit rng), rng.between(16, 300))
  near_one = random_below(edit rng, -1).add(float(1), 320).value
  for x in [random_below(edit rng, 300).abs(), near_one] {
    answer = reference.ln(fraction(x))
    expect_answer(answer, precision, rounding => x.ln(precision, rounding))
    expect_bounds(growth.logarithm(dyadic(x), bits), answer, bits)
    expect x.ln().value.precision == x.precision
  }
}

test "the logarithms of the ends of the range agree with the model" {
  exponent = each(-exponent_limit, exponent_limit - 1)
  answer = reference.ln(whole(2)).times(whole(exponent))
  expect_answer(answer, 100, rounding => float(1, exponent).ln(100, rounding))
}

test "an answer that's a thousand bits from a float is on the right side of it" {
  below = float(2).ln(1000, :toward_zero).value
  above = float(2).ln(1000, :away_from_zero).value
  expect shown(below.exp(53)) == "2 rounded_up"
  expect shown(above.exp(53)) == "2 rounded_down"

  // With two bits, 2.5 is a tie.
  expect shown(float(5, -1).ln(1000, :toward_zero).value.exp(2)) == "2 rounded_down"
  expect shown(float(5, -1).ln(1000, :away_from_zero).value.exp(2)) == "3 rounded_up"
}

test "the logarithms of 1, zeros and infinity are exact" {
  rounding = each(Rounding.all)
  expect shown(float(1).ln(53, rounding)) == "0 exact"
  expect shown(float(3).div(float(3)).value.ln(53, rounding)) == "0 exact"
  expect shown(Float.zero(8).ln(53, rounding)) == "-inf exact"
  expect shown(Float.zero(8).neg().ln(53, rounding)) == "-inf exact"
  expect shown(Float.infinity(8).ln(53, rounding)) == "inf exact"
}

test "a negative number has no logarithm" {
  x = each(float(-1), smallest().neg(), Float.infinity(8).neg())
  expect x.ln() fails :logarithm_of_negative
}
