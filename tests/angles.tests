import anyfloat { AngleTooLarge, Float, Rounding, angle_limit }
import random
import ../core/angles
import ./model { fraction }
import ./reference { expect_answer, expect_bounds }
import ./samples {
  dyadic, float, huge, outcome, random_below, random_precision, shown, smallest, spelled_smallest,
  tiny,
}

test "an angle in the fourth quadrant has the right sine, cosine and tangent" {
  angle = float(5, 0, 53)
  expect shown(angle.sin()) == "-0.9589242746631385 rounded_up"
  expect shown(angle.cos()) == "0.28366218546322625 rounded_down"
  expect shown(angle.tan()) == "-3.380515006246586 rounded_down"
}

test "a large angle's sine and cosine lose no bits" {
  angle = Float.parse("1e22", 53).value
  expect shown(angle.sin()) == "-0.8522008497671888 rounded_up"
  expect shown(angle.cos()) == "0.523214785395139 rounded_up"
}

test "an angle beside a multiple of pi loses no bits" {
  pi = Float.pi(53).value
  expect shown(pi.sin()) == "1.2246467991473532e-16 rounded_up"
  expect shown(pi.div(float(2), 53).value.tan()) == "16331239353195370 rounded_up"
  expect shown(Float.pi(5000).value.cos(53, :toward_zero)) == "-0.9999999999999999 rounded_up"
}

test "sines, cosines, tangents and their bounds agree with the model" (seed: u64) {
  var rng = random.new(seed)
  (precision, bits) = (random_precision(edit rng), rng.between(16, 300))
  near_axis =
    Float.pi(230).value.mul(float(rng.between(1, 20), -1), random_precision(edit rng)).value
  for x in [random_below(edit rng, 6), near_axis] {
    (sine, cosine) = (reference.sin(fraction(x)), reference.cos(fraction(x)))
    expect_answer(sine, precision, rounding => x.sin(precision, rounding))
    expect_answer(cosine, precision, rounding => x.cos(precision, rounding))
    expect_answer(sine.over(cosine), precision, rounding => x.tan(precision, rounding))
    expect [x.sin(), x.cos(), x.tan()].all(result => result.value.precision == x.precision)

    unsigned_sine = reference.sin(fraction(x).abs())
    expect_bounds(angles.sine(dyadic(x), bits), unsigned_sine, bits)
    expect_bounds(angles.cosine(dyadic(x), bits), cosine, bits)
    expect_bounds(angles.tangent(dyadic(x), bits), unsigned_sine.over(cosine), bits)
  }
}

test "a tiny angle's sine is just below it, and its tangent just above" {
  (t, exponent) = (tiny(), dyadic(tiny()).exponent)
  expect outcome(t.sin()) == ("1p{exponent}", :rounded_up)
  expect outcome(t.sin(53, :toward_zero)) == ("{(1 << 53) - 1}p{exponent - 53}", :rounded_down)
  expect outcome(t.tan()) == ("1p{exponent}", :rounded_down)
  expect outcome(t.tan(53, :away_from_zero)) == ("{(1 << 52) + 1}p{exponent - 52}", :rounded_up)
  expect shown(t.cos()) == "1 rounded_up"
  expect shown(t.cos(53, :toward_zero)) == "0.9999999999999999 rounded_down"

  // With two bits, 5 and 7 would be ties.
  expect outcome(float(7, exponent).sin(2)) == ("3p{exponent + 1}", :rounded_down)
  expect outcome(float(5, exponent).tan(2)) == ("3p{exponent + 1}", :rounded_up)
}

test "the smallest angle's sine underflows" {
  expect outcome(smallest().sin()) == (spelled_smallest, :rounded_up)
  expect outcome(smallest().neg().sin(53, :toward_zero)) == ("-0", :rounded_up)
}

test "the sine, cosine and tangent of a zero are exact" {
  (zero, rounding) = (each(Float.zero(8), Float.zero(8).neg()), each(Rounding.all))
  expect shown(zero.sin(53, rounding)) == "{zero} exact"
  expect shown(zero.tan(53, rounding)) == "{zero} exact"
  expect shown(zero.cos(53, rounding)) == "1 exact"
}

test "an infinite angle has no answer" {
  angle = each(Float.infinity(8), Float.infinity(8).neg())
  expect angle.sin() fails :sine_of_infinity
  expect angle.cos() fails :cosine_of_infinity
  expect angle.tan() fails :tangent_of_infinity
}

test "an angle from the limit up is refused" {
  expect angle_limit == 1048576
  angle = each(float(1, angle_limit), float(-1, angle_limit), huge())
  expect angle.sin() fails AngleTooLarge {}
  expect angle.cos() fails AngleTooLarge {}
  expect angle.tan() fails AngleTooLarge {}
}
