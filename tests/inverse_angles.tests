import anyfloat { Accuracy, Float, Rounding }
import random
import ../core/intervals { Interval }
import ../core/inverse_angles
import ./model { fraction, whole }
import ./reference { expect_answer, expect_bounds }
import ./samples {
  dyadic, float, huge, outcome, random_below, random_precision, shown, smallest, spelled,
  spelled_smallest, tiny, top_power,
}

test "the inverse calls give the familiar fractions of pi" {
  expect shown(float(1, -1).asin(53)) == "0.5235987755982989 rounded_up"
  expect shown(float(-1).acos(53)) == "3.141592653589793 rounded_down"
  expect shown(float(-1).asin(53)) == "-1.5707963267948966 rounded_up"
  expect shown(Float.zero(53).acos()) == "1.5707963267948966 rounded_down"
  expect shown(float(1).atan2(float(-1), 53)) == "2.356194490192345 rounded_down"
  expect shown(Float.zero(53).neg().atan2(float(-1), 53)) == "-3.141592653589793 rounded_up"
  expect shown(Float.infinity(53).atan()) == "1.5707963267948966 rounded_down"
}

// With its 64 spare bits, a result of 3,936 bits is the first whose series is summed in pieces.
test "the arccosine of -1 and four arctangents of 1 are pi, on both sides of where pieces begin" {
  (bits, note) = each((3935, Accuracy.rounded_up), (3936, :rounded_down), (4000, :rounded_up))
  (pi, arctangent) = (Float.pi(bits), float(1, 0, 53).atan(bits))
  expect pi.accuracy == note and arctangent.accuracy == note
  expect outcome(float(-1, 0, 53).acos(bits)) == outcome(pi)
  expect outcome(arctangent.value.mul(float(4), bits)) == (spelled(pi.value), :exact)
}

test "the angle of a point at infinity has the higher precision of its coordinates" {
  angle = Float.infinity(10).neg().atan2(Float.infinity(24).neg())
  expect (shown(angle), angle.value.precision) == ("-2.3561945 rounded_down", 24)
}

test "arcsines, arccosines and their bounds agree with the model, even beside 1" (seed: u64) {
  var rng = random.new(seed)
  (precision, bits) = (random_precision(edit rng), rng.between(16, 300))
  near_one = float(1).sub(random_below(edit rng, -1).abs(), 320).value
  for x in [random_below(edit rng, 0), near_one, near_one.neg()] {
    leg = reference.sqrt(whole(1).minus(fraction(x).times(fraction(x))))
    (arcsine, arccosine) = (reference.atan2(fraction(x), leg), reference.atan2(leg, fraction(x)))
    expect_answer(arcsine, precision, rounding => x.asin(precision, rounding))
    expect_answer(arccosine, precision, rounding => x.acos(precision, rounding))
    expect [x.asin(), x.acos(), x.atan()].all(result => result.value.precision == x.precision)

    expect_bounds(inverse_angles.arcsine(dyadic(x), bits).signed(x.is_negative), arcsine, bits)
    bounds = inverse_angles.arccosine(x.is_negative, dyadic(x), bits)
    expect_bounds(bounds.signed(false), arccosine, bits)
  }
}

test "the angles of points and their bounds agree with the model" (seed: u64) {
  var rng = random.new(seed)
  (precision, bits) = (random_precision(edit rng), rng.between(16, 300))
  (y, x) = (random_below(edit rng, 8), random_below(edit rng, 8))
  angle = reference.atan2(fraction(y), fraction(x))
  expect_answer(angle, precision, rounding => y.atan2(x, precision, rounding))
  expect y.atan2(x).value.precision == max(y.precision, x.precision)

  arctangent = reference.atan2(fraction(y), whole(1))
  expect_answer(arctangent, precision, rounding => y.atan(precision, rounding))

  (rise, run) = (Interval.exactly(dyadic(y), bits), Interval.exactly(dyadic(x), bits))
  bounds = inverse_angles.angle_of(rise, run.signed(x.is_negative), bits)
  expect_bounds(bounds.signed(y.is_negative), angle, bits)
}

test "a tiny angle is just above its sine, and just below its tangent" {
  (t, exponent) = (tiny(), dyadic(tiny()).exponent)
  expect outcome(t.asin()) == ("1p{exponent}", :rounded_down)
  expect outcome(t.asin(2, :away_from_zero)) == ("3p{exponent - 1}", :rounded_up)
  expect outcome(t.atan()) == ("1p{exponent}", :rounded_up)
  expect outcome(t.atan2(float(1), 53)) == ("1p{exponent}", :rounded_up)
  expect outcome(float(9).atan2(float(3, -exponent), 2, :toward_zero))
    == ("1p{exponent + 1}", :rounded_down)
}

test "a point just beside an axis has that axis's angle, once it's rounded" {
  expect shown(huge().atan()) == "1.5707963267948966 rounded_down"
  expect shown(tiny().acos()) == "1.5707963267948966 rounded_down"
  expect shown(tiny().atan2(Float.zero(53))) == "1.5707963267948966 rounded_down"
  expect shown(tiny().atan2(huge().neg())) == "3.141592653589793 rounded_down"
}

test "a zero that came from an underflow has the same angles as any other" {
  zero = smallest().mul(tiny()).value
  expect shown(zero.acos(53)) == "1.5707963267948966 rounded_down"
  expect shown(tiny().atan2(zero, 53)) == "1.5707963267948966 rounded_down"
  expect shown(huge().atan2(zero.neg(), 53)) == "1.5707963267948966 rounded_down"
  expect shown(zero.atan2(zero.neg(), 53)) == "3.141592653589793 rounded_down"
}

test "the angle of a point that all but lies on the axis underflows" {
  // The first is just under the tie at half of the smallest value.
  expect outcome(smallest().atan2(float(2), 53, :nearest_away)) == ("0", :rounded_down)
  expect outcome(smallest().atan2(float(3, -1))) == (spelled_smallest, :rounded_up)
  expect outcome(smallest().neg().atan2(top_power())) == ("-0", :rounded_up)
  expect outcome(smallest().atan2(top_power(), 53, :toward_positive))
    == (spelled_smallest, :rounded_up)
}

test "an angle of zero is exact" {
  (zero, rounding) = (each(Float.zero(8), Float.zero(8).neg()), each(Rounding.all))
  expect shown(zero.asin(53, rounding)) == "{zero} exact"
  expect shown(zero.atan(53, rounding)) == "{zero} exact"
  expect shown(zero.atan2(Float.zero(8), 53, rounding)) == "{zero} exact"
  expect shown(float(1).acos(53, rounding)) == "0 exact"
}

test "nothing outside -1 to 1 is a sine or a cosine" {
  beyond = each(float((1 << 52) + 1, -52), huge(), Float.infinity(8))
  for x in [beyond, beyond.neg()] {
    expect x.asin() fails :arcsine_out_of_range
    expect x.acos() fails :arccosine_out_of_range
  }
}
