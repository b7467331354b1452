import anyfloat { Float, Rounding, exponent_limit }
import random
import ../core/growth
import ./model { fraction }
import ./reference { expect_answer, expect_bounds, expect_narrow }
import ./samples {
  dyadic, float, huge, outcome, random_below, random_precision, shown, spelled_smallest,
  spelled_top_power, tiny, top_power,
}

test "a power that fits is exact in every direction" {
  rounding = each(Rounding.all)
  expect shown(float(25, -2).pow(float(3, -1), 53, rounding)) == "15.625 exact"
  expect shown(float(1, -4).pow(float(-3, -2), 53, rounding)) == "8 exact"
  expect shown(float(-2).pow(float(-3), 53, rounding)) == "-0.125 exact"
  expect outcome(float(1, 3 << 58).pow(float(-5, -58), 1, rounding)) == ("1p-15", :exact)

  // A quotient's mantissa is filled with zeros.
  (nine, half) = (float(27).div(float(3)).value, float(3).div(float(6)).value)
  expect shown(nine.pow(half, 2, rounding)) == "3 exact"
}

test "a power that's a tie is rounded in the chosen direction" {
  expect shown(float(10).pow(float(23), 53)) == "1e23 rounded_down"
  expect shown(float(10).pow(float(23), 53, :nearest_away)) == "1.0000000000000001e23 rounded_up"
  expect shown(float(25).pow(float(3, -1), 6)) == "124 rounded_down"
  expect shown(float(25).pow(float(3, -1), 6, :nearest_away)) == "126 rounded_up"
}

test "a small negative power is rounded in the chosen direction" {
  (base, power) = (float(-3, -1, 53), float(-3, 0, 53))
  expect shown(base.pow(power)) == "-0.2962962962962963 rounded_up"
  expect shown(base.pow(power, rounding: :toward_negative)) == "-0.29629629629629634 rounded_down"

  (two, minus_half) = (float(2, 0, 53), float(-1, -1, 53))
  expect shown(two.pow(minus_half)) == "0.7071067811865476 rounded_up"
  expect shown(two.pow(minus_half, rounding: :toward_zero)) == "0.7071067811865475 rounded_down"
}

// The precisions lie on both sides of the answer's length, where the exact path ends.
test "every small power whose answer is a fraction agrees with the model" {
  (mantissa, halvings) = (each(1, 3, 5, 7, 15, 17), each(0..3))
  base = float(mantissa.pow(1 << halvings), -3 * (1 << halvings))
  for count in [-3, -1, 1, 2, 3, 5] {
    answer = model.power(mantissa, count).times(model.power(2, -3 * count))
    length = mantissa.pow(count.abs()).to_radix(2, 0).size
    for bits in max(1, length - 3)..=length {
      expect_answer(answer, bits, rounding => base.pow(float(count, -halvings), bits, rounding))
    }
  }
}

test "irrational powers and their bounds agree with the model" (seed: u64) {
  var rng = random.new(seed)
  (precision, bits) = (random_precision(edit rng), rng.between(16, 300))

  // The last bit keeps the base from being a square, or a power of two.
  x = random_below(edit rng, 8).abs().add(float(1, -521), 600).value
  y = random_below(edit rng, -1)
  answer = reference.exp(fraction(y).times(reference.ln(fraction(x))))
  expect_answer(answer, precision, rounding => x.pow(y, precision, rounding))
  expect_bounds(growth.power(dyadic(x), dyadic(y), y.is_negative, bits).signed(false), answer, bits)
}

test "small powers and their bounds agree with the model" (seed: u64) {
  var rng = random.new(seed)
  (precision, bits) = (random_precision(edit rng), rng.between(16, 300))
  (x, halves) = (random_below(edit rng, 8).abs(), rng.between(1, 40) * [-1, 1][rng.below(2)])
  var square = model.whole(1)
  for _ in 0..halves.abs() {
    square = if halves < 0 { square.over(fraction(x)) } else { square.times(fraction(x)) }
  }

  y = float(halves, -1)
  for rounding in Rounding.all {
    model.expect_rounded(x.pow(y, precision, rounding), :root(square), precision, rounding)
  }

  // Even a short answer has to be strictly between its bounds.
  bounds = growth.power(dyadic(x), dyadic(y), y.is_negative, bits)
  [low, high] = model.ends(bounds)
  expect low.times(low).compare(square) < 0 < high.times(high).compare(square)
  expect_narrow(bounds, bits)
}

test "powers on both sides of the largest small exponent agree with the model" {
  (x, y) = (float(1025, -10), float(each(131069..131075) * each(-1, 1), -1))
  answer = reference.exp(fraction(y).times(reference.ln(fraction(x))))
  expect_answer(answer, 100, rounding => x.pow(y, 100, rounding))
  expect_bounds(growth.power(dyadic(x), dyadic(y), y.is_negative, 100).signed(false), answer, 100)
}

test "a small power of a huge or tiny base is in the range just when it should be" {
  (edge, thousand) = (exponent_limit / 1024, float(1024))
  expect dyadic(float(3, edge - 2).pow(thousand).value).top() == exponent_limit - 424
  expect dyadic(float(3, -edge).pow(thousand.neg()).value).top() == exponent_limit - 1623

  // The middle two are on either side of where a stand-in takes over.
  far = each(edge + 2, 3 * edge / 2 - 3, 3 * edge / 2 + 3, exponent_limit - 2)
  expect outcome(float(3, far).pow(thousand)) == ("inf", :rounded_up)
  expect outcome(float(3, far).pow(thousand.neg())) == ("0", :rounded_down)
  expect outcome(float(3, -far).pow(thousand)) == ("0", :rounded_down)
  expect outcome(float(3, -far).pow(thousand.neg())) == ("inf", :rounded_up)
}

test "a power has the higher precision of its operands" {
  expect float(3, 0, 10).pow(float(1, -1, 20)).value.precision == 20
  expect float(3, 0, 30).pow(float(1, -1, 20)).value.precision == 30
}

test "a negative number has whole powers of any size, and no others" {
  long_odd = float(1, 200).add(float(1), 201).value
  expect shown(float(-1).pow(huge())) == "1 exact"
  expect shown(float(-1).pow(long_odd)) == "-1 exact"
  expect shown(float(-3).pow(long_odd)) == "-inf rounded_down"
  expect shown(float(-3).pow(long_odd.neg())) == "-0 rounded_up"

  // This is about -e.
  near_minus_one = float(-1).sub(float(1, -200), 201).value
  expect shown(near_minus_one.pow(long_odd, 53)) == "-2.718281828459045 rounded_up"

  expect float(-8).pow(float(1, -1)) fails :fractional_power_of_negative
  expect float(-1).pow(tiny()) fails :fractional_power_of_negative
}

test "a tiny power is just beside 1" {
  expect shown(float(3).pow(tiny(), 53)) == "1 rounded_down"
  expect shown(huge().pow(tiny(), 53, :toward_positive)) == "1.0000000000000002 rounded_up"
  expect shown(float(1, -2).pow(tiny(), 53, :toward_zero)) == "0.9999999999999999 rounded_down"
}

test "a power of two overflows or underflows just past the ends of the range" {
  two = float(2)
  expect outcome(two.pow(float(exponent_limit - 1))) == (spelled_top_power, :exact)
  expect outcome(two.pow(float(1, 60))) == ("inf", :rounded_up)
  expect outcome(two.pow(float(-1, 60))) == (spelled_smallest, :exact)

  // Half of the smallest value is a tie.
  expect outcome(two.pow(float(-exponent_limit - 1))) == ("0", :rounded_down)
  expect outcome(two.pow(float(-exponent_limit - 1), 53, :nearest_away))
    == (spelled_smallest, :rounded_up)
  expect outcome(two.pow(float(-2 * exponent_limit - 1, -1))) == (spelled_smallest, :rounded_up)
}

test "a power far outside the range finishes, even if it's a power of two" {
  base = each(float(2), float(3), float(4), huge(), top_power())
  power = each(float(1, 61), float((1 << 61) + 1), float(1, 62), float(1, 64), huge())
  expect outcome(base.pow(power)) == ("inf", :rounded_up)
  expect outcome(base.pow(power.neg())) == ("0", :rounded_down)
}
