import anyfloat { Float, Rounding, exponent_limit }
import random
import ../core/growth
import ../core/intervals { Interval }
import ./model { fraction }
import ./reference { expect_answer, expect_bounds }
import ./samples {
  dyadic, float, huge, outcome, random_below, random_precision, shown, smallest, spelled_largest,
  spelled_smallest, tiny, top_power,
}

expect shown(float(1).exp(53)) == "2.718281828459045 rounded_down"

fn ramanujans_constant(bits: anyfloat.Precision) -> Float {
  Float.pi(bits).value.mul(float(163, 0, bits).sqrt().value).value.exp().value
}

test "more bits show how near Ramanujan's constant is to a whole number" {
  expect "{ramanujans_constant(53)}" == "262537412640768260"
  expect ramanujans_constant(200).to_decimal(32).value == "2.6253741264076874399999999999925e17"
}

test "exponentials and their bounds agree with the model" (seed: u64) {
  var rng = random.new(seed)
  (x, precision, bits) =
    (random_below(edit rng, 6), random_precision(edit rng), rng.between(16, 300))
  answer = reference.exp(fraction(x))
  expect_answer(answer, precision, rounding => x.exp(precision, rounding))
  expect x.exp().value.precision == x.precision

  exponent = Interval.exactly(dyadic(x), bits).signed(x.is_negative)
  expect_bounds(growth.exponential(exponent, bits).signed(false), answer, bits)
}

test "the exponential of a tiny value is just beside 1" {
  t = each(tiny(), smallest(53))
  expect shown(t.exp()) == "1 rounded_down"
  expect shown(t.exp(rounding: :toward_positive)) == "1.0000000000000002 rounded_up"
  expect shown(t.neg().exp()) == "1 rounded_up"
  expect shown(t.neg().exp(rounding: :toward_zero)) == "0.9999999999999999 rounded_down"
}

test "the exponential of a huge value overflows or underflows" {
  // The last two are on either side of where a stand-in takes over.
  h = each(huge(), top_power(), float(1, 60), float(exponent_limit - 1))
  expect outcome(h.exp()) == ("inf", :rounded_up)
  expect outcome(h.exp(3, :toward_zero)) == (spelled_largest(3), :rounded_down)
  expect outcome(h.neg().exp()) == ("0", :rounded_down)
  expect outcome(h.neg().exp(53, :toward_positive)) == (spelled_smallest, :rounded_up)
}

test "the exponentials of zeros and infinities are exact" {
  rounding = each(Rounding.all)
  expect shown(Float.zero(8).exp(53, rounding)) == "1 exact"
  expect shown(Float.zero(8).neg().exp(53, rounding)) == "1 exact"
  expect shown(Float.infinity(8).exp(53, rounding)) == "inf exact"
  expect shown(Float.infinity(8).neg().exp(53, rounding)) == "0 exact"
}
