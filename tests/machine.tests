import anyfloat { Accuracy, Float, Rounded, Rounding, exponent_limit }
import random
import ./samples { float, outcome }

test "any F64 but a NaN comes back with the same bits" (x: F64, bits: u64) {
  for number in [x, F64.from_bits(bits), -0.0, F64.max_value(), -F64.infinity()] {
    if number.is_nan() { continue }
    converted = Float.from_f64(number)
    back = converted.value.to_f64()
    expect back.value.bits() == number.bits()
    expect converted.accuracy == :exact and back.accuracy == :exact
  }
}

test "an F64 is read by its exact value" {
  expect outcome(Float.from_f64(0.1)) == ("3602879701896397p-55", :exact)
  expect outcome(Float.from_f64(-0.1, 2, :toward_negative)) == ("-1p-3", :rounded_down)
  expect outcome(Float.from_f64(F64.from_bits(3))) == ("3p-1074", :exact)
  expect Float.from_f64(0.0 / 0.0) fails :not_a_number
}

fn f64_bits(mantissa: Int, exponent: Int, rounding: Rounding) -> (u64, Accuracy) {
  converted = float(mantissa, exponent).to_f64(rounding)
  (converted.value.bits(), converted.accuracy)
}

test f64_bits {
  1, -1075, :nearest_even             => (0, :rounded_down)
  3, -1075, :nearest_even             => (2, :rounded_up)
  (1 << 60) + 1, -1135, :nearest_even => (1, :rounded_up)
  (1 << 53) - 1, -1075, :nearest_even => (0x0010_0000_0000_0000, :rounded_up)
  -1, -exponent_limit, :nearest_even  => (0x8000_0000_0000_0000, :rounded_up)
  (1 << 54) - 1, 970, :nearest_even   => (0x7ff0_0000_0000_0000, :rounded_up)
  1, exponent_limit - 1, :toward_zero => (0x7fef_ffff_ffff_ffff, :rounded_down)
}

fn expect_same(result: Rounded<Float>, expected: F64) {
  expect result.value.to_f64().value.bits() == expected.bits()
}

test "at 53 bits, results are the processor's" (seed: u64) {
  var rng = random.new(seed)
  for _ in 0..10 {
    (x, y, z) = (rng.normal(), rng.normal().powi(9), rng.normal().powi(5))
    (a, b, c) = (Float.from_f64(x).value, Float.from_f64(y).value, Float.from_f64(z).value)
    expect_same(a.add(b), x + y)
    expect_same(a.sub(b), x - y)
    expect_same(a.mul(b), x * y)
    expect_same(a.div(b), x / y)
    expect_same(a.abs().sqrt(), x.abs().sqrt())
    expect_same(a.mul_add(b, c), x.mul_add(y, z))
  }
}

test "an exact product becomes the processor's, even a subnormal or an infinity" (seed: u64) {
  var rng = random.new(seed)
  for place in [-1076, -1074, -1072, -1050, -1023, -1022, 1023, 1024] {
    (x, y) = (rng.normal().ldexp(place / 2), rng.normal().ldexp(place - place / 2))
    expect_same(Float.from_f64(x).value.mul(Float.from_f64(y).value, 106), x * y)
  }
}

fn as_int(mantissa: Int, exponent: Int, rounding: Rounding) -> (Int, Accuracy)? {
  converted = try float(mantissa, exponent).to_int(rounding)
  (converted.value, converted.accuracy)
}

test as_int {
  0, 0, :away_from_zero                => (0, :exact)
  5, -1, :nearest_even                 => (2, :rounded_down)
  -5, -1, :nearest_away                => (-3, :rounded_down)
  1, -exponent_limit, :toward_positive => (1, :rounded_up)
  -1, 63, :nearest_even                => (Int.min_value(), :exact)
  1, 63, :toward_zero                  => none
  1, exponent_limit - 1, :toward_zero  => none
}

expect Float.infinity(8).to_int() is none
