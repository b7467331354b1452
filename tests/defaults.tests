// A claim is about the direction that a call was given, and can't tell what it is if left out.

import anyfloat { Float }
import big { Integer }
import ./samples { float, shown }

// Only :nearest_even takes both 2.5 down to 2 and 3.5 up to 4.
test "every call rounds to nearest by default, with ties going to even" {
  (halves, even) = each((5, 2), (7, 4))
  (tie, zero, one, large) = (float(halves, -1), float(0), float(1), float(16))
  results = [
    Float.from_int(2 * halves, 2).value.div(float(4)),
    Float.from_parts(Integer.from_int(halves), -1, 2),
    Float.from_f64(F64(halves) / 2.0, 2),
    Float.parse("{5 * halves}e-1", 2),
    tie.with_precision(2),
    tie.add(zero, 2),
    tie.sub(zero, 2),
    Float.total([tie, one, one.neg()], 2),
    tie.mul(one, 2),
    tie.mul_add(one, zero, 2),
    tie.div(one, 2),
    tie.rem(large, 2),
    tie.rem_nearest(large, 2),
    float(halves * halves, -2).sqrt(2),
    float(halves * halves, -2).pow(float(1, -1), 2),
  ]

  for result in results { expect result.value.compare(float(even)) == 0 }
  expect tie.to_int()?.value == even
  expect tie.to_decimal(1).value == "{even}e0"

  // An F64's smallest step is 2^-1074.
  expect float(halves, -1075).to_f64().value.bits() == u64(even)
}

expect Float.from_f64(0.5).value.precision == 53

// These answers are never ties, so only the four other directions can be told from the default.
test "every call whose answer is irrational rounds to nearest by default" {
  x = float(3, -2)
  for bits in 1..40 {
    expect shown(Float.pi(bits)) == shown(Float.pi(bits, :nearest_even))
    expect shown(x.exp(bits)) == shown(x.exp(bits, :nearest_even))
    expect shown(x.ln(bits)) == shown(x.ln(bits, :nearest_even))
    expect shown(x.sin(bits)) == shown(x.sin(bits, :nearest_even))
    expect shown(x.cos(bits)) == shown(x.cos(bits, :nearest_even))
    expect shown(x.tan(bits)) == shown(x.tan(bits, :nearest_even))
    expect shown(x.asin(bits)) == shown(x.asin(bits, :nearest_even))
    expect shown(x.acos(bits)) == shown(x.acos(bits, :nearest_even))
    expect shown(x.atan(bits)) == shown(x.atan(bits, :nearest_even))
    expect shown(x.atan2(x, bits)) == shown(x.atan2(x, bits, :nearest_even))
  }
}
