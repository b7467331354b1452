// The claims restate IEEE 754's rules for zeros and infinities, and could misquote them. So these
// tests ask the processor, for every mix of such operands.

import anyfloat { Float, Rounded, Rounding, Undefined }

// Every sum, product and quotient of these is exact.
const specials = [0.0, -0.0, 1.0, -1.0, 4.0, -4.0, F64.infinity(), -F64.infinity()]

fn exactly(number: F64) -> Float { Float.from_f64(number).value }

// Expects the processor's answer, and a failure just where that's a NaN.
fn expect_like_f64(expected: F64, call: fn() -> Rounded<Float> fails Undefined) {
  answer = call() catch _ {
    expect expected.is_nan()
    return
  }

  expect answer.value.to_f64().value.bits() == expected.bits()
  expect answer.accuracy == :exact and answer.value.precision == 9
}

test "products, quotients and roots of zeros and infinities are the processor's" {
  (x, y, rounding) = (each(specials), each(specials), each(Rounding.all))
  expect_like_f64(x * y, () => exactly(x).mul(exactly(y), 9, rounding))
  expect_like_f64(x / y, () => exactly(x).div(exactly(y), 9, rounding))
  expect_like_f64(x.sqrt(), () => exactly(x).sqrt(9, rounding))
}

test "sums of zeros and infinities are the processor's" {
  (x, y, rounding) = (each(specials), each(specials), each(Rounding.all))

  // The processor rounds to nearest. Toward negative, a zero's sign is the mirror image of that.
  mirror = if rounding == :toward_negative { -1.0 } else { 1.0 }
  expect_like_f64(mirror * (mirror * x + mirror * y), () => exactly(x).add(exactly(y), 9, rounding))
  expect_like_f64(mirror * (mirror * x - mirror * y), () => exactly(x).sub(exactly(y), 9, rounding))
  for z in specials {
    expected = mirror * (mirror * x).mul_add(y, mirror * z)
    expect_like_f64(expected, () => exactly(x).mul_add(exactly(y), exactly(z), 9, rounding))
  }
}

test "powers of zeros, ones and infinities are the processor's" {
  (x, y, rounding) = (each(specials), each(specials), each(Rounding.all))
  for scale in [1.0, 0.25] {
    for power in [y, y / 2.0] {
      expect_like_f64(
        (x * scale).pow(power),
        () => exactly(x * scale).pow(exactly(power), 9, rounding),
      )
    }
  }
}

test "the angles of points with zeros and infinities are the processor's" {
  (y, x) = (each(specials), each(specials))
  expect exactly(y).atan2(exactly(x)).value.to_f64().value.bits() == y.atan2(x).bits()
}
