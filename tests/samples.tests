// Operands and shorthands for the other tests.

import anyfloat { Accuracy, Float, Precision, Rounded }
import big { Integer }

// mantissa * 2^exponent, which has to fit the precision.
pub fn float(mantissa: Int, exponent: Int = 0, precision: Precision = 64) -> Float {
  made = Float.from_parts(Integer.from_int(mantissa), exponent, precision)
  expect made.accuracy == :exact
  made.value
}

// A value's sign and exact magnitude, such as "-3p4" for -3 * 2^4.
pub fn spelled(x: Float) -> Text {
  sign = if x.is_negative { "-" } else { "" }
  parts = x.parts() else return "{sign}inf"
  if x.is_zero() { "{sign}0" } else { "{parts.mantissa}p{parts.exponent}" }
}

pub fn outcome(rounded: Rounded<Float>) -> (Text, Accuracy) {
  (spelled(rounded.value), rounded.accuracy)
}
