// The operations on floats. Each settles signs, zeros and infinities here, has core/ work out
// enough of the true answer, and rounds that once.
//
// If the precision is left out, it's the highest of the operands'.

part of anyfloat

// A calculation that has no answer, where IEEE 754 would give a NaN.
pub table Undefined       | message: Str {
  infinity_minus_infinity | "infinity minus infinity is undefined"
}

pub Undefined is Shown {
  fn text(self) -> LogLine { "{@message}" }
}

// Returns the sum.
pub fn Float.add(
  self,
  other: Float,
  precision: Precision? = none,
  rounding: Rounding = :nearest_even,
) -> Rounded<Float> fails Undefined {
  bits = precision else max(@precision, other.precision)
  signed_sum(@is_negative, @magnitude, other.is_negative, other.magnitude, bits, rounding)
}

// Returns this value minus the other.
pub fn Float.sub(
  self,
  other: Float,
  precision: Precision? = none,
  rounding: Rounding = :nearest_even,
) -> Rounded<Float> fails Undefined {
  bits = precision else max(@precision, other.precision)
  signed_sum(@is_negative, @magnitude, not other.is_negative, other.magnitude, bits, rounding)
}

fn signed_sum(
  is_left_negative: Bool,
  left: Magnitude,
  is_right_negative: Bool,
  right: Magnitude,
  bits: Precision,
  rounding: Rounding,
) -> Rounded<Float> fails Undefined {
  signs_agree = is_left_negative == is_right_negative
  if left is :infinite and right is :infinite and not signs_agree { fail :infinity_minus_infinity }
  :finite(a) = left else return exactly(is_left_negative, :infinite, bits)
  :finite(b) = right else return exactly(is_right_negative, :infinite, bits)
  if signs_agree {
    return round_once(is_left_negative, sums.sum(a, b, bits), bits, rounding)
  }

  match a.compare(b) {
    // As in IEEE 754, x - x is +0 in every direction but one.
    0 => exactly(rounding == :toward_negative, :finite(Dyadic.zero()), bits)
    1 => round_once(is_left_negative, sums.difference(a, b, bits), bits, rounding)
    else => round_once(is_right_negative, sums.difference(b, a, bits), bits, rounding)
  }
}
