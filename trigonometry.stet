// Pi and the functions of angles, which are in radians.

part of anyfloat

// `sin`, `cos` and `tan` take angles whose magnitude is below 2^angle_limit. An angle needs as many
// bits of pi as its exponent.
pub const angle_limit = 1 << 20

// The angle is finite and has an answer, but is past the limit.
pub data AngleTooLarge {}

pub AngleTooLarge is Shown {
  fn text(self) -> LogLine {
    "the angle is too large: its magnitude has to be below 2^1048576"
  }
}

// Returns pi.
pub fn Float.pi(precision: Precision, rounding: Rounding = :nearest_even) -> Rounded<Float> {
  round_enclosed(precision, rounding, bits => pi(bits).signed(false))
}

// Returns the sine.
pub fn Float.sin(
  self,
  precision: Precision? = none,
  rounding: Rounding = :nearest_even,
) -> Rounded<Float> fails Undefined | AngleTooLarge {
  :finite(angle) = @magnitude else fail Undefined.sine_of_infinity
  if angle.top() > angle_limit { fail AngleTooLarge {} }

  wanted = precision else @precision
  if angle.is_zero() { return exact_zero(@is_negative, wanted) }
  round_enclosed(wanted, rounding, bits => angles.sine(angle, bits).negated_if(@is_negative))
}

// Returns the cosine.
pub fn Float.cos(
  self,
  precision: Precision? = none,
  rounding: Rounding = :nearest_even,
) -> Rounded<Float> fails Undefined | AngleTooLarge {
  :finite(angle) = @magnitude else fail Undefined.cosine_of_infinity
  if angle.top() > angle_limit { fail AngleTooLarge {} }

  wanted = precision else @precision
  if angle.is_zero() { return exact_one(false, wanted) }
  round_enclosed(wanted, rounding, bits => angles.cosine(angle, bits))
}

// Returns the tangent.
pub fn Float.tan(
  self,
  precision: Precision? = none,
  rounding: Rounding = :nearest_even,
) -> Rounded<Float> fails Undefined | AngleTooLarge {
  :finite(angle) = @magnitude else fail Undefined.tangent_of_infinity
  if angle.top() > angle_limit { fail AngleTooLarge {} }

  wanted = precision else @precision
  if angle.is_zero() { return exact_zero(@is_negative, wanted) }
  round_enclosed(wanted, rounding, bits => angles.tangent(angle, bits).negated_if(@is_negative))
}
