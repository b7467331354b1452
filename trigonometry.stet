// Pi and the functions of angles, which are in radians.

part of anyfloat

// `sin`, `cos` and `tan` take angles whose magnitude is below 2^angle_limit. An angle needs as many
// bits of pi as its exponent.
pub const angle_limit = 1 << 20

// Returns pi.
pub fn Float.pi(precision: Precision, rounding: Rounding = :nearest_even) -> Rounded<Float> {
  claim any pi returned bounds {
    is_rounded_within(result, false, bounds, precision, rounding)
  }

  round_enclosed(precision, rounding, operand_bits: none, working_bits => {
    pi(working_bits).signed(false)
  })
}

// Returns the sine.
pub fn Float.sin(
  self,
  precision: Precision? = none,
  rounding: Rounding = :nearest_even,
) -> Rounded<Float> fails Undefined | AngleTooLarge {
  spec wanted = precision else @precision

  claim if @is_infinite() {
    fails Undefined.sine_of_infinity
  } else if @unsigned() >= two_to(1048576) {
    fails AngleTooLarge {}
  } else if @is_zero() {
    succeeds and is_exactly(result, @is_negative, 0, wanted)
  } else {
    succeeds and any angles.sine returned bounds {
      is_rounded_within(
        result,
        bounds.is_negative != @is_negative,
        bounds.magnitude,
        wanted,
        rounding,
      )
    }
  }

  :finite(angle) = @magnitude else fail Undefined.sine_of_infinity
  check_angle_limit(angle)

  result_bits = precision else @precision
  if angle.is_zero() { return exact_zero(@is_negative, result_bits) }
  round_enclosed(result_bits, rounding, @precision, working_bits => {
    angles.sine(angle, working_bits).negated_if(@is_negative)
  })
}

// Returns the cosine.
pub fn Float.cos(
  self,
  precision: Precision? = none,
  rounding: Rounding = :nearest_even,
) -> Rounded<Float> fails Undefined | AngleTooLarge {
  spec wanted = precision else @precision

  claim if @is_infinite() {
    fails Undefined.cosine_of_infinity
  } else if @unsigned() >= two_to(1048576) {
    fails AngleTooLarge {}
  } else if @is_zero() {
    succeeds and is_exactly(result, false, two_to(0), wanted)
  } else {
    succeeds and any angles.cosine returned bounds {
      is_rounded_within(result, bounds.is_negative, bounds.magnitude, wanted, rounding)
    }
  }

  :finite(angle) = @magnitude else fail Undefined.cosine_of_infinity
  check_angle_limit(angle)

  result_bits = precision else @precision
  if angle.is_zero() { return exact_one(false, result_bits) }
  round_enclosed(result_bits, rounding, @precision, working_bits => {
    angles.cosine(angle, working_bits)
  })
}

// Returns the tangent.
pub fn Float.tan(
  self,
  precision: Precision? = none,
  rounding: Rounding = :nearest_even,
) -> Rounded<Float> fails Undefined | AngleTooLarge {
  spec wanted = precision else @precision

  claim if @is_infinite() {
    fails Undefined.tangent_of_infinity
  } else if @unsigned() >= two_to(1048576) {
    fails AngleTooLarge {}
  } else if @is_zero() {
    succeeds and is_exactly(result, @is_negative, 0, wanted)
  } else {
    succeeds and any angles.tangent returned bounds {
      is_rounded_within(
        result,
        bounds.is_negative != @is_negative,
        bounds.magnitude,
        wanted,
        rounding,
      )
    }
  }

  :finite(angle) = @magnitude else fail Undefined.tangent_of_infinity
  check_angle_limit(angle)

  result_bits = precision else @precision
  if angle.is_zero() { return exact_zero(@is_negative, result_bits) }
  round_enclosed(result_bits, rounding, @precision, working_bits => {
    angles.tangent(angle, working_bits).negated_if(@is_negative)
  })
}

fn check_angle_limit(angle: Dyadic) fails AngleTooLarge {
  // A zero with a huge exponent would be refused, but no float has one.
  proved require can_hold(max_precision, angle)
  claim fails == (angle.value() >= two_to(angle_limit))

  proof angle.is_below_top(angle_limit)
  if angle.top() > angle_limit { fail AngleTooLarge {} }
}

// Returns the angle from -pi/2 to pi/2 whose sine is this value.
pub fn Float.asin(
  self,
  precision: Precision? = none,
  rounding: Rounding = :nearest_even,
) -> Rounded<Float> fails Undefined {
  spec wanted = precision else @precision

  claim if @is_infinite() or @unsigned() > two_to(0) {
    fails :arcsine_out_of_range
  } else if @is_zero() {
    succeeds and is_exactly(result, @is_negative, 0, wanted)
  } else {
    succeeds and any inverse_angles.arcsine returned bounds {
      is_rounded_within(result, @is_negative, bounds, wanted, rounding)
    }
  }

  :finite(sine) = @magnitude else fail :arcsine_out_of_range
  if @magnitude.versus_one() > 0 { fail :arcsine_out_of_range }

  result_bits = precision else @precision
  if sine.is_zero() { return exact_zero(@is_negative, result_bits) }
  round_enclosed(result_bits, rounding, @precision, working_bits => {
    inverse_angles.arcsine(sine, working_bits).signed(@is_negative)
  })
}

// Returns the angle from 0 to pi whose cosine is this value.
pub fn Float.acos(
  self,
  precision: Precision? = none,
  rounding: Rounding = :nearest_even,
) -> Rounded<Float> fails Undefined {
  spec wanted = precision else @precision

  claim if @is_infinite() or @unsigned() > two_to(0) {
    fails :arccosine_out_of_range
  } else if @value() == two_to(0) {
    succeeds and is_exactly(result, false, 0, wanted)
  } else {
    succeeds and any inverse_angles.arccosine returned bounds {
      is_rounded_within(result, false, bounds, wanted, rounding)
    }
  }

  :finite(cosine) = @magnitude else fail :arccosine_out_of_range
  versus_one = @magnitude.versus_one()
  if versus_one > 0 { fail :arccosine_out_of_range }

  result_bits = precision else @precision
  if versus_one == 0 and not @is_negative { return exact_zero(false, result_bits) }
  round_enclosed(result_bits, rounding, @precision, working_bits => {
    inverse_angles.arccosine(@is_negative, cosine, working_bits).signed(false)
  })
}

// Returns the angle from -pi/2 to pi/2 whose tangent is this value.
pub fn Float.atan(
  self,
  precision: Precision? = none,
  rounding: Rounding = :nearest_even,
) -> Rounded<Float> {
  spec wanted = precision else @precision

  claim if @is_zero() {
    is_exactly(result, @is_negative, 0, wanted)
  } else {
    any inverse_angles.angle_of returned bounds {
      is_rounded_within(result, @is_negative, bounds, wanted, rounding)
    }
  }

  @atan2(exact_one(false, 1).value, precision, rounding)
}

// Returns the angle of the point (x, y), from -pi to pi, where y is this value. It has y's sign. As
// in IEEE 754, an x of -0 counts as being on the left, so the origin has an angle too.
pub fn Float.atan2(
  self,
  x: Float,
  precision: Precision? = none,
  rounding: Rounding = :nearest_even,
) -> Rounded<Float> {
  spec wanted = precision else max(@precision, x.precision)

  claim if not x.is_negative and (@is_zero() or (x.is_infinite() and not @is_infinite())) {
    is_exactly(result, @is_negative, 0, wanted)
  } else {
    any inverse_angles.angle_of returned bounds {
      is_rounded_within(result, @is_negative, bounds, wanted, rounding)
    }
  }

  result_bits = precision else max(@precision, x.precision)
  (rise, run) = finite_direction(@magnitude, x.magnitude)
  if rise.is_zero() and not x.is_negative { return exact_zero(@is_negative, result_bits) }

  round_enclosed(result_bits, rounding, max(@precision, x.precision), working_bits => {
    across = Interval.exactly(run, working_bits).signed(x.is_negative)
    up = Interval.exactly(rise, working_bits)
    inverse_angles.angle_of(up, across, working_bits).signed(@is_negative)
  })
}

// A finite point that has the same angle, and isn't the origin.
fn finite_direction(y: Magnitude, x: Magnitude) -> (Dyadic, Dyadic) {
  :finite(rise) =
    y else return (Dyadic.one(), if x is :infinite { Dyadic.one() } else { Dyadic.zero() })
  if x is :finite(run) and not rise.is_zero() { (rise, run) } else { (Dyadic.zero(), Dyadic.one()) }
}
