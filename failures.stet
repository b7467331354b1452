// The ways in which a call can fail.

part of anyfloat

// A calculation that has no answer, where IEEE 754 would give a NaN.
pub table Undefined            | message: LogLine {
  infinity_minus_infinity      | "infinity minus infinity is undefined"
  zero_times_infinity          | "zero times infinity is undefined"
  zero_over_zero               | "zero divided by zero is undefined"
  infinity_over_infinity       | "infinity divided by infinity is undefined"
  root_of_negative             | "a negative number has no square root"
  remainder_of_infinity        | "an infinity has no remainder"
  remainder_by_zero            | "a division by zero has no remainder"
  not_a_number                 | "a NaN has no value"
  logarithm_of_negative        | "a negative number has no logarithm"
  fractional_power_of_negative | "a negative number can only be raised to a whole power"
  sine_of_infinity             | "an infinity has no sine"
  cosine_of_infinity           | "an infinity has no cosine"
  tangent_of_infinity          | "an infinity has no tangent"
  arcsine_out_of_range         | "a number outside -1 to 1 has no arcsine"
  arccosine_out_of_range       | "a number outside -1 to 1 has no arccosine"
}

pub Undefined is Shown {
  fn text(self) -> LogLine { @message }
}

// The angle is finite and has an answer, but is past `angle_limit`.
pub data AngleTooLarge {}

pub AngleTooLarge is Shown {
  fn text(self) -> LogLine {
    "the angle is too large: its magnitude has to be below 2^1048576"
  }
}

// The text given to `Float.parse` isn't a number.
pub data InvalidNumber {}

pub InvalidNumber is Shown {
  fn text(self) -> LogLine { "expected a decimal number, such as -1.5e30 or inf" }
}
