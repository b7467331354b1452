// Exponentials, logarithms and powers. Each settles the exact answers here, and has core/ bound the
// others.

part of anyfloat

// Returns e to the power of this value.
pub fn Float.exp(
  self,
  precision: Precision? = none,
  rounding: Rounding = :nearest_even,
) -> Rounded<Float> {
  wanted = precision else @precision
  :finite(x) = @magnitude else return zero_or_infinity(false, not @is_negative, wanted)
  if x.is_zero() { return exact_one(false, wanted) }

  round_enclosed(wanted, rounding, bits => {
    growth.exponential(Interval.exactly(x, bits).signed(@is_negative), bits).signed(false)
  })
}

// Returns the natural logarithm. That of either zero is minus infinity.
pub fn Float.ln(
  self,
  precision: Precision? = none,
  rounding: Rounding = :nearest_even,
) -> Rounded<Float> fails Undefined {
  if @is_negative and not @is_zero() { fail :logarithm_of_negative }

  wanted = precision else @precision
  :finite(x) = @magnitude else return exact_infinity(false, wanted)
  if x.is_zero() { return exact_infinity(true, wanted) }
  if @magnitude.versus_one() == 0 { return exact_zero(false, wanted) }
  round_enclosed(wanted, rounding, bits => growth.logarithm(x, bits))
}

// Returns -1, 0 or 1, as this magnitude is less than, equal to or greater than 1.
fn Magnitude.versus_one(self) -> Int { @compare(:finite(Dyadic.one())) }

fn zero_or_infinity(is_negative: Bool, is_infinite: Bool, precision: Precision) -> Rounded<Float> {
  if is_infinite {
    exact_infinity(is_negative, precision)
  } else {
    exact_zero(is_negative, precision)
  }
}

fn exact_one(is_negative: Bool, precision: Precision) -> Rounded<Float> {
  round_once(is_negative, Truncated { kept: Dyadic.one() }, precision, :nearest_even)
}
