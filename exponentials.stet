// Exponentials, logarithms and powers. Each settles the exact answers here, and has core/ bound the
// others.

part of anyfloat

// Returns e to the power of this value.
pub fn Float.exp(
  self,
  precision: Precision? = none,
  rounding: Rounding = :nearest_even,
) -> Rounded<Float> {
  wanted = precision else @precision
  :finite(x) = @magnitude else return zero_or_infinity(false, not @is_negative, wanted)
  if x.is_zero() { return exact_one(false, wanted) }

  round_enclosed(wanted, rounding, bits => {
    growth.exponential(Interval.exactly(x, bits).signed(@is_negative), bits).signed(false)
  })
}

fn zero_or_infinity(is_negative: Bool, is_infinite: Bool, precision: Precision) -> Rounded<Float> {
  if is_infinite {
    exact_infinity(is_negative, precision)
  } else {
    exact_zero(is_negative, precision)
  }
}

fn exact_one(is_negative: Bool, precision: Precision) -> Rounded<Float> {
  round_once(is_negative, Truncated { kept: Dyadic.one() }, precision, :nearest_even)
}
