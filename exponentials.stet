// Exponentials, logarithms and powers. Each settles the exact answers here, and has core/ bound the
// others.

part of anyfloat

// Returns e to the power of this value.
pub fn Float.exp(
  self,
  precision: Precision? = none,
  rounding: Rounding = :nearest_even,
) -> Rounded<Float> {
  spec wanted = precision else @precision

  claim if @is_zero() {
    is_exactly(result, false, two_to(0), wanted)
  } else if not @is_infinite() {
    any growth.exponential returned bounds {
      is_rounded_within(result, false, bounds, wanted, rounding)
    }
  } else if @is_negative {
    is_exactly(result, false, 0, wanted)
  } else {
    is_exact_infinity(result, false, wanted)
  }

  result_bits = precision else @precision
  :finite(x) = @magnitude else return zero_or_infinity(false, not @is_negative, result_bits)
  if x.is_zero() { return exact_one(false, result_bits) }

  round_enclosed(result_bits, rounding, @precision, working_bits => {
    argument = Interval.exactly(x, working_bits).signed(@is_negative)
    growth.exponential(argument, working_bits).signed(false)
  })
}

// Returns the natural logarithm. That of either zero is minus infinity.
pub fn Float.ln(
  self,
  precision: Precision? = none,
  rounding: Rounding = :nearest_even,
) -> Rounded<Float> fails Undefined {
  spec wanted = precision else @precision

  claim if @is_zero() {
    succeeds and is_exact_infinity(result, true, wanted)
  } else if @is_negative {
    fails :logarithm_of_negative
  } else if @unsigned() == two_to(0) {
    succeeds and is_exactly(result, false, 0, wanted)
  } else if not @is_infinite() {
    succeeds and any growth.logarithm returned bounds {
      is_rounded_within(result, bounds.is_negative, bounds.magnitude, wanted, rounding)
    }
  } else {
    succeeds and is_exact_infinity(result, false, wanted)
  }

  if @is_negative and not @is_zero() { fail :logarithm_of_negative }

  result_bits = precision else @precision
  :finite(x) = @magnitude else return exact_infinity(false, result_bits)
  if x.is_zero() { return exact_infinity(true, result_bits) }
  if @magnitude.versus_one() == 0 { return exact_zero(false, result_bits) }
  round_enclosed(result_bits, rounding, @precision, working_bits => {
    growth.logarithm(x, working_bits)
  })
}

// Returns this value to a power, which has to be whole if this is a finite negative number.
// Anything to the power zero is 1, and so is any power of 1.
pub fn Float.pow(
  self,
  power: Float,
  precision: Precision? = none,
  rounding: Rounding = :nearest_even,
) -> Rounded<Float> fails Undefined {
  spec wanted = precision else max(@precision, power.precision)
  spec is_odd = not power.is_infinite() and power.unsigned() % two_to(1) == two_to(0)
  spec has_sign = @is_negative and is_odd

  claim if are_finite(self, power) and @value() < 0 and power.unsigned() % two_to(0) != 0 {
    fails :fractional_power_of_negative
  } else if power.is_zero() or @unsigned() == two_to(0) {
    succeeds and is_exactly(result, has_sign, two_to(0), wanted)
  } else if are_finite(self, power) and not @is_zero() {
    succeeds
      and (any powers.exact_power returned some(answer) {
        powers.is_power(answer.value(), @unsigned(), power.unsigned(), power.is_negative)
          and is_rounded(result, has_sign, Truth { grains: answer.value() }, wanted, rounding)
      }
        or any growth.power returned bounds {
          is_rounded_within(result, has_sign, bounds, wanted, rounding)
        })
  } else if (@is_infinite() or @unsigned() > two_to(0)) != power.is_negative {
    succeeds and is_exact_infinity(result, has_sign, wanted)
  } else {
    succeeds and is_exactly(result, has_sign, 0, wanted)
  }

  parity = power.magnitude.parity()
  if @is_negative and not @is_zero() and not @is_infinite() and parity == :fractional {
    fail :fractional_power_of_negative
  }

  result_bits = precision else max(@precision, power.precision)
  is_negative = @is_negative and parity == :odd
  versus_one = @magnitude.versus_one()
  if power.is_zero() or versus_one == 0 { return exact_one(is_negative, result_bits) }

  if @magnitude is :finite(x) and not x.is_zero() and power.magnitude is :finite(y) {
    // A tie has one more bit than the precision.
    if powers.exact_power(x, y, power.is_negative, result_bits + 1) is some(kept) {
      return round_once(is_negative, Truncated { kept }, result_bits, rounding)
    }

    return round_enclosed(result_bits, rounding, max(@precision, power.precision), working_bits => {
      growth.power(x, y, power.is_negative, working_bits).signed(is_negative)
    })
  }

  zero_or_infinity(is_negative, (versus_one > 0) != power.is_negative, result_bits)
}

type Parity = even | odd | fractional

// As a power, an infinity acts like an even number.
fn Magnitude.parity(self) -> Parity {
  claim (result == :fractional) == (@value() % two_to(0) != 0)
  claim (result == :odd) == (@value() % two_to(1) == two_to(0))

  :finite(number) = self else return :even
  lowest_place = number.reduced().exponent
  proof lowest_bit_decides(number.reduced())
  if number.is_zero() or lowest_place > 0 {
    :even
  } else if lowest_place == 0 {
    :odd
  } else {
    :fractional
  }
}

fn zero_or_infinity(is_negative: Bool, is_infinite: Bool, precision: Precision) -> Rounded<Float> {
  if is_infinite {
    exact_infinity(is_negative, precision)
  } else {
    exact_zero(is_negative, precision)
  }
}
