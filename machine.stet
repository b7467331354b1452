// Conversions to and from the machine's own numbers.

part of anyfloat

const f64_precision = 53
const f64_lowest_place = -1074
const f64_exponent_limit = 1024

// The weight of a normal F64's leading bit, which isn't stored. The exponent's field starts here.
const f64_leading_bit: u64 = 1 << 52

// Converts an F64, which is exact at the default precision. An F64 such as 0.1 has already been
// rounded to 53 bits, so use `parse` for a decimal constant.
pub fn Float.from_f64(
  number: F64,
  precision: Precision = f64_precision,
  rounding: Rounding = :nearest_even,
) -> Rounded<Float> fails Undefined {
  if number.is_nan() { fail :not_a_number }
  is_negative = number.bits() >> 63 == 1
  if not number.is_finite() { return exact_infinity(is_negative, precision) }

  // Subnormals, whose field is 0, have the same last place as the numbers whose field is 1.
  bits = number.abs().bits()
  octave = max(bits / f64_leading_bit, 1) - 1
  mantissa = Nat.from_u64(bits - octave * f64_leading_bit)
  kept = Dyadic { mantissa, exponent: f64_lowest_place + Int(octave) }
  round_once(is_negative, Truncated { kept }, precision, rounding)
}

// Rounds once to an F64, which may be a subnormal or an infinity.
pub fn Float.to_f64(self, rounding: Rounding = :nearest_even) -> Rounded<F64> {
  sign = if @is_negative { -1.0 } else { 1.0 }
  :finite(kept) = @magnitude else return Rounded { value: sign * F64.infinity(), accuracy: :exact }
  if kept.is_zero() { return Rounded { value: sign * 0.0, accuracy: :exact } }

  place = max(kept.top() - f64_precision, f64_lowest_place)
  Rounded { value, accuracy } = round.to_place(@is_negative, Truncated { kept }, place, rounding)
  if value.top() > f64_exponent_limit {
    is_infinite = round.overflows_to_infinity(rounding, @is_negative)
    magnitude = if is_infinite { F64.infinity() } else { F64.max_value() }
    return Rounded { value: sign * magnitude, accuracy: round.inexact(@is_negative, is_infinite) }
  }

  mantissa = value.mantissa_at(place).to_u64() else panic("it was rounded to 53 bits")
  bits = u64(place - f64_lowest_place) * f64_leading_bit + mantissa
  Rounded { value: sign * F64.from_bits(bits), accuracy }
}

// Rounds to a whole number, or returns none if that doesn't fit in an Int.
pub fn Float.to_int(self, rounding: Rounding = :nearest_even) -> Rounded<Int>? {
  spec truth = Truth { grains: @unsigned() }
  spec chosen = round.chosen_multiple(@is_negative, truth, two_to(0), rounding)
  spec wanted = with_sign(@is_negative, chosen / two_to(0))

  claim never panics
  claim (result is none) == (@is_infinite() or not Int.min_value() <= wanted <= Int.max_value())
  claim if result is some(rounded) {
    rounded.value == wanted and rounded.accuracy == round.true_note(@is_negative, truth, chosen)
  }

  :finite(kept) = @magnitude else return none
  proof {
    prove Truncated { kept }.leads(truth)
    kept.is_below_top(64)
    grains.two_to_splits(64, 0)
    big.power_of_two_is_shift(64)
    round.stops_at_multiple(@is_negative, truth, two_to(0), rounding, 1 << 64)
  }

  if not kept.is_zero() and kept.top() > 64 { return none }

  Rounded { value, accuracy } = round.to_place(@is_negative, Truncated { kept }, 0, rounding)
  whole = Integer.from_sign_and_magnitude(@is_negative, value.mantissa_at(0))
  Rounded { value: try whole.to_int(), accuracy }
}
