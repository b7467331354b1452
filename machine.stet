// Conversions to and from the machine's own numbers.

part of anyfloat

const f64_precision = 53
const f64_lowest_place = -1074
const f64_exponent_limit = 1024

// The weight of a normal F64's leading bit, which isn't stored. The exponent's field starts here.
const f64_leading_bit: u64 = 1 << 52

// The magnitude of a finite F64, from its fields as IEEE 754 defines them.
spec fn f64_magnitude(bits: Int) -> Int {
  (field, fraction) = (bits / (1 << 52) % 2048, bits % (1 << 52))
  if field == 0 { fraction * two_to(-1074) } else { ((1 << 52) + fraction) * two_to(field - 1075) }
}

spec fn has_sign_bit(number: F64) -> Bool { number.bits() >= 1 << 63 }

// As `is_rounded`, for an F64. It has 53 bits, none of them below 2^-1074, and is under 2^1024.
spec fn is_rounded_f64(
  rounded: Rounded<F64>,
  is_negative: Bool,
  truth: Truth,
  rounding: Rounding,
) -> Bool {
  Rounded { value, accuracy } = rounded
  step = two_to(max(top_of(truth.grains) - 53, -1074))
  chosen = round.chosen_multiple(is_negative, truth, step, rounding)
  overflows = chosen >= two_to(1024)
  if overflows and not is_inward(rounding, is_negative) {
    return not value.is_finite()
      and accuracy == if is_negative { :rounded_down } else { :rounded_up }
  }

  magnitude = if overflows { two_to(1024) - two_to(1024 - 53) } else { chosen }
  value.is_finite()
    and f64_magnitude(value.bits()) == magnitude
    and accuracy == round.true_note(is_negative, truth, magnitude)
}

// Converts an F64, which is exact at the default precision. An F64 such as 0.1 has already been
// rounded to 53 bits, so use `parse` for a decimal constant.
pub fn Float.from_f64(
  number: F64,
  precision: Precision = f64_precision,
  rounding: Rounding = :nearest_even,
) -> Rounded<Float> fails Undefined {
  spec truth = Truth { grains: f64_magnitude(number.bits()) }

  claim never panics
  claim if number.is_nan() {
    fails :not_a_number
  } else if number.is_finite() {
    succeeds and is_rounded(result, has_sign_bit(number), truth, precision, rounding)
  } else {
    succeeds and is_exact_infinity(result, has_sign_bit(number), precision)
  }

  if number.is_nan() { fail :not_a_number }
  is_negative = number.bits() >> 63 == 1
  if not number.is_finite() { return exact_infinity(is_negative, precision) }

  // Subnormals, whose field is 0, have the same last place as the numbers whose field is 1.
  bits = number.abs().bits()
  octave = max(bits / f64_leading_bit, 1) - 1
  mantissa = Nat.from_u64(bits - octave * f64_leading_bit)
  kept = Dyadic { mantissa, exponent: f64_lowest_place + Int(octave) }
  round_once(is_negative, Truncated { kept }, precision, rounding)
}

// Rounds once to an F64, which may be a subnormal or an infinity.
pub fn Float.to_f64(self, rounding: Rounding = :nearest_even) -> Rounded<F64> {
  spec truth = Truth { grains: @unsigned() }

  claim never panics
  claim not result.value.is_nan() and has_sign_bit(result.value) == @is_negative
  claim if @is_infinite() {
    not result.value.is_finite() and result.accuracy == :exact
  } else {
    is_rounded_f64(result, @is_negative, truth, rounding)
  }

  :finite(kept) = @magnitude
    else return Rounded { value: @signed_f64(F64.infinity()), accuracy: :exact }
  if kept.is_zero() { return Rounded { value: @signed_f64(0.0), accuracy: :exact } }

  place = max(kept.top() - f64_precision, f64_lowest_place)
  Rounded { value, accuracy } = round.to_place(@is_negative, Truncated { kept }, place, rounding)
  proof {
    prove Truncated { kept }.leads(truth)
    kept.shares_top(truth.grains)
    value.is_below_top(f64_exponent_limit)
    f64_neighbors(@is_negative, truth, rounding)
  }

  if value.top() > f64_exponent_limit {
    is_infinite = round.overflows_to_infinity(rounding, @is_negative)
    last = @signed_f64(if is_infinite { F64.infinity() } else { F64.max_value() })
    return Rounded { value: last, accuracy: round.inexact(@is_negative, is_infinite) }
  }

  Rounded { value: @signed_f64(packed_f64(value.mantissa_at(place), place)), accuracy }
}

fn Float.signed_f64(self, unsigned: F64) -> F64 {
  proved require unsigned.bits() <= F64.infinity().bits()
  claim result.bits() == unsigned.bits() + if @is_negative { 1 << 63 } else { 0 }

  if @is_negative { -unsigned } else { unsigned }
}

// Returns mantissa * 2^place, where that's the place of the F64's last bit.
fn packed_f64(mantissa: Nat, place: Int) -> F64 {
  proved require fits_f64(mantissa.value(), place)
  claim never panics
  claim result.bits() < F64.infinity().bits()
  claim f64_magnitude(result.bits()) == mantissa.value() * two_to(place)

  proof f64_fields(mantissa.value(), place)
  low_bits = mantissa.to_u64() else panic("it was rounded to 53 bits")
  F64.from_bits(u64(place - f64_lowest_place) * f64_leading_bit + low_bits)
}

// Rounds to a whole number, or returns none if that doesn't fit in an Int.
pub fn Float.to_int(self, rounding: Rounding = :nearest_even) -> Rounded<Int>? {
  spec truth = Truth { grains: @unsigned() }
  spec chosen = round.chosen_multiple(@is_negative, truth, two_to(0), rounding)
  spec wanted = with_sign(@is_negative, chosen / two_to(0))

  claim never panics
  claim (result is none) == (@is_infinite() or not Int.min_value() <= wanted <= Int.max_value())
  claim if result is some(rounded) {
    rounded.value == wanted and rounded.accuracy == round.true_note(@is_negative, truth, chosen)
  }

  :finite(kept) = @magnitude else return none
  proof {
    prove Truncated { kept }.leads(truth)
    kept.is_below_top(64)
    grains.two_to_splits(64, 0)
    round.stops_at_multiple(@is_negative, truth, two_to(0), rounding, 1 << 64)
  }

  if not kept.is_zero() and kept.top() > 64 { return none }

  Rounded { value, accuracy } = round.to_place(@is_negative, Truncated { kept }, 0, rounding)
  whole = Integer.from_sign_and_magnitude(@is_negative, value.mantissa_at(0))
  Rounded { value: try whole.to_int(), accuracy }
}
