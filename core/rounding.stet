// The directions of rounding, and the one place where a number's low bits are dropped.

part proofs/rounding

import big { Nat, bit_size, power }
import ./dyadic { Dyadic, Exponent, Truncated }
import ./grains { Truth, top_of, two_to }
import ./mantissas { has_low_bits, plus_one, shifted_down }

// Which of its two neighbors an answer becomes, if it can't be held exactly.
pub type Rounding =
  | nearest_even
  | nearest_away
  | toward_zero
  | away_from_zero
  | toward_positive
  | toward_negative

// Where a result lies on the number line: at the true answer, above it or below it.
pub type Accuracy = exact | rounded_up | rounded_down

// A result, and the note of how it was rounded.
pub data Rounded<T> { value: T, accuracy: Accuracy }

// How large the dropped digits are, beside one in the last place that's kept.
pub type Dropped = nothing | under_half | half | over_half

// The multiple of `step` that an answer's magnitude should be rounded to. Both are in grains.
pub spec fn chosen_multiple(is_negative: Bool, truth: Truth, step: Int, rounding: Rounding) -> Int {
  opaque

  require step > 0

  count = truth.grains / step
  (inner, outer) = (count * step, count * step + step)
  if truth.versus(inner) == 0 { return inner }

  versus_middle = truth.versus(inner + step / 2)
  match rounding {
    :nearest_even if versus_middle == 0 and count % 2 == 0 => inner
    :nearest_even | :nearest_away => if versus_middle < 0 { inner } else { outer }
    :toward_zero => inner
    :away_from_zero => outer
    :toward_positive => if is_negative { inner } else { outer }
    :toward_negative => if is_negative { outer } else { inner }
  }
}

// The note that's true of a result with the answer's sign, and a magnitude of so many grains.
pub spec fn true_note(is_negative: Bool, truth: Truth, magnitude: Int) -> Accuracy {
  order = if is_negative { -truth.versus(magnitude) } else { truth.versus(magnitude) }
  if order == 0 { :exact } else if order < 0 { :rounded_up } else { :rounded_down }
}

// Whether a magnitude and its note are right for an answer that's rounded to a multiple of 2^place.
pub spec fn is_rounded_at(
  rounded: Rounded<Dyadic>,
  is_negative: Bool,
  truth: Truth,
  place: Int,
  rounding: Rounding,
) -> Bool {
  rounded.value.value() == chosen_multiple(is_negative, truth, two_to(place), rounding)
    and rounded.accuracy == true_note(is_negative, truth, rounded.value.value())
}

// Whether to add one in the last place of a magnitude, after digits were dropped from it.
pub fn goes_outward(rounding: Rounding, is_negative: Bool, is_odd: Bool, dropped: Dropped) -> Bool {
  dropped != :nothing and match rounding {
    :nearest_even => dropped == :over_half or (dropped == :half and is_odd)
    :nearest_away => dropped != :under_half
    :toward_zero => false
    :away_from_zero => true
    :toward_positive => not is_negative
    :toward_negative => is_negative
  }
}

// Whether an answer that's too large becomes an infinity, and not the largest finite value.
pub fn overflows_to_infinity(rounding: Rounding, is_negative: Bool) -> Bool {
  goes_outward(rounding, is_negative, is_odd: true, dropped: :over_half)
}

// The note for a result that isn't exact, and is either further from zero than the truth or nearer.
pub fn inexact(is_negative: Bool, went_outward: Bool) -> Accuracy {
  if went_outward == is_negative { :rounded_down } else { :rounded_up }
}

// Rounds a magnitude to a multiple of 2^place.
pub fn to_place(
  is_negative: Bool,
  take number: Truncated,
  place: Exponent,
  rounding: Rounding,
) -> Rounded<Dyadic> {
  // Without a bit below the place, there's no telling which neighbor is nearer.
  require not number.has_more or number.kept.exponent < place
  claim result.value.exponent == max(place, (old number).kept.exponent)
  claim if place <= (old number).kept.exponent { result.value == (old number).kept }
  claim every truth: Truth {
    if (old number).leads(truth) { is_rounded_at(result, is_negative, truth, place, rounding) }
  } by {
    bits_decide(old number, result, is_negative, truth, place, rounding)
  }

  Truncated { kept, has_more } = take number
  if place <= kept.exponent { return Rounded { value: kept, accuracy: :exact } }

  (whole, dropped) = drop_bits(take kept.mantissa, place - kept.exponent, has_more)
  proof big.bit_size_is_monotonic(whole.value(), (old number).kept.mantissa.value())
  is_outward = goes_outward(rounding, is_negative, whole.is_odd(), dropped)
  mantissa = if is_outward { plus_one(whole) } else { whole }
  Rounded {
    value: Dyadic { mantissa, exponent: place },
    accuracy: if dropped == :nothing { :exact } else { inexact(is_negative, is_outward) },
  }
}

// Rounds a magnitude so that its mantissa has no more than `bits` bits.
pub fn to_bits(
  is_negative: Bool,
  take number: Truncated,
  bits: Size,
  rounding: Rounding,
) -> Rounded<Dyadic> {
  spec top = (old number).kept.exponent + (old number).kept.width()

  require bits >= 1, not number.kept.is_zero()
  claim result.value.width() <= bits and result.value.value() >= two_to(top - 1)
  claim every truth: Truth {
    if (old number).leads(truth) {
      is_rounded_at(result, is_negative, truth, top - bits, rounding)
    }
  }

  spec example = Truth { grains: number.kept.value(), has_fraction: number.has_more }

  // This makes to_place's claim apply to the example.
  prove number.leads(example)
  proof number.kept.shares_top(example.grains)

  place = number.kept.top() - bits
  var rounded = to_place(is_negative, number, place, rounding)
  proof stays_in_octave(rounded, is_negative, example, bits, rounding)

  // A carry out of the top leaves a power of two, which loses nothing by a shift.
  if rounded.value.mantissa.bit_length() > bits {
    rounded.value = Dyadic { mantissa: rounded.value.mantissa.shr(1), exponent: place + 1 }
  }

  rounded
}

// Drops the lowest `count` bits, which may be far more than the mantissa has.
fn drop_bits(take mantissa: Nat, count: Int, has_more: Bool) -> (Nat, Dropped) {
  require count >= 1
  claim result.0.value() == (old mantissa).value() / power(2, count)
  claim result.1 == dropped_by((old mantissa).value(), count, has_more)

  proof grains.size_decides(mantissa.value(), count - 1)
  if count > mantissa.bit_length() {
    return (Nat.zero(), dropped_part(false, has_more or not mantissa.is_zero()))
  }

  has_lower_bits = has_more or has_low_bits(mantissa, count - 1)
  dropped = dropped_part(mantissa.has_bit(count - 1), has_lower_bits)
  (shifted_down(mantissa, count), dropped)
}

table dropped_part(has_half_bit: Bool, has_lower_bits: Bool) -> Dropped {
  false | false => :nothing
  false | true  => :under_half
  true  | false => :half
  true  | true  => :over_half
}
