part of rounding

spec fn dropped_by(mantissa: Int, count: Int, has_more: Bool) -> Dropped {
  rest = Truth { grains: mantissa % power(2, count), has_fraction: has_more }
  versus_half = rest.versus(power(2, count - 1))
  if rest.versus(0) == 0 { return :nothing }
  if versus_half < 0 { :under_half } else if versus_half == 0 { :half } else { :over_half }
}

// Whether this is what `to_place` makes of the number's bits.
spec fn follows_bits(
  number: Truncated,
  rounded: Rounded<Dyadic>,
  is_negative: Bool,
  place: Int,
  rounding: Rounding,
) -> Bool {
  count = place - number.kept.exponent
  if count <= 0 {
    return not number.has_more and rounded.value == number.kept and rounded.accuracy == :exact
  }

  whole = number.kept.mantissa.value() / power(2, count)
  dropped = dropped_by(number.kept.mantissa.value(), count, number.has_more)
  is_outward = goes_outward(rounding, is_negative, whole % 2 == 1, dropped)
  rounded.value.exponent == place
    and rounded.value.mantissa.value() == (if is_outward { whole + 1 } else { whole })
    and rounded.accuracy
      == if dropped == :nothing { :exact } else { inexact(is_negative, is_outward) }
}

// The leading bits of an answer round the same way as the answer does.
proof fn bits_decide(
  number: Truncated,
  rounded: Rounded<Dyadic>,
  is_negative: Bool,
  truth: Truth,
  place: Exponent,
  rounding: Rounding,
) {
  require number.leads(truth), follows_bits(number, rounded, is_negative, place, rounding)
  claim is_rounded_at(rounded, is_negative, truth, place, rounding)

  (mantissa, exponent) = (number.kept.mantissa.value(), number.kept.exponent)
  if place <= exponent {
    grains.two_to_splits(exponent, place)
    division_is_unique(truth.grains, two_to(place), mantissa * power(2, exponent - place), 0)
    return
  }

  half = power(2, place - exponent - 1)
  grains.two_to_splits(place, exponent)
  scale_up(mantissa, number.has_more, half, two_to(exponent), truth, two_to(place))
}

// The same fact, with no powers: the mantissa's last place is `unit` grains.
proof fn scale_up(mantissa: Int, has_more: Bool, half: Int, unit: Int, truth: Truth, step: Int) {
  spec whole = mantissa / (2 * half)
  spec rest = Truth { grains: mantissa % (2 * half), has_fraction: has_more }

  require mantissa >= 0, half > 0, unit > 0, step == 2 * half * unit
  require mantissa * unit <= truth.grains < mantissa * unit + unit
  require has_more == (truth.versus(mantissa * unit) != 0)

  claim step > 0 and truth.grains / step == whole
  claim truth.versus(whole * step) == rest.versus(0)
  claim truth.versus(whole * step + step / 2) == rest.versus(half)
}

// Rounding never passes a multiple of the step.
pub proof fn stops_at_multiple(
  is_negative: Bool,
  truth: Truth,
  step: Int,
  rounding: Rounding,
  count: Int,
) {
  spec chosen = chosen_multiple(is_negative, truth, step, rounding)

  require truth.grains >= 0, step > 0

  claim if truth.versus(count * step) >= 0 { chosen >= count * step }
  claim if truth.versus(count * step) <= 0 { chosen <= count * step }
}

// So it stays between the powers of two on either side, and only the upper one has a bit too many.
proof fn stays_in_octave(
  rounded: Rounded<Dyadic>,
  is_negative: Bool,
  truth: Truth,
  bits: Int,
  rounding: Rounding,
) {
  spec top = top_of(truth.grains)
  spec number = rounded.value

  require truth.grains > 0,
    bits >= 1,
    top - bits > grains.grain_place,
    number.exponent >= top - bits
  require is_rounded_at(rounded, is_negative, truth, top - bits, rounding)

  claim two_to(top - 1) <= number.value() <= two_to(top)
  claim if number.width() > bits {
    bit_size(number.mantissa.value() / 2) <= bits
      and number.mantissa.value() / 2 * two_to(top - bits + 1) == number.value()
  }

  step = two_to(top - bits)
  grains.two_to_splits(top, top - bits)
  stops_at_multiple(is_negative, truth, step, rounding, power(2, bits))
  stops_at_multiple(is_negative, truth, step, rounding, power(2, bits - 1))
  number.is_below_top(top + 1)
}
