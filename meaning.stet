// What the claims mean by a value, and by a correctly rounded result. Nothing here is compiled.
// Numbers are counted in grains, which core/grains.stet explains.

part of anyfloat

// Whether a number has no more bits than the precision, and is within the exponent's range. A
// zero's exponent isn't positive, since `to_int` shifts by it.
spec fn can_hold(precision: Int, number: Dyadic) -> Bool {
  top = number.exponent + number.width()
  number.width() <= precision
    and -exponent_limit <= top <= exponent_limit
    and if number.value() == 0 { top <= 0 } else { top > -exponent_limit }
}

spec fn Magnitude.value(self) -> Int {
  if self is :finite(number) { number.value() } else { 0 }
}

// A finite value's magnitude.
internal spec fn Float.unsigned(self) -> Int { @magnitude.value() }

// A finite value.
spec fn Float.value(self) -> Int { with_sign(@is_negative, @unsigned()) }

spec fn with_sign(is_negative: Bool, magnitude: Int) -> Int {
  if is_negative { -magnitude } else { magnitude }
}

// The place of the last bit that a float has, near a magnitude. Below the smallest value, that's
// the whole way to zero.
spec fn last_place(magnitude: Int, precision: Int) -> Int {
  if top_of(magnitude) <= -exponent_limit { -exponent_limit } else { top_of(magnitude) - precision }
}

// Whether a direction leads toward zero, from an answer with this sign.
spec fn is_inward(rounding: Rounding, is_negative: Bool) -> Bool {
  rounding == :toward_zero
    or rounding == if is_negative { :toward_positive } else { :toward_negative }
}

// Whether a result is the true answer rounded once, and has the right precision, sign and note.
internal spec fn is_rounded(
  rounded: Rounded<Float>,
  is_negative: Bool,
  truth: Truth,
  precision: Int,
  rounding: Rounding,
) -> Bool {
  opaque

  Rounded { value, accuracy } = rounded
  if value.precision != precision or value.is_negative != is_negative { return false }

  step = two_to(last_place(truth.grains, precision))
  chosen = round.chosen_multiple(is_negative, truth, step, rounding)
  overflows = chosen >= two_to(exponent_limit)
  if overflows and not is_inward(rounding, is_negative) {
    return value.is_infinite() and accuracy == if is_negative { :rounded_down } else { :rounded_up }
  }

  greatest = two_to(exponent_limit) - two_to(exponent_limit - precision)
  not value.is_infinite()
    and value.unsigned() == (if overflows { greatest } else { chosen })
    and accuracy == round.true_note(is_negative, truth, value.unsigned())
}

// The same, for a signed answer that's a whole number of grains. A 0 has no sign of its own, so
// that's given too.
spec fn is_rounded_whole(
  rounded: Rounded<Float>,
  answer: Int,
  is_zero_negative: Bool,
  precision: Int,
  rounding: Rounding,
) -> Bool {
  is_negative = if answer == 0 { is_zero_negative } else { answer < 0 }
  is_rounded(rounded, is_negative, Truth { grains: max(answer, -answer) }, precision, rounding)
}

// Whether a result is the rounding of whichever number between the bounds is the true answer.
spec fn is_rounded_within(
  rounded: Rounded<Float>,
  is_negative: Bool,
  bounds: Interval,
  precision: Int,
  rounding: Rounding,
) -> Bool {
  opaque

  rounded.value.precision == precision
    and rounded.value.is_negative == is_negative
    and every truth: Truth {
      if bounds.surrounds(truth) { is_rounded(rounded, is_negative, truth, precision, rounding) }
    }
}

// Whether a result is finite, has that sign, magnitude and precision, and is noted as exact.
spec fn is_exactly(
  rounded: Rounded<Float>,
  is_negative: Bool,
  grains: Int,
  precision: Int,
) -> Bool {
  not rounded.value.is_infinite()
    and rounded.value.unsigned() == grains
    and rounded.value.is_negative == is_negative
    and rounded.value.precision == precision
    and rounded.accuracy == :exact
}

// Whether a result is the infinity with that sign and precision, and is noted as exact.
spec fn is_exact_infinity(rounded: Rounded<Float>, is_negative: Bool, precision: Int) -> Bool {
  rounded.value.is_infinite()
    and rounded.value.is_negative == is_negative
    and rounded.value.precision == precision
    and rounded.accuracy == :exact
}

// An operand of a sum, which may be an unrounded product. An infinity's `grains` mean nothing.
spec data Term { is_negative: Bool, is_infinite: Bool, grains: Int }

spec fn Magnitude.term(self, is_negative: Bool) -> Term {
  Term { is_negative, is_infinite: self is :infinite, grains: @value() }
}

spec fn Float.term(self) -> Term { @magnitude.term(@is_negative) }

spec fn are_opposite_infinities(a: Term, b: Term) -> Bool {
  a.is_infinite and b.is_infinite and a.is_negative != b.is_negative
}

// Whether a result is IEEE 754's sum of two terms that have one.
spec fn is_sum(
  rounded: Rounded<Float>,
  a: Term,
  b: Term,
  precision: Int,
  rounding: Rounding,
) -> Bool {
  if a.is_infinite { return is_exact_infinity(rounded, a.is_negative, precision) }
  if b.is_infinite { return is_exact_infinity(rounded, b.is_negative, precision) }

  answer = with_sign(a.is_negative, a.grains) + with_sign(b.is_negative, b.grains)
  is_zero_negative = if rounding == :toward_negative {
    a.is_negative or b.is_negative
  } else {
    a.is_negative and b.is_negative
  }

  is_rounded_whole(rounded, answer, is_zero_negative, precision, rounding)
}

// The precision that a total has if none is given.
spec fn highest_of(values: [Float]) -> Int {
  claim every x in values { x.precision <= result }
  claim if values.size == 0 {
    result == 1
  } else {
    any x in values { x.precision == result }
  }

  last = values.last() else return 1
  max(highest_of(values[..values.size - 1]), last.precision)
}

spec fn has_infinity(values: [Float], is_negative: Bool) -> Bool {
  any x in values { x.is_infinite() and x.is_negative == is_negative }
}

internal spec fn has_both_infinities(values: [Float]) -> Bool {
  has_infinity(values, false) and has_infinity(values, true)
}

spec fn has_only_zeros(values: [Float], is_negative: Bool) -> Bool {
  every x in values { x.unsigned() == 0 and x.is_negative == is_negative }
}

// The sign of a total that's exactly zero. An empty list counts as having only positive zeros.
spec fn is_zero_total_negative(values: [Float], rounding: Rounding) -> Bool {
  not has_only_zeros(values, false)
    and (has_only_zeros(values, true) or rounding == :toward_negative)
}

// Whether a result is the total of a list that has one.
spec fn is_total(
  rounded: Rounded<Float>,
  values: [Float],
  precision: Int,
  rounding: Rounding,
) -> Bool {
  if has_infinity(values, false) { return is_exact_infinity(rounded, false, precision) }
  if has_infinity(values, true) { return is_exact_infinity(rounded, true, precision) }

  is_zero_negative = is_zero_total_negative(values, rounding)
  is_rounded_whole(rounded, values.sum(x => x.value()), is_zero_negative, precision, rounding)
}

spec fn are_finite(a: Float, b: Float) -> Bool { not a.is_infinite() and not b.is_infinite() }

// -1 or 1 for an infinity, and 0 for anything between them.
spec fn Float.infinite_sign(self) -> Int { with_sign(@is_negative, Int(@is_infinite())) }

spec fn differ_only_in_sign(a: Float, b: Float) -> Bool {
  a.precision == b.precision and a.is_infinite() == b.is_infinite() and a.unsigned() == b.unsigned()
}
