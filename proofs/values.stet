part of anyfloat

spec fn Magnitude.is_within(self, factors: Int) -> Bool {
  if self is :finite(number) { number.is_within(factors) } else { true }
}

// A number that a Float could hold is rounded to itself.
proof fn fits_exactly(is_negative: Bool, number: Dyadic, precision: Int, rounding: Rounding) {
  spec step = two_to(last_place(number.value(), precision))

  require 1 <= precision <= max_precision, can_hold(precision, number)

  claim round.chosen_multiple(is_negative, Truth { grains: number.value() }, step, rounding)
    == number.value()
  claim number.value() < two_to(exponent_limit)

  number.is_below_top(exponent_limit)
  if number.value() > 0 { number.shares_top(number.value()) }
  number.is_multiple_of(last_place(number.value(), precision))
  round.stops_at_multiple(
    is_negative,
    Truth { grains: number.value() },
    step,
    rounding,
    number.value() / step,
  )
}

// An answer that overflows is above the largest finite value.
proof fn overflow_is_real(is_negative: Bool, truth: Truth, precision: Int, rounding: Rounding) {
  spec step = two_to(last_place(truth.grains, precision))

  require 1 <= precision <= max_precision, truth.grains >= 0

  claim if round.chosen_multiple(is_negative, truth, step, rounding) >= two_to(exponent_limit) {
    truth.versus(two_to(exponent_limit) - two_to(exponent_limit - precision)) > 0
  }

  grains.top_decides(truth.grains, exponent_limit)
  if top_of(truth.grains) > exponent_limit { return }
  place = last_place(truth.grains, precision)
  grains.two_to_splits(exponent_limit, place)
  grains.two_to_splits(exponent_limit - precision, place)
  count = big.power(2, exponent_limit - place) - big.power(2, exponent_limit - precision - place)
  round.stops_at_multiple(is_negative, truth, step, rounding, count)
}

// An answer below the smallest value is rounded to that value or to zero.
proof fn underflow_is_short(
  rounded: Rounded<Dyadic>,
  is_negative: Bool,
  truth: Truth,
  rounding: Rounding,
) {
  require truth.grains >= 0, top_of(truth.grains) <= -exponent_limit
  require rounded.value.exponent == -exponent_limit
  require round.is_rounded_at(rounded, is_negative, truth, -exponent_limit, rounding)
  claim rounded.value.width() <= 1

  grains.top_decides(truth.grains, -exponent_limit)
  round.stops_at_multiple(is_negative, truth, two_to(-exponent_limit), rounding, 1)
  prove rounded.value.mantissa.value() <= 1
}

// A result is one of the two multiples of its last place that enclose the answer, or an overflow.
internal proof fn is_a_neighbor(
  rounded: Rounded<Float>,
  is_negative: Bool,
  truth: Truth,
  precision: Precision,
  rounding: Rounding,
) {
  spec step = two_to(last_place(truth.grains, precision))
  spec inner = truth.grains / step * step
  spec x = rounded.value
  spec is_inward = rounding == :toward_zero
    or rounding == if is_negative { :toward_positive } else { :toward_negative }
  spec greatest = two_to(exponent_limit) - two_to(exponent_limit - precision)

  require truth.grains >= 0, is_rounded(rounded, is_negative, truth, precision, rounding)

  claim if x.is_infinite() {
    not is_inward
      and truth.versus(greatest) > 0
      and rounded.accuracy == round.inexact(is_negative, true)
  } else {
    rounded.accuracy == round.true_note(is_negative, truth, x.unsigned())
  }

  claim x.is_infinite()
    or if is_inward {
      x.unsigned() == inner or (x.unsigned() == greatest and truth.versus(greatest) > 0)
    } else if rounding is :nearest_even | :nearest_away {
      (x.unsigned() == inner and truth.versus(inner + step / 2) <= 0)
        or (x.unsigned() == inner + step and truth.versus(inner + step / 2) >= 0)
    } else {
      x.unsigned() == if truth.versus(inner) == 0 { inner } else { inner + step }
    }

  claim inner <= truth.grains < inner + step and step % 2 == 0

  unfold is_rounded(rounded, is_negative, truth, precision, rounding)
  unfold round.chosen_multiple(is_negative, truth, step, rounding)
  grains.two_to_doubles(last_place(truth.grains, precision))
  overflow_is_real(is_negative, truth, precision, rounding)
}

// No float lies between those two multiples, or above the largest finite value.
internal proof fn is_outside_neighbors(x: Float, truth: Truth) {
  spec place = last_place(truth.grains, x.precision)
  spec inner = truth.grains / two_to(place) * two_to(place)

  require truth.grains >= 0

  claim x.unsigned() <= inner or x.unsigned() >= inner + two_to(place)
  claim x.unsigned() <= two_to(exponent_limit) - two_to(exponent_limit - x.precision)

  grains.two_to_grows(exponent_limit - x.precision, exponent_limit)
  if x.magnitude is :finite(number) and number.value() > 0 {
    top = top_of(truth.grains)
    is_at_most_largest(number, x.precision)
    if top <= -exponent_limit {
      grains.top_decides(truth.grains, place)
      number.is_below_top(place)
    } else if number.exponent < place {
      number.is_below_top(top - 1)
      grains.top_decides(truth.grains, top - 1)
      grains.two_to_splits(top - 1, place)
      multiple_is_outside(
        big.power(2, top - 1 - place),
        truth.grains / two_to(place),
        two_to(place),
      )
    } else {
      number.is_multiple_of(place)
      multiple_is_outside(
        number.value() / two_to(place),
        truth.grains / two_to(place),
        two_to(place),
      )
    }
  }
}

proof fn is_at_most_largest(number: Dyadic, precision: Precision) {
  spec place = exponent_limit - precision

  require can_hold(precision, number)

  claim number.value() <= two_to(exponent_limit) - two_to(place)

  if number.exponent < place {
    number.is_below_top(exponent_limit - 1)
    grains.two_to_doubles(exponent_limit)
    grains.two_to_grows(place, exponent_limit - 1)
  } else {
    number.is_below_top(exponent_limit)
    number.is_multiple_of(place)
    grains.two_to_splits(exponent_limit, place)
    multiple_is_outside(number.value() / two_to(place), big.power(2, precision) - 1, two_to(place))
  }
}

proof fn multiple_is_outside(count: Int, inner: Int, step: Int) {
  require step > 0
  claim count * step <= inner * step or count * step >= inner * step + step
}
