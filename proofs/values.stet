part of anyfloat

spec fn Magnitude.is_within(self, factors: Int) -> Bool {
  if self is :finite(number) { number.is_within(factors) } else { true }
}

// An answer that overflows is above the largest finite value.
proof fn overflow_is_real(is_negative: Bool, truth: Truth, precision: Int, rounding: Rounding) {
  spec step = two_to(last_place(truth.grains, precision))

  require 1 <= precision <= max_precision, truth.grains >= 0

  claim if round.chosen_multiple(is_negative, truth, step, rounding) >= two_to(exponent_limit) {
    truth.versus(two_to(exponent_limit) - two_to(exponent_limit - precision)) > 0
  }

  grains.top_decides(truth.grains, exponent_limit)
  if top_of(truth.grains) > exponent_limit { return }
  place = last_place(truth.grains, precision)
  grains.two_to_splits(exponent_limit - precision, place)
}

// An answer below the smallest value is rounded to that value or to zero.
proof fn underflow_is_short(
  rounded: Rounded<Dyadic>,
  is_negative: Bool,
  truth: Truth,
  rounding: Rounding,
) {
  require truth.grains >= 0, top_of(truth.grains) <= -exponent_limit
  require rounded.value.exponent == -exponent_limit
  require round.is_rounded_at(rounded, is_negative, truth, -exponent_limit, rounding)
  claim rounded.value.width() <= 1

  grains.top_decides(truth.grains, -exponent_limit)
}

// No float lies between the two multiples that enclose an answer, or above the largest value.
internal proof fn is_outside_neighbors(x: Float, truth: Truth) {
  spec place = last_place(truth.grains, x.precision)
  spec inner = truth.grains / two_to(place) * two_to(place)

  require truth.grains >= 0

  claim x.unsigned() <= inner or x.unsigned() >= inner + two_to(place)
  claim x.unsigned() <= two_to(exponent_limit) - two_to(exponent_limit - x.precision)

  grains.two_to_grows(exponent_limit - x.precision, exponent_limit)
  if x.magnitude is :finite(number) and number.value() > 0 {
    top = top_of(truth.grains)
    is_at_most_largest(number, x.precision)
    if top <= -exponent_limit {
      grains.top_decides(truth.grains, place)
      number.is_below_top(place)
    } else if number.exponent < place {
      number.is_below_top(top - 1)
      grains.top_decides(truth.grains, top - 1)
      grains.two_to_splits(top - 1, place)
    } else {
      number.is_multiple_of(place)
    }
  }
}

proof fn is_at_most_largest(number: Dyadic, precision: Precision) {
  spec place = exponent_limit - precision

  require can_hold(precision, number)

  claim number.value() <= two_to(exponent_limit) - two_to(place)

  if number.exponent < place {
    number.is_below_top(exponent_limit - 1)
    grains.two_to_doubles(exponent_limit)
    grains.two_to_grows(place, exponent_limit - 1)
  } else {
    number.is_below_top(exponent_limit)
    number.is_multiple_of(place)
    grains.two_to_splits(exponent_limit, place)
  }
}
