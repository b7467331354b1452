part of anyfloat

// A number that a Float could hold is rounded to itself.
proof fn fits_exactly(is_negative: Bool, number: Dyadic, precision: Int, rounding: Rounding) {
  spec step = two_to(last_place(number.value(), precision))

  require 1 <= precision <= max_precision, can_hold(precision, number)

  claim round.chosen_multiple(is_negative, Truth { grains: number.value() }, step, rounding)
    == number.value()
  claim number.value() < two_to(exponent_limit)

  number.is_below_top(exponent_limit)
  if number.value() > 0 { number.shares_top(number.value()) }
  number.is_multiple_of(last_place(number.value(), precision))
  round.stops_at_multiple(
    is_negative,
    Truth { grains: number.value() },
    step,
    rounding,
    number.value() / step,
  )
}

// An answer that overflows is above the largest finite value.
proof fn overflow_is_real(is_negative: Bool, truth: Truth, precision: Int, rounding: Rounding) {
  spec step = two_to(last_place(truth.grains, precision))

  require 1 <= precision <= max_precision, truth.grains >= 0

  claim if round.chosen_multiple(is_negative, truth, step, rounding) >= two_to(exponent_limit) {
    truth.versus(two_to(exponent_limit) - two_to(exponent_limit - precision)) > 0
  }

  grains.top_decides(truth.grains, exponent_limit)
  if top_of(truth.grains) > exponent_limit { return }
  place = last_place(truth.grains, precision)
  grains.two_to_splits(exponent_limit, place)
  grains.two_to_splits(exponent_limit - precision, place)
  count = big.power(2, exponent_limit - place) - big.power(2, exponent_limit - precision - place)
  round.stops_at_multiple(is_negative, truth, step, rounding, count)
}

// An answer below the smallest value is rounded to that value or to zero.
proof fn underflow_is_short(
  rounded: Rounded<Dyadic>,
  is_negative: Bool,
  truth: Truth,
  rounding: Rounding,
) {
  require truth.grains >= 0, top_of(truth.grains) <= -exponent_limit
  require rounded.value.exponent == -exponent_limit
  require round.is_rounded_at(rounded, is_negative, truth, -exponent_limit, rounding)
  claim rounded.value.width() <= 1

  grains.top_decides(truth.grains, -exponent_limit)
  round.stops_at_multiple(is_negative, truth, two_to(-exponent_limit), rounding, 1)
  prove rounded.value.mantissa.value() <= 1
}
