part of anyfloat

spec fn Magnitude.is_within(self, factors: Int) -> Bool {
  if self is :finite(number) { number.is_within(factors) } else { true }
}

spec fn Magnitude.width(self) -> Int {
  if self is :finite(number) { number.width() } else { 0 }
}

// An answer that overflows is above the largest finite value.
proof fn overflow_is_real(is_negative: Bool, truth: Truth, precision: Int, rounding: Rounding) {
  spec step = two_to(last_place(truth.grains, precision))

  require 1 <= precision <= max_precision, truth.grains >= 0

  claim if round.chosen_multiple(is_negative, truth, step, rounding) >= two_to(exponent_limit) {
    truth.versus(two_to(exponent_limit) - two_to(exponent_limit - precision)) > 0
  }

  grains.top_decides(truth.grains, exponent_limit)
  if top_of(truth.grains) > exponent_limit { return }
  place = last_place(truth.grains, precision)
  grains.two_to_splits(exponent_limit - precision, place)
}

// An answer below the smallest value is rounded to that value or to zero.
proof fn underflow_is_short(
  rounded: Rounded<Dyadic>,
  is_negative: Bool,
  truth: Truth,
  rounding: Rounding,
) {
  require truth.grains >= 0, top_of(truth.grains) <= -exponent_limit
  require rounded.value.exponent == -exponent_limit
  require round.is_rounded_at(rounded, is_negative, truth, -exponent_limit, rounding)
  claim rounded.value.width() <= 1

  grains.top_decides(truth.grains, -exponent_limit)
}

// No float lies between the two multiples that enclose an answer, or above the largest value.
internal proof fn is_outside_neighbors(x: Float, truth: Truth) {
  spec place = last_place(truth.grains, x.precision)
  spec inner = truth.grains / two_to(place) * two_to(place)

  require truth.grains >= 0

  claim x.unsigned() <= inner or x.unsigned() >= inner + two_to(place)
  claim x.unsigned() <= two_to(exponent_limit) - two_to(exponent_limit - x.precision)

  grains.two_to_grows(exponent_limit - x.precision, exponent_limit)
  if x.magnitude is :finite(number) and number.value() > 0 {
    top = top_of(truth.grains)
    is_at_most_largest(number, x.precision)
    if top <= -exponent_limit {
      grains.top_decides(truth.grains, place)
      number.is_below_top(place)
    } else if number.exponent < place {
      number.is_below_top(top - 1)
      grains.top_decides(truth.grains, top - 1)
      grains.two_to_splits(top - 1, place)
    } else {
      number.is_multiple_of(place)
    }
  }
}

proof fn is_at_most_largest(number: Dyadic, precision: Precision) {
  spec place = exponent_limit - precision

  require can_hold(precision, number)

  claim number.value() <= two_to(exponent_limit) - two_to(place)

  if number.exponent < place {
    number.is_below_top(exponent_limit - 1)
    grains.two_to_doubles(exponent_limit)
    grains.two_to_grows(place, exponent_limit - 1)
  } else {
    number.is_below_top(exponent_limit)
    number.is_multiple_of(place)
    grains.two_to_splits(exponent_limit, place)
  }
}

// A neighbor that's an even number of steps has an even mantissa, even in the next octave.
internal proof fn even_count_is_even(truth: Truth, precision: Precision, neighbor: Int) {
  spec top = top_of(truth.grains)
  spec step = two_to(top - precision)
  spec count = truth.grains / step

  require truth.grains >= 0

  claim if top > -exponent_limit
      and precision > 1
      and neighbor == (count + count % 2) * step
      and neighbor < two_to(exponent_limit) {
    neighbor / two_to(top_of(neighbor) - precision) % 2 == 0
  }

  claim if top > -exponent_limit { count > 0 }
  claim if top > -exponent_limit and precision == 1 { count == 1 }
  claim if top <= -exponent_limit { truth.grains < two_to(-exponent_limit) }

  grains.top_decides(truth.grains, -exponent_limit)
  if top <= -exponent_limit { return }
  fills_precision(truth.grains, precision)
  if neighbor != (count + count % 2) * step or precision == 1 { return }
  grains.two_to_doubles(top + 1)
  grains.top_decides(neighbor, top - 1)
  grains.top_decides(neighbor, top)
  grains.top_decides(neighbor, top + 1)
  if neighbor >= two_to(top) {
    prove neighbor == two_to(top)
    prove top_of(neighbor) == top + 1
    grains.two_to_splits(top, top + 1 - precision)
  }
}

// A number has as many bits from its last place up as the precision says.
proof fn fills_precision(n: Int, precision: Precision) {
  spec top = top_of(n)
  spec step = two_to(top - precision)
  spec least = big.power(2, precision - 1)

  require n >= 0, top > -exponent_limit

  claim two_to(top - 1) == least * step and two_to(top) == 2 * least * step
  claim least <= n / step < 2 * least

  grains.two_to_splits(top - 1, top - precision)
  grains.top_decides(n, top)
  grains.top_decides(n, top - 1)
}

// The largest value has an odd mantissa, so a tie just above it goes outward.
internal proof fn last_tie_overflows(
  is_negative: Bool,
  truth: Truth,
  precision: Precision,
  rounding: Rounding,
) {
  spec place = last_place(truth.grains, precision)
  spec chosen = round.chosen_multiple(is_negative, truth, two_to(place), rounding)

  require truth.grains >= 0, rounding is :nearest_even | :nearest_away

  claim (chosen >= two_to(exponent_limit))
    == (truth.grains >= two_to(exponent_limit) - two_to(exponent_limit - precision - 1))

  top = top_of(truth.grains)
  grains.top_decides(truth.grains, exponent_limit)
  grains.top_decides(truth.grains, exponent_limit - 1)
  if top < exponent_limit {
    grains.two_to_grows(exponent_limit - precision - 1, exponent_limit - 1)
  } else {
    fills_precision(truth.grains, precision)
    grains.two_to_grows(exponent_limit, top - 1)
    grains.two_to_doubles(place)
  }
}

// The place of a number's lowest one tells whether it's whole, and whether it's odd.
proof fn lowest_bit_decides(number: Dyadic) {
  spec is_zero = number.value() == 0

  require is_zero or number.mantissa.value() % 2 == 1

  claim (number.value() % two_to(0) == 0) == (is_zero or number.exponent >= 0)
  claim (number.value() % two_to(1) == two_to(0)) == (not is_zero and number.exponent == 0)

  grains.two_to_doubles(1)
  grains.split_at_half(number.value(), two_to(0))
  if is_zero { return }
  if number.exponent > 0 {
    number.is_multiple_of(1)
  } else if number.exponent < 0 {
    grains.two_to_splits(0, number.exponent)
    odd_is_no_multiple(
      number.mantissa.value(),
      big.power(2, -number.exponent - 1),
      two_to(number.exponent),
    )
  }
}

proof fn odd_is_no_multiple(odd: Int, half: Int, unit: Int) {
  require odd % 2 == 1, half > 0, unit > 0
  claim odd * unit % (2 * half * unit) != 0
}
