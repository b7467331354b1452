// Why an exponent can be clamped, once it's far outside the range.

part of anyfloat

// A shift by this many places, either way, takes even the longest mantissa out of the range.
const out_of_range_shift = exponent_limit + (1 << 55)

proof fn clamping_is_harmless(
  rounded: Rounded<Float>,
  number: Nat,
  base: Int,
  exponent: Int,
  bound: Int,
  rounding: Rounding,
) {
  spec clamped = max(-bound, min(bound, exponent))
  spec unscaled = number.value() * two_to(0)
  spec x = rounded.value

  require base > 0, bound >= 0, big.power(base, bound) >= big.power(2, out_of_range_shift)
  require is_rounded(
    rounded,
    x.is_negative,
    true_scaling(unscaled, base, clamped),
    x.precision,
    rounding,
  )

  claim is_rounded(
    rounded,
    x.is_negative,
    true_scaling(unscaled, base, exponent),
    x.precision,
    rounding,
  )

  if exponent == clamped or number.value() == 0 { return }

  // The true exponent is further out than the bound, so both leave the range on the same side.
  grains.power_grows(base, bound, max(exponent, -exponent))
  leaves_range(number, base, exponent)
  leaves_range(number, base, clamped)
  rounds_alike(x.is_negative, true_scaling(unscaled, base, exponent), x.precision, rounding)
  rounds_alike(x.is_negative, true_scaling(unscaled, base, clamped), x.precision, rounding)
}

// Whether an answer is above zero, but under half of the smallest value.
spec fn is_tiny(truth: Truth) -> Bool {
  truth.versus(0) > 0 and truth.grains < two_to(-exponent_limit - 1)
}

proof fn leaves_range(number: Nat, base: Int, exponent: Int) {
  require number.value() > 0, base > 0
  require big.power(base, max(exponent, -exponent)) >= big.power(2, out_of_range_shift)
  claim if exponent >= 0 {
    true_scaling(number.value() * two_to(0), base, exponent).grains >= two_to(exponent_limit)
  } else {
    is_tiny(true_scaling(number.value() * two_to(0), base, exponent))
  }

  if exponent >= 0 {
    grains.two_to_splits(out_of_range_shift, 0)
    grains.two_to_grows(exponent_limit, out_of_range_shift)
  } else {
    prove number.bit_length() <= 1 << 54
    Dyadic { mantissa: number, exponent: 0 }.is_below_top(out_of_range_shift - exponent_limit - 1)
    grains.two_to_splits(out_of_range_shift - exponent_limit - 1, -exponent_limit - 1)
  }
}

// Every huge answer overflows, and every tiny one is under half of a step.
proof fn rounds_alike(is_negative: Bool, truth: Truth, precision: Precision, rounding: Rounding) {
  spec step = two_to(last_place(truth.grains, precision))
  spec chosen = round.chosen_multiple(is_negative, truth, step, rounding)
  spec is_outward = round.goes_outward(rounding, is_negative, false, :under_half)

  claim if truth.grains >= two_to(exponent_limit) { chosen >= two_to(exponent_limit) }
  claim if is_tiny(truth) {
    truth.grains < two_to(-exponent_limit) < two_to(exponent_limit)
      and chosen == if is_outward { two_to(-exponent_limit) } else { 0 }
  }

  if truth.grains >= two_to(exponent_limit) {
    grains.top_decides(truth.grains, exponent_limit)
    fills_precision(truth.grains, precision)
    grains.two_to_grows(exponent_limit, top_of(truth.grains) - 1)
  }

  if is_tiny(truth) {
    grains.two_to_grows(-exponent_limit, exponent_limit - 1)
    grains.top_decides(truth.grains, -exponent_limit)
  }
}

proof fn ten_is_over_eight(count: Int) {
  require count >= 0
  claim big.power(10, count) >= big.power(2, 3 * count)

  if count > 0 { ten_is_over_eight(count - 1) }
}

// If a float would be an answer's nearest with no limit on exponents, it still is with them.
internal proof fn limits_keep_nearest(x: Float, truth: Truth) {
  spec step = two_to(last_place(truth.grains, x.precision))

  require truth.grains >= 0, digits.nearest(truth, x.precision) == x.unsigned()

  claim round.chosen_multiple(x.is_negative, truth, step, :nearest_even) == x.unsigned()
  claim x.unsigned() < two_to(exponent_limit)

  is_outside_neighbors(x, truth)
  top = top_of(truth.grains)
  if top > -exponent_limit { return }

  // Rounding at the finer place doesn't pass the smallest value, or half of it.
  fine = max(top - x.precision, grains.grain_place)
  count = big.power(2, -exponent_limit - 1 - fine)
  grains.top_decides(truth.grains, -exponent_limit)
  grains.two_to_splits(-exponent_limit - 1, fine)
  round.stops_at_multiple(false, truth, two_to(fine), :nearest_even, 2 * count)
}
