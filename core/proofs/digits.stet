part of digits

spec fn Measure.truth(self) -> Truth { Truth { grains: @steps.value(), has_fraction: @has_more } }

// Whether a number has at least `count` digits, and only zeros after those.
spec fn is_cut_after(n: Int, count: Int) -> Bool {
  n > 0 and decimal(n).size >= count and n % power(10, decimal(n).size - count) == 0
}

proof fn steps_of_scaling(magnitude: Int, tens: Int) {
  spec scaled = true_scaling(magnitude, 10, -tens)
  spec steps = scaled.grains / two_to(0)

  require magnitude >= 0

  claim in_steps(magnitude, tens)
    == Truth { grains: steps, has_fraction: scaled.versus(steps * two_to(0)) != 0 }
}

proof fn zeros_are_zero(text: [u8]) {
  require every byte in text { byte == '0' }
  claim value_of_digits(text, 10) == 0

  if text.size > 0 { zeros_are_zero(text[..text.size - 1]) }
}

// A number is below a power of ten just when it has no more digits than that has zeros.
proof fn length_decides(n: Int, count: Int) {
  require n >= 0, count >= 1
  decreases count
  claim (n < power(10, count)) == (decimal(n).size <= count)

  if count > 1 { length_decides(n / 10, count - 1) }
}

proof fn leading_digits(n: Int, dropped: Int) {
  spec kept = n / power(10, dropped)

  require n >= 0, 0 <= dropped < decimal(n).size

  claim decimal(n)[..decimal(n).size - dropped] == decimal(kept)
  claim value_of_digits(decimal(kept), 10) == kept and are_digits(decimal(kept))

  if dropped > 0 { leading_digits(n / 10, dropped - 1) }
}

// Rounding leaves only zeros after the digits that it keeps, even if it carries into a new one.
proof fn rounding_cuts(is_negative: Bool, truth: Truth, count: Int, rounding: Rounding) {
  require truth.grains >= 0, 1 <= count < decimal(truth.grains).size

  claim is_cut_after(
    round.chosen_multiple(
      is_negative,
      truth,
      power(10, decimal(truth.grains).size - count),
      rounding,
    ),
    count,
  )

  size = decimal(truth.grains).size
  unit = power(10, size - count)
  chosen = round.chosen_multiple(is_negative, truth, unit, rounding)
  length_decides(truth.grains, size)
  length_decides(truth.grains, size - 1)
  big.exponents_add(10, count, size - count)
  big.exponents_add(10, count - 1, size - count)
  round.stops_at_multiple(is_negative, truth, unit, rounding, power(10, count - 1))
  length_decides(chosen, size - 1)
  length_decides(chosen, size)
  length_decides(chosen, size + 1)
}
