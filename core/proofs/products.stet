part of products

proof fn product_is_short(a: Int, b: Int) {
  require a >= 0, b >= 0
  claim bit_size(a * b) <= bit_size(a) + bit_size(b)

  if a == 0 { return }
  big.bit_size_upper_bound(b)
  grains.size_after_shift(a, bit_size(b))
  big.bit_size_is_monotonic(a * b, a * power(2, bit_size(b)))
}

// Dividing the mantissas gives the leading bits of the true quotient.
proof fn quotient_leads(a: Dyadic, b: Dyadic, answer: Truncated) {
  spec shift = a.exponent - b.exponent - answer.kept.exponent
  spec dividend = a.mantissa.value() * power(2, shift)

  require shift >= 0, b.mantissa.value() > 0
  require answer.kept.mantissa.value() == dividend / b.mantissa.value()
  require answer.has_more == (dividend % b.mantissa.value() != 0)

  claim answer.leads(true_quotient(a.value(), b.value()))

  (unit, rest) = (two_to(answer.kept.exponent), dividend % b.mantissa.value())
  grains.places_add(a.exponent - b.exponent, b.exponent)
  grains.two_to_splits(a.exponent - b.exponent, answer.kept.exponent)
  quotient_is_near(
    a.value() * two_to(0),
    b.value(),
    answer.kept.value(),
    rest * two_to(b.exponent),
    unit,
  )
}

proof fn quotient_is_near(dividend: Int, divisor: Int, kept: Int, rest: Int, unit: Int) {
  require kept >= 0, 0 <= rest < divisor, unit > 0, dividend == kept * divisor + rest * unit
  claim kept <= dividend / divisor < kept + unit
  claim (rest == 0) == (dividend / divisor == kept and dividend % divisor == 0)
}

proof fn quotient_is_long(a: Int, b: Int, shift: Int, bits: Int) {
  require a > 0, b > 0, shift >= 0, bits >= 0, bit_size(a) + shift > bit_size(b) + bits
  claim bit_size(a * power(2, shift) / b) > bits

  grains.size_after_shift(a, shift)
  big.bit_size_is_monotonic(a * power(2, shift), b * power(2, bits))
  grains.size_decides(a * power(2, shift) / b, bits)
}
