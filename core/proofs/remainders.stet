part of remainders

proof fn remainder_scales(n: Int, modulus: Int, unit: Int) {
  require n >= 0, modulus > 0, unit > 0
  claim (n * unit) % (modulus * unit) == n % modulus * unit

  mul_monotonic(n % modulus + 1, modulus, unit)
  division_is_unique(n * unit, modulus * unit, n / modulus, n % modulus * unit)
}

proof fn stays_congruent(a: Int, b: Int, factor: Int, modulus: Int) {
  require a >= 0, b >= 0, factor >= 0, modulus > 0, a % modulus == b % modulus
  claim factor * a % modulus == factor * b % modulus

  reduces_first(a, factor, modulus)
  reduces_first(b, factor, modulus)
}

proof fn reduces_first(n: Int, factor: Int, modulus: Int) {
  require n >= 0, factor >= 0, modulus > 0
  claim factor * (n % modulus) % modulus == factor * n % modulus

  big.congruent_to_remainder(n, modulus)
  big.congruent_to_remainder(factor, modulus)
  big.congruent_products(factor, factor, n % modulus, n, modulus)
  big.same_remainder(factor * (n % modulus), factor * n, modulus)
}

proof fn squaring_step(half: Int, exponent: Int, modulus: Int) {
  require half >= 0, exponent >= 0, modulus > 0, half % modulus == power(2, exponent / 2) % modulus
  claim half * half * power(2, exponent % 2) % modulus == power(2, exponent) % modulus

  (full_half, odd_part) = (power(2, exponent / 2), power(2, exponent % 2))
  big.exponents_add(2, exponent / 2, exponent / 2)
  big.exponents_add(2, exponent / 2 * 2, exponent % 2)
  stays_congruent(half, full_half, half * odd_part, modulus)
  stays_congruent(half, full_half, full_half * odd_part, modulus)
}
