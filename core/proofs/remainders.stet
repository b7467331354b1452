part of remainders

proof fn remainder_scales(n: Int, modulus: Int, unit: Int) {
  require n >= 0, modulus > 0, unit > 0
  claim (n * unit) % (modulus * unit) == n % modulus * unit
}

proof fn stays_congruent(a: Int, b: Int, factor: Int, modulus: Int) {
  require a >= 0, b >= 0, factor >= 0, modulus > 0, a % modulus == b % modulus
  claim factor * a % modulus == factor * b % modulus
}

proof fn squaring_step(half: Int, exponent: Int, modulus: Int) {
  require half >= 0, exponent >= 0, modulus > 0, half % modulus == power(2, exponent / 2) % modulus
  claim half * half * power(2, exponent % 2) % modulus == power(2, exponent) % modulus

  big.exponents_add(2, exponent / 2, exponent / 2)
}
