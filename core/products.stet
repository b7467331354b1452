// Products and quotients of magnitudes.

import ./dyadic { Dyadic, Truncated }

// The exact product.
pub fn product(a: Dyadic, b: Dyadic) -> Dyadic {
  Dyadic { mantissa: a.mantissa.mul(b.mantissa), exponent: a.exponent + b.exponent }
}

// The quotient, to more than `bits` bits.
pub fn quotient(a: Dyadic, b: Dyadic, bits: Size) -> Truncated {
  shift = max(0, bits + 1 + b.mantissa.bit_length() - a.mantissa.bit_length())
  division = a.mantissa.shl(shift).div_rem(b.mantissa) else panic("divided by zero")
  has_more = not division.remainder.is_zero()
  kept = Dyadic { mantissa: take division.quotient, exponent: a.exponent - shift - b.exponent }
  Truncated { kept, has_more }
}
