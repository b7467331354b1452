// Products and quotients of magnitudes.

part proofs/products

import big { bit_size, power }
import ./dyadic { Dyadic, Truncated }
import ./grains { Truth, true_product, true_quotient, two_to }

// The exact product.
pub fn product(a: Dyadic, b: Dyadic) -> Dyadic {
  claim result.width() <= a.width() + b.width() by {
    product_is_short(a.mantissa.value(), b.mantissa.value())
  }

  claim true_product(a.value(), b.value()) == Truth { grains: result.value() } by {
    grains.places_add(a.exponent, b.exponent)
  }

  Dyadic { mantissa: a.mantissa.mul(b.mantissa), exponent: a.exponent + b.exponent }
}

// The quotient, to more than `bits` bits.
pub fn quotient(a: Dyadic, b: Dyadic, bits: Size) -> Truncated {
  claim b.value() > 0 and result.leads(true_quotient(a.value(), b.value())) by {
    quotient_leads(a, b, result)
  }

  claim result.suffices_for(bits)

  shift = max(0, bits + 1 + b.mantissa.bit_length() - a.mantissa.bit_length())
  division = a.mantissa.shl(shift).div_rem(b.mantissa) else panic("divided by zero")
  proof if a.value() > 0 {
    quotient_is_long(a.mantissa.value(), b.mantissa.value(), shift, bits)
  }

  has_more = not division.remainder.is_zero()
  kept = Dyadic { mantissa: take division.quotient, exponent: a.exponent - shift - b.exponent }
  Truncated { kept, has_more }
}
