// Square roots of magnitudes.

part proofs/roots

import big { Nat, bit_size }
import ./dyadic { Dyadic, Truncated }
import ./grains { floor_root, true_root, two_to }
import ./limits { exponent_limit, max_precision }

// The square root, to more than `bits` bits.
pub fn square_root(number: Dyadic, bits: Size) -> Truncated {
  proved require number.is_within(1), bits <= max_precision
  claim never panics except [whole_root, "deep recursion"]
  claim -exponent_limit <= result.kept.exponent <= exponent_limit
  claim result.leads(true_root(number.value())) and result.suffices_for(bits)

  // A root has half of a number's bits, and half of its exponent, which so has to be even.
  exponent = min(number.exponent, number.top() - 2 * bits - 1).floor_div(2)
  square = number.mantissa_at(2 * exponent)
  (mantissa, has_more) = whole_root(square)
  proof {
    grains.places_add(exponent, exponent)
    root_scales(square.value(), mantissa.value(), two_to(exponent), number.value() * two_to(0))
    if number.value() > 0 { root_is_long(square.value(), mantissa.value(), bits) }
  }

  Truncated { kept: Dyadic { mantissa, exponent }, has_more }
}

// Returns the root rounded down, and whether that lost anything.
pub fn whole_root(square: Nat) -> (Nat, Bool) {
  claim is_floor_root(result.0.value(), square.value())
  claim result.1 == (result.0.value() * result.0.value() != square.value())

  // Unlike the rest of big's arithmetic, its root isn't proved. We need the rest anyway, so it
  // costs little to check.
  root = square.sqrt()
  rest = square.checked_sub(root.mul(root)) else panic("big's square root is too high")
  if rest.compare(root.shl(1)) > 0 { panic("big's square root is too low") }
  (root, not rest.is_zero())
}
