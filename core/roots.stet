// Square roots of magnitudes.

import big { Nat }
import ./dyadic { Dyadic, Truncated }

// The square root, to more than `bits` bits.
pub fn square_root(number: Dyadic, bits: Size) -> Truncated {
  // A root has half of a number's bits, and half of its exponent, which so has to be even.
  exponent = min(number.exponent, number.top() - 2 * bits - 1).floor_div(2)
  (mantissa, has_more) = whole_root(number.mantissa_at(2 * exponent))
  Truncated { kept: Dyadic { mantissa, exponent }, has_more }
}

// Returns the root rounded down, and whether that lost anything.
fn whole_root(square: Nat) -> (Nat, Bool) {
  // Unlike the rest of big's arithmetic, its root isn't proved. We need the rest anyway, so it
  // costs little to check.
  root = square.sqrt()
  rest = square.checked_sub(root.mul(root)) else panic("big's square root is too high")
  if rest.compare(root.shl(1)) > 0 { panic("big's square root is too low") }
  (root, not rest.is_zero())
}
