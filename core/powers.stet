// The powers that may be exact or a tie, which no bounds could settle.

import ./dyadic { Dyadic }
import ./roots { whole_root }

// This is twice as far out as any float.
const far_exponent = 1 << 61

// Returns base^exponent, or base^-exponent if `is_inverse`. It returns none only for an answer that
// needs more than `bits` bits, or is far outside the range.
//
// The base isn't 0 or 1, and the exponent isn't 0.
pub fn exact_power(base: Dyadic, exponent: Dyadic, is_inverse: Bool, bits: Size) -> Dyadic? {
  // An odd power of an irrational root is irrational too. Each pass halves the root's exponent and
  // the length of its mantissa, so there are few, however tiny the power is.
  var root = base.reduced(), count = exponent.reduced()
  while count.exponent < 0 {
    root = try exact_root(root)
    count.exponent += 1
  }

  if count.top() > 62 { return none }
  whole_power(root, Int(try count.mantissa_at(0).to_u64()), is_inverse, bits)
}

// The mantissa is odd.
fn exact_root(square: Dyadic) -> Dyadic? {
  if square.exponent % 2 != 0 { return none }
  (mantissa, has_more) = whole_root(square.mantissa)
  if has_more { none } else { Dyadic { mantissa, exponent: square.exponent / 2 } }
}

// The mantissa is odd, so none of its power's bits is a trailing zero.
fn whole_power(base: Dyadic, count: Int, is_inverse: Bool, bits: Size) -> Dyadic? {
  exponent = try base.exponent.checked_mul(count)
  if not -far_exponent <= exponent <= far_exponent { return none }

  // Each factor lengthens the power by at least this many bits.
  added_bits = base.mantissa.bit_length() - 1
  if added_bits == 0 {
    return Dyadic { ..base, exponent: if is_inverse { -exponent } else { exponent } }
  }

  if is_inverse or count > bits / added_bits { return none }
  Dyadic { mantissa: base.mantissa.pow(count), exponent }
}
