// The powers that may be exact or a tie, which no bounds could settle.

part proofs/powers

import big { power }
import ./dyadic { Dyadic }
import ./grains { two_to }
import ./limits { exponent_limit }
import ./roots { whole_root }

// A power isn't worked out in full if its binary exponent is past this, far outside the range.
const max_exact_exponent = 2 * exponent_limit

// A count with this many bits fits in an Int. A longer one gives no exact answer near the range.
const max_count_bits = 62

// Whether the answer is exactly base^exponent, or base^-exponent. All three are in grains, so this
// is that equation raised to the number of grains in 1, and cleared of fractions.
pub spec fn is_power(answer: Int, base: Int, exponent: Int, is_inverse: Bool) -> Bool {
  opaque

  one = two_to(0)
  if is_inverse {
    power(answer, one) * power(base, exponent) == power(one, exponent) * power(one, one)
  } else {
    power(answer, one) * power(one, exponent) == power(base, exponent) * power(one, one)
  }
}

// Returns base^exponent, or base^-exponent if `is_inverse`. It returns none only for an answer that
// needs more than `bits` bits, or is far outside the range.
//
// The base isn't 0 or 1, and the exponent isn't 0.
pub fn exact_power(base: Dyadic, exponent: Dyadic, is_inverse: Bool, bits: Size) -> Dyadic? {
  claim if result is some(answer) {
    is_power(answer.value(), base.value(), exponent.value(), is_inverse)
  }

  // An odd power of an irrational root is irrational too. Each pass halves the root's exponent and
  // the length of its mantissa, so there are few, however tiny the power is.
  var root = base.reduced(), count = exponent.reduced()
  while count.exponent < 0 {
    invariant every answer: Dyadic {
      if is_power(answer.value(), root.value(), count.value(), is_inverse) {
        is_power(answer.value(), base.value(), exponent.value(), is_inverse)
      }
    }

    spec square = root.value()
    spec halved = count.value()
    root = try exact_root(root)
    count.exponent += 1
    proof grains.two_to_doubles(count.exponent)
    prove every answer: Dyadic {
      if is_power(answer.value(), root.value(), count.value(), is_inverse) {
        is_power(answer.value(), square, halved, is_inverse)
      }
    } by {
      root_keeps_power(answer.value(), root.value(), square, halved, is_inverse)
    }
  }

  if count.top() > max_count_bits { return none }
  whole_power(root, Int(try count.mantissa_at(0).to_u64()), is_inverse, bits)
}

// The mantissa is odd.
fn exact_root(square: Dyadic) -> Dyadic? {
  claim if result is some(root) { root.value() * root.value() == square.value() * two_to(0) } by {
    grains.places_add(square.exponent / 2, square.exponent / 2)
  }

  if square.exponent % 2 != 0 { return none }
  (mantissa, has_more) = whole_root(square.mantissa)
  if has_more { none } else { Dyadic { mantissa, exponent: square.exponent / 2 } }
}

// The mantissa is odd, so none of its power's bits is a trailing zero.
fn whole_power(base: Dyadic, count: Int, is_inverse: Bool, bits: Size) -> Dyadic? {
  require count >= 0
  claim if result is some(answer) {
    is_power(answer.value(), base.value(), count * two_to(0), is_inverse)
  } by {
    power_of_one(count)
    if result is some(answer) { parts_give_power(answer, base, count, is_inverse) }
  }

  exponent = try base.exponent.checked_mul(count)
  if not -max_exact_exponent <= exponent <= max_exact_exponent { return none }

  // Each factor lengthens the power by at least this many bits.
  added_bits = base.mantissa.bit_length() - 1
  if added_bits == 0 {
    return Dyadic { ..base, exponent: if is_inverse { -exponent } else { exponent } }
  }

  if is_inverse or count > bits / added_bits { return none }
  Dyadic { mantissa: base.mantissa.pow(count), exponent }
}
