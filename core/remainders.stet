// Exact remainders of magnitudes. The quotient may have 2^61 bits, so it's never worked out.

part proofs/remainders

import big { Nat, power }
import ./dyadic { Dyadic }
import ./grains { two_to }

// What's left of a after taking b from it as often as it will go.
pub fn remainder(a: Dyadic, b: Dyadic) -> Dyadic {
  require not b.is_zero()
  claim result.value() == a.value() % b.value()
  claim result == a or b.exponent - a.width() <= result.exponent <= b.exponent

  proof a.is_below_top(b.top() - 1)
  proof b.is_below_top(b.top() - 1)
  if a.is_zero() or a.top() < b.top() { return a }
  if a.exponent < b.exponent {
    modulus = b.mantissa_at(a.exponent)
    return Dyadic { mantissa: modulo(a.mantissa, modulus), exponent: a.exponent }
  }

  scale = reduced_power_of_two(a.exponent - b.exponent, b.mantissa)
  proof {
    full_scale = power(2, a.exponent - b.exponent)
    grains.two_to_splits(a.exponent, b.exponent)
    stays_congruent(scale.value(), full_scale, a.mantissa.value(), b.mantissa.value())
    remainder_scales(a.mantissa.value() * full_scale, b.mantissa.value(), two_to(b.exponent))
  }

  Dyadic { mantissa: modulo(a.mantissa.mul(scale), b.mantissa), exponent: b.exponent }
}

// How far a number is from a multiple, and on which side of it.
pub data Offset { is_below: Bool, distance: Dyadic }

// Where a lies from the nearest multiple of b. A tie goes to the even multiple.
pub fn nearest_remainder(a: Dyadic, b: Dyadic) -> Offset {
  spec offset = grains.offset_from_multiple(a.value(), b.value())

  require not b.is_zero()
  proved require a.is_within(1), b.is_within(1)
  claim never panics except ["deep recursion"]
  claim result.is_below == (offset < 0) and result.distance.value() == max(offset, -offset) by {
    grains.two_to_doubles(b.exponent)
    grains.two_to_doubles(b.exponent + 1)
    grains.split_at_half(a.value(), b.value())
  }

  rest = remainder(a, b)
  proof {
    prove rest.value() < b.value()
    grains.two_to_doubles(b.exponent)
    grains.two_to_doubles(b.top() - 1)
    b.is_below_top(b.top() - 1)
    b.is_below_top(b.top())
    rest.is_below_top(b.top() - 2)
    rest.is_below_top(b.top())
  }

  is_below = match rest.compare(Dyadic { ..b, exponent: b.exponent - 1 }) {
    // The multiple below a is an odd one if taking b twice at a time leaves more.
    0 => remainder(a, Dyadic { ..b, exponent: b.exponent + 1 }).compare(rest) > 0
    order => order > 0
  }

  Offset { is_below, distance: if is_below { b.sub(rest) } else { rest } }
}

// Returns a number that's congruent to 2^exponent, and not much longer than the modulus.
fn reduced_power_of_two(exponent: Int, modulus: Nat) -> Nat {
  require exponent >= 0, not modulus.is_zero()
  decreases exponent
  claim result.value() % modulus.value() == power(2, exponent) % modulus.value()

  if exponent <= modulus.bit_length() + 64 { return Nat.from_u64(1).shl(exponent) }
  half = reduced_power_of_two(exponent / 2, modulus)
  proof squaring_step(half.value(), exponent, modulus.value())
  modulo(half.mul(half).shl(exponent % 2), modulus)
}

fn modulo(number: Nat, modulus: Nat) -> Nat {
  division = number.div_rem(modulus) else panic("divided by zero")
  division.remainder
}
