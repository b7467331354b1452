// Exact remainders of magnitudes. The quotient may have 2^61 bits, so it's never worked out.

import big { Nat }
import ./dyadic { Dyadic }

// What's left of a after taking b from it as often as it will go.
pub fn remainder(a: Dyadic, b: Dyadic) -> Dyadic {
  if a.is_zero() or a.top() < b.top() { return a }
  if a.exponent < b.exponent {
    return Dyadic { mantissa: modulo(a.mantissa, b.mantissa_at(a.exponent)), exponent: a.exponent }
  }

  scale = reduced_power_of_two(a.exponent - b.exponent, b.mantissa)
  Dyadic { mantissa: modulo(a.mantissa.mul(scale), b.mantissa), exponent: b.exponent }
}

// How far a number is from a multiple, and on which side of it.
pub data Offset { is_below: Bool, distance: Dyadic }

// Where a lies from the nearest multiple of b. A tie goes to the even multiple.
pub fn nearest_remainder(a: Dyadic, b: Dyadic) -> Offset {
  rest = remainder(a, b)
  is_below = match rest.compare(Dyadic { ..b, exponent: b.exponent - 1 }) {
    // The multiple below a is an odd one if taking b twice at a time leaves more.
    0 => remainder(a, Dyadic { ..b, exponent: b.exponent + 1 }).compare(rest) > 0
    order => order > 0
  }

  Offset { is_below, distance: if is_below { b.sub(rest) } else { rest } }
}

// Returns a number that's congruent to 2^exponent, and not much longer than the modulus.
fn reduced_power_of_two(exponent: Int, modulus: Nat) -> Nat {
  require exponent >= 0
  decreases exponent

  if exponent <= modulus.bit_length() + 64 { return Nat.from_u64(1).shl(exponent) }
  half = reduced_power_of_two(exponent / 2, modulus)
  modulo(half.mul(half).shl(exponent % 2), modulus)
}

fn modulo(number: Nat, modulus: Nat) -> Nat {
  division = number.div_rem(modulus) else panic("divided by zero")
  division.remainder
}
