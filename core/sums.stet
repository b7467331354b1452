// Sums and differences of magnitudes. Each is exact, or else has more than the `bits` bits that
// it will be rounded to. None takes memory according to the gap between its operands.

import big { Nat }
import ./dyadic { Dyadic, Truncated }

pub fn sum(a: Dyadic, b: Dyadic, bits: Size) -> Truncated {
  if a.is_zero() { return Truncated { kept: b } }
  if b.is_zero() { return Truncated { kept: a } }
  if b.top() <= lowest_place(a, bits) { return Truncated { kept: padded(a, bits), has_more: true } }
  if a.top() <= lowest_place(b, bits) { return Truncated { kept: padded(b, bits), has_more: true } }
  Truncated { kept: a.add(b) }
}

// The first number has to be the greater.
pub fn difference(a: Dyadic, b: Dyadic, bits: Size) -> Truncated {
  if b.is_zero() { return Truncated { kept: a } }
  if b.top() > lowest_place(a, bits) { return Truncated { kept: a.sub(b) } }

  // b is less than one in the last place, so the answer is a little above a minus that one.
  one = Dyadic { mantissa: Nat.from_u64(1), exponent: lowest_place(a, bits) }
  Truncated { kept: a.sub(one), has_more: true }
}

// If an addend is wholly below this place, only its sign can affect the rounded sum. One spare bit
// tells which neighbor is nearer, and the other replaces a top bit that a subtraction may clear.
fn lowest_place(number: Dyadic, bits: Size) -> Int { min(number.exponent, number.top() - bits - 2) }

fn padded(number: Dyadic, bits: Size) -> Dyadic {
  exponent = lowest_place(number, bits)
  Dyadic { mantissa: number.mantissa_at(exponent), exponent }
}
