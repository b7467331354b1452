// Sums and differences of magnitudes. Each is exact, or else has more than the `bits` bits that
// it will be rounded to. None takes memory according to the gap between its operands.

import big { Nat }
import ./dyadic { Dyadic, Truncated }
import ./grains { Truth }
import ./limits { max_precision }

// Whether a result's bits lie close to its operands'.
pub spec fn is_near(kept: Dyadic, a: Dyadic, b: Dyadic, bits: Int) -> Bool {
  min(a.exponent, b.exponent) - bits - 2 <= kept.exponent <= max(a.exponent, b.exponent)
    and kept.width() <= a.width() + b.width() + bits + 3
}

pub fn sum(a: Dyadic, b: Dyadic, bits: Size) -> Truncated {
  proved require a.is_within(2), b.is_within(2), bits <= max_precision
  claim never panics
  claim is_near(result.kept, a, b, bits)
  claim result.leads(Truth { grains: a.value() + b.value() }) and result.suffices_for(bits) by {
    a.is_below_top(result.kept.exponent)
    b.is_below_top(result.kept.exponent)
  }

  if a.is_zero() { return Truncated { kept: copy b } }
  if b.is_zero() { return Truncated { kept: copy a } }
  if b.top() <= lowest_place(a, bits) { return Truncated { kept: padded(a, bits), has_more: true } }
  if a.top() <= lowest_place(b, bits) { return Truncated { kept: padded(b, bits), has_more: true } }
  Truncated { kept: a.add(b) }
}

pub fn difference(a: Dyadic, b: Dyadic, bits: Size) -> Truncated {
  proved require a.value() > b.value(), a.is_within(2), b.is_within(2), bits <= max_precision
  claim never panics
  claim is_near(result.kept, a, b, bits)
  claim result.leads(Truth { grains: a.value() - b.value() }) and result.suffices_for(bits)

  if b.is_zero() { return Truncated { kept: copy a } }
  proof a.is_below_top(a.top())
  proof b.is_below_top(a.top())
  if b.top() > lowest_place(a, bits) { return Truncated { kept: a.sub(b) } }

  // b is less than one in the last place, so the answer is a little above a minus that one.
  one = Dyadic { mantissa: Nat.from_u64(1), exponent: lowest_place(a, bits) }
  proof a.is_below_top(one.exponent)
  kept = a.sub(one)
  proof {
    b.is_below_top(one.exponent)
    a.is_below_top(a.top() - 1)
    kept.is_below_top(a.top() - 2)
    grains.two_to_doubles(a.top() - 1)
    grains.two_to_grows(one.exponent, a.top() - 2)
  }

  Truncated { kept, has_more: true }
}

// If an addend is wholly below this place, only its sign can affect the rounded sum. One spare bit
// tells which neighbor is nearer, and the other replaces a top bit that a subtraction may clear.
pub fn lowest_place(number: Dyadic, bits: Size) -> Int {
  min(number.exponent, number.top() - bits - 2)
}

fn padded(number: Dyadic, bits: Size) -> Dyadic {
  exponent = lowest_place(number, bits)
  Dyadic { mantissa: number.mantissa_at(exponent), exponent }
}
