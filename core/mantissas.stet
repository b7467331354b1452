// The steps of a rounding, done on a mantissa's own limbs. With big's functions, each of them
// would allocate.

part proofs/mantissas

import big { Nat, limbs_value, place_value, power }

// Whether any of the lowest `count` bits is set.
pub fn has_low_bits(number: Nat, count: Size) -> Bool {
  claim result == (number.value() % power(2, count) != 0)

  (skipped, bits) = (count / 64, count % 64)
  proof cut_at_bit(number.limbs, count)
  limb = number.limbs.get(skipped) else return not number.is_zero()
  limb % (u64(1) << bits) != 0 or number.limbs[..skipped].any(lower => lower != 0)
}

// How many times 2 divides the number, or none for zero. big's own count isn't proved.
pub fn trailing_zeros(number: Nat) -> Int? {
  claim (result is none) == (number.value() == 0)
  claim if result is some(count) {
    0 <= count < big.bit_size(number.value())
      and number.value() % power(2, count) == 0
      and number.value() / power(2, count) % 2 == 1
  }

  at = try number.limbs.find_where(limb => limb != 0)
  count = 64 * at + number.limbs[at].trailing_zeros()
  proof lowest_one(number.limbs, at, number.limbs[at].trailing_zeros())
  count
}

pub fn plus_one(take number: Nat) -> Nat {
  claim result.value() == (old number).value() + 1

  // A carry out of the lowest limb is rare.
  if number.is_zero() or number.limbs[0] == u64.max_value() { return number.add(Nat.from_u64(1)) }
  number.limbs[0] += 1
  number
}

// Drops the lowest `count` bits.
pub fn shifted_down(take number: Nat, count: Size) -> Nat {
  claim result.value() == (old number).value() / power(2, count)

  (skipped, bits) = (count / 64, count % 64)
  proof cut_at_bit(number.limbs, count)
  if skipped >= number.limbs.size { return Nat.zero() }

  var limbs = take number.limbs
  spec before = limbs
  last = limbs.size - skipped - 1
  for at in 0..last {
    // Each limb is read before it's overwritten.
    invariant limbs.size == before.size and every i in at..limbs.size { limbs[i] == before[i] }

    limbs[at] = straddling(limbs[at + skipped], limbs[at + skipped + 1], bits)
  }

  limbs[last] = straddling(limbs[last + skipped], 0, bits)
  limbs.truncate(last + 1)
  proof shift_divides(before[skipped..], limbs, bits)
  trimmed(limbs)
}

fn trimmed(take limbs: List<u64>) -> Nat {
  claim result.value() == limbs_value(old limbs)

  while limbs.last() == 0 {
    proof big.prefix_value_step(limbs, limbs.size - 1)
    _ = limbs.pop()
  }

  Nat { limbs }
}

// The 64 bits that begin `bits` bits into the lower of two limbs.
fn straddling(low: u64, high: u64, bits: Int) -> u64 {
  require 0 <= bits < 64
  claim straddles(result, low, high, bits)

  // The shift is made in two steps, since a single one can't be by 64.
  (low >> bits) | ((high <<% 1) <<% (63 - bits))
}
