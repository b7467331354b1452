// The steps of a rounding, done on a mantissa's own limbs. With big's functions, each of them
// would allocate.

import big { Nat }

// Whether any of the lowest `count` bits is set.
pub fn has_low_bits(number: Nat, count: Size) -> Bool {
  for at, limb in number.limbs {
    if at == count / 64 { return limb % (u64(1) << (count % 64)) != 0 }
    if limb != 0 { return true }
  }

  false
}

pub fn plus_one(take number: Nat) -> Nat {
  // A carry out of the lowest limb is rare.
  if number.is_zero() or number.limbs[0] == u64.max_value() { return number.add(Nat.from_u64(1)) }
  number.limbs[0] += 1
  number
}

// Drops the lowest `count` bits.
pub fn shifted_down(take number: Nat, count: Size) -> Nat {
  (skipped, bits) = (count / 64, count % 64)
  if skipped >= number.limbs.size { return Nat.zero() }
  var limbs = take number.limbs
  last = limbs.size - skipped - 1
  for at in 0..last {
    limbs[at] = straddling(limbs[at + skipped], limbs[at + skipped + 1], bits)
  }

  limbs[last] = limbs[last + skipped] >> bits
  limbs.truncate(last + Int(limbs[last] != 0))
  Nat { limbs }
}

// The 64 bits that begin `bits` bits into the lower of two limbs.
fn straddling(low: u64, high: u64, bits: Int) -> u64 {
  require 0 <= bits < 64

  // The shift is made in two steps, since a single one can't be by 64.
  (low >> bits) | ((high <<% 1) <<% (63 - bits))
}
