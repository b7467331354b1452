part of mantissas

spec fn straddles(limb: u64, low: u64, high: u64, bits: Int) -> Bool {
  require bits >= 0

  limb * (1 << bits) + low % (1 << bits) == low + high % (1 << bits) * (1 << 64)
}

// What lies above and below a bit, in terms of whole limbs and the one that the bit is in.
proof fn cut_at_bit(limbs: [u64], count: Int) {
  spec value = limbs_value(limbs)
  spec at = count / 64

  require count >= 0

  claim if at >= limbs.size {
    value / power(2, count) == 0 and value % power(2, count) == value
  }

  claim if at < limbs.size {
    value / power(2, count) == limbs_value(limbs[at..]) / (1 << (count % 64))
  }

  claim if at < limbs.size {
    (value % power(2, count) == 0)
      == (limbs[at] % (1 << (count % 64)) == 0 and every limb in limbs[..at] { limb == 0 })
  }

  if at >= limbs.size {
    big.value_upper_bound(limbs)
    big.limb_place_value(limbs.size)
    return
  }

  big.value_split_at_limb(limbs, at)
  big.limb_place_value(at)
  big.exponents_add(2, 64 * at, count % 64)
  big.power_of_two_is_shift(count % 64)
  two_cuts(
    limbs_value(limbs[..at]),
    place_value(2 * at),
    limbs_value(limbs[at..]),
    1 << (count % 64),
  )
  only_zeros_are_zero(limbs[..at])
  low_bits_are_in_first_limb(limbs[at], limbs_value(limbs[at + 1..]), count % 64)
}

proof fn two_cuts(low: Int, place: Int, high: Int, unit: Int) {
  require 0 <= low < place, high >= 0, unit > 0
  claim (low + place * high) / (place * unit) == high / unit
  claim ((low + place * high) % (place * unit) == 0) == (low == 0 and high % unit == 0)
}

proof fn only_zeros_are_zero(limbs: [u64]) {
  claim (limbs_value(limbs) == 0) == every limb in limbs { limb == 0 }

  if limbs.size > 0 { only_zeros_are_zero(limbs[1..]) }
}

proof fn low_bits_are_in_first_limb(first: u64, rest: Int, bits: Int) {
  require rest >= 0, 0 <= bits < 64
  claim (first + (1 << 64) * rest) % (1 << bits) == first % (1 << bits) by { cases bits }
}

proof fn shift_divides(before: [u64], after: [u64], bits: Int) {
  require 0 <= bits < 64, after.size == before.size, after.size > 0
  require every i in 0..after.size - 1 { straddles(after[i], before[i], before[i + 1], bits) }
  require straddles(after[after.size - 1], before[after.size - 1], 0, bits)
  claim limbs_value(after) * (1 << bits) + before[0] % (1 << bits) == limbs_value(before)
  claim limbs_value(after) == limbs_value(before) / (1 << bits)

  if after.size > 1 { shift_divides(before[1..], after[1..], bits) }
}

// A number's lowest one is that of its first limb that isn't zero.
proof fn lowest_one(limbs: [u64], at: Int, bits: Int) {
  spec value = limbs_value(limbs)
  spec count = 64 * at + bits

  require 0 <= at < limbs.size, limbs[at] != 0, every limb in limbs[..at] { limb == 0 }
  require bits == limbs[at].trailing_zeros()

  claim value % power(2, count) == 0 and value / power(2, count) % 2 == 1
  claim count < big.bit_size(value)

  prove bits < 64
  prove limbs[at] % (1 << bits) == 0 and limbs[at] / (1 << bits) % 2 == 1 by { cases bits }
  cut_at_bit(limbs, count)
  prove (limbs[at] + (1 << 64) * limbs_value(limbs[at + 1..])) / (1 << bits) % 2 == 1

  big.bit_size_upper_bound(value)
  if big.bit_size(value) <= count { big.power_of_two_is_monotonic(big.bit_size(value), count) }
}
