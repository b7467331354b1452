test "each step agrees with big's plain function" (limbs: List<u64>, count: u8) {
  number = Nat.from_limbs(limbs)
  expect has_low_bits(number, count) != number.low_bits(count).is_zero()
  expect shifted_down(number, count) == number.shr(count)
  expect plus_one(number) == number.add(Nat.from_u64(1))
  expect trailing_zeros(number.shl(count)) == number.shl(count).trailing_zeros()
}

expect plus_one(Nat.from_u64(u64.max_value())) == Nat.from_limbs([0, 1])
