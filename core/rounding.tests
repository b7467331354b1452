// Rounds a count of quarters to a whole number.
fn round_quarters(quarters: Int, has_more: Bool, rounding: Rounding) -> (Int, Accuracy) {
  kept = Dyadic { mantissa: Nat.from_u64(u64(quarters.abs())), exponent: -2 }
  rounded = to_place(quarters < 0, Truncated { kept, has_more }, 0, rounding)
  whole = rounded.value.mantissa_at(0).to_u64() else panic("the cases are small")
  (Int(whole) * quarters.sign(), rounded.accuracy)
}

test round_quarters {
  8, false, :away_from_zero    => (2, :exact)
  8, true, :away_from_zero     => (3, :rounded_up)
  9, true, :nearest_away       => (2, :rounded_down)
  10, false, :nearest_away     => (3, :rounded_up)
  10, false, :nearest_even     => (2, :rounded_down)
  10, true, :nearest_even      => (3, :rounded_up)
  14, false, :nearest_even     => (4, :rounded_up)
  -14, false, :nearest_even    => (-4, :rounded_down)
  -11, false, :toward_zero     => (-2, :rounded_up)
  -11, false, :toward_positive => (-2, :rounded_up)
  -9, false, :toward_negative  => (-3, :rounded_down)
  1, false, :toward_positive   => (1, :rounded_up)
  1, true, :nearest_away       => (0, :rounded_down)
}

test "a carry out of the top doesn't lengthen the mantissa" {
  kept = Dyadic { mantissa: Nat.from_u64(0b1111), exponent: 0 }
  rounded = to_bits(false, Truncated { kept }, 3, :nearest_even)
  expect rounded.value == Dyadic { mantissa: Nat.from_u64(0b100), exponent: 2 }
}
