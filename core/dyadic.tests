fn dyadic(mantissa: u64, exponent: Exponent) -> Dyadic {
  Dyadic { mantissa: Nat.from_u64(mantissa), exponent }
}

test "numbers compare by value, whatever their form" {
  for a in 0..9 {
    for b in 0..9 {
      for shift in 0..5 {
        expected = ((a << shift) - b).sign()
        expect dyadic(u64(a), shift - 2).compare(dyadic(u64(b), -2)) == expected
        expect dyadic(u64(b), -2).compare(dyadic(u64(a), shift - 2)) == -expected
      }
    }
  }
}

test "comparing doesn't line up numbers that are far apart" {
  expect dyadic(1, 1 << 61).compare(dyadic(7, -(1 << 61))) == 1
  expect dyadic(0, 1 << 61).compare(dyadic(7, -(1 << 61))) == -1
}
