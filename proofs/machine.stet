part of anyfloat

// An answer is rounded to at most 2^53 of its last places, and at least 2^52 unless it's subnormal.
proof fn f64_neighbors(is_negative: Bool, truth: Truth, rounding: Rounding) {
  spec place = max(top_of(truth.grains) - 53, -1074)
  spec chosen = round.chosen_multiple(is_negative, truth, two_to(place), rounding)

  require truth.grains > 0

  claim chosen <= (1 << 53) * two_to(place)
  claim place == -1074 or chosen >= (1 << 52) * two_to(place)
  claim if chosen >= two_to(1024) { truth.versus(two_to(1024) - two_to(971)) > 0 }
  claim place <= 971 or chosen >= two_to(1024)
  claim two_to(1024) == (1 << 53) * two_to(971)

  grains.two_to_splits(place + 52, place)
  grains.top_decides(truth.grains, place + 53)
  grains.top_decides(truth.grains, place + 52)
  grains.two_to_grows(place, 971)
  grains.two_to_grows(1024, place + 52)
}

spec fn fits_f64(mantissa: Int, place: Int) -> Bool {
  0 <= mantissa <= 1 << 53
    and -1074 <= place <= 971
    and (place == -1074 or mantissa >= 1 << 52)
    and mantissa * two_to(place) < two_to(1024)
}

// A mantissa's leading bit, and any carry out of it, add themselves to the exponent's field.
proof fn f64_fields(mantissa: Int, place: Int) {
  spec bits = (place + 1074) * (1 << 52) + mantissa

  require fits_f64(mantissa, place)

  claim bits < 2047 * (1 << 52) and f64_magnitude(bits) == mantissa * two_to(place)

  big.power_of_two_is_shift(53)
  grains.two_to_splits(1024, 971)
}
