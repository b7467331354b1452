// Nothing that a total's claim reads from its list depends on the order.

part of anyfloat

internal proof fn order_is_ignored(a: [Float], b: [Float], rounding: Rounding) {
  require is_permutation(a, b)

  claim a.sum(x => x.value()) == b.sum(x => x.value())
  claim highest_of(a) == highest_of(b)
  claim has_infinity(a, false) == has_infinity(b, false)
  claim has_infinity(a, true) == has_infinity(b, true)
  claim is_zero_total_negative(a, rounding) == is_zero_total_negative(b, rounding)
}
