// What a total's claim reads from its list, for a reordered list and for the shortest ones.

part of anyfloat

internal proof fn order_is_ignored(a: [Float], b: [Float], rounding: Rounding) {
  require is_permutation(a, b)

  claim a.sum(x => x.value()) == b.sum(x => x.value())
  claim highest_of(a) == highest_of(b)
  claim has_infinity(a, false) == has_infinity(b, false)
  claim has_infinity(a, true) == has_infinity(b, true)
  claim is_zero_total_negative(a, rounding) == is_zero_total_negative(b, rounding)
}

internal proof fn one_value(x: Float, rounding: Rounding) {
  claim [x].sum(each => each.value()) == x.value() and highest_of([x]) == x.precision
  claim has_infinity([x], x.is_negative) == x.is_infinite()
  claim not has_infinity([x], not x.is_negative)
  claim if x.unsigned() == 0 { is_zero_total_negative([x], rounding) == x.is_negative }
}

internal proof fn two_values(x: Float, y: Float, rounding: Rounding) {
  claim [x, y].sum(each => each.value()) == x.value() + y.value()
  claim highest_of([x, y]) == max(x.precision, y.precision)
  claim has_infinity([x, y], false) == (x.infinite_sign() == 1 or y.infinite_sign() == 1)
  claim has_infinity([x, y], true) == (x.infinite_sign() == -1 or y.infinite_sign() == -1)
}
