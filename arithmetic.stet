// The operations on floats. Each settles signs, zeros and infinities here, has core/ work out
// enough of the true answer, and rounds that once.
//
// If the precision is left out, it's the highest of the operands'.

part of anyfloat

// Returns the sum.
pub fn Float.add(
  self,
  other: Float,
  precision: Precision? = none,
  rounding: Rounding = :nearest_even,
) -> Rounded<Float> fails Undefined {
  spec wanted = precision else max(@precision, other.precision)

  claim never panics
  claim if are_opposite_infinities(@term(), other.term()) {
    fails :infinity_minus_infinity
  } else {
    succeeds and is_sum(result, @term(), other.term(), wanted, rounding)
  }

  // However wide the gap, lining up the operands lengthens them only according to the precisions.
  claim before Nat.shl(_, shift) { shift <= @precision + other.precision + wanted + 2 }
  claim Nat.mul never called, Nat.pow never called

  result_bits = precision else max(@precision, other.precision)
  signed_sum(@is_negative, @magnitude, other.is_negative, other.magnitude, result_bits, rounding)
}

// Returns this value minus the other.
pub fn Float.sub(
  self,
  other: Float,
  precision: Precision? = none,
  rounding: Rounding = :nearest_even,
) -> Rounded<Float> fails Undefined {
  spec wanted = precision else max(@precision, other.precision)
  spec negated = Term { ..other.term(), is_negative: not other.is_negative }

  claim never panics
  claim if are_opposite_infinities(@term(), negated) {
    fails :infinity_minus_infinity
  } else {
    succeeds and is_sum(result, @term(), negated, wanted, rounding)
  }

  // However wide the gap, lining up the operands lengthens them only according to the precisions.
  claim before Nat.shl(_, shift) { shift <= @precision + other.precision + wanted + 2 }
  claim Nat.mul never called, Nat.pow never called

  result_bits = precision else max(@precision, other.precision)
  is_right_negative = not other.is_negative
  signed_sum(@is_negative, @magnitude, is_right_negative, other.magnitude, result_bits, rounding)
}

// Returns the total of a list. It's rounded only once, so the order of the list doesn't matter.
//
// The total of an empty list is +0, and has 1 bit if the precision is left out.
pub fn Float.total(
  values: [Float],
  precision: Precision? = none,
  rounding: Rounding = :nearest_even,
) -> Rounded<Float> fails Undefined {
  // A shift is limited to 2^56 places, which only a list of petabytes could call for.
  claim never panics except [Dyadic.mantissa_at, "deep recursion"]
  claim terminates
  claim if has_both_infinities(values) {
    fails :infinity_minus_infinity
  } else {
    succeeds and is_total(result, values, precision else highest_of(values), rounding)
  }

  result_bits = precision else highest_precision(values)
  if values.first_where(x => x.is_infinite()) is some(infinity) {
    if values.any(x => x.is_infinite() and x.is_negative != infinity.is_negative) {
      fail :infinity_minus_infinity
    }

    return exact_infinity(infinity.is_negative, result_bits)
  }

  finite_total(values, result_bits, rounding)
}

// Returns the product.
pub fn Float.mul(
  self,
  other: Float,
  precision: Precision? = none,
  rounding: Rounding = :nearest_even,
) -> Rounded<Float> fails Undefined {
  spec wanted = precision else max(@precision, other.precision)

  claim never panics except ["deep recursion"]
  claim if are_finite(self, other) {
    truth = grains.true_product(@unsigned(), other.unsigned())
    succeeds and is_rounded(result, @is_negative != other.is_negative, truth, wanted, rounding)
  } else if @is_zero() or other.is_zero() {
    fails :zero_times_infinity
  } else {
    succeeds and is_exact_infinity(result, @is_negative != other.is_negative, wanted)
  }

  result_bits = precision else max(@precision, other.precision)
  is_negative = @is_negative != other.is_negative
  match take @magnitude.times(other.magnitude) {
    :finite(kept) => round_once(is_negative, Truncated { kept }, result_bits, rounding)
    :infinite => exact_infinity(is_negative, result_bits)
  }
}

// Returns self * factor + addend. The product isn't rounded, and can't overflow or underflow.
pub fn Float.mul_add(
  self,
  factor: Float,
  addend: Float,
  precision: Precision? = none,
  rounding: Rounding = :nearest_even,
) -> Rounded<Float> fails Undefined {
  spec wanted = precision else max(max(@precision, factor.precision), addend.precision)
  spec truth = grains.true_product(@unsigned(), factor.unsigned())
  spec term = Term {
    is_negative: @is_negative != factor.is_negative,
    is_infinite: not are_finite(self, factor),
    grains: truth.grains,
  }

  claim never panics except ["deep recursion"]
  claim if are_finite(self, factor) { not truth.has_fraction }
  claim if term.is_infinite and (@is_zero() or factor.is_zero()) {
    fails :zero_times_infinity
  } else if are_opposite_infinities(term, addend.term()) {
    fails :infinity_minus_infinity
  } else {
    succeeds and is_sum(result, term, addend.term(), wanted, rounding)
  }

  claim Nat.pow never called
  claim before products.product(a, b) { a.width() <= @precision and b.width() <= factor.precision }
  claim before Nat.shl(_, shift) {
    shift <= @precision + factor.precision + addend.precision + wanted + 2
  }

  result_bits = precision else max(max(@precision, factor.precision), addend.precision)
  is_negative = @is_negative != factor.is_negative
  product = @magnitude.times(factor.magnitude)
  signed_sum(is_negative, product, addend.is_negative, addend.magnitude, result_bits, rounding)
}

// Returns the quotient. Anything but a zero, when divided by a zero, is an exact infinity.
pub fn Float.div(
  self,
  divisor: Float,
  precision: Precision? = none,
  rounding: Rounding = :nearest_even,
) -> Rounded<Float> fails Undefined {
  spec wanted = precision else max(@precision, divisor.precision)

  claim never panics except ["deep recursion"]
  claim if @is_zero() and divisor.is_zero() {
    fails :zero_over_zero
  } else if @is_infinite() and divisor.is_infinite() {
    fails :infinity_over_infinity
  } else if @is_infinite() or divisor.is_zero() {
    succeeds and is_exact_infinity(result, @is_negative != divisor.is_negative, wanted)
  } else {
    truth = if divisor.is_infinite() {
      Truth { grains: 0 }
    } else {
      grains.true_quotient(@unsigned(), divisor.unsigned())
    }

    succeeds and is_rounded(result, @is_negative != divisor.is_negative, truth, wanted, rounding)
  }

  if @is_zero() and divisor.is_zero() { fail :zero_over_zero }
  if @is_infinite() and divisor.is_infinite() { fail :infinity_over_infinity }

  result_bits = precision else max(@precision, divisor.precision)
  is_negative = @is_negative != divisor.is_negative
  :finite(a) = @magnitude else return exact_infinity(is_negative, result_bits)
  :finite(b) = divisor.magnitude else return exact_zero(is_negative, result_bits)
  if b.is_zero() { return exact_infinity(is_negative, result_bits) }
  round_once(is_negative, products.quotient(a, b, result_bits), result_bits, rounding)
}

// Returns self - n * divisor, where n is the quotient rounded toward zero to a whole number, like
// C's fmod. It has this value's sign, and is exact at the default precision unless it underflows.
pub fn Float.rem(
  self,
  divisor: Float,
  precision: Precision? = none,
  rounding: Rounding = :nearest_even,
) -> Rounded<Float> fails Undefined {
  spec wanted = precision else max(@precision, divisor.precision)

  claim never panics except ["deep recursion"]
  claim if @is_infinite() {
    fails :remainder_of_infinity
  } else if divisor.is_zero() {
    fails :remainder_by_zero
  } else {
    rest = if divisor.is_infinite() { @unsigned() } else { @unsigned() % divisor.unsigned() }
    succeeds and is_rounded(result, @is_negative, Truth { grains: rest }, wanted, rounding)
  }

  :finite(a) = @magnitude else fail :remainder_of_infinity
  if divisor.is_zero() { fail :remainder_by_zero }

  result_bits = precision else max(@precision, divisor.precision)
  :finite(b) = divisor.magnitude else return @with_precision(result_bits, rounding)
  round_once(@is_negative, Truncated { kept: remainders.remainder(a, b) }, result_bits, rounding)
}

// Like `rem`, but n is the whole number nearest to the quotient, with ties going to even. This is
// IEEE 754's remainder. A zero has this value's sign.
pub fn Float.rem_nearest(
  self,
  divisor: Float,
  precision: Precision? = none,
  rounding: Rounding = :nearest_even,
) -> Rounded<Float> fails Undefined {
  spec wanted = precision else max(@precision, divisor.precision)

  claim never panics except ["deep recursion"]
  claim if @is_infinite() {
    fails :remainder_of_infinity
  } else if divisor.is_zero() {
    fails :remainder_by_zero
  } else {
    rest = if divisor.is_infinite() {
      @unsigned()
    } else {
      grains.offset_from_multiple(@unsigned(), divisor.unsigned())
    }

    answer = with_sign(@is_negative, rest)
    succeeds and is_rounded_whole(result, answer, @is_negative, wanted, rounding)
  }

  :finite(a) = @magnitude else fail :remainder_of_infinity
  if divisor.is_zero() { fail :remainder_by_zero }

  result_bits = precision else max(@precision, divisor.precision)
  :finite(b) = divisor.magnitude else return @with_precision(result_bits, rounding)
  offset = remainders.nearest_remainder(a, b)
  is_negative = @is_negative != offset.is_below
  round_once(is_negative, Truncated { kept: offset.distance }, result_bits, rounding)
}

// Returns the square root. As in IEEE 754, that of -0 is -0.
pub fn Float.sqrt(
  self,
  precision: Precision? = none,
  rounding: Rounding = :nearest_even,
) -> Rounded<Float> fails Undefined {
  claim never panics except [roots.whole_root, "deep recursion"]
  claim if @is_negative and not @is_zero() {
    fails :root_of_negative
  } else if @is_infinite() {
    succeeds and is_exact_infinity(result, false, precision else @precision)
  } else {
    truth = grains.true_root(@unsigned())
    succeeds and is_rounded(result, @is_negative, truth, precision else @precision, rounding)
  }

  if @is_negative and not @is_zero() { fail :root_of_negative }

  result_bits = precision else @precision
  :finite(number) = @magnitude else return exact_infinity(false, result_bits)
  round_once(@is_negative, roots.square_root(number, result_bits), result_bits, rounding)
}

fn Magnitude.times(self, other: Magnitude) -> Magnitude fails Undefined {
  proved require @is_within(1), other.is_within(1)
  claim never panics except ["deep recursion"]

  if self is :finite(a) and other is :finite(b) { return :finite(products.product(a, b)) }
  if @is_zero() or other.is_zero() { fail :zero_times_infinity }
  :infinite
}

fn signed_sum(
  is_left_negative: Bool,
  left: Magnitude,
  is_right_negative: Bool,
  right: Magnitude,
  result_bits: Precision,
  rounding: Rounding,
) -> Rounded<Float> fails Undefined {
  spec first = left.term(is_left_negative)
  spec second = right.term(is_right_negative)
  spec room = left.width() + right.width() + result_bits + 3

  proved require left.is_within(2), right.is_within(2)

  claim never panics
  claim if are_opposite_infinities(first, second) {
    fails :infinity_minus_infinity
  } else {
    succeeds and is_sum(result, first, second, result_bits, rounding)
  }

  // However a number was built, it's short if it's added, subtracted or rounded here.
  claim before Nat.add(a, b) { max(a.bit_length(), b.bit_length()) <= room }
  claim before Nat.checked_sub(a, b) { max(a.bit_length(), b.bit_length()) <= room }
  claim before round_once(_, answer, _, _) { answer.kept.width() <= room }
  claim Nat.mul never called

  signs_agree = is_left_negative == is_right_negative
  if left is :infinite and right is :infinite and not signs_agree { fail :infinity_minus_infinity }
  :finite(a) = left else return exact_infinity(is_left_negative, result_bits)
  :finite(b) = right else return exact_infinity(is_right_negative, result_bits)
  if signs_agree {
    return round_once(is_left_negative, sums.sum(a, b, result_bits), result_bits, rounding)
  }

  match a.compare(b) {
    // As in IEEE 754, x - x is +0 in every direction but one.
    0 => exact_zero(rounding == :toward_negative, result_bits)
    1 => round_once(is_left_negative, sums.difference(a, b, result_bits), result_bits, rounding)
    else => round_once(is_right_negative, sums.difference(b, a, result_bits), result_bits, rounding)
  }
}

fn highest_precision(values: [Float]) -> Precision {
  claim result == highest_of(values)

  var highest: Precision = 1
  for x in values { highest = max(highest, x.precision) }
  highest
}

fn finite_total(values: [Float], result_bits: Precision, rounding: Rounding) -> Rounded<Float> {
  spec answer = values.sum(x => x.value())
  spec is_zero_negative = is_zero_total_negative(values, rounding)

  proved require every x in values { not x.is_infinite() }

  claim never panics except [Dyadic.mantissa_at, "deep recursion"]
  claim is_rounded_whole(result, answer, is_zero_negative, result_bits, rounding)

  addends = values.map(x => x.addend())
  prove totals.true_total(addends) == answer
  if totals.total(addends, result_bits) is some(total) {
    return round_once(total.is_negative, total.magnitude, result_bits, rounding)
  }

  // If every value is negative and they come to zero, they can only be zeros.
  is_negative = values.any(x => x.is_negative)
    and (rounding == :toward_negative or values.all(x => x.is_negative))

  exact_zero(is_negative, result_bits)
}

fn Float.addend(self) -> Addend {
  :finite(magnitude) = @magnitude else panic("an infinity isn't added up")
  Addend { is_negative: @is_negative, magnitude }
}
