// Conversions to and from decimal text.

part of anyfloat

// Reads a decimal number such as "-12", ".5" or "6.02e23", and rounds it once. It may have any
// number of digits, and any exponent. "inf" and "infinity" are read in either case.
pub fn Float.parse(
  text: Str,
  precision: Precision,
  rounding: Rounding = :nearest_even,
) -> Rounded<Float> fails InvalidNumber {
  spec rest = numerals.after_sign(text)

  claim if rest.equals_no_case_ascii("inf") or rest.equals_no_case_ascii("infinity") {
    succeeds and is_exact_infinity(result, text.starts_with("-"), precision)
  } else if numerals.spelled_by(rest) is some(exact) {
    succeeds and is_rounded(result, text.starts_with("-"), exact.truth(), precision, rounding)
  } else {
    fails
  }

  (is_negative, unsigned) = numerals.split_sign(text)
  if unsigned.equals_no_case_ascii("inf") or unsigned.equals_no_case_ascii("infinity") {
    return exact_infinity(is_negative, precision)
  }

  numeral = numerals.read_unsigned(unsigned) else fail InvalidNumber {}
  digits = Dyadic { mantissa: numeral.digits, exponent: 0 }
  answer = scaling.times_power_of_ten(digits, numeral.tens, precision)
  rounded = round_once(is_negative, answer, precision, rounding)
  proof if numerals.spelled_by(rest) is some(exact) {
    ten_is_over_eight(scaling.max_tens)
    grains.power_grows(2, out_of_range_shift, 3 * scaling.max_tens)
    clamping_is_harmless(rounded, digits.mantissa, 10, exact.tens, scaling.max_tens, rounding)
  }

  rounded
}

// Rounds once to this many significant digits, and writes them as in "-1.250e-3". An infinity is
// "inf" or "-inf".
pub fn Float.to_decimal(
  self,
  count: Precision,
  rounding: Rounding = :nearest_even,
) -> Rounded<Text> {
  claim result.value.starts_with("-") == @is_negative
  claim if @is_infinite() {
    numerals.after_sign(result.value) == "inf" and result.accuracy == :exact
  } else {
    numerals.spelled_by(numerals.after_sign(result.value)) is some(written)
      and digits.is_rounded(written, result.accuracy, @is_negative, @unsigned(), count, rounding)
  }

  :finite(number) = @magnitude else return Rounded { value: @signed("inf"), accuracy: :exact }
  Rounded { value, accuracy } = digits.rounded(@is_negative, number, count, rounding)
  Rounded { value: @signed(value.scientific()), accuracy }
}

// A value prints as the fewest digits that `parse` reads back as that value, at its precision. The
// smallest one prints as if the range went on below it.
pub Float is Shown {
  fn text(self) -> Text {
    claim result.starts_with("-") == @is_negative
    claim if @is_infinite() {
      numerals.after_sign(result) == "inf"
    } else {
      numerals.spelled_by(numerals.after_sign(result)) is some(written)
        and digits.nearest(written.truth(), @precision) == @unsigned()
    }

    :finite(number) = @magnitude else return @signed("inf")
    @signed(digits.shortest(number, @precision).compact())
  }
}

fn Float.signed(self, unsigned: Str) -> Text {
  claim if numerals.after_sign(unsigned) == unsigned {
    result.starts_with("-") == @is_negative and numerals.after_sign(result) == unsigned
  }

  if @is_negative { "-{unsigned}" } else { unsigned }
}
