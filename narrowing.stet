// Rounds an answer that can only be bounded, by narrowing its bounds until they settle the result.
//
// Three precisions meet here: the result's, the operands' highest, and the *working* one that the
// bounds are worked out with. The functions in core/ that give bounds only see the last, as `bits`.

part of anyfloat

// With this many spare bits, the first bounds nearly always do.
const spare_bits = 64

// `enclose` is given the working bits, and returns bounds that agree in about that many leading
// bits. The answer has to lie strictly between them, and the loop would never end for one that's
// exact or a tie. So callers deal with those first.
fn round_enclosed(
  result_bits: Precision,
  rounding: Rounding,
  operand_bits: Precision?,
  enclose: fn(Size) -> Signed,
) -> Rounded<Float> {
  var working_bits = result_bits + spare_bits
  loop {
    bounds = enclose(working_bits)
    if round_within(bounds, result_bits, rounding) is some(rounded) { return rounded }
    working_bits = next_working_bits(working_bits, operand_bits)
  }
}

// How many bits to try after so many weren't enough. This only affects the speed. `operand_bits` is
// none for a constant such as pi, which has no operand to go by.
fn next_working_bits(tried: Size, operand_bits: Precision?) -> Size {
  // An operand that's one step from a short number often needs twice the result's bits.
  doubled = 2 * tried

  // One that's a rounded result of the inverse call, such as e for a logarithm, needs about as many
  // as it has. Doubling alone could overshoot that nearly twofold.
  likely = (operand_bits else return doubled) + spare_bits
  if doubled < likely <= 2 * doubled { likely } else { doubled }
}

// Returns none if the bounds are too far apart to settle the result.
fn round_within(bounds: Signed, result_bits: Precision, rounding: Rounding) -> Rounded<Float>? {
  claim if result is some(rounded) {
    is_rounded_within(rounded, bounds.is_negative, bounds.magnitude, result_bits, rounding)
  }

  answer = try bounds.magnitude.leading_bits(result_bits)
  round_once(bounds.is_negative, answer, result_bits, rounding)
}
