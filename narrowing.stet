// Rounds an answer that can only be bounded, by narrowing its bounds until they settle the result.

part of anyfloat

// With this many spare bits, the first bounds nearly always do.
const spare_bits = 64

// `enclose` returns bounds that are about as many bits apart as it's asked for. `operand_bits` is
// the operands' highest precision, and only affects the speed.
//
// The answer has to lie strictly between them, and the loop would never end for one that's exact or
// a tie. So callers deal with those first.
fn round_enclosed(
  precision: Precision,
  rounding: Rounding,
  operand_bits: Size,
  enclose: fn(Size) -> Signed,
) -> Rounded<Float> {
  // An operand that's a rounded result of the inverse call, such as e for a logarithm, needs about
  // this many. Doubling alone could overshoot that nearly twofold.
  likely = operand_bits + spare_bits
  var bits = precision + spare_bits
  loop {
    if round_within(enclose(bits), precision, rounding) is some(rounded) { return rounded }

    // An operand that's one step from a short number often needs twice the precision.
    bits = if 2 * bits < likely <= 4 * bits { likely } else { 2 * bits }
  }
}

// Returns none if the bounds are too far apart to settle the result.
fn round_within(bounds: Signed, precision: Precision, rounding: Rounding) -> Rounded<Float>? {
  claim if result is some(rounded) {
    is_rounded_within(rounded, bounds.is_negative, bounds.magnitude, precision, rounding)
  }

  answer = try bounds.magnitude.leading_bits(precision)
  round_once(bounds.is_negative, answer, precision, rounding)
}
