// Operands and shorthands for the other tests.

import anyfloat { Accuracy, Float, Precision, Rounded, exponent_limit }
import big { Integer }
import random { Rng }
import ../core/dyadic { Dyadic }

// mantissa * 2^exponent, which has to fit the precision.
pub fn float(mantissa: Int, exponent: Int = 0, precision: Precision = 64) -> Float {
  made = Float.from_parts(Integer.from_int(mantissa), exponent, precision)
  expect made.accuracy == :exact
  made.value
}

// These two are well inside the range, but nothing that took time or memory according to an
// exponent would get through them.
pub fn tiny() -> Float { float(1, -1_000_000_000_000_000, 53) }

pub fn huge() -> Float { float(1, 1_000_000_000_000_000, 53) }

// The ends of the range.
pub fn smallest(precision: Precision = 64) -> Float { float(1, -exponent_limit, precision) }

pub fn largest(precision: Precision) -> Float {
  float((1 << precision) - 1, exponent_limit - precision, precision)
}

// The highest power of two in the range. Twice this overflows.
pub fn top_power(precision: Precision = 64) -> Float { float(1, exponent_limit - 1, precision) }

// What `spelled` should give for those three. No call of the package works these out.
pub const spelled_smallest: Text = "1p{-exponent_limit}"
pub const spelled_top_power: Text = "1p{exponent_limit - 1}"

pub fn spelled_largest(precision: Precision) -> Text {
  "{(1 << precision) - 1}p{exponent_limit - precision}"
}

// A finite value's magnitude, as core/ takes it.
pub fn dyadic(x: Float) -> Dyadic {
  parts = x.parts() else panic("an infinity has no parts")
  Dyadic { mantissa: parts.mantissa.magnitude, exponent: parts.exponent }
}

// A value's sign and exact magnitude, such as "-3p4" for -3 * 2^4.
pub fn spelled(x: Float) -> Text {
  sign = if x.is_negative { "-" } else { "" }
  parts = x.parts() else return "{sign}inf"
  if x.is_zero() { "{sign}0" } else { "{parts.mantissa}p{parts.exponent}" }
}

pub fn outcome(rounded: Rounded<Float>) -> (Text, Accuracy) {
  (spelled(rounded.value), rounded.accuracy)
}

// A result as it prints, and its note.
pub fn shown(rounded: Rounded<Float>) -> Text { "{rounded.value} {rounded.accuracy}" }

// Mostly tiny precisions, where ties are common, and those around the end of a 64-bit limb.
pub fn random_precision(edit rng: Rng) -> Precision {
  match rng.below(3) {
    0 => rng.between(1, 6)
    1 => 64 * rng.between(1, 3) + rng.between(-2, 2)
    else => rng.between(1, 220)
  }
}

// A finite value. Its mantissa often has long runs of ones or zeros, which make carries and ties.
pub fn random_float(edit rng: Rng) -> Float {
  precision = random_precision(edit rng)
  longest_run = if rng.below(3) == 0 { 3 } else { precision }
  var mantissa = Integer.from_int(0), is_ones = rng.below(8) > 0, left = Int(precision)
  while left > 0 {
    run = min(left, rng.between(1, longest_run))
    mantissa = if is_ones { mantissa.add_int(1).shl(run).sub_int(1) } else { mantissa.shl(run) }
    (is_ones, left) = (not is_ones, left - run)
  }

  spread = [1, 8, 300][rng.below(3)]
  signed = if rng.below(2) == 0 { mantissa } else { mantissa.neg() }
  Float.from_parts(signed, rng.between(-spread, spread) - precision, precision).value
}

// A value whose magnitude is below 2^top, but not so tiny that the model would run out of places.
pub fn random_below(edit rng: Rng, top: Int) -> Float {
  loop {
    x = random_float(edit rng)
    if not x.is_zero() and -300 < dyadic(x).top() <= top { return x }
  }
}

// Zero and every value of three bits, of either sign, over a few octaves.
pub fn small_floats() -> List<Float> {
  var all: List<Float> = [Float.zero(3)]
  for exponent in [-7, -4, -1, 0, 1] {
    for mantissa in 4..8 {
      all.extend([float(mantissa, exponent, 3), float(-mantissa, exponent, 3)])
    }
  }

  all
}
