// Each operation claims `is_rounded`, which is a recipe and could be a wrong one. These laws say
// what it guarantees with no recipe, by comparing the result with every other float.

import ./anyfloat { Float, Precision, Rounded, Rounding, is_rounded }
import ./core/grains { Truth }

// A bound is never on the wrong side of the true answer, and its note is true.
pub proof fn errs_on_the_chosen_side(
  rounded: Rounded<Float>,
  is_negative: Bool,
  truth: Truth,
  precision: Precision,
  rounding: Rounding,
) {
  spec outward = if rounded.value.is_infinite() {
    1
  } else {
    -truth.versus(rounded.value.unsigned())
  }

  spec upward = if is_negative { -outward } else { outward }

  require truth.grains >= 0, is_rounded(rounded, is_negative, truth, precision, rounding)

  claim match rounding {
    :toward_zero => outward <= 0
    :away_from_zero => outward >= 0
    :toward_negative => upward <= 0
    :toward_positive => upward >= 0
    :nearest_even | :nearest_away => true
  }

  claim match rounded.accuracy {
    :exact => upward == 0
    :rounded_up => upward > 0
    :rounded_down => upward < 0
  }
}

// No other float of that precision is the true answer, or lies between it and the result.
pub proof fn skips_no_float(
  rounded: Rounded<Float>,
  is_negative: Bool,
  truth: Truth,
  rounding: Rounding,
  other: Float,
) {
  spec is_beyond = rounded.value.is_infinite() or rounded.value.unsigned() > other.unsigned()

  require truth.grains >= 0, not other.is_infinite()
  require is_rounded(rounded, is_negative, truth, other.precision, rounding)

  claim if truth.versus(other.unsigned()) <= 0 { not is_beyond }
  claim if truth.versus(other.unsigned()) >= 0 {
    is_beyond or rounded.value.unsigned() == other.unsigned()
  }

  anyfloat.is_outside_neighbors(other, truth)
}

// In rounding to nearest, no float of that precision is nearer than a finite result.
pub proof fn none_is_nearer(
  rounded: Rounded<Float>,
  is_negative: Bool,
  truth: Truth,
  rounding: Rounding,
  other: Float,
) {
  require truth.grains >= 0, not other.is_infinite(), not rounded.value.is_infinite()
  require rounding is :nearest_even | :nearest_away
  require is_rounded(rounded, is_negative, truth, other.precision, rounding)
  claim distance(truth, rounded.value) <= distance(truth, other)

  anyfloat.is_outside_neighbors(other, truth)
}

// In half grains, where any fraction of a grain counts as a half.
spec fn distance(truth: Truth, x: Float) -> Int {
  error = 2 * (truth.grains - x.unsigned()) + if truth.has_fraction { 1 } else { 0 }
  max(error, -error)
}
