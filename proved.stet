// Each operation claims `is_rounded`, which is a recipe and could be a wrong one. These laws say
// what it guarantees with no recipe, by comparing the result with every other float.

import ./anyfloat {
  Float, Precision, Rounded, Rounding, exponent_limit, has_both_infinities, is_rounded,
}
import ./core/grains { Truth, top_of, two_to }
import ./core/numerals { after_sign, spelled_by }

// A bound is never on the wrong side of the true answer, and its note is true.
pub proof fn errs_on_the_chosen_side(
  rounded: Rounded<Float>,
  is_negative: Bool,
  truth: Truth,
  precision: Precision,
  rounding: Rounding,
) {
  spec outward = if rounded.value.is_infinite() {
    1
  } else {
    -truth.versus(rounded.value.unsigned())
  }

  spec upward = if is_negative { -outward } else { outward }

  require truth.grains >= 0, is_rounded(rounded, is_negative, truth, precision, rounding)

  claim match rounding {
    :toward_zero => outward <= 0
    :away_from_zero => outward >= 0
    :toward_negative => upward <= 0
    :toward_positive => upward >= 0
    :nearest_even | :nearest_away => true
  }

  claim match rounded.accuracy {
    :exact => upward == 0
    :rounded_up => upward > 0
    :rounded_down => upward < 0
  }
}

// No other float of that precision is the true answer, or lies between it and the result.
pub proof fn skips_no_float(
  rounded: Rounded<Float>,
  is_negative: Bool,
  truth: Truth,
  rounding: Rounding,
  other: Float,
) {
  spec is_beyond = rounded.value.is_infinite() or rounded.value.unsigned() > other.unsigned()

  require truth.grains >= 0, not other.is_infinite()
  require is_rounded(rounded, is_negative, truth, other.precision, rounding)

  claim if truth.versus(other.unsigned()) <= 0 { not is_beyond }
  claim if truth.versus(other.unsigned()) >= 0 {
    is_beyond or rounded.value.unsigned() == other.unsigned()
  }

  anyfloat.is_outside_neighbors(other, truth)
}

// In rounding to nearest, no float of that precision is nearer than a finite result.
pub proof fn none_is_nearer(
  rounded: Rounded<Float>,
  is_negative: Bool,
  truth: Truth,
  rounding: Rounding,
  other: Float,
) {
  require truth.grains >= 0, not other.is_infinite(), not rounded.value.is_infinite()
  require rounding is :nearest_even | :nearest_away
  require is_rounded(rounded, is_negative, truth, other.precision, rounding)
  claim distance(truth, rounded.value) <= distance(truth, other)

  anyfloat.is_outside_neighbors(other, truth)
}

// If another float is just as near, the tie goes to the even one, or away from zero if that's
// chosen.
pub proof fn ties_go_the_chosen_way(
  rounded: Rounded<Float>,
  is_negative: Bool,
  truth: Truth,
  rounding: Rounding,
  other: Float,
) {
  spec is_outer = rounded.value.unsigned() > other.unsigned()

  require truth.grains >= 0, not other.is_infinite(), not rounded.value.is_infinite()
  require is_rounded(rounded, is_negative, truth, other.precision, rounding)
  require other.unsigned() != rounded.value.unsigned()
  require distance(truth, other) == distance(truth, rounded.value)

  claim if rounding == :nearest_away { is_outer }
  claim if rounding == :nearest_even {
    if other.is_zero() or rounded.value.is_zero() {
      not is_outer
    } else if other.precision == 1 {
      // Both are odd.
      is_outer
    } else {
      is_even(rounded.value)
    }
  }

  anyfloat.is_outside_neighbors(other, truth)
  anyfloat.even_count_is_even(truth, other.precision, rounded.value.unsigned())
}

// In rounding to nearest, an answer becomes an infinity just when it's at least halfway from the
// largest value to the next power of two.
pub proof fn overflows_from_halfway(
  rounded: Rounded<Float>,
  is_negative: Bool,
  truth: Truth,
  precision: Precision,
  rounding: Rounding,
) {
  spec halfway = two_to(exponent_limit) - two_to(exponent_limit - precision - 1)

  require truth.grains >= 0, rounding is :nearest_even | :nearest_away
  require is_rounded(rounded, is_negative, truth, precision, rounding)

  claim rounded.value.is_infinite() == (truth.versus(halfway) >= 0)

  anyfloat.last_tie_overflows(is_negative, truth, precision, rounding)
}

// A result has the chosen precision and the answer's sign, even if it overflows or underflows.
pub proof fn keeps_sign_and_precision(
  rounded: Rounded<Float>,
  is_negative: Bool,
  truth: Truth,
  precision: Precision,
  rounding: Rounding,
) {
  require truth.grains >= 0, is_rounded(rounded, is_negative, truth, precision, rounding)
  claim rounded.value.is_negative == is_negative and rounded.value.precision == precision
}

// What a value prints as reads back as that value, at its precision.
pub proof fn printed_text_reads_back(x: Float) {
  claim if x.text() returns text and Float.parse(text, x.precision) returns back {
    back.value.is_negative == x.is_negative
      and back.value.is_infinite() == x.is_infinite()
      and back.value.unsigned() == x.unsigned()
  }

  if x.text() returns text
      and not x.is_infinite()
      and spelled_by(after_sign(text)) is some(written) {
    anyfloat.limits_keep_nearest(x, written.truth())
  }
}

// The order of a list changes neither its total nor the note, nor whether it has the infinities of
// both signs that make the call fail.
pub proof fn total_ignores_order(
  a: [Float],
  b: [Float],
  precision: Precision?,
  rounding: Rounding,
) {
  require is_permutation(a, b)

  claim has_both_infinities(a) == has_both_infinities(b)
  claim if Float.total(a, precision, rounding) returns first
      and Float.total(b, precision, rounding) returns second {
    are_alike(first, second)
  }

  anyfloat.order_is_ignored(a, b, rounding)
}

// The total of one value is that value at the result's precision.
pub proof fn total_of_one(x: Float, precision: Precision?, rounding: Rounding) {
  claim if Float.total([x], precision, rounding) returns total
      and x.with_precision(precision else x.precision, rounding) returns alone {
    are_alike(total, alone)
  }
}

// The total of two values is just what adding them gives.
pub proof fn total_of_two(x: Float, y: Float, precision: Precision?, rounding: Rounding) {
  claim if Float.total([x, y], precision, rounding) returns total
      and x.add(y, precision, rounding) returns sum {
    are_alike(total, sum)
  }
}

spec fn are_alike(a: Rounded<Float>, b: Rounded<Float>) -> Bool {
  a.accuracy == b.accuracy
    and a.value.precision == b.value.precision
    and a.value.is_negative == b.value.is_negative
    and a.value.is_infinite() == b.value.is_infinite()
    and a.value.unsigned() == b.value.unsigned()
}

// Whether the last of a float's bits is 0, when it's written out to its full precision.
spec fn is_even(x: Float) -> Bool {
  x.unsigned() / two_to(top_of(x.unsigned()) - x.precision) % 2 == 0
}

// In half grains, where any fraction of a grain counts as a half.
spec fn distance(truth: Truth, x: Float) -> Int {
  error = 2 * (truth.grains - x.unsigned()) + if truth.has_fraction { 1 } else { 0 }
  max(error, -error)
}
