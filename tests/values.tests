import anyfloat { Accuracy, Float, Rounding, exponent_limit, max_precision }
import big { Integer }
import random
import ./model { expect_rounded, fraction }
import ./samples {
  float, largest, outcome, random_float, random_precision, smallest, spelled, spelled_largest,
  spelled_smallest,
}

fn at_3_bits(mantissa: Int, exponent: Int, rounding: Rounding) -> (Text, Accuracy) {
  outcome(Float.from_parts(Integer.from_int(mantissa), exponent, 3, rounding))
}

// The code and its claims take these limits from one place, so only a test can pin them.
expect max_precision == 1 << 40 and exponent_limit == 1 << 60

test "an integer is rounded to nearest, with ties going to even" {
  expect outcome(Float.from_int(9, 3)) == ("1p3", :rounded_down)
  expect outcome(Float.from_int(11, 3)) == ("3p2", :rounded_up)
  expect outcome(Float.from_int(-11, 3)) == ("-3p2", :rounded_down)
  expect outcome(Float.from_int(3, 1)) == ("1p2", :rounded_up)
  expect outcome(Float.from_int(Int.min_value(), 1)) == ("-1p63", :exact)
  expect Float.from_int(Int.max_value(), 63).accuracy == :exact
}

test "an answer that's too large is rounded in the chosen direction" {
  last = exponent_limit - 3
  expect at_3_bits(7, last, :away_from_zero) == (spelled_largest(3), :exact)
  expect at_3_bits(29, last - 2, :nearest_even) == (spelled_largest(3), :rounded_down)
  expect at_3_bits(15, last - 1, :nearest_even) == ("inf", :rounded_up)
  expect at_3_bits(1, Int.max_value(), :toward_zero) == (spelled_largest(3), :rounded_down)
  expect at_3_bits(-1, exponent_limit, :toward_positive) == ("-" + spelled_largest(3), :rounded_up)
  expect at_3_bits(-1, exponent_limit, :toward_negative) == ("-inf", :rounded_down)
  expect at_3_bits(0, Int.max_value(), :away_from_zero) == ("0", :exact)
}

test "an answer that's too small is rounded once, and keeps its sign" {
  first = -exponent_limit
  expect at_3_bits(7, first - 2, :toward_zero) == ("7p{first - 2}", :exact)
  expect at_3_bits(-1, first - 1, :nearest_even) == ("-0", :rounded_up)
  expect at_3_bits(1, first - 1, :nearest_away) == (spelled_smallest, :rounded_up)
  expect at_3_bits(1025, first - 11, :nearest_even) == (spelled_smallest, :rounded_up)
  expect at_3_bits(1023, first - 11, :nearest_away) == ("0", :rounded_down)
  expect at_3_bits(1, Int.min_value(), :toward_positive) == (spelled_smallest, :rounded_up)
}

fn ascending() -> List<Float> {
  positive: List<Float> = [
    smallest(1),
    float(3, -1, 2),
    float(Int.max_value(), -62),
    float(2),
    largest(3),
    Float.infinity(5),
  ]

  positive.reversed().map(x => x.neg()) + [Float.zero(9).neg()] + positive
}

test "values are ordered as on the number line" {
  for i, a in ascending() {
    for j, b in ascending() { expect a.compare(b) == (i - j).sign() }
  }

  expect Float.zero(1).compare(Float.zero(2).neg()) == 0
  expect float(-5).abs().compare(float(5).abs()) == 0
}

test "raising a precision changes nothing else, and takes no memory" {
  rounding = each(Rounding.all)
  for x in ascending() {
    raised = x.with_precision(max_precision, rounding)
    expect outcome(raised) == (spelled(x), :exact)
    expect raised.value.precision == max_precision and raised.value.compare(x) == 0
  }
}

test "changing a precision and comparing agree with the model" (seed: u64, rounding: Rounding) {
  var rng = random.new(seed)
  for _ in 0..10 {
    (x, precision) = (random_float(edit rng), random_precision(edit rng))
    changed = x.with_precision(precision, rounding)
    expect_rounded(changed, :ratio(fraction(x)), precision, rounding)
    expect changed.value.compare(x) == fraction(changed.value).compare(fraction(x))
  }
}
