import anyfloat { Float, Precision, Rounding, exponent_limit }
import random
import ./model { expect_rounded, fraction, whole }
import ./samples {
  float, outcome, random_float, random_precision, shown, small_floats, smallest, spelled_largest,
  spelled_smallest, spelled_top_power, top_power,
}

fn doubles(numbers: [F64]) -> List<Float> { numbers.map(number => Float.from_f64(number).value) }

fn expect_true_total(values: [Float], precision: Precision, rounding: Rounding) {
  var truth = whole(0)
  for x in values { truth = truth.plus(fraction(x)) }
  expect_rounded(Float.total(values, precision, rounding), :ratio(truth), precision, rounding)
}

test "copies of 0.1 are rounded only once" {
  ten = doubles(List.filled(10, 0.1))
  expect shown(Float.total(ten)) == "1 rounded_down"
  expect shown(Float.total(ten, rounding: :toward_positive)) == "1.0000000000000002 rounded_up"
  expect shown(Float.total(doubles(List.filled(1_000_000, 0.1)))) == "100000 rounded_down"
}

test "0.1, 0.2 and -0.3 have one exact total in any order" {
  var values = doubles([0.1, 0.2, -0.3])
  values.swap(0, each(0..3))
  values.swap(1, each(1..3))
  expect shown(Float.total(values)) == "2.7755575615628914e-17 exact"
}

test "a total that's a tie goes the chosen way, and a further value breaks it" {
  expect shown(Float.total(doubles([1.0, 1.0, 3.0]), 2)) == "4 rounded_down"
  expect shown(Float.total(doubles([1.0, 1.0, 3.0]), 2, :nearest_away)) == "6 rounded_up"
  expect shown(Float.total(doubles([1.0, 1.0, 3.0, 0.25]), 2)) == "6 rounded_up"
  expect shown(Float.total(doubles([-1.0, -1.0, -3.0, -0.25]), 2, :toward_zero)) == "-4 rounded_up"
}

test "a total has the highest precision in the list, unless one is given" {
  mixed = Float.total([float(1, 0, 2), float(1, -1, 200), float(1, -2, 24)])
  expect (shown(mixed), mixed.value.precision) == ("1.75 exact", 200)
  expect outcome(Float.total(doubles([0.1]), 24)) == ("13421773p-27", :rounded_up)

  // Zeros and infinities count too.
  expect Float.total([float(1), each(Float.zero(99), Float.infinity(99))]).value.precision == 99
}

test "the total of an empty list is +0" {
  (asked, bits) = each((Precision.of(200), 200), (none, 1))
  total = Float.total([], asked, each(Rounding.all))
  expect (shown(total), total.value.precision) == ("0 exact", bits)
}

test "a total of zero has the sign of its zeros, or else of the direction" {
  rounding = each(Rounding.all)
  canceled = if rounding == :toward_negative { "-0 exact" } else { "0 exact" }
  expect shown(Float.total(doubles([-0.0, -0.0, -0.0]), 53, rounding)) == "-0 exact"
  expect shown(Float.total(doubles([0.0, 0.0]), 53, rounding)) == "0 exact"
  expect shown(Float.total(doubles([0.0, -0.0, -0.0]), 53, rounding)) == canceled
  expect shown(Float.total(doubles([1.0, 2.0, -3.0]), 53, rounding)) == canceled
}

test "infinities of one sign are the total, and those of both have none" {
  (infinity, five) = (Float.infinity(53), float(5, 0, 53))
  expect shown(Float.total([infinity.neg(), five, infinity.neg()])) == "-inf exact"
  expect shown(Float.total([five.neg(), infinity], 8, :toward_zero)) == "inf exact"
  expect Float.total([infinity, five, infinity.neg()]) fails :infinity_minus_infinity
  expect Float.total([infinity.neg(), infinity.neg(), infinity]) fails :infinity_minus_infinity
}

test "every total of three small values agrees with the model" {
  (rounding, first) = (each(Rounding.all), each(float(5, 0, 3), float(-4, -4, 3)))
  for second in small_floats() {
    for third in small_floats() { expect_true_total([first, second, third], 2, rounding) }
  }
}

test "totals of mixed precisions agree with the model, in any order" (
  seed: u64,
  rounding: Rounding,
) {
  var rng = random.new(seed), values = List<Float>()
  for _ in 0..8 {
    x = random_float(edit rng)
    values.push(x)

    // Some or all of its bits cancel.
    if rng.below(2) == 0 {
      values.push(x.with_precision(random_precision(edit rng)).value.neg())
    }

    rng.shuffle(edit values)
    expect_true_total(values, random_precision(edit rng), rounding)
  }
}

// Short values make ties and exact subtotals, which only the values across a gap can settle.
test "totals with gaps of every width between their values agree with the model" (
  seed: u64,
  rounding: Rounding,
) {
  var rng = random.new(seed), values = List<Float>(), exponent = 0
  for _ in 0..8 {
    x = float(rng.between(-7, 7), exponent, 3)
    values.push(x)
    if rng.below(3) == 0 { values.push(x.neg()) }
    exponent -= [rng.below(4), rng.between(60, 76), rng.below(300)][rng.below(3)]
    rng.shuffle(edit values)
    expect_true_total(values, random_precision(edit rng), rounding)
  }
}

test "many small values can carry across a gap, and outweigh a larger one" {
  values = [float(1, each(0..20)), float(-1, 80)] + List.filled(1000, float(-1))
  expect_true_total(values, each(2, 70), each(Rounding.all))
}

// Lining these up would take 2^61 bits.
test "the smallest value survives a cancellation, and breaks a tie, across the widest gap" {
  (high, low) = (top_power(), smallest())
  (one, five) = (float(1), float(5))
  expect outcome(Float.total([high, low, high.neg()])) == (spelled_smallest, :exact)
  expect shown(Float.total([high, five, low, high.neg()], 2)) == "6 rounded_up"
  expect shown(Float.total([low, five, low.neg()], 2)) == "4 rounded_down"
  expect shown(Float.total([five, low.neg()], 2, :nearest_away)) == "4 rounded_down"
  expect outcome(Float.total([one, high, low.neg(), one.neg()], 3, :toward_zero))
    == ("7p{exponent_limit - 4}", :rounded_down)
}

test "only the whole total can overflow or underflow" {
  high = top_power()
  expect outcome(Float.total([high, high, high.neg()])) == (spelled_top_power, :exact)
  expect outcome(Float.total([high, high, high])) == ("inf", :rounded_up)
  expect outcome(Float.total([high, high, high], 2, :toward_zero))
    == (spelled_largest(2), :rounded_down)

  (low, next) = (float(4, -exponent_limit - 2), float(5, -exponent_limit - 2))
  expect outcome(Float.total([next, low.neg(), low])) == ("5p{-exponent_limit - 2}", :exact)
  expect outcome(Float.total([low, next.neg()])) == ("-0", :rounded_up)
  expect outcome(Float.total([next, low.neg()], 8, :toward_positive))
    == (spelled_smallest, :rounded_up)
}
