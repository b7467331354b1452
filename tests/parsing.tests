import anyfloat { Accuracy, Float, InvalidNumber, Rounding, exponent_limit }
import big { Integer }
import random
import ./model { Fraction, expect_rounded, power, whole }
import ./samples { outcome, random_float, random_precision, spelled_largest, spelled_smallest }

fn at_8_bits(text: Str) -> (Text, Accuracy) { outcome(Float.parse(text, 8)) }

test at_8_bits {
  "12"                             => ("3p2", :exact)
  "+1."                            => ("1p0", :exact)
  "-.5"                            => ("-1p-1", :exact)
  "0.1"                            => ("205p-11", :rounded_up)
  "002.50E+01"                     => ("25p0", :exact)
  "1e-0000000000000000000000"      => ("1p0", :exact)
  "-0.0"                           => ("-0", :exact)
  "inf"                            => ("inf", :exact)
  "-Infinity"                      => ("-inf", :exact)
  "0e99999999999999999999999"      => ("0", :exact)
  "1e99999999999999999999999"      => ("inf", :rounded_up)
  "-1.25e-99999999999999999999999" => ("-0", :rounded_up)
}

test "a text that isn't a decimal number or an infinity is refused" {
  text = each(
    "",
    "-",
    ".",
    "e5",
    "1e",
    "1e+",
    "1e1.5",
    "1e2e3",
    "1e2E3",
    "1.2.3",
    "-+1",
    "++1",
    "1e--1",
    "1.-5",
    " 1",
    "1_000",
    "0x10",
    "nan",
    "١",
  )
  expect Float.parse(text, 8) fails InvalidNumber {}
}

// 2^exponent_limit is about 5.85493e347063955532709820.
test "a decimal overflows just past the largest value" {
  expect at_8_bits("5.84e347063955532709820") == (spelled_largest(8), :rounded_down)
  expect at_8_bits("5.85e347063955532709820") == ("inf", :rounded_up)
  expect outcome(Float.parse("9e{Int.max_value()}", 8, :toward_zero))
    == (spelled_largest(8), :rounded_down)
}

// Half of the smallest value is about 8.53981e-347063955532709822.
test "a decimal underflows just below half of the smallest value" {
  expect at_8_bits("8.54e-347063955532709822") == (spelled_smallest, :rounded_up)
  expect at_8_bits("8.53e-347063955532709822") == ("0", :rounded_down)
  expect outcome(Float.parse(".1e{Int.min_value()}", 8, :away_from_zero))
    == (spelled_smallest, :rounded_up)
}

test "a digit far to the right settles a tie" {
  expect at_8_bits("257." + "0".repeat(6000)) == ("1p8", :rounded_down)
  expect at_8_bits("257." + "0".repeat(6000) + "1") == ("129p1", :rounded_up)
  expect at_8_bits("258." + "9".repeat(6000)) == ("129p1", :rounded_down)
}

test "decimals agree with the model, even at and beside a tie" (seed: u64, rounding: Rounding) {
  var rng = random.new(seed)
  for _ in 0..4 {
    x = random_float(edit rng)
    parts = x.parts() else panic("samples are finite")
    places = max(0, -parts.exponent) + rng.below(100)
    exact = parts.mantissa.mul(Integer.from_int(5).pow(places)).shl(parts.exponent + places)
    cases = [
      (parts.mantissa, rng.between(-400, 400), Int(random_precision(edit rng))),
      (exact.add_int(rng.between(-1, 1)), -places, max(1, x.precision - 1)),
    ]

    for (digits, tens, bits) in cases {
      truth = Fraction { ..whole(1), numerator: digits }.times(power(10, tens))
      expect_rounded(Float.parse("{digits}e{tens}", bits, rounding), :ratio(truth), bits, rounding)
    }
  }
}

expect "{InvalidNumber {}}" == "expected a decimal number, such as -1.5e30 or inf"
