import anyfloat { Accuracy, Float, Rounding, exponent_limit, max_precision }
import big { Integer }
import random
import ./model { Fraction, fraction, power, whole }
import ./samples { float, largest, random_float, random_precision, smallest, spelled }

fn in_digits(text: Str, count: Int, rounding: Rounding) -> (Text, Accuracy) {
  written = Float.parse(text, 100).value.to_decimal(count, rounding)
  (written.value, written.accuracy)
}

test in_digits {
  "0.125", 5, :nearest_even                    => ("1.2500e-1", :exact)
  "0.125", 2, :nearest_even                    => ("1.2e-1", :rounded_down)
  "-0.125", 2, :nearest_away                   => ("-1.3e-1", :rounded_down)
  "999.5", 3, :nearest_even                    => ("1.00e3", :rounded_up)
  "1000", 1, :away_from_zero                   => ("1e3", :exact)
  "7.26e300000000000000000", 2, :toward_zero   => ("7.2e300000000000000000", :rounded_down)
  "7.26e-300000000000000000", 2, :nearest_even => ("7.3e-300000000000000000", :rounded_up)
  "-0", 3, :nearest_even                       => ("-0.00e0", :exact)
  "-inf", 3, :toward_zero                      => ("-inf", :exact)
}

// The exact value of a text such as "-1.25e3".
fn value_of(text: Str) -> Fraction {
  (significand, exponent) = text.cut('e')
  places = (significand.cut('.').1 else "").size
  numerator = Integer.parse_decimal(significand.replace(".", "")) else panic("bad digits")
  tens = (exponent else "0").to_int() else panic("bad exponent")
  Fraction { ..whole(1), numerator }.times(power(10, tens - places))
}

test "the digits of to_decimal agree with the model" (seed: u64, rounding: Rounding) {
  var rng = random.new(seed)
  for _ in 0..10 {
    (x, count) = (random_float(edit rng), rng.between(1, [4, 70][rng.below(2)]))
    written = x.to_decimal(count, rounding)
    expected = model.rounded(:ratio(fraction(x)), 10, count, rounding)
    expect value_of(written.value).compare(expected.value) == 0
    expect written.accuracy == expected.accuracy
  }
}

fn reprinted(text: Str, precision: Int) -> Text { "{Float.parse(text, precision).value}" }

test reprinted {
  "0.1", 200                   => "0.1"
  "-1500", 53                  => "-1500"
  "12.50", 53                  => "12.5"
  "0.0000015", 53              => "0.0000015"
  "0.00000015", 53             => "1.5e-7"
  "1e20", 53                   => "100000000000000000000"
  "1e21", 53                   => "1e21"
  "1e23", 53                   => "1e23"
  "3.14159265358979323846", 24 => "3.1415927"
  "1024", 2                    => "1000"
  "8", 1                       => "8"
  "-0", 8                      => "-0"
  "inf", 8                     => "inf"
}

expect "{float(3, -1, max_precision)}" == "1.5"

test "a value with bits to spare prints exactly" (seed: u64) {
  var rng = random.new(seed)
  x = random_float(edit rng).with_precision(max_precision).value
  expect value_of("{x}").compare(fraction(x)) == 0
}

fn reads_back(decimal: Fraction, x: Float) -> Bool {
  model.rounded(:ratio(decimal), 2, x.precision, :nearest_even).value.compare(fraction(x)) == 0
}

fn expect_shortest(x: Float) {
  text = "{x}"
  expect reads_back(value_of(text), x)
  expect spelled(Float.parse(text, x.precision).value) == spelled(x)

  count = text.cut('e').0.replace(".", "").trim_chars(ascii_set("-0")).size
  nearest = model.rounded(:ratio(fraction(x)), 10, count, :nearest_even).value
  expect value_of(text).compare(nearest) == 0 or not reads_back(nearest, x)
  if count <= 1 { return }
  for rounding in [Rounding.toward_zero, :away_from_zero] {
    expect not reads_back(model.rounded(:ratio(fraction(x)), 10, count - 1, rounding).value, x)
  }
}

test "every small value prints as the shortest text that reads back" {
  bits = each(1, 2, 3, 4, 6, 90)
  for exponent in -12..14 {
    for mantissa in 1..1 << min(bits, 4) { expect_shortest(float(mantissa, exponent, bits)) }
  }
}

test "any value prints as the shortest text that reads back" (seed: u64) {
  var rng = random.new(seed)
  for _ in 0..3 { expect_shortest(random_float(edit rng)) }
}

test "at 53 bits, the digits are those of an F64" (bits: u64) {
  number = F64.from_bits(bits | 1 << 52)
  if not number.is_finite() { return }
  expect value_of("{Float.from_f64(number).value}").compare(value_of("{number}")) == 0
}

test "the smallest value prints with all the digits that its precision calls for" {
  expect "{smallest(53)}" == "1.7079629738952055e-347063955532709821"
}

test "the smallest and largest values read back" {
  bits = each(1, 2, 62)
  for x in [smallest(bits), largest(bits)] {
    expect spelled(Float.parse("{x}", bits).value) == spelled(x)
  }
}

// Nothing proves that these calls end without a panic, and the model can't reach this far.
test "a value at any exponent prints, and its text reads back" (seed: u64) {
  var rng = random.new(seed)
  parts = random_float(edit rng).parts() else panic("samples are finite")
  (bits, count) = (random_precision(edit rng), rng.between(1, 40))
  for exponent in [-exponent_limit, rng.between(-exponent_limit, exponent_limit), exponent_limit] {
    x = Float.from_parts(parts.mantissa, exponent, bits, :toward_zero).value
    expect spelled(Float.parse("{x}", bits).value) == spelled(x)
    (below, above) = (x.to_decimal(count, :toward_negative), x.to_decimal(count, :toward_positive))
    expect Float.parse(below.value, bits, :toward_positive).value.compare(x) <= 0
    expect Float.parse(above.value, bits, :toward_negative).value.compare(x) >= 0
  }
}
