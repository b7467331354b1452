import anyfloat { Accuracy, Float, Rounding }
import big { Integer }
import random
import ./model { Fraction, fraction, power, whole }
import ./samples { random_float }

fn in_digits(text: Str, count: Int, rounding: Rounding) -> (Text, Accuracy) {
  written = Float.parse(text, 100).value.to_decimal(count, rounding)
  (written.value, written.accuracy)
}

test in_digits {
  "0.125", 5, :nearest_even                    => ("1.2500e-1", :exact)
  "0.125", 2, :nearest_even                    => ("1.2e-1", :rounded_down)
  "-0.125", 2, :nearest_away                   => ("-1.3e-1", :rounded_down)
  "999.5", 3, :nearest_even                    => ("1.00e3", :rounded_up)
  "1000", 1, :away_from_zero                   => ("1e3", :exact)
  "7.26e300000000000000000", 2, :toward_zero   => ("7.2e300000000000000000", :rounded_down)
  "7.26e-300000000000000000", 2, :nearest_even => ("7.3e-300000000000000000", :rounded_up)
  "-0", 3, :nearest_even                       => ("-0.00e0", :exact)
  "-inf", 3, :toward_zero                      => ("-inf", :exact)
}

// The exact value of a text such as "-1.25e3".
fn value_of(text: Str) -> Fraction {
  (significand, exponent) = text.cut('e')
  places = (significand.cut('.').1 else "").size
  numerator = Integer.parse_decimal(significand.replace(".", "")) else panic("bad digits")
  tens = (exponent else "0").to_int() else panic("bad exponent")
  Fraction { ..whole(1), numerator }.times(power(10, tens - places))
}

test "digits agree with the model" (seed: u64, rounding: Rounding) {
  var rng = random.new(seed)
  for _ in 0..10 {
    (x, count) = (random_float(edit rng), rng.between(1, [4, 70][rng.below(2)]))
    written = x.to_decimal(count, rounding)
    expected = model.rounded(:ratio(fraction(x)), 10, count, rounding)
    expect value_of(written.value).compare(expected.value) == 0
    expect written.accuracy == expected.accuracy
  }
}
