// A slow, plain model of SPEC.md. It works out each answer as an exact fraction, and then finds
// that answer's neighbors one bit at a time. It knows nothing of the exponent's limits.

import anyfloat { Accuracy, Float, Precision, Rounded, Rounding }
import big { Integer }
import ../core/intervals { Interval }

// The denominator is positive.
pub data Fraction { numerator: Integer, denominator: Integer }

pub fn whole(n: Int) -> Fraction {
  Fraction { numerator: Integer.from_int(n), denominator: Integer.from_int(1) }
}

pub fn power(base: Int, exponent: Int) -> Fraction {
  large = Fraction { ..whole(1), numerator: Integer.from_int(base).pow(exponent.abs()) }
  if exponent >= 0 { large } else { whole(1).over(large) }
}

pub fn fraction(x: Float) -> Fraction {
  parts = x.parts() else panic("the model has no infinities")
  Fraction { ..whole(1), numerator: parts.mantissa }.times(power(2, parts.exponent))
}

pub fn Fraction.sign(self) -> Int { @numerator.sign() }

pub fn Fraction.abs(self) -> Fraction { @times(whole(@sign())) }

pub fn Fraction.plus(self, other: Fraction) -> Fraction {
  Fraction {
    numerator: @numerator.mul(other.denominator).add(other.numerator.mul(@denominator)),
    denominator: @denominator.mul(other.denominator),
  }
}

pub fn Fraction.minus(self, other: Fraction) -> Fraction { @plus(other.times(whole(-1))) }

pub fn Fraction.times(self, other: Fraction) -> Fraction {
  Fraction {
    numerator: @numerator.mul(other.numerator),
    denominator: @denominator.mul(other.denominator),
  }
}

pub fn Fraction.over(self, other: Fraction) -> Fraction {
  numerator = other.denominator.mul_int(other.sign())
  @times(Fraction { numerator, denominator: other.numerator.abs() })
}

pub fn Fraction.compare(self, other: Fraction) -> Int {
  @numerator.mul(other.denominator).compare(other.numerator.mul(@denominator))
}

pub fn ends(interval: Interval) -> [Fraction; 2] {
  unit = power(2, interval.exponent)
  [steps(interval.low.to_integer(), unit), steps(interval.high.to_integer(), unit)]
}

pub fn holds(interval: Interval, x: Fraction) -> Bool {
  [low, high] = ends(interval)
  low.compare(x) <= 0 <= high.compare(x)
}

// A true answer. A root may be no fraction, but it can be compared with one.
pub type Truth = ratio(Fraction) | root(Fraction)

fn Truth.sign(self) -> Int {
  match self {
    :ratio(x) | :root(x) => x.sign()
  }
}

// Compares the answer's magnitude with a fraction that isn't negative.
fn Truth.versus(self, bound: Fraction) -> Int {
  match self {
    :ratio(x) => x.abs().compare(bound)
    :root(x) => x.compare(bound.times(bound))
  }
}

fn steps(count: Integer, step: Fraction) -> Fraction {
  Fraction { ..step, numerator: step.numerator.mul(count) }
}

// Rounds an answer to so many significant digits in a base.
pub fn rounded(truth: Truth, base: Int, digits: Int, rounding: Rounding) -> Rounded<Fraction> {
  if truth.sign() == 0 { return Rounded { value: whole(0), accuracy: :exact } }

  var top = 0
  while truth.versus(power(base, top)) >= 0 { top += 16 }
  while truth.versus(power(base, top - 16)) < 0 { top -= 16 }
  while truth.versus(power(base, top - 1)) < 0 { top -= 1 }

  step = power(base, top - digits)
  var inner = Integer.from_int(0)
  for bit in reverse 0..power(base, digits).numerator.magnitude.bit_length() {
    trial = inner.add(Integer.from_int(1).shl(bit))
    if truth.versus(steps(trial, step)) >= 0 { inner = trial }
  }

  signed_step = step.times(whole(truth.sign()))
  if truth.versus(steps(inner, step)) == 0 {
    return Rounded { value: steps(inner, signed_step), accuracy: :exact }
  }

  outer = inner.add_int(1)
  (lower, upper) = if truth.sign() > 0 { (inner, outer) } else { (outer, inner) }
  versus_middle = truth.versus(steps(inner.add(outer), step).over(whole(2)))
  count = match rounding {
    :toward_zero => inner
    :away_from_zero => outer
    :toward_negative => lower
    :toward_positive => upper
    :nearest_even if versus_middle == 0 and outer.magnitude.is_odd() => inner
    :nearest_even | :nearest_away => if versus_middle < 0 { inner } else { outer }
  }

  accuracy: Accuracy = if count == upper { :rounded_up } else { :rounded_down }
  Rounded { value: steps(count, signed_step), accuracy }
}

// Expects a result to have the model's value and note, and the precision that was asked for.
pub fn expect_rounded(
  actual: Rounded<Float>,
  truth: Truth,
  precision: Precision,
  rounding: Rounding,
) {
  expected = rounded(truth, 2, precision, rounding)
  expect fraction(actual.value).compare(expected.value) == 0
  expect actual.accuracy == expected.accuracy
  expect actual.value.precision == precision
}
