// A slow, plain model of the functions whose answers aren't fractions. It adds up textbook series
// to far more places than any test's operands can need, and keeps no track of their error.

import anyfloat { Float, Precision, Rounded, Rounding }
import big { Integer }
import ../core/intervals { Interval, Signed }
import ./model { Fraction, ends, expect_rounded, holds, power, whole }

const places = 1200

// Drops what's beyond the last place, so that fractions stay short.
fn cut(x: Fraction) -> Fraction {
  division = x.numerator.shl(places).div_rem_truncated(x.denominator) else panic("it's positive")
  Fraction { numerator: division.quotient, denominator: Integer.from_int(1).shl(places) }
}

// The sum of a series, in which each term is the one before times `ratio(k)`.
fn sum(first: Fraction, ratio: fn(Int) -> Fraction) -> Fraction {
  var term = cut(first), total = cut(whole(0)), k = 0
  while term.sign() != 0 {
    total.numerator = total.numerator.add(term.numerator)
    k += 1
    term = cut(term.times(ratio(k)))
  }

  total
}

pub fn exp(x: Fraction) -> Fraction {
  growth = sum(whole(1), k => x.abs().over(whole(k)))
  if x.sign() < 0 { whole(1).over(growth) } else { growth }
}

pub fn ln(x: Fraction) -> Fraction {
  twos = x.numerator.magnitude.bit_length() - x.denominator.magnitude.bit_length()
  small_ln(x.over(power(2, twos))).plus(small_ln(whole(2)).times(whole(twos)))
}

// For x from 1/2 to 2.
fn small_ln(x: Fraction) -> Fraction {
  z = x.minus(whole(1)).over(x.plus(whole(1)))
  step = cut(z.times(z))
  sum(z.times(whole(2)), k => step.times(whole(2 * k - 1)).over(whole(2 * k + 1)))
}

pub fn sin(x: Fraction) -> Fraction { sum(x, k => x.times(x).over(whole(-2 * k * (2 * k + 1)))) }

pub fn cos(x: Fraction) -> Fraction {
  sum(whole(1), k => x.times(x).over(whole(-2 * k * (2 * k - 1))))
}

// Euler's series, for x from -1 to 1.
fn small_atan(x: Fraction) -> Fraction {
  divisor = whole(1).plus(x.times(x))
  step = cut(x.times(x).over(divisor))
  sum(x.over(divisor), k => step.times(whole(2 * k)).over(whole(2 * k + 1)))
}

// Machin's formula.
pub fn pi() -> Fraction {
  small_atan(power(5, -1)).times(whole(16)).minus(small_atan(power(239, -1)).times(whole(4)))
}

// The point isn't the origin.
pub fn atan2(y: Fraction, x: Fraction) -> Fraction {
  if y.sign() < 0 { return atan2(y.abs(), x).times(whole(-1)) }
  if x.sign() < 0 { return pi().minus(atan2(y, x.abs())) }
  if y.compare(x) > 0 { pi().over(whole(2)).minus(atan2(x, y)) } else { small_atan(y.over(x)) }
}

pub fn sqrt(x: Fraction) -> Fraction {
  root = x.numerator.mul(x.denominator).shl(2 * places).magnitude.sqrt()
  cut(Fraction { numerator: root.to_integer(), denominator: x.denominator.shl(places) })
}

// Expects a call to round this answer rightly in every direction.
pub fn expect_answer(answer: Fraction, precision: Precision, call: fn(Rounding) -> Rounded<Float>) {
  for rounding in Rounding.all {
    expect_rounded(call(rounding), :ratio(answer), precision, rounding)
  }
}

// Expects bounds to hold the answer, and to be narrow. A result's spare bits would hide either
// fault from nearly any test of results.
pub fn expect_bounds(bounds: Signed, answer: Fraction, bits: Size) {
  expect bounds.is_negative == (answer.sign() < 0)
  expect holds(bounds.magnitude, answer.abs())
  expect_narrow(bounds.magnitude, bits)
}

// Expects bounds to lose no more than 12 of their bits.
pub fn expect_narrow(bounds: Interval, bits: Size) {
  [low, high] = ends(bounds)
  expect high.minus(low).compare(low.times(power(2, 12 - bits))) <= 0
}
