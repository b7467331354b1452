// Bounds on exponentials, logarithms and powers.

import ./dyadic { Dyadic }
import ./intervals { Interval, Signed, whole }
import ./limits { exponent_bits, exponent_limit }
import ./series { Series }

// An answer that's far outside the range is replaced by 2 to this power, or by its reciprocal.
const stand_in_exponent = 2 * exponent_limit

// From x = 2^this up, e^x is over 2^(1.4 * exponent_limit), and gets a stand-in.
const stand_in_argument_place = exponent_bits

// Within the range, a logarithm times an exponent has up to this many bits before the point. They
// only decide the answer's exponent, so the logarithm needs that many more.
const logarithm_spare_bits = exponent_bits

// An exponent below 2^this is small. It takes a few dozen products, which cost far less than a
// logarithm.
const small_exponent_top = 16

// Those products lose about as many bits as the exponent has.
const small_power_spare_bits = small_exponent_top

// A small power that's past 2^this, or its reciprocal, might not fit an Exponent, and gets a
// stand-in.
const max_small_power_octaves = 3 * exponent_limit / 2

// Bounds base^exponent, or base^-exponent if `is_inverse`. The base isn't 0 or 1, and the exponent
// isn't 0.
pub fn power(base: Dyadic, exponent: Dyadic, is_inverse: Bool, bits: Size) -> Interval {
  if count_halves(exponent) is some(halves) { return small_power(base, halves, is_inverse, bits) }

  log = logarithm(base, bits + logarithm_spare_bits)
  product = log.magnitude.times(Interval.exactly(exponent, bits))
  exponential(product.signed(log.is_negative != is_inverse), bits)
}

// Returns none unless the exponent is small, and a whole number of halves.
fn count_halves(exponent: Dyadic) -> Int? {
  short = exponent.reduced()
  if short.exponent < -1 or short.top() > small_exponent_top { return none }
  Int(try short.mantissa_at(-1).to_u64())
}

fn small_power(base: Dyadic, halves: Int, is_inverse: Bool, bits: Size) -> Interval {
  // The base is from 2^octaves to 2^(octaves + 1), or its reciprocal is.
  octaves = max(base.top() - 1, -base.top())
  if octaves > 2 * max_small_power_octaves / halves {
    return stand_in(is_tiny: (base.top() <= 0) != is_inverse)
  }

  x = Interval.exactly(base, bits).with_bits(bits + small_power_spare_bits)
  raised = if halves % 2 == 0 { x.to_the(halves / 2) } else { x.square_root().to_the(halves) }
  bounds = if is_inverse { whole(1).over(raised) } else { raised }

  // If nothing was rounded, the answer isn't strictly between the bounds, as callers need it to be.
  if bounds.low == bounds.high { bounds.widened() } else { bounds }
}

// It underflows or overflows just as any answer far outside the range does.
fn stand_in(is_tiny: Bool) -> Interval {
  whole(1).times_two_to(if is_tiny { -stand_in_exponent } else { stand_in_exponent })
}

// Bounds e^x, or gives a stand-in for it.
pub fn exponential(x: Signed, bits: Size) -> Interval {
  if whole(1).times_two_to(stand_in_argument_place).is_at_most(x.magnitude) {
    return stand_in(x.is_negative)
  }

  growth = positive_exponential(x.magnitude, bits)
  if x.is_negative { whole(1).over(growth) } else { growth }
}

// e^x is the square of e^(x / 2). Each squaring loses a bit.
fn positive_exponential(x: Interval, bits: Size) -> Interval {
  halvings = max(0, x.top() + Series.exponential.depth(bits))
  var growth = Series.exponential.sum(x.with_bits(bits + halvings).times_two_to(-halvings))
  for _ in 0..halvings { growth = growth.squared() }
  growth
}

// Bounds the logarithm of a positive number other than 1.
pub fn logarithm(x: Dyadic, bits: Size) -> Signed {
  // ln x is twice ln sqrt(x). A root halves the exponent too, so a huge one only takes
  // exponent_bits more.
  depth = Series.hyperbolic_arctangent.depth(bits)
  var root = Interval.exactly(x, bits + depth), halvings = 0
  while root.distance_to(whole(1)).top() > -depth {
    root = root.square_root()
    halvings += 1
  }

  // ln r = 2 atanh((r - 1) / (r + 1))
  ratio = root.distance_to(whole(1)).over(root.plus(whole(1)))
  Series.hyperbolic_arctangent.sum(ratio).times_two_to(halvings + 1).signed(x.top() <= 0)
}
