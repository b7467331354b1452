// Bounds on exponentials, logarithms and powers.

import ./dyadic { Dyadic }
import ./intervals { Interval, Signed, whole }
import ./series { Series }

// e^(2^60) is over 2^(1.4 * 2^60), so it and its reciprocal are far outside any float's range.
const far_top = 60

// Bounds base^exponent, or base^-exponent if `is_inverse`. The base isn't 0 or 1.
pub fn power(base: Dyadic, exponent: Dyadic, is_inverse: Bool, bits: Size) -> Interval {
  // The bits of the product's whole part only decide the answer's exponent.
  log = logarithm(base, bits + far_top)
  product = log.magnitude.times(Interval.exactly(exponent, bits))
  exponential(product.signed(log.is_negative != is_inverse), bits)
}

// Bounds e^x, or gives a stand-in that overflows or underflows just as it does.
pub fn exponential(x: Signed, bits: Size) -> Interval {
  growth = if whole(1).times_two_to(far_top).is_at_most(x.magnitude) {
    whole(1).times_two_to(2 << far_top)
  } else {
    positive_exponential(x.magnitude, bits)
  }

  if x.is_negative { whole(1).over(growth) } else { growth }
}

// e^x is the square of e^(x / 2). Each squaring loses a bit.
fn positive_exponential(x: Interval, bits: Size) -> Interval {
  halvings = max(0, x.top() + series.depth(bits))
  var growth = Series.exponential.sum(x.with_bits(bits + halvings).times_two_to(-halvings))
  for _ in 0..halvings { growth = growth.squared() }
  growth
}

// Bounds the logarithm of a positive number other than 1.
pub fn logarithm(x: Dyadic, bits: Size) -> Signed {
  // ln x is twice ln sqrt(x). A root halves the exponent too, so a huge one only takes 60 more.
  depth = series.depth(bits)
  var root = Interval.exactly(x, bits + depth), halvings = 0
  while root.distance_to(whole(1)).top() > -depth {
    root = root.square_root()
    halvings += 1
  }

  // ln r = 2 atanh((r - 1) / (r + 1))
  ratio = root.distance_to(whole(1)).over(root.plus(whole(1)))
  Series.hyperbolic_arctangent.sum(ratio).times_two_to(halvings + 1).signed(x.top() <= 0)
}
