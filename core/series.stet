// The Taylor series of small arguments.
//
// Callers bring an argument down to `Series.depth`, and call `Series.sum`. That chooses between
// `sum_term_by_term` and `sum_in_pieces`, which gives each of its pieces to `sum_by_splitting`.

part pieces, short_arguments, proofs/series, proofs/short_arguments

import big { Integer, Nat, power }
import ./circle { cosine_from }
import ./dyadic { Dyadic }
import ./fractions { Fraction, LastTerm }
import ./grains { two_to }
import ./intervals { Interval, whole }
import ./splitting { Run, Splittable, Steps, one_step }

// With fewer bits, it's quicker to add the terms one at a time.
const long_bits = 4000

// The first term is x if the series is odd, and otherwise 1. Each later one is the one before times
// its ratio, and times x^2 or x.
pub table Series        | is_odd: Bool | alternates: Bool {
  exponential           | false        | false
  sine                  | true         | true
  arctangent            | true         | true
  hyperbolic_arctangent | true         | false
}

// The kth term after the first, divided by the one before it.
pub spec fn Series.factor(self, x: Fraction, k: Int) -> Fraction {
  match self {
    :exponential => x.times(Fraction { numerator: 1, denominator: k })
    :sine => x.times(x).times(Fraction { numerator: -1, denominator: 2 * k * (2 * k + 1) })
    :arctangent => x.times(x).times(Fraction { numerator: 1 - 2 * k, denominator: 2 * k + 1 })
    :hyperbolic_arctangent =>
      x.times(x).times(Fraction { numerator: 2 * k - 1, denominator: 2 * k + 1 })
  }
}

// The sum from the term before the kth up to the last, as a multiple of that term.
pub spec fn Series.rest(self, x: Fraction, k: Int, last: Int) -> Fraction {
  decreases last + 1 - k

  one = Fraction { numerator: 1 }
  if k > last { one } else { one.plus(@factor(x, k).times(@rest(x, k + 1, last))) }
}

pub spec fn Series.partial_sum(self, x: Fraction, last: Int) -> Fraction {
  if self is :exponential { @rest(x, 1, last) } else { x.times(@rest(x, 1, last)) }
}

// The numerator and the denominator, for the kth term after the first. It's never above 1.
fn Series.ratio(self, k: Int) -> (Int, Int) {
  match self {
    :exponential => (1, k)
    :sine => (1, 2 * k * (2 * k + 1))
    :arctangent | :hyperbolic_arctangent => (2 * k - 1, 2 * k + 1)
  }
}

// Callers first bring an argument below 2^-depth, which takes about a pass for each bit of depth.
pub fn Series.depth(self, bits: Size) -> Int {
  // That leaves about bits / depth terms, so the two balance near the square root.
  if bits < long_bits { return bits.isqrt() / 4 + 2 }

  // A piece doubles the depth, so only the first few passes pay, and fewer if each takes a root.
  match self {
    :exponential | :sine => 32
    :arctangent | :hyperbolic_arctangent => 8
  }
}

// Bounds the sum of all the terms, for an x below one half.
pub fn Series.sum(self, x: Interval) -> Interval {
  if x.bits < long_bits { @sum_term_by_term(x) } else { @sum_in_pieces(x) }
}

fn Series.sum_term_by_term(self, x: Interval) -> Interval {
  require x.top() < 0

  // Every long enough partial sum is within the bounds, and so their limit is too.
  claim every value: Fraction, last: LastTerm {
    if x.holds(value) and last.number >= x.bits { result.holds(@partial_sum(value, last.number)) }
  }

  // An x below the last bit only has to count as tiny, and its square might not fit an exponent.
  small = if x.top() < -x.bits { x.at(-x.bits) } else { x }
  multiplier = if @is_odd { small.squared() } else { small }
  bits_per_term = -multiplier.top()

  // This is the sum from some term on, as a multiple of that term. Each term is at most half of the
  // one before, so it's from 0 to 2 wherever we begin. Beginning too soon would only widen the
  // bounds.
  var rest = Interval { low: Nat.zero(), high: Nat.from_u64(2), exponent: 0, bits: 1 }
  count = x.bits.ceil_div(bits_per_term)
  prove every value: Fraction, last: LastTerm {
    if x.holds(value) { rest.holds(@rest(value, count + 1, last.number)) }
  } by {
    top_is_low(x, value)
    @rest_is_up_to_two(value, count + 1, last.number)
    intervals.whole_bounds_hold(rest, @rest(value, count + 1, last.number))
  }

  prove every value: Fraction {
    if x.holds(value) { multiplier.holds(@multiplier(value)) }
  }

  for k in reverse 1..count + 1 {
    invariant every value: Fraction, last: LastTerm {
      if x.holds(value) and last.number >= x.bits { rest.holds(@rest(value, k, last.number)) }
    }

    // The later a term is, the fewer of its bits matter.
    bits = x.bits - (k - 1) * bits_per_term + 8
    (numerator, denominator) = @ratio(k)
    later =
      (copy multiplier).with_bits(bits).times(rest).times(whole(numerator)).over(whole(denominator))
    rest = if @alternates { whole(1).distance_to(later) } else { whole(1).plus(later) }
    prove every value: Fraction, last: LastTerm {
      if x.holds(value) and last.number >= x.bits { rest.holds(@rest(value, k, last.number)) }
    } by {
      top_is_low(x, value)
      @pass_extends(value, k, last.number, numerator, denominator)
    }
  }

  if @is_odd { x.times(rest) } else { rest }
}
