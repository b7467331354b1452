// Pi, by Ramanujan's series:
//
//     9801 / (sqrt(8) * pi) = the sum from k = 0 of (1103 + 26390k) * (4k)! / (k!^4 * 396^(4k))
//
// We call the first factor a term's *weight*, and the rest its *coefficient*.

part proofs/pi

import big { Integer }
import ./dyadic { Dyadic }
import ./fractions { Fraction, LastTerm }
import ./intervals { Interval, whole }
import ./splitting { Run, Splittable, Steps, one_step }

// Each coefficient is less than 1/99^4 of the one before.
const bits_per_term = 26

spec fn true_weight(k: Int) -> Int { 1103 + 26390 * k }

// The kth coefficient, divided by the one before it.
spec fn true_ratio(k: Int) -> Fraction {
  claim k < 1 or (result.numerator > 0 and result.denominator > 0)

  Fraction {
    numerator: (4 * k - 1) * (2 * k - 1) * (4 * k - 3),
    denominator: k * k * k * (396 * 396 * 396 * 396 / 8),
  }
}

data Ramanujan {}

// The formula counts its terms from 0, so the kth step leads from term k - 1 to term k.
Ramanujan is Splittable {
  spec fn true_step(self, k: Int) -> Steps { one_step(true_weight(k - 1), true_ratio(k)) }

  fn step(self, k: Size) -> Run {
    coefficient = Integer.from_int(4 * k - 1).mul_int(2 * k - 1).mul_int(4 * k - 3)
    denominator = Integer.from_int(k).mul_int(k).mul_int(k).mul_int(396 * 396 * 396 * 396 / 8)
    total = denominator.mul_int(weight(k - 1))
    Run { coefficient, total, divisor: take denominator.magnitude, shift: 0 }
  }
}

spec fn steps(first: Int, last: Int) -> Steps { Ramanujan {}.true_steps(first, last) }

// The sum of the terms from 0 to the last.
spec fn partial_sum(last: Int) -> Fraction {
  Steps { total, denominator, .. } = steps(1, last + 1)
  Fraction { numerator: total, denominator }
}

pub fn pi(bits: Size) -> Interval {
  whole(9801).over(whole(8).with_bits(bits).square_root().times(series_sum(bits)))
}

fn series_sum(bits: Size) -> Interval {
  // Every long enough partial sum is within the bounds, and so their limit is too.
  claim every last: LastTerm {
    if last.number >= bits + 3 { result.holds(partial_sum(last.number)) }
  }

  // The three spare terms make up for the weight.
  count = bits / bits_per_term + 3
  Run { coefficient, total, divisor, shift } = Ramanujan {}.run(1, count)
  proof steps_are_positive(1, count)

  // All of the later terms add up to at most twice the first of them.
  high = total.add(coefficient.mul_int(2 * weight(count))).magnitude
  numerator = Interval { low: total.magnitude, high, exponent: 0, bits }
  denominator = Interval.exactly(Dyadic { mantissa: divisor, exponent: shift }, bits)
  spec exact = Fraction { numerator: steps(1, count).denominator }
  proof intervals.whole_is_held(exact.numerator, denominator)
  prove every last: LastTerm {
    if last.number >= count {
      numerator.holds(scaled_total(count, last.number + 1))
        and scaled_total(count, last.number + 1).over(exact) == partial_sum(last.number)
    }
  } by {
    if last.number >= count {
      longer_run_is_held(numerator, count, last.number + 1)
      Ramanujan {}.halves_join(1, count, last.number + 1)
    }
  }

  numerator.with_bits(bits).over(denominator.with_bits(bits))
}

fn weight(k: Size) -> Int { 1103 + 26390 * k }
