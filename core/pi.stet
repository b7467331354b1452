// Pi, by Ramanujan's series:
//
//     9801 / (sqrt(8) * pi) = the sum from k = 0 of (1103 + 26390k) * (4k)! / (k!^4 * 396^(4k))
//
// We call the first factor a term's *weight*, and the rest its *coefficient*.

part proofs/pi

import big { Nat }
import ./fractions { Fraction, LastTerm }
import ./intervals { Interval, whole }

// Each coefficient is less than 1/99^4 of the one before.
const bits_per_term = 26

spec fn true_weight(k: Int) -> Int { 1103 + 26390 * k }

// The kth coefficient, divided by the one before it.
spec fn true_ratio(k: Int) -> Fraction {
  claim k < 0 or (result.numerator > 0 and result.denominator > 0)

  if k == 0 { return Fraction { numerator: 1 } }
  Fraction {
    numerator: (4 * k - 1) * (2 * k - 1) * (4 * k - 3),
    denominator: k * k * k * (396 * 396 * 396 * 396 / 8),
  }
}

// What a Run should hold, worked out one term at a time.
spec data Terms { coefficient: Int, total: Int, denominator: Int }

spec fn terms(first: Int, last: Int) -> Terms {
  decreases last + 1 - first
  claim first < 0 or (result.coefficient > 0 and result.total >= 0 and result.denominator > 0)

  if first > last { return Terms { coefficient: 1, total: 0, denominator: 1 } }
  (ratio, rest) = (true_ratio(first), terms(first + 1, last))
  Terms {
    coefficient: ratio.numerator * rest.coefficient,
    total: ratio.numerator * (true_weight(first) * rest.denominator + rest.total),
    denominator: ratio.denominator * rest.denominator,
  }
}

pub fn pi(bits: Size) -> Interval {
  whole(9801).over(whole(8).with_bits(bits).square_root().times(series_sum(bits)))
}

fn series_sum(bits: Size) -> Interval {
  // Every long enough partial sum is within the bounds, and so their limit is too.
  claim every longer: LastTerm {
    sum = terms(0, longer.number)
    if longer.number >= bits + 3 {
      result.holds(Fraction { numerator: sum.total, denominator: sum.denominator })
    }
  }

  // The three spare terms make up for the weight.
  last = bits / bits_per_term + 3
  Run { coefficient, total, denominator } = run(0, last)

  // All of the later terms add up to less than the last one.
  high = total.add(coefficient.mul(weight(last)))
  numerator = Interval { low: total, high, exponent: 0, bits }
  divisor = Interval { low: denominator, high: denominator, exponent: 0, bits }
  spec exact = Fraction { numerator: terms(0, last).denominator }
  proof intervals.whole_bounds_hold(divisor, exact)
  prove every longer: LastTerm {
    sum = terms(0, longer.number)
    if longer.number >= last {
      numerator.holds(scaled_total(last, longer.number))
        and scaled_total(last, longer.number).over(exact)
          == Fraction { numerator: sum.total, denominator: sum.denominator }
    }
  } by {
    if longer.number >= last {
      longer_run_is_held(numerator, last, longer.number)
      runs_join(0, last, longer.number)
    }
  }

  numerator.with_bits(bits).over(divisor.with_bits(bits))
}

// The last coefficient and the sum of some consecutive terms, as exact fractions of the coefficient
// before them.
data Run { coefficient: Nat, total: Nat, denominator: Nat }

// Joining halves keeps the long multiplications few, which a million bits of pi depend on.
fn run(first: Size, last: Size) -> Run {
  require first <= last
  decreases last - first
  claim result.coefficient.value() == terms(first, last).coefficient
  claim result.total.value() == terms(first, last).total
  claim result.denominator.value() == terms(first, last).denominator

  if first == last { return term(first) }
  middle = (first + last) / 2
  (left, right) = (run(first, middle), run(middle + 1, last))
  proof runs_join(first, middle, last)
  Run {
    coefficient: left.coefficient.mul(right.coefficient),
    total: left.total.mul(right.denominator).add(left.coefficient.mul(right.total)),
    denominator: left.denominator.mul(right.denominator),
  }
}

fn term(k: Size) -> Run {
  if k == 0 {
    return Run { coefficient: nat(1), total: weight(0), denominator: nat(1) }
  }

  coefficient = nat(4 * k - 1).mul(nat(2 * k - 1)).mul(nat(4 * k - 3))
  denominator = nat(k).mul(nat(k)).mul(nat(k)).mul(nat(396 * 396 * 396 * 396 / 8))
  Run { coefficient, total: coefficient.mul(weight(k)), denominator }
}

fn weight(k: Size) -> Nat { nat(1103 + 26390 * k) }

fn nat(number: Int) -> Nat { Nat.from_u64(u64(number)) }
