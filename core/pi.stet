// Pi, by Ramanujan's series:
//
//     9801 / (sqrt(8) * pi) = the sum from k = 0 of (1103 + 26390k) * (4k)! / (k!^4 * 396^(4k))
//
// We call the first factor a term's *weight*, and the rest its *coefficient*.

import big { Nat }
import ./intervals { Interval, whole }

// Each coefficient is less than 1/99^4 of the one before.
const bits_per_term = 26

pub fn pi(bits: Size) -> Interval {
  whole(9801).over(whole(8).with_bits(bits).square_root().times(series_sum(bits)))
}

fn series_sum(bits: Size) -> Interval {
  // The three spare terms make up for the weight.
  last = bits / bits_per_term + 3
  Run { coefficient, total, denominator } = run(0, last)

  // All of the later terms add up to less than the last one.
  high = total.add(coefficient.mul(weight(last)))
  numerator = Interval { low: total, high, exponent: 0, bits }
  divisor = Interval { low: denominator, high: denominator, exponent: 0, bits }
  numerator.with_bits(bits).over(divisor.with_bits(bits))
}

// The last coefficient and the sum of some consecutive terms, as exact fractions of the coefficient
// before them.
data Run { coefficient: Nat, total: Nat, denominator: Nat }

// Joining halves keeps the long multiplications few, which a million bits of pi depend on.
fn run(first: Size, last: Size) -> Run {
  require first <= last
  decreases last - first

  if first == last { return term(first) }
  middle = (first + last) / 2
  (left, right) = (run(first, middle), run(middle + 1, last))
  Run {
    coefficient: left.coefficient.mul(right.coefficient),
    total: left.total.mul(right.denominator).add(left.coefficient.mul(right.total)),
    denominator: left.denominator.mul(right.denominator),
  }
}

fn term(k: Size) -> Run {
  if k == 0 {
    return Run { coefficient: nat(1), total: weight(0), denominator: nat(1) }
  }

  coefficient = nat(4 * k - 1).mul(nat(2 * k - 1)).mul(nat(4 * k - 3))
  denominator = nat(k).mul(nat(k)).mul(nat(k)).mul(nat(396 * 396 * 396 * 396 / 8))
  Run { coefficient, total: coefficient.mul(weight(k)), denominator }
}

fn weight(k: Size) -> Nat { nat(1103 + 26390 * k) }

fn nat(number: Int) -> Nat { Nat.from_u64(u64(number)) }
