import big { Nat }
import random { Rng }
import ../core/intervals { Interval, whole }
import ./model { Fraction, ends, holds }

fn interval(low: u64, high: u64, exponent: Int, bits: Size = 8) -> Interval {
  Interval { low: Nat.from_u64(low), high: Nat.from_u64(high), exponent, bits }
}

fn random_interval(edit rng: Rng) -> Interval {
  low = rng.below(1 << rng.below(20))
  high = low + rng.below(1 << rng.below(20))
  interval(u64(low), u64(high), rng.between(-30, 30), rng.between(1, 24))
}

test "an operation's bounds hold its answer for each end of its operands" (seed: u64) {
  var rng = random.new(seed)
  for _ in 0..20 {
    (a, b) = (random_interval(edit rng), random_interval(edit rng))
    [low_root, high_root] = ends(a.square_root())
    for x in ends(a) {
      expect holds(a.at(b.exponent), x) and holds(a.with_bits(b.bits), x)
      expect holds(a.widened(), x) and holds(a.to_the(5), x.times(x).times(x).times(x).times(x))
      expect low_root.times(low_root).compare(x) <= 0 <= high_root.times(high_root).compare(x)
      for y in ends(b) {
        expect holds(a.plus(b), x.plus(y))
        expect holds(a.distance_to(b), x.minus(y).abs())
        expect holds(a.times(b), x.times(y))
        expect b.low.is_zero() or holds(a.over(b), x.over(y))
        expect x.compare(y) < 0 or holds(a.at_least(b), x)
        expect not a.is_at_most(b) or x.compare(y) <= 0
      }
    }
  }
}

test "exact operands give the nearest bounds" {
  (two, three) = (whole(2).with_bits(8), whole(3))
  expect two.over(three) == interval(170, 171, -8)
  expect two.square_root() == interval(181, 182, -7)
  expect two.times(whole(255)).times(three) == interval(191, 192, 3)
}

test "a difference keeps its bits, however many cancel" {
  nearly_one = interval((1 << 60) - 3, (1 << 60) - 3, -60)
  expect whole(1).distance_to(nearly_one) == interval(3, 3, -60)
}

test "a sum or a difference of intervals doesn't fill a wide gap" {
  far_below = interval(5, 6, -(1 << 61))
  expect whole(1).plus(far_below) == interval(128, 129, -7)
  expect whole(1).distance_to(far_below) == interval(127, 128, -7)
}

fn first_three_bits(low: u64, high: u64) -> u64? {
  (try interval(low, high, 0).leading_bits(2)).kept.mantissa.to_u64()
}

test first_three_bits {
  41, 47 => 5
  40, 48 => 5
  39, 47 => none
  41, 49 => none
  63, 64 => 7
  64, 65 => 4
  0, 1   => none
}
