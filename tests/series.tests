import big { Nat }
import random
import ../core/intervals { Interval }
import ../core/series { Series }
import ./model { Fraction, ends, fraction, holds, whole }
import ./reference { expect_bounds }
import ./samples { dyadic, random_below }

fn limit_of(series: Series, x: Fraction) -> Fraction {
  match series {
    :exponential => reference.exp(x)
    :sine => reference.sin(x)
    :arctangent => reference.atan2(x, whole(1))
    :hyperbolic_arctangent => reference.ln(whole(1).plus(x).over(whole(1).minus(x))).over(whole(2))
  }
}

test "a sum by binary splitting agrees with the model" (seed: u64) {
  var rng = random.new(seed)
  (x, bits) = (random_below(edit rng, -1).abs(), rng.between(16, 600))
  for series in Series.all {
    bounds = series.sum_by_splitting(dyadic(x), bits)
    expect_bounds(bounds.signed(false), limit_of(series, fraction(x)), bits)
  }
}

test "a sum in pieces agrees with the model" (seed: u64) {
  var rng = random.new(seed)

  // Few leading zeros make the most pieces.
  var x = dyadic(random_below(edit rng, 300))
  x.exponent -= x.top() + rng.between(1, 3)
  argument = Interval.exactly(x, 1000)
  for series in Series.all {
    answer = limit_of(series, ends(argument)[0])
    expect_bounds(series.sum_in_pieces(argument).signed(false), answer, 1000)
  }
}

test "a sum in pieces holds the answers for both ends of a wide argument" (seed: u64) {
  var rng = random.new(seed)
  low = Nat.from_u64(u64(rng.below(1 << rng.below(60))))
  high = low.add(Nat.from_u64(u64(1 + rng.below(1 << rng.below(60)))))
  x = Interval { low, high, exponent: -high.bit_length() - 2, bits: 1000 }
  for series in Series.all {
    bounds = series.sum_in_pieces(x)
    expect ends(x).all(end => holds(bounds, limit_of(series, end)))
  }
}
