import random { Rng }
import ../core/series { Series }
import ./model { Fraction, fraction, whole }
import ./reference { expect_bounds }
import ./samples { dyadic, random_below }

fn limit_of(series: Series, x: Fraction) -> Fraction {
  match series {
    :exponential => reference.exp(x)
    :sine => reference.sin(x)
    :arctangent => reference.atan2(x, whole(1))
    :hyperbolic_arctangent => reference.ln(whole(1).plus(x).over(whole(1).minus(x))).over(whole(2))
  }
}

test "a sum by binary splitting agrees with the model" (seed: u64) {
  var rng = random.new(seed)
  (x, bits) = (random_below(edit rng, -1).abs(), rng.between(16, 600))
  for series in Series.all {
    bounds = series.split_sum(dyadic(x), bits)
    expect_bounds(bounds.signed(false), limit_of(series, fraction(x)), bits)
  }
}
