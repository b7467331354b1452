// Bounds on the angles of points that aren't below the horizontal axis.

import ./circle { other_leg }
import ./dyadic { Dyadic }
import ./intervals { Interval, Signed, whole }
import ./pi { pi }
import ./series { Series }

// The sine is at most 1.
pub fn arcsine(sine: Dyadic, bits: Size) -> Interval {
  rise = Interval.exactly(sine, bits)

  // The angle's bounds alone wouldn't show that a tiny angle is above its sine.
  angle_of(rise, other_leg(rise).signed(false), bits).at_least(rise)
}

// The cosine's magnitude is at most 1.
pub fn arccosine(is_negative: Bool, cosine: Dyadic, bits: Size) -> Interval {
  run = Interval.exactly(cosine, bits)
  angle_of(other_leg(run), run.signed(is_negative), bits)
}

// The angle of a point other than the origin, from 0 to pi.
pub fn angle_of(rise: Interval, run: Signed, bits: Size) -> Interval {
  if rise.is_at_most(run.magnitude) {
    from_axis = arctangent(rise.over(run.magnitude), bits)
    return if run.is_negative { pi(bits).distance_to(from_axis) } else { from_axis }
  }

  (upright, lean) = (pi(bits).times_two_to(-1), arctangent(run.magnitude.over(rise), bits))
  if run.is_negative { upright.plus(lean) } else { upright.distance_to(lean) }
}

// The slope isn't much above 1, so its square fits an exponent.
fn arctangent(take slope: Interval, bits: Size) -> Interval {
  // A zero's exponent could be anything.
  if slope.high.is_zero() { return whole(0) }

  // tan(x / 2) = tan x / (1 + sqrt(1 + tan^2 x))
  var halvings = 0
  while slope.top() > -Series.arctangent.depth(bits) {
    slope = slope.over(whole(1).plus(whole(1).plus(slope.squared()).square_root()))
    halvings += 1
  }

  Series.arctangent.sum(slope).times_two_to(halvings)
}
