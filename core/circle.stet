// Two forms of sqrt(1 - x^2), which is the other coordinate of a point on the unit circle.

import ./intervals { Interval, whole }

// For a tiny sine, this form gives an upper bound of exactly 1, which `other_leg` wouldn't.
pub fn cosine_from(sine: Interval) -> Interval {
  whole(1).distance_to(sine.squared()).square_root()
}

// This form loses no bits when x is near 1.
pub fn other_leg(x: Interval) -> Interval {
  whole(1).distance_to(x).times(whole(1).plus(x)).square_root()
}
