// Bounds on exponentials.

import ./intervals { Interval, Signed, whole }
import ./series { Series }

// e^(2^60) is over 2^(1.4 * 2^60), so it and its reciprocal are far outside any float's range.
const far_top = 60

// Bounds e^x, or gives a stand-in that overflows or underflows just as it does.
pub fn exponential(x: Signed, bits: Size) -> Interval {
  growth = if whole(1).times_two_to(far_top).is_at_most(x.magnitude) {
    whole(1).times_two_to(2 << far_top)
  } else {
    positive_exponential(x.magnitude, bits)
  }

  if x.is_negative { whole(1).over(growth) } else { growth }
}

// e^x is the square of e^(x / 2). Each squaring loses a bit.
fn positive_exponential(x: Interval, bits: Size) -> Interval {
  halvings = max(0, x.top() + series.depth(bits))
  var growth = Series.exponential.sum(x.with_bits(bits + halvings).times_two_to(-halvings))
  for _ in 0..halvings { growth = growth.squared() }
  growth
}
