// Sums a series of any argument. A long sum takes the argument a piece at a time, and each piece
// has twice the bits of the one before and half the terms. That's known as the bit-burst method.

import ./dyadic { Dyadic }
import ./intervals { Interval, whole }
import ./series { Series }

// With fewer bits, it's quicker to add the terms one at a time.
const long_bits = 4000

// A piece only pays if the bits are this many times the argument's leading zeros, since otherwise
// there are few terms. A sine's pieces cost the most, as each takes two roots.
table break_even(series: Series) -> Int {
  :exponential                          => 32
  :arctangent or :hyperbolic_arctangent => 128
  :sine                                 => 256
}

// Callers first bring an argument below 2^-depth, which takes about one step for each bit of depth.
pub fn depth(series: Series, bits: Size) -> Int {
  // That leaves about bits / depth terms, so the two balance near the square root.
  if bits < long_bits { return bits.isqrt() / 4 + 2 }

  // A piece doubles the depth, so only the first few steps pay, and fewer if each takes a root.
  match series {
    :exponential | :sine => 32
    :arctangent | :hyperbolic_arctangent => 8
  }
}

// Bounds the sum of all the terms, for an x below one half.
pub fn sum(series: Series, x: Interval) -> Interval {
  if x.bits < long_bits { series.sum(x) } else { sum_in_pieces(series, x) }
}

// The same, however few bits it has.
// allow(may-not-terminate): each piece doubles the leading zeros, or leaves no bits for another.
pub fn sum_in_pieces(series: Series, x: Interval) -> Interval {
  piece = first_piece(series, x) else return series.sum(x)
  first = series.split_sum(piece, x.bits)
  taken = Interval.exactly(piece, x.bits)
  left = x.distance_to(taken)
  if left.high.is_zero() { return first }

  match series {
    // e^x = e^a * e^(x - a)
    :exponential => first.times(sum_in_pieces(series, left))

    // sin x = sin a * cos(x - a) + cos a * sin(x - a)
    :sine => {
      second = sum_in_pieces(series, left)
      first.times(cosine_from(second)).plus(cosine_from(first).times(second))
    }

    // atan x = atan a + atan((x - a) / (1 + xa))
    :arctangent => first.plus(sum_in_pieces(series, left.over(whole(1).plus(x.times(taken)))))

    // atanh x = atanh a + atanh((x - a) / (1 - xa))
    :hyperbolic_arctangent =>
      first.plus(sum_in_pieces(series, left.over(whole(1).distance_to(x.times(taken)))))
  }
}

// As many of the lower bound's leading bits as it has zeros after the point. Returns none if there
// are few terms, or no such bits.
fn first_piece(series: Series, x: Interval) -> Dyadic? {
  if x.bits / -x.top() < break_even(series) { return none }
  cut = x.at(2 * x.top())
  if cut.low.is_zero() {
    none
  } else {
    Dyadic { mantissa: cut.low, exponent: cut.exponent }.reduced()
  }
}

// For a tiny sine, this form gives an upper bound of exactly 1, which (1 - s)(1 + s) wouldn't.
pub fn cosine_from(rise: Interval) -> Interval {
  whole(1).distance_to(rise.squared()).square_root()
}
