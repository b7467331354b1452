// Sums a long Taylor series a piece of its argument at a time. Each piece has twice the bits of the
// one before and half the terms. That's known as the bit-burst method.

part of series

// A piece only pays if the bits are this many times the argument's leading zeros, since otherwise
// there are few terms. A sine's pieces cost the most, as each takes two roots.
table break_even(series: Series) -> Int {
  :exponential                          => 32
  :arctangent or :hyperbolic_arctangent => 128
  :sine                                 => 256
}

// Bounds the sum of all the terms, for an x below one half.
// allow(may-not-terminate): each piece doubles the leading zeros, or leaves no bits for another.
pub fn Series.sum_in_pieces(self, x: Interval) -> Interval {
  piece = @first_piece(x) else return @sum_term_by_term(x)
  first = @sum_by_splitting(piece, x.bits)
  taken = Interval.exactly(piece, x.bits)
  left = x.distance_to(taken)
  if left.high.is_zero() { return first }

  match self {
    // e^x = e^a * e^(x - a)
    :exponential => first.times(@sum_in_pieces(left))

    // sin x = sin a * cos(x - a) + cos a * sin(x - a)
    :sine => {
      second = @sum_in_pieces(left)
      first.times(cosine_from(second)).plus(cosine_from(first).times(second))
    }

    // atan x = atan a + atan((x - a) / (1 + xa))
    :arctangent => first.plus(@sum_in_pieces(left.over(whole(1).plus(x.times(taken)))))

    // atanh x = atanh a + atanh((x - a) / (1 - xa))
    :hyperbolic_arctangent =>
      first.plus(@sum_in_pieces(left.over(whole(1).distance_to(x.times(taken)))))
  }
}

// As many of the lower bound's leading bits as it has zeros after the point. Returns none if there
// are few terms, or no such bits.
fn Series.first_piece(self, x: Interval) -> Dyadic? {
  if x.bits / -x.top() < break_even(self) { return none }
  cut = x.at(2 * x.top())
  if cut.low.is_zero() {
    none
  } else {
    Dyadic { mantissa: cut.low, exponent: cut.exponent }.reduced()
  }
}
