// Sums a Taylor series by binary splitting, for an argument that's exact and short.

part of series

// A series at one argument. Every weight is 1, so the steps are those of `Series.rest`.
data SeriesAt { series: Series, x: read Dyadic } where x.exponent < 0

SeriesAt is Splittable {
  spec fn true_step(self, k: Int) -> Steps { one_step(1, @series.factor(as_fraction(@x), k)) }

  fn step(self, k: Size) -> Run {
    (numerator, denominator) = @series.ratio(k)
    (digits, places) = (@x.mantissa, -@x.exponent)
    multiplier = if @series.is_odd { digits.mul(digits) } else { digits }
    shift = if @series.is_odd { 2 * places } else { places }
    proof big.exponents_add(2, places, places)
    signed_numerator = if @series.alternates { -numerator } else { numerator }
    Run {
      coefficient: multiplier.to_integer().mul_int(signed_numerator),
      total: Integer.from_int(denominator).shl(shift),
      divisor: Nat.from_u64(u64(denominator)),
      shift,
    }
  }
}

spec fn as_fraction(x: Dyadic) -> Fraction {
  Fraction { numerator: x.mantissa.value(), denominator: power(2, -x.exponent) }
}

// Bounds the sum of all the terms, for a positive x below one half.
pub fn Series.sum_by_splitting(self, x: Dyadic, bits: Size) -> Interval {
  require x.top() < 0, bits >= 1

  // Every long enough partial sum is within the bounds, and so their limit is too.
  claim every last: LastTerm {
    if last.number >= bits { result.holds(@partial_sum(as_fraction(x), last.number)) }
  }

  bits_per_term = if @is_odd { -2 * x.top() } else { -x.top() }
  count = bits.ceil_div(bits_per_term)
  at_x = SeriesAt { series: self, x }
  Run { coefficient, total, divisor, shift } = at_x.run(1, count)

  // The rest after the last term is from 0 to 2.
  error = coefficient.magnitude.shl(1)
  low = total.magnitude.checked_sub(error) else Nat.zero()
  numerator = Interval { low, high: total.magnitude.add(error), exponent: 0, bits }
  denominator = Interval.exactly(Dyadic { mantissa: divisor, exponent: shift }, bits)
  argument = Interval.exactly(x, bits)
  spec value = as_fraction(x)
  spec steps = at_x.true_steps(1, count)
  proof {
    fraction_is_held(x, argument)
    top_is_low(argument, value)
    intervals.whole_is_held(steps.denominator, denominator)
  }

  prove every last: LastTerm {
    scaled = scaled_before(steps, @rest(value, count + 1, last.number))
    if last.number >= count {
      numerator.holds(scaled)
        and scaled.over(Fraction { numerator: steps.denominator }) == @rest(value, 1, last.number)
    }
  } by {
    if last.number >= count {
      at_x.rest_splits(1, count, last.number)
      @rest_is_up_to_two(value, 1, last.number)
      scaled_rest_is_held(numerator, steps, @rest(value, count + 1, last.number))
    }
  }

  rest = numerator.with_bits(bits).over(denominator.with_bits(bits))
  if @is_odd { argument.times(rest) } else { rest }
}
