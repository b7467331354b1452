// Sums a series by binary splitting, for an argument that's exact and short. The terms are added as
// exact fractions, by joining halves, which keeps the long multiplications few.

part of series

// What some consecutive terms do to `Series.rest`. The rest from the first of them is
// (total + coefficient * the rest after the last) / denominator.
spec data Terms { coefficient: Int, total: Int, denominator: Int }

spec fn Series.terms(self, x: Fraction, first: Int, last: Int) -> Terms {
  decreases last + 1 - first

  if first > last { return Terms { coefficient: 1, total: 0, denominator: 1 } }
  @single(x, first).then(@terms(x, first + 1, last))
}

spec fn Series.single(self, x: Fraction, k: Int) -> Terms {
  Fraction { numerator, denominator } = @factor(x, k)
  Terms { coefficient: numerator, total: denominator, denominator }
}

spec fn Terms.then(self, later: Terms) -> Terms {
  Terms {
    coefficient: @coefficient * later.coefficient,
    total: @total * later.denominator + @coefficient * later.total,
    denominator: @denominator * later.denominator,
  }
}

// The same as Terms, with a denominator of divisor * 2^shift.
data Run { coefficient: Integer, total: Integer, divisor: Nat, shift: Size }

spec fn Run.terms(self) -> Terms {
  Terms {
    coefficient: @coefficient.value(),
    total: @total.value(),
    denominator: @divisor.value() * power(2, @shift),
  }
}

spec fn as_fraction(x: Dyadic) -> Fraction {
  Fraction { numerator: x.mantissa.value(), denominator: power(2, -x.exponent) }
}

// Bounds the sum of all the terms, for a positive x below one half.
pub fn Series.split_sum(self, x: Dyadic, bits: Size) -> Interval {
  require x.top() < 0, bits >= 1

  // Every long enough partial sum is within the bounds, and so their limit is too.
  claim every last: LastTerm {
    if last.number >= bits { result.holds(@partial_sum(as_fraction(x), last.number)) }
  }

  bits_per_term = if @is_odd { -2 * x.top() } else { -x.top() }
  count = bits.ceil_div(bits_per_term)
  Run { coefficient, total, divisor, shift } = @run(x, 1, count)

  // The rest after the last term is from 0 to 2.
  error = coefficient.magnitude.shl(1)
  low = total.magnitude.checked_sub(error) else Nat.zero()
  numerator = Interval { low, high: total.magnitude.add(error), exponent: 0, bits }
  denominator = Interval.exactly(Dyadic { mantissa: divisor, exponent: shift }, bits)
  argument = Interval.exactly(x, bits)
  spec value = as_fraction(x)
  spec terms = @terms(value, 1, count)
  proof {
    fraction_is_held(x, argument)
    top_is_low(argument, value)
    whole_is_held(terms.denominator, denominator)
  }

  prove every last: LastTerm {
    scaled = terms.scaled(@rest(value, count + 1, last.number))
    if last.number >= count {
      numerator.holds(scaled)
        and scaled.over(Fraction { numerator: terms.denominator }) == @rest(value, 1, last.number)
    }
  } by {
    if last.number >= count {
      @rest_splits(value, 1, count, last.number)
      @rest_is_up_to_two(value, 1, last.number)
      scaled_rest_is_held(numerator, terms, @rest(value, count + 1, last.number))
    }
  }

  rest = numerator.with_bits(bits).over(denominator.with_bits(bits))
  if @is_odd { argument.times(rest) } else { rest }
}

fn Series.run(self, x: Dyadic, first: Size, last: Size) -> Run {
  require 1 <= first <= last, x.exponent < 0
  decreases last - first
  claim result.terms() == @terms(as_fraction(x), first, last)

  if first == last { return @term(x, first) }
  middle = (first + last) / 2
  (left, right) = (@run(x, first, middle), @run(x, middle + 1, last))
  proof {
    @terms_join(as_fraction(x), first, middle, last)
    big.exponents_add(2, left.shift, right.shift)
  }

  raised = left.total.mul((copy right.divisor).to_integer()).shl(right.shift)
  Run {
    coefficient: left.coefficient.mul(right.coefficient),
    total: raised.add(left.coefficient.mul(right.total)),
    divisor: left.divisor.mul(right.divisor),
    shift: left.shift + right.shift,
  }
}

fn Series.term(self, x: Dyadic, k: Size) -> Run {
  require k >= 1, x.exponent < 0
  claim result.terms() == @terms(as_fraction(x), k, k)

  (numerator, denominator) = @ratio(k)
  step = if @is_odd { x.mantissa.mul(x.mantissa) } else { x.mantissa }
  shift = if @is_odd { -2 * x.exponent } else { -x.exponent }
  proof big.exponents_add(2, -x.exponent, -x.exponent)
  Run {
    coefficient: step.to_integer().mul_int(if @alternates { -numerator } else { numerator }),
    total: Integer.from_int(denominator).shl(shift),
    divisor: Nat.from_u64(u64(denominator)),
    shift,
  }
}
