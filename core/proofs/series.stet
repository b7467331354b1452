part of series

// What the terms are multiplied by, apart from their ratios.
spec fn Series.multiplier(self, x: Fraction) -> Fraction {
  if @is_odd { x.times(x) } else { x }
}

spec fn is_up_to_half(x: Fraction) -> Bool {
  x.denominator > 0 and 0 <= 2 * x.numerator <= x.denominator
}

proof fn top_is_low(interval: Interval, x: Fraction) {
  require interval.holds(x), interval.exponent + big.bit_size(interval.high.value()) < 0
  claim is_up_to_half(x)

  Dyadic { mantissa: interval.high, exponent: interval.exponent }.is_below_top(-1)
  mul_monotonic(2 * interval.upper(), two_to(0), x.denominator)
}

proof fn Series.rest_is_up_to_two(self, x: Fraction, k: Int, last: Int) {
  spec rest = @rest(x, k, last)

  require is_up_to_half(x), k >= 1
  decreases last + 1 - k

  claim rest.denominator > 0 and 0 <= rest.numerator <= 2 * rest.denominator

  if k > last { return }
  @rest_is_up_to_two(x, k + 1, last)
  @factor_is_up_to_half(x, k)
  one_more_term(@factor(x, k), @rest(x, k + 1, last))
}

proof fn Series.factor_is_up_to_half(self, x: Fraction, k: Int) {
  require is_up_to_half(x), k >= 1
  claim is_up_to_half(@factor(x, k).abs())
}

proof fn one_more_term(factor: Fraction, rest: Fraction) {
  spec later = factor.times(rest)

  require is_up_to_half(factor.abs()),
    rest.denominator > 0,
    0 <= rest.numerator <= 2 * rest.denominator

  claim later.denominator > 0 and -later.denominator <= later.numerator <= later.denominator
}

// One pass of the loop gives the sum from one term earlier.
proof fn Series.pass_extends(
  self,
  x: Fraction,
  k: Int,
  last: Int,
  numerator: Int,
  denominator: Int,
) {
  spec one = Fraction { numerator: 1 }
  spec later = @multiplier(x)
    .times(@rest(x, k + 1, last))
    .times(Fraction { numerator })
    .over(Fraction { numerator: denominator })
  spec ratio = Fraction { numerator: if @alternates { -numerator } else { numerator }, denominator }

  require is_up_to_half(x), 1 <= k <= last, @factor(x, k) == @multiplier(x).times(ratio)

  claim @rest(x, k, last) == if @alternates { one.minus(later).abs() } else { one.plus(later) }

  @rest_is_up_to_two(x, k, last)
}
