part of dyadic

// Anything from a number up to the next one of its form has the same highest bit.
pub proof fn Dyadic.shares_top(self, n: Int) {
  require 0 < @value() <= n < @value() + two_to(@exponent)
  claim top_of(n) == @exponent + @width()

  top = @exponent + @width()
  big.bit_size_lower_bound(@mantissa.value())
  big.bit_size_upper_bound(@mantissa.value())
  grains.two_to_splits(top, @exponent)
  grains.top_decides(n, top)
  grains.top_decides(n, top - 1)
}

pub proof fn Dyadic.is_below_top(self, place: Int) {
  require place >= grains.grain_place
  claim (@value() < two_to(place)) == (@value() == 0 or @exponent + @width() <= place)

  grains.top_decides(@value(), place)
  if @value() > 0 { @shares_top(@value()) }
}

pub proof fn Dyadic.is_multiple_of(self, place: Int) {
  require @value() == 0 or grains.grain_place <= place <= @exponent
  claim @value() % two_to(place) == 0

  if @value() == 0 { return }
  grains.two_to_splits(@exponent, place)
}

proof fn Dyadic.sum_is_short(self, other: Dyadic, total: Dyadic) {
  require total.value() <= @value() + other.value(),
    total.exponent == min(@exponent, other.exponent)
  claim total.width() <= @span(other) + 1

  top = total.exponent + @span(other)
  @is_below_top(top)
  other.is_below_top(top)
  total.is_below_top(top + 1)
}
