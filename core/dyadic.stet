// Unsigned binary fractions, which have no precision of their own.

part proofs/dyadic

import big { Nat, bit_size, power }
import ./grains { Truth, top_of, two_to }
import ./limits { exponent_limit, max_precision }
import ./mantissas

// This has room for the exponent of a product or a quotient of two floats, and the difference of
// any two fits in an Int.
pub type Exponent = Int where -4 * exponent_limit < it < 4 * exponent_limit

// The number mantissa * 2^exponent. The mantissa may be even, so a number has many forms.
pub data Dyadic { mantissa: Nat, exponent: Exponent }

// The leading bits of a true answer. If `has_more` is true, the answer is above `kept`, by less
// than one in the last place of its mantissa.
pub data Truncated { kept: Dyadic, has_more: Bool = false }

// The number, in grains.
pub spec fn Dyadic.value(self) -> Int {
  claim result >= 0 and (result == 0) == (@mantissa.value() == 0)

  @mantissa.value() * two_to(@exponent)
}

// How many bits the mantissa has.
pub spec fn Dyadic.width(self) -> Int { bit_size(@mantissa.value()) }

// How many places there are from the lowest bit of either number to the highest.
pub spec fn Dyadic.span(self, other: Dyadic) -> Int {
  max(@exponent + @width(), other.exponent + other.width()) - min(@exponent, other.exponent)
}

// Whether the number is no longer, and no further out, than a product of so many floats can be.
pub spec fn Dyadic.is_within(self, factors: Int) -> Bool {
  @width() <= factors * max_precision
    and max(@exponent, -@exponent) <= factors * (exponent_limit + max_precision)
}

// Whether these really are the leading bits of that answer.
pub spec fn Truncated.leads(self, truth: Truth) -> Bool {
  @kept.value() <= truth.grains < @kept.value() + two_to(@kept.exponent)
    and @has_more == (truth.versus(@kept.value()) != 0)
}

// Whether there are enough of them to round to so many bits.
pub spec fn Truncated.suffices_for(self, bits: Int) -> Bool {
  not @has_more or @kept.width() > bits
}

pub fn Dyadic.zero() -> Dyadic { Dyadic { mantissa: Nat.zero(), exponent: 0 } }

pub fn Dyadic.one() -> Dyadic { Dyadic { mantissa: Nat.from_u64(1), exponent: 0 } }

pub fn Dyadic.is_zero(self) -> Bool { @mantissa.is_zero() }

pub fn Dyadic.is_power_of_two(self) -> Bool {
  claim result == (@value() == two_to(@exponent + @width() - 1))

  zeros = mantissas.trailing_zeros(@mantissa) else return false
  proof {
    grains.two_to_splits(@exponent + @width() - 1, @exponent)
    big.exponents_add(2, zeros, @width() - 1 - zeros)
  }

  zeros == @mantissa.bit_length() - 1
}

// The same number with an odd mantissa, unless it's zero.
pub fn Dyadic.reduced(self) -> Dyadic {
  claim result.value() == @value() and (@value() == 0 or result.mantissa.value() % 2 == 1)

  zeros = mantissas.trailing_zeros(@mantissa) else return Dyadic.zero()
  proof if @exponent + zeros < 4 * exponent_limit {
    grains.two_to_splits(@exponent + zeros, @exponent)
  }

  Dyadic { mantissa: @mantissa.shr(zeros), exponent: @exponent + zeros }
}

// The place just above the highest bit. Unless it's zero, the number is in 2^(top - 1)..2^top.
pub fn Dyadic.top(self) -> Int { @exponent + @mantissa.bit_length() }

// The mantissa that the number would have with a lower exponent. It grows with the difference, so
// callers deal with wide gaps first.
pub fn Dyadic.mantissa_at(self, exponent: Exponent) -> Nat {
  require exponent <= @exponent
  claim result.value() * two_to(exponent) == @value()
  claim @value() == 0 or bit_size(result.value()) == @width() + @exponent - exponent

  proof grains.two_to_splits(@exponent, exponent)
  proof if @value() > 0 {
    grains.size_after_shift(@mantissa.value(), @exponent - exponent)
  }

  @mantissa.shl(@exponent - exponent)
}

// Returns -1, 0 or 1, as this number is less than, equal to or greater than the other.
pub fn Dyadic.compare(self, other: Dyadic) -> Int {
  claim result == Truth { grains: @value() }.versus(other.value())

  proof {
    @is_below_top(other.top())
    @is_below_top(@top())
    other.is_below_top(@top())
    other.is_below_top(other.top())
  }

  if @is_zero() or other.is_zero() or @exponent == other.exponent {
    @mantissa.compare(other.mantissa)
  } else if @top() != other.top() {
    if @top() < other.top() { -1 } else { 1 }
  } else if @exponent > other.exponent {
    @mantissa_at(other.exponent).compare(other.mantissa)
  } else {
    @mantissa.compare(other.mantissa_at(@exponent))
  }
}

// The exact sum, whose size grows with the gap between the exponents.
pub fn Dyadic.add(self, other: Dyadic) -> Dyadic {
  claim result.value() == @value() + other.value()
  claim result.width() <= @span(other) + 1 by { @sum_is_short(other, result) }
  claim result.exponent == min(@exponent, other.exponent)

  mantissa = if @exponent == other.exponent {
    @mantissa.add(other.mantissa)
  } else if @exponent > other.exponent {
    @mantissa_at(other.exponent).add(other.mantissa)
  } else {
    @mantissa.add(other.mantissa_at(@exponent))
  }

  Dyadic { mantissa, exponent: min(@exponent, other.exponent) }
}

// The exact difference, whose size also grows with the gap.
pub fn Dyadic.sub(self, other: Dyadic) -> Dyadic {
  proved require @value() >= other.value()
  claim result.value() == @value() - other.value()
  claim result.width() <= @span(other) + 1 by { @sum_is_short(other, result) }
  claim result.exponent == min(@exponent, other.exponent)

  mantissa = if @exponent == other.exponent {
    minus(@mantissa, other.mantissa)
  } else if @exponent > other.exponent {
    minus(@mantissa_at(other.exponent), other.mantissa)
  } else {
    minus(@mantissa, other.mantissa_at(@exponent))
  }

  Dyadic { mantissa, exponent: min(@exponent, other.exponent) }
}

fn minus(a: Nat, b: Nat) -> Nat {
  proved require a.value() >= b.value()
  claim never panics

  a.checked_sub(b) else panic("subtracted a greater magnitude")
}
