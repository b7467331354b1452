// Bounds on a magnitude that can't be worked out exactly. Every operation rounds its lower bound
// down and its upper bound up, so a calculation keeps track of its own error.

part proofs/intervals

import big { Nat, power }
import ./dyadic { Dyadic, Exponent, Truncated }
import ./fractions { Fraction, of_grains }
import ./grains { Truth, two_to }
import ./mantissas { has_low_bits, plus_one }
import ./roots { whole_root }

// The numbers from low * 2^exponent to high * 2^exponent. An operation keeps the higher of its
// operands' `bits`, but an operand may be longer than that.
pub data Interval { low: Nat, high: Nat, exponent: Exponent, bits: Size }

// Bounds on an answer whose sign is known.
pub data Signed { is_negative: Bool, magnitude: Interval }

// The bounds, in grains.
pub spec fn Interval.lower(self) -> Int {
  claim result >= 0

  @low.value() * two_to(@exponent)
}

pub spec fn Interval.upper(self) -> Int {
  claim result >= 0

  @high.value() * two_to(@exponent)
}

// Whether a number is between the bounds, or is one of them.
pub spec fn Interval.holds(self, x: Fraction) -> Bool {
  opaque

  x.denominator > 0 and of_grains(@lower()).is_at_most(x) and x.is_at_most(of_grains(@upper()))
}

// Whether a true answer is between the bounds, and isn't either of them.
pub spec fn Interval.surrounds(self, truth: Truth) -> Bool {
  truth.versus(@lower()) > 0 and truth.versus(@upper()) < 0
}

pub fn Interval.exactly(number: Dyadic, bits: Size) -> Interval {
  claim result.holds(of_grains(number.value()))

  Interval { low: number.mantissa, high: number.mantissa, exponent: number.exponent, bits }
}

// A constant, which leaves the choice of bits to the other operand.
pub fn whole(number: Size) -> Interval {
  claim result.holds(Fraction { numerator: number })

  Interval.exactly(Dyadic { mantissa: Nat.from_u64(u64(number)), exponent: 0 }, 1)
}

pub fn Interval.signed(take self, is_negative: Bool) -> Signed {
  Signed { is_negative, magnitude: self }
}

pub fn Signed.negated_if(take self, is_negated: Bool) -> Signed {
  Signed { ..self, is_negative: @is_negative != is_negated }
}

// Everything in the interval is below 2^top.
pub fn Interval.top(self) -> Int { @exponent + @high.bit_length() }

// Whether nothing in this interval is above anything in the other.
pub fn Interval.is_at_most(self, other: Interval) -> Bool {
  claim result == (@upper() <= other.lower())

  upper = Dyadic { mantissa: @high, exponent: @exponent }
  upper.compare(Dyadic { mantissa: other.low, exponent: other.exponent }) <= 0
}

// Whether the bounds differ by less than 2^-bits of the lower one.
pub fn Interval.is_known_to(self, bits: Size) -> Bool {
  excess(@high, @low).bit_length() + bits < @low.bit_length()
}

// Rounds the bounds outward to multiples of 2^place.
pub fn Interval.at(self, place: Exponent) -> Interval {
  claim result.exponent == place and result.covers(self)
  claim @lower() < result.lower() + two_to(place)
  claim every x: Fraction {
    if @holds(x) { result.holds(x) }
  } by {
    cover_holds(result, self, x)
  }

  proof grains.two_to_splits(max(place, @exponent), min(place, @exponent))

  if place <= @exponent {
    shift = @exponent - place
    return Interval { low: @low.shl(shift), high: @high.shl(shift), exponent: place, bits: @bits }
  }

  // A longer shift would leave the same bounds.
  shift = min(place - @exponent, max(@low.bit_length(), @high.bit_length()))
  proof {
    grains.size_decides(@low.value(), shift)
    grains.size_decides(@high.value(), shift)
    grains.power_grows(2, shift, place - @exponent)
    cut_is_outward(@low.value(), power(2, shift), power(2, place - @exponent), two_to(@exponent))
    cut_is_outward(@high.value(), power(2, shift), power(2, place - @exponent), two_to(@exponent))
  }

  cut = @high.shr(shift)
  high = if has_low_bits(@high, shift) { plus_one(cut) } else { cut }
  Interval { low: @low.shr(shift), high, exponent: place, bits: @bits }
}

// Sets the bits that operations keep, and rounds away any more than that.
pub fn Interval.with_bits(take self, bits: Size) -> Interval {
  claim result.covers(old self)
  claim every x: Fraction {
    if (old self).holds(x) { result.holds(x) }
  }

  if @high.bit_length() <= bits { return Interval { ..self, bits } }
  Interval { ..@at(@top() - bits), bits }
}

// Moves each bound outward by one in the last place that's kept.
pub fn Interval.widened(self) -> Interval {
  claim result.covers(self)

  kept = @at(@top() - @bits)
  Interval { ..kept, low: excess(kept.low, Nat.from_u64(1)), high: plus_one(kept.high) }
}

// Raises the lower bound, for a number that's known to be no less than one in the other interval.
pub fn Interval.at_least(self, floor: Interval) -> Interval {
  claim every x: Fraction, y: Fraction {
    if @holds(x) and floor.holds(y) and y.is_at_most(x) { result.holds(x) }
  }

  Interval { ..self, low: larger(@low, floor.at(@exponent).low) }
}

pub fn Interval.times_two_to(take self, shift: Int) -> Interval {
  claim result.lower() * power(2, -shift) == (old self).lower() * power(2, shift)
  claim result.upper() * power(2, -shift) == (old self).upper() * power(2, shift)

  proof if @exponent + shift > grains.grain_place {
    grains.two_to_splits(@exponent + max(shift, 0), @exponent + min(shift, 0))
  }

  Interval { ..self, exponent: @exponent + shift }
}

pub fn Interval.plus(self, other: Interval) -> Interval {
  claim every x: Fraction, y: Fraction {
    if @holds(x) and other.holds(y) { result.holds(x.plus(y)) }
  } by {
    sum_holds(self, other, result, x, y)
  }

  (a, b) = lined_up(self, other)
  Interval { ..a, low: a.low.add(b.low), high: a.high.add(b.high) }.with_bits(max(a.bits, b.bits))
}

// The magnitude of the difference.
pub fn Interval.distance_to(self, other: Interval) -> Interval {
  claim every x: Fraction, y: Fraction {
    if @holds(x) and other.holds(y) { result.holds(x.minus(y).abs()) }
  } by {
    distance_holds(self, other, result, x, y)
  }

  (a, b) = lined_up(self, other)
  low = a.low.checked_sub(b.high) else b.low.checked_sub(a.high) else Nat.zero()
  high = larger(excess(a.high, b.low), excess(b.high, a.low))
  proof {
    excess_scales(a.low.value(), b.high.value(), two_to(a.exponent))
    excess_scales(b.low.value(), a.high.value(), two_to(a.exponent))
    mul_monotonic(a.high.value() - b.low.value(), high.value(), two_to(a.exponent))
    mul_monotonic(b.high.value() - a.low.value(), high.value(), two_to(a.exponent))
  }

  Interval { ..a, low, high }.with_bits(max(a.bits, b.bits))
}

pub fn Interval.times(self, other: Interval) -> Interval {
  claim every x: Fraction, y: Fraction {
    if @holds(x) and other.holds(y) { result.holds(x.times(y)) }
  }

  (low, high) = (@low.mul(other.low), @high.mul(other.high))
  bits = max(@bits, other.bits)
  product = Interval { low, high, exponent: @exponent + other.exponent, bits }
  prove every x: Fraction, y: Fraction {
    if @holds(x) and other.holds(y) { product.holds(x.times(y)) }
  } by {
    grains.places_add(@exponent, other.exponent)
    product_holds(self, other, product, x, y)
  }

  product.with_bits(bits)
}

pub fn Interval.squared(self) -> Interval { @times(self) }

// The bounds lose about as many bits as the count has.
pub fn Interval.to_the(self, count: Size) -> Interval {
  require count >= 1
  decreases count
  claim every x: Fraction {
    if @holds(x) { result.holds(x.to_the(count)) }
  } by {
    big.exponents_add(x.numerator, count / 2, count / 2)
    big.exponents_add(x.denominator, count / 2, count / 2)
  }

  if count == 1 { return copy self }
  square = @to_the(count / 2).squared()
  if count % 2 == 1 { square.times(self) } else { square }
}

pub fn Interval.over(self, divisor: Interval) -> Interval {
  claim every x: Fraction, y: Fraction {
    if @holds(x) and divisor.holds(y) { result.holds(x.over(y)) }
  }

  bits = max(@bits, divisor.bits)
  shift = max(0, bits + divisor.high.bit_length() - @high.bit_length())
  lower = @low.shl(shift).div_rem(divisor.high) else panic("divided by zero")
  upper = @high.shl(shift).div_rem(divisor.low) else panic("the divisor may be zero")
  high = if upper.remainder.is_zero() { upper.quotient } else { plus_one(upper.quotient) }
  exponent = @exponent - shift - divisor.exponent
  quotient = Interval { low: lower.quotient, high, exponent, bits }
  prove every x: Fraction, y: Fraction {
    if @holds(x) and divisor.holds(y) { quotient.holds(x.over(y)) }
  } by {
    mantissas_divide(self, divisor, quotient, shift)
    quotient_holds(self, divisor, quotient, x, y)
  }

  quotient.with_bits(bits)
}

pub fn Interval.square_root(self) -> Interval {
  claim result.lower() * result.lower() <= @lower() * two_to(0)
  claim result.upper() * result.upper() >= @upper() * two_to(0)

  exponent = (@top() - 2 * @bits).floor_div(2)
  square = @at(2 * exponent)
  proof grains.places_add(exponent, exponent)
  (root, has_more) = whole_root(square.high)
  high = if has_more { plus_one(root) } else { root }
  low = whole_root(square.low).0

  // Both bounds go from mantissas to grains in the same way.
  proof {
    square_scales(low.value(), square.low.value(), two_to(exponent), square.lower() * two_to(0))
    square_scales(high.value(), square.high.value(), two_to(exponent), square.upper() * two_to(0))
    mul_monotonic(square.lower(), @lower(), two_to(0))
    mul_monotonic(@upper(), square.upper(), two_to(0))
  }

  Interval { low, high, exponent, bits: @bits }
}

// The first `bits` + 1 bits, if everything strictly between the bounds has the same ones.
//
// Leaving the bounds out settles an answer that's just beside a float, such as the cosine of a tiny
// angle. Its upper bound would be exactly 1 for more bits than we could ever work out.
pub fn Interval.leading_bits(self, bits: Size) -> Truncated? {
  claim if result is some(answer) {
    answer.has_more and answer.kept.width() > bits and every truth: Truth {
      if @surrounds(truth) { answer.leads(truth) }
    }
  }

  if @low.is_zero() { return none }
  cut = @at(@exponent + @low.bit_length() - bits - 1)
  if cut.high.compare(plus_one(cut.low)) > 0 { return none }
  proof cut_is_long(self, cut, bits)
  Truncated { kept: Dyadic { mantissa: cut.low, exponent: cut.exponent }, has_more: true }
}

// Gives two intervals the same exponent. That's exact, since their difference may cancel any number
// of bits, unless one lies wholly below the bits that are kept of the other.
fn lined_up(a: Interval, b: Interval) -> (Interval, Interval) {
  claim result.0.covers(a) and result.1.covers(b) and result.0.exponent == result.1.exponent

  last_kept = max(a.top(), b.top()) - max(a.bits, b.bits)
  place = if min(a.top(), b.top()) <= last_kept { last_kept } else { min(a.exponent, b.exponent) }
  (a.at(place), b.at(place))
}

fn excess(a: Nat, b: Nat) -> Nat { a.checked_sub(b) else Nat.zero() }

fn larger(take a: Nat, take b: Nat) -> Nat {
  if a.compare(b) >= 0 { a } else { b }
}
