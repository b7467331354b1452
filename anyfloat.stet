// Binary floating-point numbers with as many bits as you choose.
//
// Each value has its own precision. Each result is the true answer rounded once, and comes with a
// note of whether it's exact, rounded up or rounded down.

pub module

part arithmetic, exponentials, failures, machine, meaning, narrowing, text, trigonometry
part proofs/limits, proofs/lists, proofs/machine, proofs/values

import big { Integer, Nat }
import ./core/angles
import ./core/digits
import ./core/dyadic { Dyadic, Truncated }
import ./core/grains { Truth, top_of, true_scaling, two_to }
import ./core/growth
import ./core/intervals { Interval, Signed }
import ./core/inverse_angles
import ./core/limits
import ./core/mantissas
import ./core/numerals
import ./core/pi { pi }
import ./core/powers
import ./core/products
import ./core/remainders
import ./core/roots
import ./core/rounding as round
import ./core/scaling
import ./core/sums
import ./core/totals { Addend }

pub type Rounding = round.Rounding
pub type Accuracy = round.Accuracy
pub type Rounded<T> = round.Rounded<T>

// This is 2^40. A value that uses this many bits takes 128 GiB.
pub const max_precision = limits.max_precision

// This is 2^60. The smallest positive value is 2^-exponent_limit, and finite ones are below
// 2^exponent_limit.
pub const exponent_limit = limits.exponent_limit

// A number of significant bits. An F64 has 53.
pub type Precision = Int where 1 <= it <= max_precision

// A finite number, a signed zero or an infinity. There is no NaN.
//
// It has no `==`, since values may be equal and yet differ in precision or sign. Use `compare`.
pub type Float {
  pub readonly precision: Precision,
  // This is true of -0 too.
  pub readonly is_negative: Bool,
  magnitude: Magnitude,
}
  claim if @magnitude is :finite(number) { can_hold(@precision, number) }

// A mantissa needn't fill the precision, so raising that costs nothing. One that comes from a
// division, a root or a parsed fraction may fill it with zeros.
type Magnitude = finite(Dyadic) | infinite

// The number mantissa * 2^exponent.
pub data Parts { mantissa: Integer, exponent: Int }

// Returns +0. For -0, call `neg` on it.
pub fn Float.zero(precision: Precision) -> Float {
  claim result.is_zero() and not result.is_negative and result.precision == precision

  Float { precision, is_negative: false, magnitude: :finite(Dyadic.zero()) }
}

// Returns the positive infinity.
pub fn Float.infinity(precision: Precision) -> Float {
  claim result.is_infinite() and not result.is_negative and result.precision == precision

  Float { precision, is_negative: false, magnitude: :infinite }
}

// Rounds mantissa * 2^exponent. To convert a big integer, pass 0 as the exponent.
pub fn Float.from_parts(
  take mantissa: Integer,
  exponent: Int,
  precision: Precision,
  rounding: Rounding = :nearest_even,
) -> Rounded<Float> {
  spec given = old mantissa
  spec truth = true_scaling(given.magnitude.value() * two_to(0), 2, exponent)

  claim never panics
  claim is_rounded(result, given.negative, truth, precision, rounding) by {
    bound = 2 * exponent_limit
    grains.scaling_by_two(given.magnitude.value(), max(-bound, min(bound, exponent)))
    grains.power_grows(2, out_of_range_shift, bound)
    clamping_is_harmless(result, given.magnitude, 2, exponent, bound, rounding)
  }

  // Any mantissa overflows or underflows long before these bounds, so they change no result.
  bounded = exponent.clamp(-2 * exponent_limit, 2 * exponent_limit)
  kept = Dyadic { mantissa: take mantissa.magnitude, exponent: bounded }
  round_once(mantissa.negative, Truncated { kept }, precision, rounding)
}

// Rounds an integer. With 63 bits or more, it's always exact.
pub fn Float.from_int(
  number: Int,
  precision: Precision,
  rounding: Rounding = :nearest_even,
) -> Rounded<Float> {
  claim never panics
  claim is_rounded(
    result,
    number < 0,
    Truth { grains: max(number, -number) * two_to(0) },
    precision,
    rounding,
  )

  Float.from_parts(Integer.from_int(number), 0, precision, rounding)
}

// Returns the exact value with an odd mantissa, 0 * 2^0 for either zero, or none for an infinity.
pub fn Float.parts(self) -> Parts? {
  claim never panics
  claim (result is none) == @is_infinite()
  claim if result is some(parts) {
    parts.mantissa.value() * two_to(parts.exponent) == @value()
      and if @is_zero() { parts.exponent == 0 } else { parts.mantissa.value() % 2 != 0 }
  }

  :finite(number) = @magnitude else return none
  zeros = mantissas.trailing_zeros(number.mantissa)
    else return Parts { mantissa: Integer.from_int(0), exponent: 0 }

  proof grains.two_to_splits(number.exponent + zeros, number.exponent)
  mantissa = Integer.from_sign_and_magnitude(@is_negative, number.mantissa.shr(zeros))
  Parts { mantissa, exponent: number.exponent + zeros }
}

// Returns this value at another precision. Raising the precision is always exact.
pub fn Float.with_precision(
  self,
  precision: Precision,
  rounding: Rounding = :nearest_even,
) -> Rounded<Float> {
  claim never panics
  claim if @is_infinite() {
    is_exact_infinity(result, @is_negative, precision)
  } else {
    is_rounded(result, @is_negative, Truth { grains: @unsigned() }, precision, rounding)
  }

  // Raising a value's precision never changes it.
  claim if precision >= @precision {
    result.accuracy == :exact
      and result.value.precision == precision
      and result.value.is_negative == @is_negative
      and result.value.is_infinite() == @is_infinite()
      and result.value.value() == @value()
  }

  :finite(kept) = @magnitude else return exact_infinity(@is_negative, precision)
  round_once(@is_negative, Truncated { kept }, precision, rounding)
}

// Returns true for +0 and -0.
pub fn Float.is_zero(self) -> Bool {
  claim result == (not @is_infinite() and @unsigned() == 0)

  @magnitude.is_zero()
}

// Returns true for either infinity.
pub fn Float.is_infinite(self) -> Bool { @magnitude is :infinite }

// Flips the sign, even of a zero.
pub fn Float.neg(take self) -> Float {
  claim result.is_negative != (old self).is_negative and differ_only_in_sign(result, old self)

  Float { ..self, is_negative: not @is_negative }
}

// Clears the sign.
pub fn Float.abs(take self) -> Float {
  claim not result.is_negative and differ_only_in_sign(result, old self)

  Float { ..self, is_negative: false }
}

// Returns -1, 0 or 1, as this value is less than, equal to or greater than the other. Precisions
// play no part, and -0 equals +0.
pub fn Float.compare(self, other: Float) -> Int {
  spec gap = if are_finite(self, other) {
    @value() - other.value()
  } else {
    @infinite_sign() - other.infinite_sign()
  }

  claim never panics
  claim result == max(-1, min(1, gap))

  if @is_zero() and other.is_zero() { return 0 }
  order = if @is_negative == other.is_negative { @magnitude.compare(other.magnitude) } else { 1 }
  if @is_negative { -order } else { order }
}

fn Magnitude.is_zero(self) -> Bool { self is :finite(number) and number.is_zero() }

fn Magnitude.compare(self, other: Magnitude) -> Int {
  if self is :finite(a) and other is :finite(b) { return a.compare(b) }
  Int(self is :infinite) - Int(other is :infinite)
}

// Returns -1, 0 or 1, as this magnitude is less than, equal to or greater than 1.
fn Magnitude.versus_one(self) -> Int { @compare(:finite(Dyadic.one())) }

// Makes a Float of a true answer. Every result that may be inexact comes from here.
fn round_once(
  is_negative: Bool,
  take answer: Truncated,
  precision: Precision,
  rounding: Rounding,
) -> Rounded<Float> {
  require not answer.has_more or answer.kept.mantissa.bit_length() > precision
  require -3 * exponent_limit <= answer.kept.exponent <= 3 * exponent_limit
  claim never panics
  claim every truth: Truth {
    if (old answer).leads(truth) { is_rounded(result, is_negative, truth, precision, rounding) }
  } by {
    if (old answer).kept.value() > 0 {
      (old answer).kept.shares_top(truth.grains)
      overflow_is_real(is_negative, truth, precision, rounding)
    }
  }

  if answer.kept.is_zero() { return exact_zero(is_negative, precision) }

  spec example = Truth { grains: answer.kept.value(), has_fraction: answer.has_more }
  prove answer.leads(example)
  proof answer.kept.shares_top(example.grains)

  // An answer below the smallest value goes straight to that or to zero. Rounding it to the
  // precision first would round it twice.
  Rounded { value, accuracy } = if answer.kept.top() <= -exponent_limit {
    round.to_place(is_negative, answer, -exponent_limit, rounding)
  } else {
    round.to_bits(is_negative, answer, precision, rounding)
  }

  proof value.is_below_top(exponent_limit)
  proof if top_of(example.grains) <= -exponent_limit {
    underflow_is_short(Rounded { value, accuracy }, is_negative, example, rounding)
  } else {
    value.is_below_top(top_of(example.grains) - 1)
  }

  if value.top() > exponent_limit { return overflow(is_negative, precision, rounding) }

  // Rounding and cancellation shorten a mantissa but not its allocation, and a caller may keep the
  // result for a long time.
  var number = take value
  number.mantissa.limbs.shrink_to_fit()
  Rounded { value: Float { precision, is_negative, magnitude: :finite(number) }, accuracy }
}

// An infinity, or the largest finite value if the direction is toward zero.
fn overflow(is_negative: Bool, precision: Precision, rounding: Rounding) -> Rounded<Float> {
  is_infinite = round.overflows_to_infinity(rounding, is_negative)
  magnitude: Magnitude = if is_infinite { :infinite } else { :finite(largest(precision)) }
  Rounded {
    value: Float { precision, is_negative, magnitude },
    accuracy: round.inexact(is_negative, is_infinite),
  }
}

fn largest(precision: Precision) -> Dyadic {
  claim can_hold(precision, result)
  claim result.value() == two_to(exponent_limit) - two_to(exponent_limit - precision)

  proof grains.two_to_splits(exponent_limit, exponent_limit - precision)
  proof grains.size_decides(big.power(2, precision) - 1, precision)
  all_ones = Integer.from_int(1).shl(precision).sub_int(1)
  Dyadic { mantissa: all_ones.magnitude, exponent: exponent_limit - precision }
}

fn exact_zero(is_negative: Bool, precision: Precision) -> Rounded<Float> {
  Rounded { value: Float { ..Float.zero(precision), is_negative }, accuracy: :exact }
}

fn exact_one(is_negative: Bool, precision: Precision) -> Rounded<Float> {
  Rounded {
    value: Float { precision, is_negative, magnitude: :finite(Dyadic.one()) },
    accuracy: :exact,
  }
}

fn exact_infinity(is_negative: Bool, precision: Precision) -> Rounded<Float> {
  Rounded { value: Float { ..Float.infinity(precision), is_negative }, accuracy: :exact }
}
