// Multiplies by a power of ten, which may be far too long to work out in full.

part proofs/scaling

import big { Nat }
import ./dyadic { Dyadic, Exponent, Truncated }
import ./grains { Truth, true_product, true_quotient, true_scaling, two_to }
import ./limits { exponent_limit }
import ./products { product, quotient }
import ./rounding as round { Rounding }

// 10^max_tens is far beyond any float, and its binary exponent still fits.
pub const max_tens = exponent_limit / 2

pub type Tens = Int where -max_tens <= it <= max_tens

// Returns number * 10^tens, either exactly or to more than `bits` bits.
//
// It brackets the answer with a short lower and upper bound of the power, and lengthens them until
// the two agree on the leading bits. At the latest, that ends when the power fits whole.
pub fn times_power_of_ten(number: Dyadic, tens: Tens, bits: Size) -> Truncated {
  claim result.leads(true_scaling(number.value(), 10, tens)) and result.suffices_for(bits)

  if number.is_zero() { return Truncated { kept: number } }

  var width = bits + 64
  loop {
    // The lower bound of a quotient comes from the upper bound of its divisor.
    first = power_of_ten(tens.abs(), width, is_upper: tens < 0)
    low = scaled(number, tens, first.value, width)
    proof scaling_keeps_order(number, tens, first.value)
    if first.is_exact { return low }

    // The answer is above low and at most high, so it has more bits than those that they share.
    second = power_of_ten(tens.abs(), width, is_upper: tens >= 0)
    high = scaled(number, tens, second.value, width)
    proof scaling_keeps_order(number, tens, second.value)
    place = low.kept.top() - bits - 1
    spec uncut = low
    kept = cut_at(low, place)
    proof cut_keeps_top(uncut, scaled_truth(number, tens, first.value), kept)
    if kept == cut_at(high, place) { return Truncated { kept, has_more: true } }
    width *= 2
  }
}

data Bound { value: Dyadic, is_exact: Bool }

// Works out 10^count by squaring, and rounds each step the same way.
fn power_of_ten(count: Int, width: Size, is_upper: Bool) -> Bound {
  require count >= 0
  claim is_bound(result.value.value(), result.is_exact, ten_to(count), is_upper)

  rounding: Rounding = if is_upper { :away_from_zero } else { :toward_zero }
  ten = Dyadic { mantissa: Nat.from_u64(5), exponent: 1 }
  var value = Dyadic { mantissa: Nat.from_u64(1), exponent: 0 }, is_exact = true
  prove ten.value() == ten_to(1)
  for bit in reverse 0..u64(count).bit_width() {
    // The value bounds the power that the bits of count so far give.
    invariant is_bound(value.value(), is_exact, ten_to(count >> bit), is_upper)

    spec done = count >> (bit + 1)
    prove count >> bit == 2 * done + ((count >> bit) & 1)
    square = product(value, value)
    proof bounds_multiply(value, done, is_exact, value, done, is_exact, square, is_upper)
    spec squared = square
    kept = if (count >> bit) & 1 == 1 { product(square, ten) } else { square }
    proof if (count >> bit) & 1 == 1 {
      bounds_multiply(squared, 2 * done, is_exact, ten, 1, true, kept, is_upper)
    }

    spec unrounded = kept.value()
    prove Truncated { kept }.leads(Truth { grains: unrounded })
    step = round.to_bits(false, Truncated { kept }, width, rounding)
    prove is_bound(step.value.value(), step.accuracy == :exact, unrounded, is_upper)
    is_exact = is_exact and step.accuracy == :exact
    value = step.value
  }

  Bound { value, is_exact }
}

fn scaled(number: Dyadic, tens: Tens, power: Dyadic, width: Size) -> Truncated {
  proved require power.value() > 0
  claim result.leads(scaled_truth(number, tens, power)) and result.suffices_for(width)

  if tens < 0 { quotient(number, power, width) } else { Truncated { kept: product(number, power) } }
}

// The bits from `place` up, with exactly that exponent.
fn cut_at(take number: Truncated, place: Exponent) -> Dyadic {
  claim result.exponent == place
  claim every truth: Truth {
    if (old number).leads(truth) {
      result.value() <= truth.grains < result.value() + two_to(place)
    }
  }

  cut = round.to_place(false, number, place, :toward_zero).value
  Dyadic { mantissa: cut.mantissa_at(place), exponent: place }
}
