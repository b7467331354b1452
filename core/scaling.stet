// Multiplies by a power of ten, which may be far too long to work out in full.

import big { Nat }
import ./dyadic { Dyadic, Truncated }
import ./products { product, quotient }
import ./rounding as round { Rounding }

// 10^(2^59) is far beyond any float, and its binary exponent still fits.
pub const max_tens = 1 << 59

pub type Tens = Int where -max_tens <= it <= max_tens

// Returns number * 10^tens, either exactly or to more than `bits` bits.
//
// It brackets the answer with a short lower and upper bound of the power, and lengthens them until
// the two agree on the leading bits. At the latest, that ends when the power fits whole.
pub fn times_power_of_ten(number: Dyadic, tens: Tens, bits: Size) -> Truncated {
  if number.is_zero() { return Truncated { kept: number } }

  var width = bits + 64
  loop {
    below = power_of_ten(tens.abs(), width, :toward_zero)
    first = scaled(number, tens, below.value, width)
    if below.is_exact { return first }

    // The answer is strictly between the two, so it has more bits than those that they share.
    above = power_of_ten(tens.abs(), width, :away_from_zero)
    second = scaled(number, tens, above.value, width)
    place = first.kept.top() - bits - 1
    kept = cut_at(first.kept, place)
    if kept == cut_at(second.kept, place) { return Truncated { kept, has_more: true } }
    width *= 2
  }
}

data Bound { value: Dyadic, is_exact: Bool }

// Works out 10^count by squaring, and rounds each step the same way.
fn power_of_ten(count: Int, width: Size, rounding: Rounding) -> Bound {
  ten = Dyadic { mantissa: Nat.from_u64(5), exponent: 1 }
  var value = Dyadic { mantissa: Nat.from_u64(1), exponent: 0 }, is_exact = true
  for bit in reverse 0..u64(count).bit_width() {
    square = product(value, value)
    kept = if (count >> bit) & 1 == 1 { product(square, ten) } else { square }
    step = round.to_bits(false, Truncated { kept }, width, rounding)
    is_exact = is_exact and step.accuracy == :exact
    value = step.value
  }

  Bound { value, is_exact }
}

fn scaled(number: Dyadic, tens: Tens, power: Dyadic, width: Size) -> Truncated {
  if tens < 0 { quotient(number, power, width) } else { Truncated { kept: product(number, power) } }
}

// The bits from `place` up, with exactly that exponent.
fn cut_at(take kept: Dyadic, place: Int) -> Dyadic {
  cut = round.to_place(false, Truncated { kept }, place, :toward_zero).value
  Dyadic { mantissa: cut.mantissa_at(place), exponent: place }
}
