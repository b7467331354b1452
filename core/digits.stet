// Works out the decimal digits of a magnitude, and lays them out.

import big { Nat }
import ./dyadic { Dyadic }
import ./rounding as round { Dropped, Rounded, Rounding }
import ./scaling { Tens, times_power_of_ten }

// The logarithm of 2 in base 10, times 2^64.
const scaled_log10_of_2 = 5_553_023_288_523_357_132

// Significant digits, and the power of ten of the first one.
pub data Digits { text: Text, exponent: Int }

// Rounds to exactly `count` significant digits.
pub fn rounded(
  is_negative: Bool,
  number: Dyadic,
  count: Size,
  rounding: Rounding,
) -> Rounded<Digits> {
  if number.is_zero() {
    return Rounded { value: Digits { text: "0".repeat(count), exponent: 0 }, accuracy: :exact }
  }

  grid = Grid.under(number, count)
  Rounded { value, accuracy } = grid.measure(number).rounded(is_negative, count, rounding)
  Rounded { value: grid.digits(value, count), accuracy }
}

// As in "1.50e-3".
pub fn Digits.scientific(self) -> Text {
  point = if @text.size > 1 { "." } else { "" }
  "{@text[..1]}{point}{@text[1..]}e{@exponent}"
}

// The multiples of 10^tens, up to 2^bits of them.
data Grid { tens: Tens, bits: Size }

// How many whole steps of a grid a number holds, and whether anything is left over.
data Measure { steps: Nat, has_more: Bool }

// A grid on which the number has from one to three digits more than `count`.
fn Grid.under(number: Dyadic, count: Size) -> Grid {
  // This is within one of the first digit's power of ten.
  estimate = Int((i128(number.top() - 1) * scaled_log10_of_2) >> 64)
  Grid { tens: estimate - 1 - count, bits: (count + 4) * 10 / 3 }
}

fn Grid.measure(self, number: Dyadic) -> Measure {
  whole = round.to_place(false, times_power_of_ten(number, -@tens, @bits), 0, :toward_zero)
  Measure { steps: whole.value.mantissa_at(0), has_more: whole.accuracy != :exact }
}

fn Grid.digits(self, steps: Nat, count: Size) -> Digits {
  text = steps.decimal()
  Digits { text: text[..count], exponent: @tens + text.size - 1 }
}

// Rounds the steps so that only zeros follow their first `count` digits.
fn Measure.rounded(self, is_negative: Bool, count: Size, rounding: Rounding) -> Rounded<Nat> {
  unit = Nat.from_u64(10).pow(@steps.decimal().size - count)
  division = @steps.div_rem(unit) else panic("a power of ten isn't zero")
  if division.remainder.is_zero() and not @has_more {
    return Rounded { value: @steps, accuracy: :exact }
  }

  dropped: Dropped = match division.remainder.shl(1).compare(unit) {
    -1 => :under_half
    0 if not @has_more => :half
    else => :over_half
  }

  is_outward = round.goes_outward(rounding, is_negative, division.quotient.is_odd(), dropped)
  units = if is_outward { division.quotient.add(Nat.from_u64(1)) } else { division.quotient }
  Rounded { value: units.mul(unit), accuracy: round.inexact(is_negative, is_outward) }
}
