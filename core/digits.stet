// Works out the decimal digits of a magnitude, and lays them out.

part proofs/digits, proofs/shortest

import big { Nat, power }
import ./dyadic { Dyadic, Truncated }
import ./grains { Truth, ratio, true_scaling, two_to }
import ./limits { max_precision }
import ./numerals { Spelled, are_digits, spelled_by }
import ./rounding as round { Accuracy, Dropped, Rounded, Rounding }
import ./scaling { Tens, times_power_of_ten }

// The logarithm of 2 in base 10, times 2^64.
const scaled_log10_of_2 = 5_553_023_288_523_357_132

// Significant digits, and the power of ten of the first one.
pub data Digits { text: Text, exponent: Int }

pub spec fn Digits.spelled(self) -> Spelled {
  Spelled { digits: value_of_digits(@text, 10), tens: @exponent + 1 - @text.size }
}

pub spec fn Digits.is_valid(self) -> Bool { @text.size > 0 and are_digits(@text) }

// A magnitude that's given in grains, counted in steps of 10^tens instead.
pub spec fn in_steps(magnitude: Int, tens: Int) -> Truth {
  ratio(magnitude * power(10, -tens), power(10, tens) * two_to(0))
}

// Whether a decimal is a magnitude rounded once to `count` significant digits, with the right note.
pub spec fn is_rounded(
  written: Spelled,
  accuracy: Accuracy,
  is_negative: Bool,
  magnitude: Int,
  count: Int,
  rounding: Rounding,
) -> Bool {
  if magnitude == 0 { return written.digits == 0 and accuracy == :exact }
  written.digits > 0 and decimal(written.digits).size == count and any tens: Int {
    is_rounded_in_steps(written, accuracy, is_negative, magnitude, count, rounding, tens)
  }
}

// It's judged in steps of 10^tens. Any will do that are finer than the last digit that's kept.
pub spec fn is_rounded_in_steps(
  written: Spelled,
  accuracy: Accuracy,
  is_negative: Bool,
  magnitude: Int,
  count: Int,
  rounding: Rounding,
  tens: Int,
) -> Bool {
  opaque

  truth = in_steps(magnitude, tens)
  spare = decimal(max(truth.grains, 0)).size - count
  chosen = round.chosen_multiple(is_negative, truth, power(10, spare), rounding)
  spare > 0
    and written.tens >= tens
    and written.digits * power(10, written.tens - tens) == chosen
    and accuracy == round.true_note(is_negative, truth, chosen)
}

// The nearest number of so many bits, if the exponent has no limits.
pub spec fn nearest(truth: Truth, bits: Int) -> Int {
  round.chosen_multiple(false, truth, two_to(grains.top_of(truth.grains) - bits), :nearest_even)
}

// Rounds to exactly `count` significant digits.
pub fn rounded(
  is_negative: Bool,
  number: Dyadic,
  count: Size,
  rounding: Rounding,
) -> Rounded<Digits> {
  require count >= 1
  claim result.value.is_valid()
  claim is_rounded(
    result.value.spelled(),
    result.accuracy,
    is_negative,
    number.value(),
    count,
    rounding,
  )

  proof zeros_are_zero("0".repeat(count))
  if number.is_zero() {
    return Rounded { value: Digits { text: "0".repeat(count), exponent: 0 }, accuracy: :exact }
  }

  grid = Grid.under(number, count)
  Rounded { value, accuracy } = grid.measure(number).rounded(is_negative, count, rounding)
  written = grid.digits(value, count)
  prove is_rounded_in_steps(
    written.spelled(),
    accuracy,
    is_negative,
    number.value(),
    count,
    rounding,
    grid.tens,
  )
  Rounded { value: written, accuracy }
}

// The fewest digits that round back to the number at this precision. If there are several such
// texts, it's the nearest.
pub fn shortest(number: Dyadic, precision: Size) -> Digits {
  proved require number.is_within(1), number.width() <= precision <= max_precision
  claim result.is_valid() and nearest(result.spelled().truth(), precision) == number.value()

  if number.is_zero() { return Digits { text: "0", exponent: 0 } }

  // Four bits for each digit of the exact decimal already rule out every shorter text, so more
  // would only take longer.
  bits = min(precision, 4 * (number.mantissa.bit_length() + number.exponent.abs() + 1))
  grid = Grid.under(number, bits / 3 + 2)
  (too_low, highest) = rounding_interval(number, bits, grid)
  count = shared_digits(too_low, highest) + 1

  // Some text of that length is in the interval, so one of the number's two neighbors is.
  measure = grid.measure(number)
  for rounding in [Rounding.nearest_even, :away_from_zero, :toward_zero] {
    Rounded { value: steps, accuracy } = measure.rounded(false, count, rounding)
    is_inside = steps.compare(too_low) > 0 and steps.compare(highest) <= 0

    // The interval for fewer bits is too wide to vouch for a text.
    if accuracy == :exact or (is_inside and bits == precision) {
      written = grid.digits(steps, count)
      proof {
        zeros_move(written.spelled().digits, written.spelled().tens - grid.tens, grid.tens)
        prove written.spelled().truth()
          == Spelled { digits: steps.value(), tens: grid.tens }.truth()
        steps_compare(number.value(), steps.value(), grid.tens)
        inside_is_nearest(number, precision, written.spelled().truth())
      }

      return written
    }
  }

  panic("neither neighbor reads back")
}

// The steps that round to the number are above the first of these, and at most the second.
fn rounding_interval(number: Dyadic, bits: Size, grid: Grid) -> (Nat, Nat) {
  require not number.is_zero()
  proved require number.is_within(1), number.width() <= bits <= max_precision
  claim every steps: Nat {
    if result.0.value() < steps.value() <= result.1.value() {
      nearest(Spelled { digits: steps.value(), tens: grid.tens }.truth(), bits) == number.value()
    }
  } by {
    steps_compare(lower_tie(number, bits), steps.value(), grid.tens)
    steps_compare(upper_tie(number, bits), steps.value(), grid.tens)
    inside_is_nearest(number, bits, Spelled { digits: steps.value(), tens: grid.tens }.truth())
  }

  // Below a power of two, floats are twice as dense.
  half_step = Dyadic { mantissa: Nat.from_u64(1), exponent: number.top() - bits - 1 }
  is_power_of_two = number.is_power_of_two()
  proof number.is_below_top(half_step.exponent - Int(is_power_of_two))
  low = number.sub(Dyadic { ..half_step, exponent: half_step.exponent - Int(is_power_of_two) })
  high = number.add(half_step)
  (
    grid.measure(low).last_step(is_inclusive: not rounds_to(low, bits, number)),
    grid.measure(high).last_step(is_inclusive: rounds_to(high, bits, number)),
  )
}

fn rounds_to(kept: Dyadic, bits: Size, number: Dyadic) -> Bool {
  claim result == (nearest(Truth { grains: kept.value() }, bits) == number.value())

  proof if kept.value() > 0 { kept.shares_top(kept.value()) }
  round.to_bits(false, Truncated { kept }, bits, :nearest_even).value.compare(number) == 0
}

// How many leading digits two different numbers have in common, place for place.
fn shared_digits(lower: Nat, higher: Nat) -> Size {
  high = higher.decimal()
  low = lower.decimal().pad_start(high.size, '0')
  var count = 0
  while low[count] == high[count] { count += 1 }
  count
}

// As in "1500" or "0.0015", or in scientific form outside 1e-6..1e21, as JavaScript does.
pub fn Digits.compact(self) -> Text {
  proved require @is_valid()
  claim spelled_by(result) is some(written) and written.truth() == @spelled().truth() by {
    digits_are_single_bytes(@text)
    plain_form_spells(self, result)
  }

  claim result.size > 0 and result[0].is_digit()

  whole_size = @exponent + 1
  if not -6 <= @exponent < 21 {
    @scientific()
  } else if whole_size <= 0 {
    "0.{"0".repeat(-whole_size)}{@text}"
  } else if whole_size < @text.size {
    "{@text[..whole_size]}.{@text[whole_size..]}"
  } else {
    @text.pad_end(whole_size, '0')
  }
}

// As in "1.50e-3".
pub fn Digits.scientific(self) -> Text {
  claim if @is_valid() {
    spelled_by(result) == some(@spelled()) and result.size > 0 and result[0].is_digit()
  }

  point = if @text.size > 1 { "." } else { "" }
  "{@text[..1]}{point}{@text[1..]}e{@exponent}"
}

// The multiples of 10^tens, up to 2^bits of them.
data Grid { tens: Tens, bits: Size }

// How many whole steps of a grid a number holds, and whether anything is left over.
data Measure { steps: Nat, has_more: Bool }

// A grid on which the number has from one to three digits more than `count`.
fn Grid.under(number: Dyadic, count: Size) -> Grid {
  // This is within one of the first digit's power of ten.
  estimate = Int((i128(number.top() - 1) * scaled_log10_of_2) >> 64)
  Grid { tens: estimate - 1 - count, bits: (count + 4) * 10 / 3 }
}

fn Grid.measure(self, number: Dyadic) -> Measure {
  claim result.truth() == in_steps(number.value(), @tens)

  proof steps_of_scaling(number.value(), @tens)
  whole = round.to_place(false, times_power_of_ten(number, -@tens, @bits), 0, :toward_zero)
  Measure { steps: whole.value.mantissa_at(0), has_more: whole.accuracy != :exact }
}

fn Grid.digits(self, steps: Nat, count: Size) -> Digits {
  proved require count >= 1, is_cut_after(steps.value(), count)
  claim result.is_valid() and result.spelled().digits > 0
  claim decimal(result.spelled().digits).size == count
  claim result.spelled().tens >= @tens
    and result.spelled().digits * power(10, result.spelled().tens - @tens) == steps.value()

  text = steps.decimal()
  proof leading_digits(steps.value(), text.size - count)
  Digits { text: text[..count], exponent: @tens + text.size - 1 }
}

// The last step that's below the number, or at it if that's included.
fn Measure.last_step(self, is_inclusive: Bool) -> Nat {
  if @has_more or is_inclusive { return @steps }
  @steps.checked_sub(Nat.from_u64(1)) else panic("the number is positive")
}

// Rounds the steps so that only zeros follow their first `count` digits.
fn Measure.rounded(self, is_negative: Bool, count: Size, rounding: Rounding) -> Rounded<Nat> {
  spec spare = decimal(@steps.value()).size - count

  proved require count >= 1
  claim spare > 0
    and result.value.value()
      == round.chosen_multiple(is_negative, @truth(), power(10, spare), rounding)
    and result.accuracy == round.true_note(is_negative, @truth(), result.value.value())
  claim is_cut_after(result.value.value(), count) by {
    rounding_cuts(is_negative, @truth(), count, rounding)
  }

  // Without a digit to drop, there's no telling which neighbor is nearer. The estimate in
  // `Grid.under` leaves one, but that isn't proved.
  dropped_digits = @steps.decimal().size - count
  if dropped_digits < 1 { panic("the grid is too coarse") }

  unit = Nat.from_u64(10).pow(dropped_digits)
  division = @steps.div_rem(unit) else panic("a power of ten isn't zero")
  if division.remainder.is_zero() and not @has_more {
    return Rounded { value: @steps, accuracy: :exact }
  }

  dropped: Dropped = match division.remainder.shl(1).compare(unit) {
    -1 => :under_half
    0 if not @has_more => :half
    else => :over_half
  }

  is_outward = round.goes_outward(rounding, is_negative, division.quotient.is_odd(), dropped)
  units = if is_outward { division.quotient.add(Nat.from_u64(1)) } else { division.quotient }
  Rounded { value: units.mul(unit), accuracy: round.inexact(is_negative, is_outward) }
}
