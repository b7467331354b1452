// Reads the syntax of a decimal number.

import big { Nat }
import ./grains { Truth, true_scaling, two_to }
import ./scaling { Tens, max_tens }

// The number digits * 10^tens.
pub data Numeral { digits: Nat, tens: Tens }

// The same, with no limit on either number.
pub spec data Spelled { digits: Int, tens: Int }

// The number, in grains.
pub spec fn Spelled.truth(self) -> Truth { true_scaling(@digits * two_to(0), 10, @tens) }

// What follows a text's sign, if it has one.
pub spec fn after_sign(text: [u8]) -> [u8] {
  if text.size > 0 and text[0] is '-' | '+' { text[1..] } else { text }
}

// The number that an unsigned text stands for: digits with an optional point, and then an optional
// exponent. The claims use this both for what's read and for what's written.
pub spec fn spelled_by(text: [u8]) -> Spelled? {
  opaque

  (significand, exponent) = if text.has('E') { text.cut('E') } else { text.cut('e') }
  (whole, after_point) = significand.cut('.')
  fraction = after_point else []
  digits = whole + fraction
  if digits.size == 0 or not are_digits(digits) { return none }

  tens = if exponent is some(written) { try parsed_int(written) } else { 0 }
  Spelled { digits: value_of_digits(digits, 10), tens: tens - fraction.size }
}

pub spec fn are_digits(text: [u8]) -> Bool {
  every byte in text { '0' <= byte <= '9' }
}

// Splits off an optional sign, and returns whether it's a minus.
pub fn split_sign(text: Str) -> (Bool, Str) {
  claim result.0 == text.starts_with("-") and result.1 == after_sign(text)

  if text.strip_prefix("-") is some(rest) { (true, rest) } else { (false, text.trim_prefix("+")) }
}

// Reads an unsigned number such as "12", "1.", ".5" or "6.02E+23".
pub fn read_unsigned(text: Str) -> Numeral? {
  claim (result is none) == (spelled_by(text) is none)
  claim if result is some(numeral) and spelled_by(text) is some(exact) {
    numeral.digits.value() == exact.digits
      and numeral.tens == max(-max_tens, min(max_tens, exact.tens))
  }

  (significand, exponent_text) = if text.has('E') { text.cut('E') } else { text.cut('e') }
  (whole, after_point) = significand.cut('.')
  fraction = after_point else ""
  exponent = try read_exponent(exponent_text else "0")
  digits = try Nat.parse_decimal(whole + fraction, max_digits: text.size)

  // Any digits that fit in memory overflow or underflow long before these bounds.
  Numeral { digits, tens: exponent.saturating_sub(fraction.size).clamp(-max_tens, max_tens) }
}

// An exponent that's too long for an Int gives the same float as the largest Int would.
fn read_exponent(text: Str) -> Int? {
  claim (result is none) == (parsed_int(text) is none)
  claim if parsed_int(text) is some(exact) {
    result is some(exponent) and exponent == max(-Int.max_value(), min(Int.max_value(), exact))
  }

  (is_negative, digits) = split_sign(text)
  if digits.is_empty() or not digits.bytes.all(byte => byte.is_digit()) { return none }
  magnitude = digits.to_int() else Int.max_value()
  if is_negative { -magnitude } else { magnitude }
}
