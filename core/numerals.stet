// Reads the syntax of a decimal number.

import big { Nat }
import ./scaling { Tens, max_tens }

// The number digits * 10^tens.
pub data Numeral { digits: Nat, tens: Tens }

// Splits off an optional sign, and returns whether it's a minus.
pub fn split_sign(text: Str) -> (Bool, Str) {
  if text.strip_prefix("-") is some(rest) { (true, rest) } else { (false, text.trim_prefix("+")) }
}

// Reads an unsigned number such as "12", "1.", ".5" or "6.02E+23".
pub fn read_unsigned(text: Str) -> Numeral? {
  (significand, exponent_text) = if text.has('E') { text.cut('E') } else { text.cut('e') }
  (whole, after_point) = significand.cut('.')
  fraction = after_point else ""
  exponent = try read_exponent(exponent_text else "0")
  digits = try Nat.parse_decimal(whole + fraction, max_digits: text.size)

  // Any digits that fit in memory overflow or underflow long before these bounds.
  Numeral { digits, tens: exponent.saturating_sub(fraction.size).clamp(-max_tens, max_tens) }
}

// An exponent that's too long for an Int gives the same float as the largest Int would.
fn read_exponent(text: Str) -> Int? {
  (is_negative, digits) = split_sign(text)
  if digits.is_empty() or not digits.bytes.all(byte => byte.is_digit()) { return none }
  magnitude = digits.to_int() else Int.max_value()
  if is_negative { -magnitude } else { magnitude }
}
