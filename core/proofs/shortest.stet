// Why the shortest text reads back.

part of digits

// The points halfway to the next numbers of so many bits, above and below.
spec fn upper_tie(number: Dyadic, bits: Int) -> Int {
  number.value() + two_to(number.exponent + number.width() - bits - 1)
}

spec fn lower_tie(number: Dyadic, bits: Int) -> Int {
  top = number.exponent + number.width()
  number.value() - two_to(top - bits - if number.value() == two_to(top - 1) { 2 } else { 1 })
}

proof fn inside_is_nearest(number: Dyadic, bits: Int, truth: Truth) {
  spec is_inside =
    truth.versus(lower_tie(number, bits)) > 0 and truth.versus(upper_tie(number, bits)) < 0

  require number.value() > 0, number.is_within(1), number.width() <= bits <= max_precision

  claim if is_inside { nearest(truth, bits) == number.value() }

  if not is_inside { return }
  top = number.exponent + number.width()
  is_in_lower_octave = number.value() == two_to(top - 1) and truth.grains < number.value()
  own_top = if is_in_lower_octave { top - 1 } else { top }
  grains.two_to_doubles(top - bits)
  grains.two_to_doubles(top - bits - 1)
  prove two_to(own_top - 1) <= truth.grains < two_to(own_top) by {
    number.is_below_top(top)
    number.is_below_top(top - 1)
    number.is_multiple_of(top - bits)
    grains.two_to_splits(top, top - bits)
    grains.two_to_splits(top - 1, top - bits)
    grains.two_to_grows(top - bits - 2, top - 2)
  }

  grains.top_decides(truth.grains, own_top)
  grains.top_decides(truth.grains, own_top - 1)
  near_multiple_is_chosen(truth, number.value(), two_to(own_top - bits))
}

proof fn near_multiple_is_chosen(truth: Truth, multiple: Int, step: Int) {
  require truth.grains >= 0, multiple >= 0, step > 0, step % 2 == 0, multiple % step == 0
  require truth.versus(multiple - step / 2) > 0, truth.versus(multiple + step / 2) < 0
  claim round.chosen_multiple(false, truth, step, :nearest_even) == multiple
}

// A magnitude and a decimal compare alike in steps and in grains.
proof fn steps_compare(magnitude: Int, steps: Int, tens: Int) {
  require steps >= 0
  claim if magnitude >= 0 {
    in_steps(magnitude, tens).versus(steps)
      == -Spelled { digits: steps, tens }.truth().versus(magnitude)
  }
}

// Zeros at the end of a number's digits can move to its exponent.
proof fn zeros_move(n: Int, count: Int, tens: Int) {
  require n >= 0, count >= 0
  decreases count
  claim Spelled { digits: n * power(10, count), tens }.truth()
    == Spelled { digits: n, tens: tens + count }.truth()

  if count == 0 { return }
  zeros_move(n, count - 1, tens + 1)
  grains.ratio_cancels(n * power(10, count - 1) * two_to(0), power(10, -tens - 1), 10)
}

// Each of the layouts that have no exponent spells the same number.
proof fn plain_form_spells(number: Digits, text: [u8]) {
  spec whole_size = number.exponent + 1
  spec plain = if whole_size <= 0 {
    ['0', '.'] + "0".repeat(-whole_size).bytes + number.text.bytes
  } else if whole_size < number.text.size {
    number.text.bytes[..whole_size] + ['.'] + number.text.bytes[whole_size..]
  } else {
    number.text.bytes + repeated_byte('0', whole_size - number.text.size)
  }

  require number.is_valid()

  claim if text == plain {
    spelled_by(text) is some(written) and written.truth() == number.spelled().truth()
  }

  if text != plain { return }
  all = number.text.bytes
  if whole_size <= 0 {
    zeros = "0".repeat(-whole_size).bytes
    plain_spells(text, ['0'], zeros + all)

    // Zeros in front add nothing to the value.
    digits_join(['0'] + zeros, all)
    zeros_are_zero(['0'] + zeros)
  } else if whole_size >= all.size {
    zeros = repeated_byte('0', whole_size - all.size)
    plain_spells(text, text, [])
    digits_join(all, zeros)
    zeros_are_zero(zeros)
  }
}

proof fn plain_spells(text: [u8], whole: [u8], fraction: [u8]) {
  require whole.size > 0, are_digits(whole), are_digits(fraction)
  require text == if fraction.size > 0 { whole + ['.'] + fraction } else { whole }
  claim spelled_by(text)
    == some(Spelled { digits: value_of_digits(whole + fraction, 10), tens: -fraction.size })
}

proof fn digits_join(front: [u8], back: [u8]) {
  claim value_of_digits(front + back, 10)
    == value_of_digits(front, 10) * power(10, back.size) + value_of_digits(back, 10)

  if back.size > 0 { digits_join(front, back[..back.size - 1]) }
}

proof fn digits_are_single_bytes(text: [u8]) {
  require are_digits(text)
  claim text.char_count() == text.size
}
