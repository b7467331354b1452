// A tour of the calls. A comment after a `print` says what it prints.

import anyfloat { Float }

fn main() {
  tenth = Float.parse("0.1", 200).value  // 200 bits
  three = Float.from_int(3, 2).value     // 2 bits

  // A result has the highest precision of its operands, and is rounded to nearest.
  quotient = tenth.div(three).value
  Console.print("{quotient.precision} bits: {quotient.to_decimal(5).value}")  // 200 bits: 3.3333e-2

  // Or you can choose both.
  root = three.sqrt(precision: 24, rounding: :toward_positive)
  Console.print("{root.value} was {root.accuracy}")  // 1.7320509 was rounded_up

  // A list's total is rounded once, and not at each step.
  total = Float.total(List.filled(1_000_000, Float.from_f64(0.1).value))
  Console.print("{total.value} was {total.accuracy}")  // 100000 was rounded_down

  // Pi, powers, logarithms and angles are rounded once too.
  sine = Float.pi(53).value.sin()
  Console.print("{sine.value} was {sine.accuracy}")  // 1.2246467991473532e-16 was rounded_up
  power = Float.from_f64(6.25).value.pow(Float.from_f64(1.5).value)
  Console.print("{power.value} was {power.accuracy}")  // 15.625 was exact
}
