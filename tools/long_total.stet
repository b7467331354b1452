// Makes a list of a million values and prints its total, so that test/time_totals.py can time it.

import anyfloat { Float }
import io

type Shape = tenths | measurements | series | chain | scattered | canceling | one_long

fn value(shape: Shape, at: Int) -> Float {
  // This takes each value from 0 to 999,999 once, in no order.
  n = at * 700_001 % 1_000_000
  match shape {
    :tenths => scaled(0.1, 0)
    :measurements => scaled(F64(n - 400_000) * 0.37, 0)
    :series => scaled(F64(1 - n % 2 * 2) / F64(n + 1), 0)
    // Each value's bits touch the next one's, so the exact total has 50 million.
    :chain => scaled(0.1, -50 * n)
    :scattered => scaled(0.1, -n * (1 << 40))
    :canceling => scaled(0.1 * F64(1 - n % 2 * 2), -(n / 2) * (1 << 40))
    :one_long => if n == 0 {
      scaled(1.0, 0).div(scaled(3.0, 0), 1_000_000).value
    } else {
      scaled(0.1, 0)
    }
  }
}

fn scaled(number: F64, exponent: Int) -> Float {
  parts = Float.from_f64(number).value.parts() else panic("the number is finite")
  Float.from_parts(parts.mantissa, parts.exponent + exponent, 53).value
}

fn main() -> u8 {
  shape = Shape.from_name(io.read_stdin().utf8_lossy().trim()) else {
    Log.line("usage: echo SHAPE | long_total")
    return 2
  }

  total = Float.total(List.filled_by(1_000_000, at => value(shape, at)))
  Console.print("{total.value.to_f64().value}")
  0
}
