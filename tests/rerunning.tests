// The package's main job: rerunning a calculation with more bits, to see whether its answer holds.

import anyfloat { Float, Precision }
import ./samples { float }

// Muller's recurrence tends to 6, but any rounding error grows until it's drawn to 100.
fn recurrence_to_ten_digits(bits: Precision) -> Text {
  var u = float(2, 0, bits), v = float(-4, 0, bits)
  for _ in 0..29 {
    first = float(111, 0, bits).sub(float(1130, 0, bits).div(v).value).value
    second = float(3000, 0, bits).div(v.mul(u).value).value
    (u, v) = (v, first.add(second).value)
  }

  v.to_decimal(10).value
}

test recurrence_to_ten_digits {
  53  => "1.000000000e2"
  200 => "6.005648689e0"
  400 => "6.005648689e0"
}
