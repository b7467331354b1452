// From 4,000 bits up, series are summed in pieces. That's past the model's places, so these tests
// have each function undo another.

import anyfloat { Float }
import random { Rng }
import ../core/angles
import ../core/growth
import ../core/inverse_angles
import ./model { fraction }
import ./reference { expect_bounds }
import ./samples { dyadic, float, random_below }

// A positive value below 2^top, which is either short or fills the bits.
fn random_operand(edit rng: Rng, top: Int, bits: Size) -> Float {
  short = random_below(edit rng, top).abs()
  if rng.below(2) == 0 { short } else { short.mul(float(6)).value.div(float(7), bits + 1).value }
}

test "the exponential of a long logarithm's bounds holds its operand" (seed: u64) {
  var rng = random.new(seed)
  bits = rng.between(3900, 12_000)
  x = random_operand(edit rng, 8, bits)
  if x.compare(float(1)) == 0 { return }

  // The logarithm's whole part has up to eight bits.
  log = growth.logarithm(dyadic(x), bits + 8)
  expect_bounds(growth.exponential(log, bits).signed(false), fraction(x), bits)
}

test "the angle of a long sine's and cosine's bounds holds their operand" (seed: u64) {
  var rng = random.new(seed)
  bits = rng.between(3900, 12_000)
  x = random_operand(edit rng, 1, bits)
  (sine, cosine) = (angles.sine(dyadic(x), bits), angles.cosine(dyadic(x), bits))
  angle = inverse_angles.angle_of(sine.magnitude, cosine, bits)
  expect_bounds(angle.signed(sine.is_negative), fraction(x), bits)
}
