// Bounds on the sine, cosine and tangent of a positive angle.

import big { Nat }
import ./circle { cosine_from }
import ./dyadic { Dyadic }
import ./intervals { Interval, Signed, whole }
import ./pi { pi }
import ./series { Series }

pub fn sine(angle: Dyadic, bits: Size) -> Signed { reduced(angle, bits).sine() }

pub fn cosine(angle: Dyadic, bits: Size) -> Signed {
  Reduced { quarter_turns, offset } = reduced(angle, bits)
  Reduced { quarter_turns: (quarter_turns + 1) % 4, offset }.sine()
}

pub fn tangent(angle: Dyadic, bits: Size) -> Signed {
  Reduced { quarter_turns, offset } = reduced(angle, bits)
  rise = small_sine(offset.magnitude)
  run = cosine_from(rise)
  if quarter_turns % 2 == 1 { return run.over(rise).signed(not offset.is_negative) }

  // The quotient's bounds alone wouldn't show that a tiny angle's tangent is above the angle.
  rise.over(run).at_least(offset.magnitude).signed(offset.is_negative)
}

// An angle without its whole turns. The offset from the quarter turns is at most one radian.
data Reduced { quarter_turns: Int, offset: Signed }

fn reduced(angle: Dyadic, bits: Size) -> Reduced {
  x = Interval.exactly(angle, bits)
  if angle.top() <= 0 { return Reduced { quarter_turns: 0, offset: x.signed(false) } }

  // The subtraction cancels the angle's whole part, and more if it's near a multiple. That's seldom
  // by many more bits than the angle has, and never by all of them, since pi is irrational.
  var spare = 32
  loop {
    quarter_turn = pi(angle.top() + bits + spare).times_two_to(-1)
    count = x.over(quarter_turn).plus(whole(1).times_two_to(-1)).at(0).low
    multiple = quarter_turn.times(Interval.exactly(Dyadic { mantissa: count, exponent: 0 }, bits))
    offset = x.distance_to(multiple)
    if offset.is_known_to(bits) {
      return Reduced {
        quarter_turns: 2 * Int(count.has_bit(1)) + Int(count.is_odd()),
        offset: offset.with_bits(bits).signed(x.is_at_most(multiple)),
      }
    }

    spare = 2 * spare + angle.mantissa.bit_length()
  }
}

fn Reduced.sine(self) -> Signed {
  rise = small_sine(@offset.magnitude)
  match @quarter_turns {
    0 => rise.signed(@offset.is_negative)
    1 => cosine_from(rise).signed(false)
    2 => rise.signed(not @offset.is_negative)
    else => cosine_from(rise).signed(true)
  }
}

// sin 3x = sin x * (3 - 4 sin^2 x)
fn small_sine(x: Interval) -> Interval {
  // Dividing by 3 twice does more than halving three times.
  triplings = (2 * max(0, x.top() + Series.sine.depth(x.bits))).ceil_div(3)
  divisor = Dyadic { mantissa: Nat.from_u64(3).pow(triplings), exponent: 0 }
  var rise = Series.sine.sum(x.over(Interval.exactly(divisor, x.bits)))
  for _ in 0..triplings {
    rise = rise.times(whole(3).distance_to(rise.squared().times_two_to(2)))
  }

  rise
}
