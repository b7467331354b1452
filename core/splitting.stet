// Binary splitting adds up a series' first terms as exact fractions. It joins halves, which keeps
// the long multiplications few.
//
// A series is written as w1 + r1 * (w2 + r2 * (w3 + ...)). Its kth *step* adds the *weight* wk, and
// multiplies the rest by the *ratio* rk. So the first n steps add up the first n terms.

import big { Integer, Nat, power }
import ./fractions { Fraction }

pub trait Splittable {
  spec true_step(self, k: Int) -> Steps

  step(self, k: Size) -> Run
    require k >= 1
    claim result.steps() == @true_step(k)
}

// What some consecutive steps do. The sum from the first of them on is
// (total + coefficient * the rest after the last) / denominator.
pub spec data Steps { coefficient: Int, total: Int, denominator: Int }

pub spec fn one_step(weight: Int, ratio: Fraction) -> Steps {
  Fraction { numerator, denominator } = ratio
  Steps { coefficient: numerator, total: weight * denominator, denominator }
}

pub spec fn Steps.then(self, later: Steps) -> Steps {
  Steps {
    coefficient: @coefficient * later.coefficient,
    total: @total * later.denominator + @coefficient * later.total,
    denominator: @denominator * later.denominator,
  }
}

// What a Run should hold, worked out one step at a time.
pub spec fn Splittable.true_steps(self, first: Int, last: Int) -> Steps {
  decreases last + 1 - first

  if first > last { return Steps { coefficient: 1, total: 0, denominator: 1 } }
  @true_step(first).then(@true_steps(first + 1, last))
}

// The same as Steps, with a denominator of divisor * 2^shift.
pub data Run { coefficient: Integer, total: Integer, divisor: Nat, shift: Size }

pub spec fn Run.steps(self) -> Steps {
  Steps {
    coefficient: @coefficient.value(),
    total: @total.value(),
    denominator: @divisor.value() * power(2, @shift),
  }
}

pub fn Splittable.run(self, first: Size, last: Size) -> Run {
  require 1 <= first <= last
  decreases last - first
  claim result.steps() == @true_steps(first, last)

  if first == last { return @step(first) }
  middle = (first + last) / 2
  proof @halves_join(first, middle, last)
  joined(@run(first, middle), @run(middle + 1, last))
}

inline fn joined(left: Run, right: Run) -> Run {
  claim result.steps() == left.steps().then(right.steps())

  proof big.exponents_add(2, left.shift, right.shift)
  var raised = left.total.magnitude.mul(right.divisor)
  if right.shift > 0 { raised = raised.shl(right.shift) }
  first_terms = Integer.from_sign_and_magnitude(left.total.negative, raised)
  Run {
    coefficient: left.coefficient.mul(right.coefficient),
    total: first_terms.add(left.coefficient.mul(right.total)),
    divisor: left.divisor.mul(right.divisor),
    shift: left.shift + right.shift,
  }
}

pub proof fn Splittable.halves_join(self, first: Int, middle: Int, last: Int) {
  require first <= middle + 1, middle <= last
  decreases middle + 1 - first
  claim @true_steps(first, last) == @true_steps(first, middle).then(@true_steps(middle + 1, last))

  if first <= middle { @halves_join(first + 1, middle, last) }
}
