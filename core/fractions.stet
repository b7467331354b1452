// Exact fractions, for claims about what lies between two bounds. Nothing here is compiled.

import big { power }
import ./grains { two_to }

// The denominator should be positive.
pub spec data Fraction { numerator: Int, denominator: Int = 1 }

pub spec fn of_grains(grains: Int) -> Fraction {
  Fraction { numerator: grains, denominator: two_to(0) }
}

pub spec fn Fraction.is_at_most(self, other: Fraction) -> Bool {
  @numerator * other.denominator <= other.numerator * @denominator
}

pub spec fn Fraction.plus(self, other: Fraction) -> Fraction {
  Fraction {
    numerator: @numerator * other.denominator + other.numerator * @denominator,
    denominator: @denominator * other.denominator,
  }
}

pub spec fn Fraction.minus(self, other: Fraction) -> Fraction {
  @plus(Fraction { ..other, numerator: -other.numerator })
}

pub spec fn Fraction.abs(self) -> Fraction {
  Fraction { ..self, numerator: max(@numerator, -@numerator) }
}

pub spec fn Fraction.times(self, other: Fraction) -> Fraction {
  Fraction {
    numerator: @numerator * other.numerator,
    denominator: @denominator * other.denominator,
  }
}

pub spec fn Fraction.to_the(self, count: Int) -> Fraction {
  Fraction { numerator: power(@numerator, count), denominator: power(@denominator, count) }
}

// The divisor should be positive.
pub spec fn Fraction.over(self, divisor: Fraction) -> Fraction {
  @times(Fraction { numerator: divisor.denominator, denominator: divisor.numerator })
}

// The number of a series' last term. Unlike an Int, it has no limit.
pub spec data LastTerm { number: Int }
