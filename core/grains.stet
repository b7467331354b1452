// The unit that claims measure numbers in. Nothing here is compiled.
//
// A claim has whole numbers of any size, but no fractions. So it counts *grains* of 2^-(2^62).
// Every float is a whole number of grains, and so is the product of two, or the point between them.

import big { bit_size, power }

pub const grain_place = -(1 << 62)

// 2^place, in grains.
pub spec fn two_to(place: Int) -> Int {
  opaque

  claim result > 0

  power(2, place - grain_place)
}

// The place just above the highest bit of so many grains.
pub spec fn top_of(grains: Int) -> Int { bit_size(grains) + grain_place }

// The magnitude of a true answer: its whole grains, and whether a part of one is left over.
pub spec data Truth { grains: Int, has_fraction: Bool = false }

// -1, 0 or 1, as the answer is less than, equal to or greater than so many grains.
pub spec fn Truth.versus(self, grains: Int) -> Int {
  if @grains < grains { -1 } else if @grains == grains and not @has_fraction { 0 } else { 1 }
}

pub spec fn true_product(a: Int, b: Int) -> Truth { ratio(a * b, two_to(0)) }

pub spec fn true_quotient(a: Int, b: Int) -> Truth {
  require b > 0

  ratio(a * two_to(0), b)
}

// So many grains times base^exponent. Of the two powers, the one with no positive exponent is 1.
pub spec fn true_scaling(grains: Int, base: Int, exponent: Int) -> Truth {
  require base > 0

  ratio(grains * power(base, exponent), power(base, -exponent))
}

// a minus the nearest multiple of b, or the even one in a tie.
pub spec fn offset_from_multiple(a: Int, b: Int) -> Int {
  require b > 0

  is_lower = 2 * (a % b) < b or (2 * (a % b) == b and a / b % 2 == 0)
  if is_lower { a % b } else { a % b - b }
}

pub spec fn true_root(a: Int) -> Truth {
  root = floor_root(a * two_to(0))
  Truth { grains: root, has_fraction: root * root != a * two_to(0) }
}

pub spec fn floor_root(n: Int) -> Int {
  claim result >= 0 and (n < 0 or result * result <= n < (result + 1) * (result + 1))

  if n <= 0 { return 0 }
  next = floor_root(n - 1) + 1
  if next * next <= n { next } else { next - 1 }
}

pub spec fn ratio(dividend: Int, divisor: Int) -> Truth {
  require divisor > 0

  Truth { grains: dividend / divisor, has_fraction: dividend % divisor != 0 }
}

pub proof fn two_to_splits(high: Int, low: Int) {
  require grain_place <= low <= high
  claim two_to(high) == power(2, high - low) * two_to(low)
}

pub proof fn places_add(a: Int, b: Int) {
  require a >= grain_place, b >= grain_place, a + b >= grain_place
  claim two_to(a) * two_to(b) == two_to(a + b) * two_to(0)

  if a >= 0 {
    two_to_splits(a, 0)
    two_to_splits(a + b, b)
  } else {
    two_to_splits(0, a)
    two_to_splits(b, a + b)
  }
}

pub proof fn two_to_doubles(place: Int) {
  require grain_place < place
  claim two_to(place) == 2 * two_to(place - 1)
}

pub proof fn two_to_grows(low: Int, high: Int) {
  claim if low <= high { two_to(low) <= two_to(high) }

  if low <= high {
    big.power_of_two_is_monotonic(low - grain_place, high - grain_place)
  }
}

// A number is below a power of two just when its highest bit is.
pub proof fn top_decides(grains: Int, place: Int) {
  require grains >= 0, place >= grain_place
  claim (grains < two_to(place)) == (top_of(grains) <= place)
}

pub proof fn size_decides(n: Int, bits: Int) {
  require n >= 0, bits >= 0
  claim (n < power(2, bits)) == (bit_size(n) <= bits)
}

pub proof fn size_after_shift(n: Int, shift: Int) {
  require n > 0, shift >= 0
  claim bit_size(n * power(2, shift)) == bit_size(n) + shift

  if shift > 0 { size_after_shift(n, shift - 1) }
}

pub proof fn split_at_half(n: Int, half: Int) {
  require n >= 0, half > 0
  claim n % (2 * half) == n % half + if n / half % 2 == 1 { half } else { 0 }
  claim if n < half { n / (2 * half) == 0 and n % (2 * half) == n }
}

pub proof fn power_grows(base: Int, low: Int, high: Int) {
  require base > 0, low <= high
  decreases high - low
  claim power(base, low) <= power(base, high)

  if low < high { power_grows(base, low, high - 1) }
}

pub proof fn scaling_by_two(n: Int, exponent: Int) {
  require n >= 0, exponent >= grain_place
  claim true_scaling(n * two_to(0), 2, exponent) == Truth { grains: n * two_to(exponent) }

  two_to_splits(max(exponent, 0), min(exponent, 0))
}

// Two fractions compare as their cross products do.
pub proof fn ratios_compare(a: Int, b: Int, c: Int, d: Int) {
  require a >= 0, b > 0, c >= 0, d > 0
  claim if a * d == c * b { ratio(a, b) == ratio(c, d) }
  claim if a * d < c * b { ratio(c, d).versus(a / b) > 0 }
  claim if a * d > c * b { ratio(a, b).versus(c / d) > 0 }

  ratio_cancels(a, b, d)
  ratio_cancels(c, d, b)
}

pub proof fn ratio_cancels(a: Int, b: Int, factor: Int) {
  require a >= 0, b > 0, factor > 0
  claim ratio(a * factor, b * factor) == ratio(a, b)
}
