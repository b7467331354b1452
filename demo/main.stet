// Reruns a calculation with more and more bits, to see whether its answer holds.

import anyfloat { Float, Precision }

// Rump's example: 333.75 b^6 + a^2 (11 a^2 b^2 - b^6 - 121 b^4 - 2) + 5.5 b^8 + a / 2b. Its large
// terms cancel, so an F64 doesn't get a single digit right.
fn rump(bits: Precision) -> Float {
  (a, b) = (number("77617", bits), number("33096", bits))
  (a2, b2) = (a.mul(a).value, b.mul(b).value)
  b4 = b2.mul(b2).value
  (b6, b8) = (b4.mul(b2).value, b4.mul(b4).value)

  var inner = number("11", bits).mul(a2).value.mul_add(b2, b6.neg()).value
  inner = number("-121", bits).mul_add(b4, inner).value.sub(number("2", bits)).value

  var total = number("333.75", bits).mul(b6).value
  total = a2.mul_add(inner, total).value
  total = number("5.5", bits).mul_add(b8, total).value
  total.add(a.div(b.add(b).value).value).value
}

fn number(text: Str, bits: Precision) -> Float { Float.parse(text, bits).value }

fn main() {
  for bits in [24, 53, 113, 200, 400] {
    Console.print("Rump's example at {bits} bits: {rump(bits).to_decimal(20).value}")
  }

  // Rounding each way gives bounds that are sure to enclose the true answer.
  two = number("2", 64)
  low = two.sqrt(rounding: :toward_negative).value.to_decimal(20, :toward_negative)
  high = two.sqrt(rounding: :toward_positive).value.to_decimal(20, :toward_positive)
  Console.print("{low.value} < the root of 2 < {high.value}")

  sum = number("1e1000000000000", 200).add(number("1e-1000000000000", 200))
  Console.print("Huge plus tiny is {sum.value}, {sum.accuracy}")
}
