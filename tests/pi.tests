import anyfloat { Float }
import ../core/pi { pi }
import ./reference { expect_answer, expect_bounds }
import ./samples { shown }

test "pi has its known first digits" {
  expect shown(Float.pi(53)) == "3.141592653589793 rounded_down"
  expect shown(Float.pi(53, :toward_positive)) == "3.1415926535897936 rounded_up"
  expect Float.pi(200).value.to_decimal(50).value
    == "3.1415926535897932384626433832795028841971693993751e0"
}

test "pi agrees with the model at every short precision" {
  answer = reference.pi()
  for bits in 1..140 {
    expect_answer(answer, bits, rounding => Float.pi(bits, rounding))
  }
}

test "pi's bounds hold it" {
  answer = reference.pi()
  for bits in 16..1000 { expect_bounds(pi(bits).signed(false), answer, bits) }
}
