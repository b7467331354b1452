// Makes every public call, so that test/new_project.py can show that none needs a permission.

import anyfloat { Float, Rounded }
import big { Integer }

fn show<T: Shown>(call: Str, answer: Rounded<T>) {
  Console.print("{call}: {answer.value} {answer.accuracy}")
}

fn main() {
  (seven, two) = (Float.from_int(7, 24).value, Float.from_int(2, 24).value)
  (zero, infinity) = (Float.zero(8), Float.infinity(8))

  show("parse", Float.parse("0.1", 24))
  show("from_f64", Float.from_f64(0.5))
  show("from_parts", Float.from_parts(Integer.from_int(3), -1, 8))
  show("with_precision", seven.with_precision(2))

  show("add", seven.add(two))
  show("sub", seven.sub(two))
  show("total", Float.total([seven, two, seven]))
  show("mul", seven.mul(two))
  show("div", seven.div(two))
  show("mul_add", seven.mul_add(two, seven))
  show("rem", seven.rem(two))
  show("rem_nearest", seven.rem_nearest(two))
  show("sqrt", two.sqrt())

  show("pi", Float.pi(24))
  show("exp", two.exp())
  show("ln", two.ln())
  show("pow", seven.pow(two))
  show("sin", two.sin())
  show("cos", two.cos())
  show("tan", two.tan())
  show("asin", zero.asin())
  show("acos", zero.acos(24))
  show("atan", two.atan())
  show("atan2", two.atan2(seven))

  show("to_decimal", seven.to_decimal(3))
  show("to_f64", seven.to_f64())
  show("to_int", seven.to_int() else panic("7 fits in an Int"))

  parts = two.parts() else panic("2 is finite")
  Console.print("parts: {parts.mantissa} {parts.exponent}")
  Console.print("neg, abs: {seven.neg()} {seven.neg().abs()}")
  Console.print("compare: {seven.compare(two)}")
  Console.print("is_zero, is_infinite: {zero.is_zero()} {infinity.is_infinite()}")
  Console.print("is_negative, precision: {seven.is_negative} {seven.precision}")
}
