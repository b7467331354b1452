// Runs one call for each line of its input, for the scripts in test/. They compare its answers with
// MPFR's, and time it.
//
// A line is an operation, a precision, a direction and the operands, as in
// "add 53 nearest_even 3p-1/2 -inf/8". There 3p-1/2 is 3 * 2^-1, with two bits of precision.

import anyfloat { AngleTooLarge, Float, Precision, Rounded, Rounding, Undefined }
import big { Integer }
import io

fn read_precision(word: Str) -> Precision? { Precision.of(try word.to_int()) }

fn read_operand(word: Str) -> Float? {
  if word.strip_prefix("-") is some(rest) { return (try read_unsigned(rest)).neg() }
  read_unsigned(word)
}

fn read_unsigned(word: Str) -> Float? {
  (number, bits) = word.cut('/')
  precision = try read_precision(try bits)
  if number == "inf" { return Float.infinity(precision) }
  (digits, power) = number.cut('p')
  mantissa = try Integer.parse_decimal(digits, digits.size)
  Float.from_parts(mantissa, try (try power).to_int(), precision).value
}

fn written(result: Rounded<Float>) -> Text {
  sign = if result.value.is_negative { "-" } else { "" }
  parts = result.value.abs().parts() else return "{sign}inf {result.accuracy}"
  "{sign}{parts.mantissa}p{parts.exponent} {result.accuracy}"
}

fn answer(line: Str) -> Text? {
  words = line.words().list()
  [operation, size, direction, ..] = words else return none
  (bits, rounding) = (try read_precision(size), try Rounding.from_name(direction))
  if operation == "pi" { return written(Float.pi(bits, rounding)) }
  if operation == "parse" {
    return written(Float.parse(try words.get(3), bits, rounding))
  }

  var operands = List<Float>()
  for word in words[3..] { operands.push(try read_operand(word)) }
  if operation == "total" { return written(Float.total(operands, bits, rounding)) }
  x = operands[0]
  match operation {
    "with_precision" => written(x.with_precision(bits, rounding))
    "add" => written(x.add(operands[1], bits, rounding))
    "sub" => written(x.sub(operands[1], bits, rounding))
    "mul" => written(x.mul(operands[1], bits, rounding))
    "div" => written(x.div(operands[1], bits, rounding))
    "rem" => written(x.rem(operands[1], bits, rounding))
    "rem_nearest" => written(x.rem_nearest(operands[1], bits, rounding))
    "sqrt" => written(x.sqrt(bits, rounding))
    "mul_add" => written(x.mul_add(operands[1], operands[2], bits, rounding))
    "exp" => written(x.exp(bits, rounding))
    "ln" => written(x.ln(bits, rounding))
    "pow" => written(x.pow(operands[1], bits, rounding))
    "sin" => written(x.sin(bits, rounding))
    "cos" => written(x.cos(bits, rounding))
    "tan" => written(x.tan(bits, rounding))
    "asin" => written(x.asin(bits, rounding))
    "acos" => written(x.acos(bits, rounding))
    "atan" => written(x.atan(bits, rounding))
    "atan2" => written(x.atan2(operands[1], bits, rounding))
    "to_decimal" => {
      result = x.to_decimal(bits, rounding)
      "{result.value} {result.accuracy}"
    }
    "to_f64" => {
      result = x.to_f64(rounding)
      "{result.value.bits()} {result.accuracy}"
    }
    else => none
  }
}

fn main() -> u8 {
  input = io.read_stdin().utf8_lossy()
  for line in input.lines() {
    reply = (answer(line) catch Undefined(_) { "undefined" }) catch AngleTooLarge(_) { "refused" }
    Console.print(reply else {
      Log.line("can't read {line}")
      return 1
    })
  }

  0
}
