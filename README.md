# anyfloat
This Stet package gives you binary floating-point numbers with as many bits as you choose. Use it when you suspect that rounding errors have spoiled a calculation: run the calculation again with more bits, and see whether its answer holds.

Each value has its own precision. Each result is the true answer rounded once, and comes with a note of which way it went.

## Rerunning a calculation with more bits
Add the package to your project with `stet add path/to/this/folder my/anyfloat`. It needs neither trust nor any permission. Then write your calculation as a function of the number of bits, and call it with more and more of them. To try this one, save it as src/main.stet, run `stet build`, and run `tmp/main`.

```stet
import my/anyfloat { Float, Precision }

fn number(n: Int, bits: Precision) -> Float { Float.from_int(n, bits).value }

// Each term is 111 - 1130 / v + 3000 / (v * u), where u and v are the two terms before it.
fn recurrence(bits: Precision) -> Float {
  var u = number(2, bits), v = number(-4, bits)
  for _ in 0..29 {
    // A result has the precision of its operands. `.value` takes it without its note.
    first = number(111, bits).sub(number(1130, bits).div(v).value).value
    second = number(3000, bits).div(v.mul(u).value).value
    (u, v) = (v, first.add(second).value)
  }

  v
}

fn main() {
  for bits in [53, 200, 400] {
    Console.print("{bits} bits: {recurrence(bits).to_decimal(10).value}")
  }
}
```

It prints each answer to ten digits:

```text
53 bits: 1.000000000e2
200 bits: 6.005648689e0
400 bits: 6.005648689e0
```

With the 53 bits of an F64 the answer is 100, which looks tidy and is wrong. With 200 bits it's about 6.0056, and doubling the bits again changes none of the ten digits. Such agreement is good evidence, though it isn't a proof.

demo/main.stet reruns another calculation in the same way, and demo/tour.stet shows how to choose a result's precision and direction, and how to read its note. To run either from this folder, give its path to `stet run`.

## Calls
A call that may round returns a `Rounded { value, accuracy }`. The accuracy is `:exact`, `:rounded_up` (above the true answer) or `:rounded_down` (below it). The call's last argument is optional, and is the direction: `:nearest_even` (the default), `:nearest_away`, `:toward_zero`, `:away_from_zero`, `:toward_positive` or `:toward_negative`. A calculation takes an optional precision before that, and otherwise its result has the highest precision of its operands.

| To | Call |
|-|-|
| Make a value | `Float.parse(text, bits)`, `from_int(n, bits)`, `from_f64(x)`, `from_parts(mantissa, exponent, bits)`, `zero(bits)`, `infinity(bits)`, `pi(bits)` |
| Change its precision | `x.with_precision(bits)` |
| Calculate | `x.add(y)`, `sub(y)`, `mul(y)`, `div(y)`, `sqrt()` for the square root, and `mul_add(y, z)` for x * y + z |
| Add up a list | `Float.total(values)` |
| Take a remainder | `x.rem(y)` as C's `fmod` does, or `rem_nearest(y)` as IEEE 754 does |
| Take a power or a logarithm | `x.exp()`, `ln()`, `pow(y)` |
| Use an angle, in radians | `x.sin()`, `cos()`, `tan()` |
| Find an angle | `x.asin()`, `acos()`, `atan()`, and `y.atan2(x)` for the point (x, y), from -pi to pi |
| Change its sign | `x.neg()`, `abs()` |
| Look at it | `x.compare(y)`, `is_zero()`, `is_infinite()`, `is_negative`, `precision`, and `parts()` for its exact value |
| Convert it | `x.to_decimal(digits)`, `to_f64()`, `to_int()`, and `"{x}"` for the shortest text that reads back at its precision |

- A precision is from 1 to 2^40 bits, memory allowing. Finite magnitudes other than zero are from 2^-(2^60) to just under 2^(2^60). An answer outside that range is rounded in your direction too, to an infinity, a zero or the last value inside it.
- A call may take time and memory according to the precision that you ask for, even if its answer is short or out of range. Parsing "1.5" at a billion bits takes 125 MB. A result that you keep holds only the memory that its own precision needs, however long its operands or its text were.
- Infinities and signed zeros follow IEEE 754, but there's no NaN. A call such as 0 / 0, the logarithm of -1 or the sine of an infinity fails with `Undefined`, and `parse` fails with `InvalidNumber`.
- A total has the highest precision in its list unless you choose one, and the list's order doesn't matter. That of an empty list is +0, with 1 bit by default. Zeros that all have one sign keep it, and any other total of exactly zero is +0, or -0 toward negative. A list with infinities of both signs fails, as infinity minus infinity does.
- A million values of 53 bits take 0.1 to 0.25 s to total, however far apart they are. The call works on a copy of them.
- `sin`, `cos` and `tan` answer for every angle whose magnitude is below 2^1048576, which is 2^`angle_limit`. They refuse finite ones from there up with `AngleTooLarge`, which you can catch apart from `Undefined`.
- A power that fits is exact, even with a negative or fractional exponent. A finite negative number takes whole powers of any size, and infinite ones.
- `from_f64` fails for a NaN, and `to_int` gives none for an infinity or a value that doesn't fit.
- The smallest value prints with all the digits that its precision calls for, as if the range went on below it, though fewer digits might round up to it.
- A Float has no `==`. Use `compare`, which returns -1, 0 or 1.

## How long calls take
tools/bench.stet measured these on one core of an AMD EPYC, with operands as long as the result. A slower or busier machine can take two or three times as long.

| Call | 200 bits | 100,000 bits | A million bits | A million digits (3,321,929 bits) |
|-|-|-|-|-|
| `add` | 35 ns | 1.2 µs | 14 µs | 50 µs |
| `mul` | 40 ns | 0.2 ms | 1.2 ms | 5 ms |
| `div` | 80 ns | 0.4 ms | 11 ms | 45 ms |
| `sqrt` | 0.3 µs | 0.7 ms | 19 ms | 80 ms |
| `pi` | 2.6 µs | 6 ms | 0.15 s | 0.6 s |
| `exp` | 13 µs | 22 ms | 0.4 s | 1.7 s |
| `ln` | 11 µs | 35 ms | 0.9 s | 4.1 s |
| `pow`, to the power 0.5 or -1000 | 1 µs | 2 to 4 ms | 40 ms | 0.2 s |
| `pow`, with a long exponent | 27 µs | 58 ms | 1.3 s | 5.8 s |
| `sin`, and likewise `cos` and `tan` | 10 µs | 57 ms | 1.2 s | 6.0 s |
| `asin` or `atan2`, and likewise `acos` and `atan` | 13 µs | 45 ms | 1.1 s | 5.1 s |

A call works with more bits when its answer is very near a float or a tie, as it is when you undo a long result to check it. It then takes time by how near that is, even if you ask for few bits. These have a 53-bit result, and an operand as long as the column says:

| Call | 200 bits | 100,000 bits | A million bits | A million digits |
|-|-|-|-|-|
| A root, to the power 2 | 0.4 µs | 0.3 ms | 5 ms | 16 ms |
| `exp` of a logarithm | 21 µs | 26 ms | 0.6 s | 2.4 s |
| `ln` of an exponential | 15 µs | 43 ms | 1.5 s | 5.6 s |
| `sin` of an arcsine | 10 µs | 60 ms | 1.7 s | 7.1 s |
| `atan` of a tangent | 20 µs | 53 ms | 1.7 s | 6.5 s |
| The float after 16, to the power 0.25 | 44 µs | 70 ms | 2.1 s | 7.8 s |

- A power is quickest when its exponent is a multiple of 0.5, and between -65,536 and 65,536. Any other takes a logarithm and an exponential, unless its answer is exact or a tie.
- An operand that's one step from a short number can need twice the result's bits, which takes about three times as long.
- At a million bits, the logarithm of the largest or the smallest value takes about 3 s, and so can a power of it.
- An angle just inside the limit takes about 0.2 s at 53 bits.

## What's proved, and what's only tested
Adding, subtracting, multiplying, dividing, multiply-adds, remainders, square roots and totals are proved to give the true answer rounded once, with a true note, at every precision and in every direction. So are reading a number from text, writing it to a chosen number of digits, and converting it to or from an F64 or an Int.

Pi, exponentials, logarithms, powers and angles are only partly proved. They work out a lower and an upper bound on the answer. Rounding from those bounds is proved, but that the true answer lies between them is only tested, against a slow model and against the MPFR library.

Time and the bytes of memory that a call takes are only measured. A proof says what a call gives if it finishes, and only `total` has a proof that it always does. Square roots and printed digits also rest on checks that run on every call, and would panic rather than give a wrong answer.

All of the proofs rely on the claims of Stet's `big` package, and of its sort. The rest of this section has the details.

### Proved
- **Arithmetic.** For finite operands of any precisions, `add`, `sub`, `mul`, `div`, `mul_add`, `rem`, `rem_nearest`, `sqrt` and `with_precision` give the true answer rounded once, with the right precision and note, whenever there is a finite answer. That covers ties, overflow and underflow.
- **Infinities and zeros.** For every other operand, those calls give IEEE 754's answer, and every zero has IEEE 754's sign. They fail just where it gives a NaN, with the failure that names the cause.
- **Totals.** For any list of finite values, `Float.total` gives the true total rounded once, with the right precision and note, and a zero has the sign given above. Infinities of one sign give that infinity, and it fails just for those of both. Reordering the list changes neither the result nor its note. The total of one value is what `with_precision` gives, and that of two is what `add` gives.
- **Making a value.** `from_int`, `from_parts`, `from_f64` and `parse` round the exact value of their input once, whatever its exponent. `from_f64` fails just for a NaN, and `parse` just for a text that's neither an infinity nor a decimal number.
- **Reading a value.** `to_f64`, `to_int` and the text of `to_decimal` are the value rounded once, with a true note. `to_int` gives none just for an infinity or a result that doesn't fit. `parts` is the exact value, and its mantissa is odd unless it's zero.
- **What "rounded once" guarantees for a Float.** A result is on the side that you chose, and no float of its precision lies between it and the true answer. In rounding to nearest, none is nearer than a finite result, a tie goes to even or away from zero as you chose, and overflow begins half a step past the largest value.
- **Precision, sign and order.** Raising a value's precision never changes it, and `neg` and `abs` change only its sign. `compare` orders all values as on the number line.
- **Memory.** In `add`, `sub` and `mul_add`, the numbers that are lined up, added and rounded have lengths that go by the call's precisions, whatever the gap in exponents. The bytes that the call takes are only tested.
- **No crashes.** Given enough memory and stack, nothing panics in the arithmetic above, `total`, `compare`, `parts` or the conversions other than text. The proof leaves out two things: the check in `sqrt` below, and the checks on the shifts that line up a total's values.

### Partly proved
Pi, exponentials, logarithms, powers and angles are tested, and not proved, to give the true answer rounded once, since the prover has no real numbers. Unless its answer is exact or a tie, each call works out a lower and an upper bound, and narrows them until they settle the result. These parts are proved:
- The result is what every number strictly between those bounds rounds to, at your precision and in your direction, and its note is true of them all. That the true answer is one of those numbers is only tested.
- Each call fails just where IEEE 754 gives a NaN or an angle is past the limit, with the failure that names the cause. Where IEEE 754 gives an exact zero, one or infinity for a special operand, so does the call, with the right sign.
- A power is negative just when its base is and its exponent is odd. When `pow` works out an answer in full, that's the true power, and it's rounded once.
- The bounds on a sum, a difference, a product, a whole power, a quotient or a root hold its true value. The bounds on each series hold all of its partial sums from some term on, and so its limit. From 4,000 bits up, an argument is split into pieces, and that's proved of each piece's series.

### Checked on every call
Some of those proofs rest on a check, which would panic rather than give a wrong answer:
- `sqrt`, and every other call that takes a root on the way, checks the integer root that it gets from `big`.
- `to_decimal` and `"{x}"` check that an estimated logarithm left them a spare digit.
- `"{x}"` checks that its digits are exact, or inside the interval that rounds to x. Given that, `parse` is proved to read the text back as x.

### Only tested
- That the true value of pi, an exponential, a logarithm, a power or an angle is between its bounds. That covers the choice of each series, the identities that lead from it to the answer or join its pieces, how a small power is made of a root, a whole power and a quotient, the sign of a logarithm, sine, cosine or tangent, and the shortcut for an answer far outside the range. The tests compare both the results and the bounds themselves with a slow model, and the results with MPFR, at up to 20,000 bits and on answers up to 1,500 bits from a float or a tie. At a million bits, they check that the exponential, the logarithm and the calls on one angle undo each other.
- That those calls always finish and don't panic, which needs `pow` to find every answer that's exact or a tie.
- Their time and memory. The tests hold the calls to the times in NOTES.md, from 200 bits to a million digits, and measure exponents from one end of the range to the other.
- That the arithmetic and the conversions always finish, and that `parse`, `to_decimal` and `"{x}"` don't panic.
- That `"{x}"` is the shortest such text, and the nearest of those, and which layout a text has. The smallest magnitude is the exception that's described above.
- The bytes that a sum or a multiply-add really takes, which would also show a list that's built and never used. They're measured at gaps from 0 to 2^59.
- A total's time and memory, and that its shifts pass their checks. `big` limits a shift to 2^56 places, and reaching that should take a list of petabytes. The tests time lists of a million values, and measure totals across those same gaps.
- That a result holds only the memory that its own precision needs. That's measured for every call that rounds to a Float.
- That a call rounds to nearest, with ties going to even, if you leave out the direction. The claims are about the direction that it's given.
- That the claims quote IEEE 754 and the syntax of a number rightly. The tests ask the processor about zeros and infinities in the arithmetic, `pow` and `atan2`. Remainders and the other calls have examples of their own.
- That the package needs no trust. A test adds it to a new project that grants it nothing, and there runs the example above, the demos and every public call.

The tests also compare the package with a slow model on exact fractions, with the processor at 53 bits, and with MPFR where that's installed.

### Checking it yourself
`stet prove --thorough` checks the proofs, and `stet test --thorough --scripts` runs the tests. "Rounded once" is defined in meaning.stet for a Float, in machine.stet for an F64 or an Int, and in core/digits.stet for decimal digits. What it guarantees is in proved.stet, and core/numerals.stet defines the syntax of a number.
