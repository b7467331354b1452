# anyfloat
Binary floating-point numbers with as many bits as you choose, for Stet programs. Each value has its own precision. Each result is the true answer rounded once, and comes with a note of which way it went.

It needs neither trust nor any permission. Add it to your project with `stet add path/to/this/folder my/anyfloat`, and then:

```stet
import my/anyfloat { Float }

fn main() {
  tenth = Float.parse("0.1", 200).value  // 200 bits
  three = Float.from_int(3, 2).value  // 2 bits

  // A result has the highest precision of its operands, and is rounded to nearest.
  quotient = tenth.div(three).value
  Console.print("{quotient.precision} bits: {quotient.to_decimal(5).value}")  // 200 bits: 3.3333e-2

  // Or you can choose both.
  root = three.sqrt(precision: 24, rounding: :toward_positive)
  Console.print("{root.value} was {root.accuracy}")  // 1.7320509 was rounded_up
}
```

demo/main.stet reruns an ill-conditioned calculation with more and more bits. Build it with `stet build demo/main.stet -o tmp/demo`, and run `tmp/demo`.

## Calls
A call that may round returns a `Rounded { value, accuracy }`. The accuracy is `:exact`, `:rounded_up` (above the true answer) or `:rounded_down` (below it). The call's last argument is optional, and is the direction: `:nearest_even` (the default), `:nearest_away`, `:toward_zero`, `:away_from_zero`, `:toward_positive` or `:toward_negative`. Arithmetic takes an optional precision before that.

| To | Call |
|-|-|
| Make a value | `Float.parse(text, bits)`, `from_int(n, bits)`, `from_f64(x)`, `from_parts(mantissa, exponent, bits)`, `zero(bits)`, `infinity(bits)` |
| Change its precision | `x.with_precision(bits)` |
| Calculate | `x.add(y)`, `sub(y)`, `mul(y)`, `div(y)`, `sqrt()`, and `mul_add(y, z)` for x * y + z |
| Take a remainder | `x.rem(y)` as C's `fmod` does, or `rem_nearest(y)` as IEEE 754 does |
| Change its sign | `x.neg()`, `abs()` |
| Look at it | `x.compare(y)`, `is_zero()`, `is_infinite()`, `is_negative`, `precision`, and `parts()` for its exact value |
| Convert it | `x.to_decimal(digits)`, `to_f64()`, `to_int()`, and `"{x}"` for the shortest text that reads back at its precision |

- A precision is from 1 to 2^40 bits, memory allowing. Finite magnitudes other than zero are from 2^-(2^60) to just under 2^(2^60). An answer outside that range is rounded in your direction too, to an infinity, a zero or the last value inside it.
- Infinities and signed zeros follow IEEE 754, but there's no NaN. A call such as 0 / 0 fails with `Undefined`, and `parse` fails with `InvalidNumber`.
- A Float has no `==`. Use `compare`, which returns -1, 0 or 1.
- At 200 bits, a sum or a product takes under 0.1 µs, a quotient about 0.15 µs and a root about 0.6 µs. At a million bits, a product takes about 3 ms and a root 35 ms. tools/bench.stet measures these.

## What's proved
The proofs rely on the claims of Stet's `big` package. meaning.stet defines "rounded once".

- For finite operands of any precisions, `add`, `sub`, `mul`, `div`, `mul_add`, `rem`, `rem_nearest` and `with_precision` give the true answer rounded once, with the right precision and note, whenever there is a finite answer. That covers ties, overflow and underflow. So do `from_int`, and `from_parts` for exponents within ±2^61.
- Such a result is on the side that you chose, and no float of its precision lies between it and the true answer. In rounding to nearest, none is nearer than a finite result (proved.stet).
- Raising a value's precision never changes it.
- `compare` orders finite values by their true values.
- `add`, `sub` and `mul_add` never shift an operand up by more than all of the call's precisions added together, plus 2 bits, whatever the gap in exponents. The memory that they really use is only tested.
- The calls above never panic, given enough memory and stack.

**Checked on every call:** `sqrt` checks the integer root that it gets from `big`, and would panic if that were wrong. From there on, it's proved as the others are.

**Only tested:** arithmetic on infinities, division by zero, which failure an undefined call gives, the sign of a sum or a nearest remainder that's exactly zero, `neg`, `abs`, `parts`, text in both directions, `from_f64`, `to_f64` and `to_int`. The tests compare the package with a slow model on exact fractions (tests/model.tests), with the processor at 53 bits, and with MPFR where that's installed (test/mpfr.py). test/new_project.py adds the package to a new project, untrusted and granted nothing, and there runs the example above, the demo and every public call.
