// Times each operation. Its arguments are the precisions to try.

import anyfloat { Float, Precision }
import extra/timing

fn report(bits: Precision) -> Text {
  (x, y) =
    (Float.from_int(2, bits).value.sqrt().value, Float.from_int(300, bits).value.sqrt().value)
  pairs = timing.inputs([(x, y), (y, x)])
  texts = timing.inputs(["{x}", "{y}"])
  timing
    .run(timing.Options { time_per_case: 200ms, rounds: 5 }, (edit bench) => {
      bench.time("add", pairs, ((a, b)) => a.add(b).accuracy)
      bench.time("sub", pairs, ((a, b)) => a.sub(b).accuracy)
      bench.time("mul", pairs, ((a, b)) => a.mul(b).accuracy)
      bench.time("mul_add", pairs, ((a, b)) => a.mul_add(b, a).accuracy)
      bench.time("div", pairs, ((a, b)) => a.div(b).accuracy)
      bench.time("rem", pairs, ((a, b)) => a.rem(b).accuracy)
      bench.time("sqrt", pairs, ((a, _)) => a.sqrt().accuracy)
      bench.time("parse", texts, text => Float.parse(text, bits).accuracy)
      bench.time("print", pairs, ((a, _)) => "{a}")

      // At a million bits, these would make a run take many minutes.
      if bits > 100_000 { return }
      bench.time("pi", pairs, _ => Float.pi(bits).accuracy)
      bench.time("exp", pairs, ((a, _)) => a.exp().accuracy)
      bench.time("ln", pairs, ((a, _)) => a.ln().accuracy)
      bench.time("pow", pairs, ((a, b)) => a.pow(b).accuracy)
      bench.time("sin", pairs, ((a, _)) => a.sin().accuracy)
      bench.time("atan2", pairs, ((a, b)) => a.atan2(b).accuracy)
    })
    .text()
}

fn main() -> u8 {
  for argument in Env.args() {
    bits = Precision.of(argument.to_int() else 0) else {
      Log.line("usage: bench PRECISION...")
      return 2
    }

    Console.print("{bits} bits\n{report(bits)}")
  }

  0
}
