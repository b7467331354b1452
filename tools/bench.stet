// Times each operation. Its arguments are the precisions to try.

import anyfloat { Float, Precision }
import big { Integer }
import extra/timing

fn short(number: F64) -> Float { Float.from_f64(number).value }

fn report(bits: Precision) -> Text {
  (x, y) =
    (Float.from_int(2, bits).value.sqrt().value, Float.from_int(300, bits).value.sqrt().value)
  pairs = timing.inputs([(x, y), (y, x)])
  texts = timing.inputs(["{x}", "{y}"])
  (quarter, half, two, minus_thousand) = (short(0.25), short(0.5), short(2.0), short(-1000.0))
  sines = timing.inputs([x.mul(half).value, x.div(y).value])
  (logarithm, growth) = (two.ln(bits).value, half.exp(bits).value)
  (angle, slope) = (half.asin(bits).value, half.tan(bits).value)
  base = short(16.0).add(Float.from_parts(Integer.from_int(1), 5 - bits, 1).value, bits).value
  timing
    .run(timing.Options { time_per_case: 200ms, rounds: 5 }, (edit bench) => {
      bench.time("add", pairs, ((a, b)) => a.add(b).accuracy)
      bench.time("sub", pairs, ((a, b)) => a.sub(b).accuracy)
      bench.time("mul", pairs, ((a, b)) => a.mul(b).accuracy)
      bench.time("mul_add", pairs, ((a, b)) => a.mul_add(b, a).accuracy)
      bench.time("div", pairs, ((a, b)) => a.div(b).accuracy)
      bench.time("rem", pairs, ((a, b)) => a.rem(b).accuracy)
      bench.time("sqrt", pairs, ((a, _)) => a.sqrt().accuracy)
      bench.time("parse", texts, text => Float.parse(text, bits).accuracy)
      bench.time("print", pairs, ((a, _)) => "{a}")
      bench.time("pi", pairs, _ => Float.pi(bits).accuracy)
      bench.time("exp", pairs, ((a, _)) => a.exp().accuracy)
      bench.time("ln", pairs, ((a, _)) => a.ln().accuracy)
      bench.time("pow", pairs, ((a, b)) => a.pow(b).accuracy)
      bench.time("sin", pairs, ((a, _)) => a.sin().accuracy)
      bench.time("atan2", pairs, ((a, b)) => a.atan2(b).accuracy)
      bench.time("asin", sines, a => a.asin().accuracy)
      bench.time("pow -1000", pairs, ((a, _)) => a.pow(minus_thousand).accuracy)
      bench.time("pow 0.5", pairs, ((a, _)) => a.pow(half).accuracy)

      // Each of these undoes a result at 53 bits, so its answer is very near a float.
      bench.time("near exp", timing.inputs([logarithm]), a => a.exp(53).accuracy)
      bench.time("near ln", timing.inputs([growth]), a => a.ln(53).accuracy)
      bench.time("near pow", timing.inputs([base]), a => a.pow(quarter, 53).accuracy)
      bench.time("near sin", timing.inputs([angle]), a => a.sin(53).accuracy)
      bench.time("near atan", timing.inputs([slope]), a => a.atan(53).accuracy)
      bench.time("near square", timing.inputs([x]), a => a.pow(two, 53).accuracy)
    })
    .text()
}

fn main() -> u8 {
  for argument in Env.args() {
    bits = Precision.of(argument.to_int() else 0) else {
      Log.line("usage: bench PRECISION...")
      return 2
    }

    Console.print("{bits} bits\n{report(bits)}")
  }

  0
}
