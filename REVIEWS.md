# Reviews

## 2027-01-08, of f559459
I found no wrong answer, wrong note, panic or call that never ends. One call can be far too slow.

### Bug: `pow` takes two minutes to square a million-bit value
```stet
two = Float.from_int(2, 53).value
root = two.sqrt(1_000_000).value
square = root.pow(two, 53)
```
- **The right answer** is 2, rounded down, in well under a second. `root.mul(root, 53)` gives it in 2 ms, and MPFR's `pow` in 0.09 s. Squaring a root is an everyday check, and README.md gives times for values of a million bits.
- **The program** gives that answer after 122 s. With a root of 100,000 bits it takes 1.1 s.
- A third at a million bits, to the power -1 with a 53-bit result, takes 112 s, where `div` takes about 0.01 s.
- With a million-bit result, a random value to the power 2, 2 to the power 0.5 and 10 to the power -3 each take 32 to 35 s. `mul` and `sqrt` give the first two in under 0.1 s.

NOTES.md sets no time limit above 100,000 bits, and README.md does warn that an answer near a float takes longer. I count this because it's minutes of work where seconds would do.

### What I tried
- 2.1 million calls against MPFR, in all six directions: the exponential, logarithm, power and angle calls, `total`, `sqrt`, `mul_add` and `rem_nearest`. The operands included perfect powers, values a bit away from short numbers, near multiples of pi / 8, answers at the edge of overflow and underflow, and lists that cancel across gaps of about the precision or 64 bits. None differed.
- `"{x}"` on 71,000 values, including every one of up to 8 bits over 180 exponents, against a search for the shortest and nearest text. `parse` on 20,000 texts at or beside a float or a tie, against exact fractions. None differed.
- 25 malformed texts, exponents of over 20 digits, `to_int` at the ends of an Int, and texts of up to five million digits (under 2 s).
- Totals of a million values that are chained, mostly zeros, or beneath two million-bit values that cancel (under 0.4 s each).
- A new project that adds the package and grants it nothing, and the failures' messages in its log.
- The gaps that README.md names. At 100,000 bits, powers very near a float took up to 4.1 s. The sine of a two-million-bit angle beside a multiple of pi, near the limit, took 1.6 s. Parsing "1.5" at a billion bits took 0.3 s. Apart from the bug above, none leaves the owner anything to decide.
