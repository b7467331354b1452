# Reviews

## 2027-01-08, of f559459
I found no wrong answer, wrong note, panic or call that never ends. One call can be far too slow.

### Bug: `pow` takes two minutes to square a million-bit value
```stet
two = Float.from_int(2, 53).value
root = two.sqrt(1_000_000).value
square = root.pow(two, 53)
```
- **The right answer** is 2, rounded down, in well under a second. `root.mul(root, 53)` gives it in 2 ms, and MPFR's `pow` in 0.09 s. Squaring a root is an everyday check, and README.md gives times for values of a million bits.
- **The program** gives that answer after 122 s. With a root of 100,000 bits it takes 1.1 s.
- A third at a million bits, to the power -1 with a 53-bit result, takes 112 s, where `div` takes about 0.01 s.
- With a million-bit result, a random value to the power 2, 2 to the power 0.5 and 10 to the power -3 each take 32 to 35 s. `mul` and `sqrt` give the first two in under 0.1 s.

NOTES.md sets no time limit above 100,000 bits, and README.md does warn that an answer near a float takes longer. I count this because it's minutes of work where seconds would do.

### What I tried
- 2.1 million calls against MPFR, in all six directions: the exponential, logarithm, power and angle calls, `total`, `sqrt`, `mul_add` and `rem_nearest`. The operands included perfect powers, values a bit away from short numbers, near multiples of pi / 8, answers at the edge of overflow and underflow, and lists that cancel across gaps of about the precision or 64 bits. None differed.
- `"{x}"` on 71,000 values, including every one of up to 8 bits over 180 exponents, against a search for the shortest and nearest text. `parse` on 20,000 texts at or beside a float or a tie, against exact fractions. None differed.
- 25 malformed texts, exponents of over 20 digits, `to_int` at the ends of an Int, and texts of up to five million digits (under 2 s).
- Totals of a million values that are chained, mostly zeros, or beneath two million-bit values that cancel (under 0.4 s each).
- A new project that adds the package and grants it nothing, and the failures' messages in its log.
- The gaps that README.md names. At 100,000 bits, powers very near a float took up to 4.1 s. The sine of a two-million-bit angle beside a multiple of pi, near the limit, took 1.6 s. Parsing "1.5" at a billion bits took 0.3 s. Apart from the bug above, none leaves the owner anything to decide.

## 2027-01-08, a second review, of cc92bd6
I found no wrong answer, wrong note, panic or call that never ends. The slow `pow` above is still there (88 s on this run), and it isn't the only call that takes minutes.

### Bug: `ln` and `atan` take minutes at a few million bits
```stet
e = Float.from_int(1, 53).value.exp(2_000_000).value
one = e.ln(53)
```
- **The right answer** is 1, rounded up, in a few seconds. MPFR takes 2.5 s. Taking the logarithm of e is an everyday check of it.
- **The program** gives that answer after 183 s. With e at a million bits it takes 53 s, though asking for the whole million-bit result takes only 13 s.
- Ordinary operands are slow too. To a million decimal digits (3,321,929 bits), the arctangent of 0.5 takes 151 s and the logarithm of 2 takes 100 s. Both are right, and MPFR takes about 3 s for each. The package gives as many digits of pi in 0.7 s, and of e in 8 s.
- At a million bits, `asin` and `atan` take 19 s, `ln` 13 s, `exp` 7 s and `sin` 4 s, where MPFR takes 0.3 to 0.6 s.

NOTES.md sets no time limit above 100,000 bits, and the limit there is met. I count this as the first review counted `pow`: it's minutes of work where seconds would do. If the owner doesn't need these calls at such sizes, neither bug matters.

### What I tried
The comparisons are with MPFR, in its five directions, so they leave out `:nearest_away`. No answer or note differed.
- 1.8 million calls in chains, where each result is a later call's operand, as it is in a user's program. They covered every calculation, default and chosen precisions, and results that had overflowed, underflowed or canceled. They included `to_decimal`, and `"{x}"` against a search for the shortest text, out to both ends of the exponent's range.
- 10,500 roots, quotients, products, multiply-adds and remainders at uneven precisions from 1,000 to 740,000 bits, with runs of ones and squares that are exact or just off. Some of those calls again at 10 and 100 million bits (at most 7 s).
- 1,500 exponentials, logarithms, powers and angles at 5,000 to 30,000 bits, and about 230 at 100,000 bits with exponents from one end of the range to the other (at most 0.7 s).
- Totals of a million values in random order, with exponents spread over 1 to 2^59 places (0.06 to 0.25 s). Shuffling them changed nothing.
- In a new project: 200 tasks reading one value, exact calculations and printing at 2^40 bits of precision, and `from_parts` at the ends of an Int in all six directions.
