# Notes

## Open questions
- Should the smallest value print as the shortest text that reads back, as all others do? At 53 bits it prints as 1.7079629738952055e-347063955532709821. The shortest is 1e-347063955532709821, which underflows to it but is 41% too low, so the longer one is kept.
- Should a short or out-of-range answer be cheap at a huge precision? Today the work follows the precision that was asked for. At a billion bits, 6 / 2 and `parse("1.5")` each take 125 MB, and at the highest precision they'd need 128 GiB. At ten million bits, `parse("1e99999999999999999999")` takes 3 s to give an infinity, and at the highest it would run out of memory, which rule 5 could be read to forbid. Shortcuts would add a case to each of those calls and their proofs.

## Rules that must always hold
1. My result is the true answer rounded once, in the direction that I chose, whatever my operands' precisions. Nearest ties go to even.
2. The note never lies: it says exact, rounded up or rounded down just when my result is equal to, above or below the true answer.
3. Raising a value's precision never changes it.
4. Adding numbers of wildly different sizes takes memory according to their precision, whatever the gap in exponents.
5. An answer that's too large or too small for the exponent never wraps around or crashes. It's rounded in my direction too, and the note says so.
6. Infinities and signed zeros behave as IEEE 754 says, and a calculation that has no answer never gives me a number.
7. If I add the package to my own project as its README says, I can use every public call without trusting it or granting it anything.
8. The README's example builds there as written, and prints what it says.

## Other rules
- There is no NaN. A call with no answer, such as 0 / 0, fails.
- A failure's message prints as plain words, without quotation marks, even in a log.
- SPEC.md's "roots" means square roots.
- A result that I keep holds only the memory that its own precision needs, however long its operands or its text were.
- There are two remainders: C's `fmod` and IEEE 754's.
- "Rounded up" means above the true answer on the number line, and not further from zero.
- Below the smallest positive value there is only zero, and no subnormals. Exactly half of that value is a tie, and zero counts as the even side.
- With one bit of precision, both neighbors of a tie have an odd mantissa. `:nearest_even` then takes the one further from zero.
- `parse` refuses spaces, underscores, hexadecimal and "nan". An exponent of any length is read, and overflows or underflows like any other answer.
- `"{x}"` is written out in full from 1e-6 up to 1e21, and in scientific form elsewhere. It has only the digits that tell x from its neighbors, so 1024 at two bits prints as 1000. The smallest value prints as if the range went on below it, though fewer digits might round up to it. `to_decimal` is always scientific.
- Converting an F64 NaN fails, and `to_int` gives none for an infinity or a value that doesn't fit.
