# Notes

## Open questions
None.

## Rules that must always hold
1. My result is the true answer rounded once, in the direction that I chose, whatever my operands' precisions, and however near that answer is to a float or to a tie. Nearest ties go to even.
2. The note never lies: it says exact, rounded up or rounded down just when my result is equal to, above or below the true answer.
3. Raising a value's precision never changes it.
4. Adding numbers of wildly different sizes takes memory according to their precision, whatever the gap in exponents.
5. An answer that's too large or too small for the exponent never wraps around or crashes, given the memory that my precision calls for. It's rounded in my direction too, and the note says so.
6. Infinities and signed zeros behave as IEEE 754 says, and a calculation that has no answer never gives me a number.
7. If I add the package to my own project as its README says, I can use every public call without trusting it or granting it anything.
8. The README's example builds there as written, and prints what it says.
9. Pi and every exponential, logarithm, power and trigonometric call finishes, even on an exact answer or a tie. Its time and memory go by the precisions, however huge or tiny its operands are. Only a large angle, up to the limit, may cost more.
10. The total of a list is its true total rounded once, so rules 1, 2, 4 and 5 hold for it, however its values cancel. The order of the list changes neither the result nor its note.
11. A power whose exponent is 0.5, or a whole number from -1000 to 1000, takes under two seconds when its base and result have up to a million bits, even if its answer is very near a float or a tie.
12. On ordinary operands at a million bits, each call of rule 9 takes under ten seconds.

## Other rules
- There is no NaN. A call with no answer, such as 0 / 0 or the logarithm of -1, fails.
- On ordinary operands, the calls of rule 9 take under a millisecond at 200 bits, and under five seconds at 100,000. An angle just inside the limit takes under ten seconds at 53 bits.
- Each of those calls takes under thirty seconds to undo a million-bit result at 53 bits, though its answer is then a million bits from a float. So do the logarithm of a two-million-bit e, and a million decimal digits of the logarithm of 2 or the arctangent of 0.5.
- The total of a million everyday values at 53 bits takes under a second.
- The total of one value is that value at the result's precision, and the total of two is what adding them gives. Only the whole total can overflow or underflow, and never a part of it.
- A call may take time and memory according to the precision that I ask for, even if its answer is short or out of range.
- Measuring the bytes that a sum takes is enough for rule 4. They need no proof.
- A failure's message prints as plain words, without quotation marks, even in a log.
- SPEC.md's "roots" means square roots.
- A result that I keep holds only the memory that its own precision needs, however long its operands or its text were.
- There are two remainders: C's `fmod` and IEEE 754's.
- "Rounded up" means above the true answer on the number line, and not further from zero.
- Below the smallest positive value there is only zero, and no subnormals. Exactly half of that value is a tie, and zero counts as the even side.
- With one bit of precision, both neighbors of a tie have an odd mantissa. `:nearest_even` then takes the one further from zero.
- `parse` refuses spaces, underscores, hexadecimal and "nan". An exponent of any length is read, and overflows or underflows like any other answer.
- `"{x}"` is written out in full from 1e-6 up to 1e21, and in scientific form elsewhere. It has only the digits that tell x from its neighbors, so 1024 at two bits prints as 1000. The smallest value prints with all the digits that its precision calls for, as if the range went on below it, though fewer digits might round up to it. `to_decimal` is always scientific.
- Converting an F64 NaN fails, and `to_int` gives none for an infinity or a value that doesn't fit.
