# Notes

## Open questions
None.

## Rules that must always hold
1. My result is the true answer rounded once, in the direction that I chose, whatever my operands' precisions, and however near that answer is to a float or to a tie. Nearest ties go to even.
2. The note never lies: it says exact, rounded up or rounded down just when my result is equal to, above or below the true answer.
3. Raising a value's precision never changes it.
4. Adding numbers of wildly different sizes takes memory according to their precision, whatever the gap in exponents.
5. An answer that's too large or too small for the exponent never wraps around or crashes, given the memory that my precision calls for. It's rounded in my direction too, and the note says so.
6. Infinities and signed zeros behave as IEEE 754 says, and a calculation that has no answer never gives me a number.
7. If I add the package to my own project as its README says, I can use every public call without trusting it or granting it anything, and the README's example builds there as written and prints what it says.
8. The total of a list is its true total rounded once, however its values cancel, and the rules above hold for it. So only the whole total can overflow or underflow, the total of one value is that value at the result's precision, and the total of two is what adding them gives. The order of the list changes neither the result nor its note.
9. Pi and every exponential, logarithm, power and trigonometric call finishes, even on an exact answer or a tie. Its time and memory go by the precisions, however huge or tiny its operands are. Only a large angle, up to the limit, may cost more. Those calls, and a total, keep to these times:

   | Call | Takes under |
   |-|-|
   | Any of those calls, on ordinary operands at 200 bits | 1 ms |
   | The same at 100,000 bits | 5 s |
   | The same at a million bits | 10 s |
   | A million decimal digits of the logarithm of 2, or of the arctangent of 0.5 | 30 s |
   | An angle just inside the limit, at 53 bits | 10 s |
   | A power whose exponent is 0.5, or a whole number from -1000 to 1000, when its base and result have up to a million bits, even if its answer is very near a float or a tie | 2 s |
   | Any of those calls that undoes a million-bit result at 53 bits, though its answer is then a million bits from a float, and the logarithm of a two-million-bit e | 30 s |
   | The total of a million everyday values, at 53 bits | 1 s |

## Other rules
- A failure's message prints as plain words, without quotation marks, even in a log.
- Below the smallest positive value there is only zero, and no subnormals. Exactly half of that value is a tie, and zero counts as the even side.
- With one bit of precision, both neighbors of a tie have an odd mantissa. `:nearest_even` then takes the one further from zero.
- `parse` refuses spaces, underscores, hexadecimal and "nan". An exponent of any length is read, and overflows or underflows like any other answer.
- `"{x}"` is written out in full from 1e-6 up to 1e21, and in scientific form elsewhere. It has only the digits that tell x from its neighbors, so 1024 at two bits prints as 1000. `to_decimal` is always scientific.
