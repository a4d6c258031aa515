# Notes

## Open questions
- **How wide is "any small width"?** Taken as 2 to 32 bits, with 0 to 5 exponent bits. Every such posit is exactly a 64-bit float, which isn't so with 6.
- **What is "correctly rounded" where exponent bits are cut off?** Taken from the Posit Standard (2022): the boundary between two neighbors is the posit between them in the format that's one bit wider, and a tie goes to the even pattern. Near the ends of a format's range that's their geometric mean, so the neighbor that's chosen isn't always the nearer by difference.
- **What is an "error target"?** Taken as a limit on the relative or the absolute error of storing each sample. It says nothing of errors that build up in later arithmetic.
- **Which format is "best" when worst errors tie?** Taken as the one with the smallest exponent, after errors are rounded up to floats. One sample far beyond the range can make a whole width tie. For [0.82, 570, 1900, 1e300] within 1%, a report's 16-bit row is posit<16,0> with 3 misses, though posit<16,2> has 1. Ties could go to the fewest misses, or to the least exact error. Neither would change the recommended width.
- **Does "integer operations alone" cover calls that take or return a float?** Taken as no. `from_float` has one float instruction, the NaN test in Stet's `F64.bits`, and `measure`, `recommend` and `report` compare floats. To avoid even those, they would have to take a float's bits.

## Rules that must always hold
1. Ordering the bit patterns as signed integers orders the numbers.
2. A sum, difference, product, quotient, square root or conversion is the exact answer, rounded once.
3. A nonzero result never rounds to zero.
4. A large result never becomes the invalid value, NaR.
5. A recommended format meets the error target on every sample.
6. No narrower format would have met it, and if none is recommended, none does.
7. Arithmetic uses integer operations alone.

## Other rules
- Of equally narrow formats that meet a target, the one with the least worst error is recommended, and then the one with the smallest exponent.
- Two errors that round up to the same float are a tie, both in that choice and in naming the worst sample, which is the first of those that tie. Whether a sample meets the target goes by its exact error.
- An error that equals the target meets it, so a target of 0 asks for exact storage.
- A reported error is rounded up, both as a float and in a report's table, so that a miss never looks like a pass. A pass can look like a miss: at a limit of 0.03125, that same error prints as 3.13e-2, with 0 misses.
- NaR equals itself, and is less than every number. Posits of different formats are never equal.
- `Format(…)` fails if it's out of range, but setting a Format's fields out of range panics.
- Both of a float's zeros become the one posit zero.
- A posit prints as the float of the same value does, with the fewest digits that read back as that float. So 2^56 prints as 72057594037927940, though its last two digits are 36.
