# Notes

## Rules that must always hold
1. Ordering the bit patterns as signed integers orders the numbers.
2. Every result is the exact answer, rounded once. That covers a sum, difference, product, quotient, square root or conversion, a decimal text of any length or exponent, and a quire's reading, the sum of a list, a dot product or a fused multiply-add, however large or small the total.
3. A nonzero result never rounds to zero.
4. A large result never becomes the invalid value, NaR.
5. Every result is computed with integer operations alone, except in calls that take or return a float.
6. A quire's reading, the sum of a list, a dot product and a fused multiply-add never depend on the order of the terms, or on how they were split among quires.
7. A recommended format meets the error target on every sample.
8. No narrower format would have met it, and if none is recommended, none does.
9. No format of a report row's width has a smaller worst error than the row's, and none with the same worst error has fewer misses.
10. A report recommends what `recommend` does. If a format is recommended, it is the last row and has no misses, and every other row has some.
11. Whatever a posit prints reads back, in its format, as that same posit.
12. Every text gives a posit or a refusal, and never a panic. It's refused just when it's neither a decimal number nor NaR, in the forms that README.md lists.
13. A printed refusal of a text has only characters from the space to `~`, and the text can be recovered from it exactly. Printing it always ends, and never panics.

## Other rules
- The boundary at which rounding goes from one posit to the next is the posit between them in the format that's one bit wider, also where exponent bits are cut off.
- An error that equals the target meets it, so a target of 0 asks for exact storage.
- In a report, a miss never looks like a pass, but a pass can look like a miss. At a limit of 0.03125, that same error prints as 3.13e-2, with 0 misses.
- NaR equals itself.
- In posit8, posit16 and posit32, a dot product of a million pairs takes at most twice as long as a loop of multiplies and adds.
- Setting a Format's fields out of range panics.
- Both of a float's zeros become the one posit zero.
- A posit prints as the float of the same value does, with the fewest digits that read back as that float. So 2^56 prints as 72057594037927940, though its last two digits are 36.
- A text stands for just the number that it spells, even if a posit printed it. So reading a printed posit in another format can differ from `convert`, where the posit is a tie in that format.
