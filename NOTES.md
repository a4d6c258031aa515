# Notes

## Rules that must always hold
1. Ordering the bit patterns as signed integers orders the numbers.
2. A sum, difference, product, quotient, square root or conversion is the exact answer, rounded once.
3. A nonzero result never rounds to zero.
4. A large result never becomes the invalid value, NaR.
5. A recommended format meets the error target on every sample.
6. No narrower format would have met it, and if none is recommended, none does.
7. Arithmetic uses integer operations alone. That doesn't cover calls that take or return a float.
8. No format of a report row's width has a smaller worst error than the row's, and none with the same worst error has fewer misses.
9. A report recommends what `recommend` does. If a format is recommended, it is the last row and has no misses, and every other row has some.
10. A quire's reading, the sum of a list, a dot product and a fused multiply-add are each the exact answer, rounded once. Rules 3, 4 and 7 cover them too, however large or small the total.
11. Those answers never depend on the order of the terms, or on how they were split among quires.
12. Reading a decimal text is a conversion, so rules 2, 3, 4 and 7 cover it, however many digits or however large an exponent the text has.
13. Whatever a posit prints reads back, in its format, as that same posit.
14. Every text gives a posit or a refusal, and never a panic. It's refused just when it's neither a decimal number nor NaR, in the forms that README.md lists.
15. A printed refusal of a text has only characters from the space to `~`.
16. The refused text can be recovered exactly from the printed refusal.
17. Printing a refusal always ends, and never panics.

## Other rules
- A format has 2 to 32 bits, with 0 to 5 exponent bits.
- Rounding is the Posit Standard's (2022), also where exponent bits are cut off. The boundary between two neighbors is the posit between them in the format that's one bit wider, and a tie goes to the even pattern. So near the ends of a format's range, the neighbor that's chosen isn't always the nearer by difference.
- An error target is about storing each sample, and not about later arithmetic.
- The best format of a width has the least worst error, then the fewest misses, and then the smallest exponent size. That chooses each row of a report, and which of the equally narrow formats is recommended.
- Two errors that round up to the same float are a tie, both in that choice and in naming the worst sample, which is the first of those that tie. Two that merely print alike are not. Whether a sample meets the target goes by its exact error.
- A row's worst error, misses and worst sample are those that `measure` gives for the format that it names.
- An error that equals the target meets it, so a target of 0 asks for exact storage.
- A reported error is rounded up, both as a float and in a report's table, so that a miss never looks like a pass. A pass can look like a miss: at a limit of 0.03125, that same error prints as 3.13e-2, with 0 misses.
- NaR equals itself, and is less than every number. Posits of different formats are never equal.
- A quire never fills up, unlike the Standard's. It becomes NaR only from a NaR operand, even one that's multiplied by zero, or from a NaR quire, and then stays NaR. A NaR quire isn't zero.
- Two quires are equal just when they have the same format, and either have the same exact total or are both NaR.
- A posit or quire of another format panics, even where it or an earlier term is NaR. But a dot product refuses lists of different lengths first, with an error that gives both lengths.
- In posit8, posit16 and posit32, a dot product of a million pairs takes at most twice as long as a loop of multiplies and adds.
- `Format(…)` fails if it's out of range, but setting a Format's fields out of range panics.
- Both of a float's zeros become the one posit zero.
- A posit prints as the float of the same value does, with the fewest digits that read back as that float. So 2^56 prints as 72057594037927940, though its last two digits are 36.
- A text stands for just the number that it spells, even if a posit printed it. So reading a printed posit in another format can differ from `convert`, where the posit is a tie in that format.
