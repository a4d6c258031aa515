# Reviews

## 2027-01-08, at 0ae67cd
No bug found.

### What was tried
- 415,000 cases from a separate project, in all 186 formats, against a new model in Python's exact fractions. None differed. They covered:
  - arithmetic, conversions and printing, with operands that cancel and at the ends of the range
  - texts at and beside ties, with up to 1,500 more digits, exponents near 2^56, 2^63 and 2^64, and near misses with a NUL, a CR, a byte order mark or another script's digits
  - sums, dot products and split quires, with NaRs and terms that cancel
  - `measure`, `recommend` and `report` with its table, on tied, subnormal and huge samples, and at limits that equal an error or are one float below it
- 18 million random posits of 23 to 32 bits were printed, and each read back as itself.
- Large input: sums and dot products of ten million terms, texts of 300 million characters, a quire added to itself 100,000 times, and reports on a million samples. The slowest call was a report, at 6.5 s.
- The README's examples give what it says, and the benchmarks are near its times. `dot` took at most 1.9 times as long as the loop, on all zeros.
- An importer that calls `from_text` is released under `must not panic` and `must terminate`. In a scratch copy, the proofs caught both a panic and an endless loop that were put in a report's printing.

### For the owner to decide
Each of these follows the rules in README.md and NOTES.md, but could hurt a user.
1. **A format wider than the recommended one can miss the target.** For `[65.0]` at `:relative(0.9)`, posit<3,2> is recommended, but posit<4,2> has an error of 2.94. That comes from the Standard's rounding where exponent bits are cut off, and was only seen at loose targets. Should README.md tell someone who rounds the width up to `measure` that format?
2. **Reading a printed posit in a narrower format can differ from `convert`.** The posit32 0x00068000 prints as 2.1316282072803006e-14, which posit16 reads as 2.84e-14, while `convert` gives 1.42e-14. They differ for 1,628 of the 65,536 posit32s that lie on a boundary between posit16 patterns. That matters to someone who keeps test vectors for ties as text. Should there be a way to print a posit's exact value?
3. **A refusal can hide what was wrong.** It prints its text with nothing escaped. So a field of `1.5` with a byte order mark before it, or a CR after it, is refused by a message whose fault can't be seen, and a terminal's escape codes pass straight through. Should such characters be escaped?
