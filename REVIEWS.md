# Reviews
The owner has settled points 1 to 4 below. A refusal now escapes its text (3). The other answers stay, and README.md warns of each (1, 2 and 4).

## 2027-01-08, at 0ae67cd
No bug found.

### What was tried
- 415,000 cases from a separate project, in all 186 formats, against a new model in Python's exact fractions. None differed. They covered:
  - arithmetic, conversions and printing, with operands that cancel and at the ends of the range
  - texts at and beside ties, with up to 1,500 more digits, exponents near 2^56, 2^63 and 2^64, and near misses with a NUL, a CR, a byte order mark or another script's digits
  - sums, dot products and split quires, with NaRs and terms that cancel
  - `measure`, `recommend` and `report` with its table, on tied, subnormal and huge samples, and at limits that equal an error or are one float below it
- 18 million random posits of 23 to 32 bits were printed, and each read back as itself.
- Large input: sums and dot products of ten million terms, texts of 300 million characters, a quire added to itself 100,000 times, and reports on a million samples. The slowest call was a report, at 6.5 s.
- The README's examples give what it says, and the benchmarks are near its times. `dot` took at most 1.9 times as long as the loop, on all zeros.
- An importer that calls `from_text` is released under `must not panic` and `must terminate`. In a scratch copy, the proofs caught both a panic and an endless loop that were put in a report's printing.

### For the owner to decide
Each of these follows the rules in README.md and NOTES.md, but could hurt a user.
1. **A format wider than the recommended one can miss the target.** For `[65.0]` at `:relative(0.9)`, posit<3,2> is recommended, but posit<4,2> has an error of 2.94. That comes from the Standard's rounding where exponent bits are cut off, and was only seen at loose targets. Should README.md tell someone who rounds the width up to `measure` that format?
2. **Reading a printed posit in a narrower format can differ from `convert`.** The posit32 0x00068000 prints as 2.1316282072803006e-14, which posit16 reads as 2.84e-14, while `convert` gives 1.42e-14. They differ for 1,628 of the 65,536 posit32s that lie on a boundary between posit16 patterns. That matters to someone who keeps test vectors for ties as text. Should there be a way to print a posit's exact value?
3. **A refusal can hide what was wrong.** It prints its text with nothing escaped. So a field of `1.5` with a byte order mark before it, or a CR after it, is refused by a message whose fault can't be seen, and a terminal's escape codes pass straight through. Should such characters be escaped?

## 2027-01-08, a second review, at 9d861eb
No bug found.

### What was tried
This looked where the review above didn't, always from a separate project.
- Every input, in an optimized build, against a new checker in C. None differed:
  - `add`, `sub`, `mul` and `div` on every pair in all 48 formats of 9 to 16 bits, which is 137 billion results
  - every posit32's square root, its float, and its conversions to posit16 and posit8
  - every 32-bit float, rounded to posit8, posit16 and posit32
  - every positive posit32, printed and read back
- Other builds. 28,500 cases in all 186 formats matched an exact model in Python, in each of a development, an optimized, a JavaScript and a Wasm build. They included `from_int` at the ends of an Int, fields in printf's forms, each cell of a report's table, and dot products of overlapping slices. They also ran 60 steps at a time on a list of quires that were copied, added to themselves and subtracted from each other.
- Several cores. Two million products, split among 1 to 1,000 quires by `parallel.fold`, gave the same quire as one loop, and the same posit as `dot`.
- Getting around the types. An importer can't build a Posit or a Quire from its fields, change its format, or order posits with `<` or `sorted`. A width such as 264 is refused, and doesn't wrap to 8.
- Mixed formats in long lists, since a development build says that it may skip a contract over one. `sum` and `dot` still panicked, at up to a million terms, and after thousands of good calls.
- The optimized machine code, which test/integer_only.py leaves out. It has no float arithmetic.
- Time and memory. On 100 pairings of sparse, zero, NaR, saturated and ordinary lists of a million terms, in each standard format, `dot` took at most about as long as the loop, or 1.6 times as long in one noisy run. On lists of two terms, which no rule covers, it takes 2 to 4 times as long, and 8 in posit<32,5>. Memory didn't grow over 40 million texts, half of them refused, and as many additions to a quire.

### For the owner to decide
Points 1 to 3 above are still open. This one also follows the written rules, since README.md says that a recommendation goes by `from_float`.

4. **A recommended format can miss its target if the same fields are stored with `from_text`.** Read the fields `1.8189894035458565e-12` and `3.637978807091713e-12` as floats, which are 2^-39 and 2^-38. At `:absolute(1e-12)`, posit<8,4> is recommended, with a worst error of 9.1e-13. But its `from_text` stores the first field as 3.64e-12, an error of 1.8e-12. The float is a tie where exponent bits are cut off, and its text is just above it. This was only seen on powers of two, at limits of half the sample or more. Should README.md tell someone who needs the guarantee to store samples with `from_float`?
