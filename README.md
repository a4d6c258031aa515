# posit
This Stet package is for people who want to fit their numbers into few bits, and would like to try posits. A posit is a number like a float, but it is most precise near one, and gives up precision for range further away.

Given samples of your data, the package finds the narrowest posit format that stores them as accurately as you need. It also does correctly rounded arithmetic with integer operations alone, computes exact sums and dot products, and reads decimal text.

Add it to a project with `stet add PATH/TO/THIS/FOLDER numbers/posit`. Each example below is a whole program, followed by what it prints. To try one, save it as your project's src/main.stet and type `stet run`.

## Four words to know
- A **format** is a width of 2 to 32 bits and an exponent size of 0 to 5 bits. A larger exponent size gives more range, and less precision near one. The format with 9 bits and an exponent size of 1 is written posit<9,1>.
- **NaR** means "not a real". It is a format's one invalid value, much like a float's NaN, and is what you get from dividing by zero. Posits have no infinity.
- A posit's **pattern** is its bits, read as a signed integer of the format's width. A larger number always has a larger pattern, and NaR has the lowest pattern of all.
- A **quire** is a running total that is held exactly, and is only rounded when you read it.

## Choosing a format for your data
Start with some samples and a target, which is the largest error that you will accept in a stored sample. `:absolute(limit)` limits the difference between a sample and its stored value, and `:relative(limit)` limits that difference as a fraction of the sample's size.

This program asks for an error of at most 3%, prints a report, and stores the samples in the recommended format.

```stet
import numbers/posit

fn main() {
  samples = [0.82, -0.31, 0.057, 1.9]
  report = posit.report(samples, :relative(0.03))
  Console.print("{report}\n")

  // Nothing is recommended if even 32 bits aren't enough.
  format = report.recommended else return

  // A posit carries its format with it, so keep just its bits to save space.
  stored = samples.map(sample => format.from_float(sample).bits())

  for at, bits in stored {
    x = format.from_bits(bits) else panic("these bits came from this format")
    Console.print("{samples[at]} is stored as {bits.to_radix(2, format.width)}, which is {x}")
  }
}
```
```text
best format  worst error  misses  worst sample
posit<2,0>        1.66e1       4  0.057
posit<3,2>        2.23e0       4  -0.31
posit<4,1>       2.20e-1       4  0.82
posit<5,1>       1.94e-1       4  -0.31
posit<6,0>       9.65e-2       1  0.057
posit<7,0>       9.65e-2       1  0.057
posit<8,1>       4.06e-2       1  0.057
posit<9,1>       2.80e-2       0  0.057
posit<9,1> is the narrowest format with a relative error of at most 0.03 on 4 samples.

0.82 is stored as 001110100, which is 0.8125
-0.31 is stored as 110111000, which is -0.3125
0.057 is stored as 000011111, which is 0.05859375
1.9 is stored as 010011101, which is 1.90625
```

Each row shows the best format of one width, its largest error, how many samples miss the target, and the sample with that largest error. Here 8 bits are nearly enough, but they store 0.057 with an error of about 4%, so 9 are recommended.

| Call | What it does |
|-|-|
| `posit.recommend(samples, target)` | Returns the narrowest format that meets the target on every sample, or none if no format does. |
| `posit.report(samples, target)` | Returns that recommendation, with the best format of each width up to it. It prints as the table above. |
| `format.measure(samples, target)` | Returns one format's worst error, the sample that has it, and how many samples miss. |

All three fail if there are no samples, if a sample or the limit isn't finite, or if the limit is negative.

A recommendation is about storing each sample, and not about arithmetic that you do later. It has two more limits:
- **It covers only the format that it names.** If you round the width up, `measure` that format, because a wider one can miss even an ordinary target. For 0.13 at `:absolute(0.1)`, posit<3,2> is recommended and stores 0.0625, but posit<4,2> stores 0.25.
- **It covers storing the floats that it was given.** If you need its guarantee, store those floats with `from_float`, and don't read their texts again. `from_text` can give another posit, which may miss the target.

## Computing with posits
Choose a format, round your numbers to it, and call their methods. Each result is the exact answer, rounded once. A nonzero result never rounds to zero, and a large one never becomes NaR.

```stet
import numbers/posit { Format, posit16 }

fn main() {
  format = Format(8, 1)  // This has 8 bits, and an exponent size of 1.
  x = format.from_float(1.5).mul(format.from_int(3))
  Console.print("{x} has the bits {x.bits().to_radix(2, 8)}.")
  Console.print("Its root is {x.sqrt()} in 8 bits, and {x.convert(posit16).sqrt()} in 16.")
}
```
```text
4.5 has the bits 01100001.
Its root is 2.125 in 8 bits, and 2.12109375 in 16.
```

| Call | What it does |
|-|-|
| `Format(width, exponent_size = 2)` | Makes a format, or fails if either number is out of range. `posit8`, `posit16` and `posit32` are the standard formats, whose exponent size is 2. |
| `format.from_float(x)`, `from_int(n)`, `x.convert(format)` | Rounds a number to a format. An infinity or a NaN becomes NaR. |
| `format.zero()`, `one()`, `nar()`, `min_positive()`, `max_positive()` | Returns that value of the format. |
| `x.add(y)`, `sub(y)`, `mul(y)`, `div(y)`, `sqrt()`, `neg()`, `abs()` | Does arithmetic. NaR comes only from a NaR, a zero divisor or the root of a negative number. |
| `x == y`, `x.less(y)`, `is_zero()`, `is_nar()` | Compares posits. To sort them, use `x.pattern` as the key. |
| `x.to_float()`, `x.bits()`, `format.from_bits(bits)` | Converts a posit to a float, or to and from its bits, without loss. |

**Don't mix formats.** Arithmetic, `less`, exact sums and quires panic on operands of two different formats, even NaRs, so `convert` a posit first.

demo/main.stet is a longer tour. Build it with `stet build demo/main.stet -o tmp/main`, and then run tmp/main.

## Exact sums
A loop of `mul` and `add` rounds at every step, and in a small format its total soon stops growing. In posit8, such a loop finds that 4,000 products of 0.5 and 0.5 add up to 4. A quire holds the exact total of 1000, and reads as the nearest posit8, which is 1024. `sum`, `dot` and `mul_add` give what a quire would.

```stet
import numbers/posit { Quire, posit8, posit16 }

fn main() {
  halves = List.filled(4000, posit8.from_float(0.5))
  Console.print("The dot product is {posit8.dot(halves, halves)}.")

  var quire = Quire(posit8)
  for x in halves { quire.add_product(x, x) }
  Console.print("The quire reads as {quire.to_posit()}, or {quire.convert(posit16)} in posit16.")

  quire.sub(posit8.from_int(1024))
  Console.print("Subtracting 1024 leaves {quire.to_posit()}.")
}
```
```text
The dot product is 1024.
The quire reads as 1024, or 1000 in posit16.
Subtracting 1024 leaves -24.
```

| Call | What it does |
|-|-|
| `format.sum(terms)`, `format.dot(left, right)`, `x.mul_add(y, z)` | Computes a sum, a dot product or x × y + z exactly, and rounds it once. Empty lists give zero. |
| `Quire(format)` | Makes a quire whose total is zero. A copy of a quire has a total of its own. |
| `quire.add(x)`, `sub(x)`, `add_product(x, y)`, `sub_product(x, y)`, `add_quire(other)`, `sub_quire(other)` | Changes the total in place, without rounding. |
| `quire.to_posit()`, `convert(format)` | Rounds the total once, to the quire's format or any other, and leaves the quire as it is. |
| `a == b`, `is_zero()`, `is_nar()` | Compares exact totals. |

If its lists' lengths differ, `dot` fails with a `LengthMismatch { left, right }`, whatever the lists hold.

## Reading text
`format.from_text(text)` reads a decimal number or `NaR`, and fails on anything else. It reads just one field, so split your lines and fields first.

```stet
import numbers/posit { posit8 }

fn main() {
  for field in "0.1,NaR,1e999,inf".split(',') {
    x = posit8.from_text(field) catch refusal {
      Console.print("{refusal}")
      continue
    }

    Console.print("{field} reads as {x}")
  }
}
```
```text
0.1 reads as 0.1015625
NaR reads as NaR
1e999 reads as 16777216
"inf" is neither a decimal number nor NaR
```

**A printed posit is only sure to read back in its own format.** To move it to another, read it in its own and then convert it, as in `posit32.from_text(text).convert(posit16)`.

## Fine points
### Rounding
Rounding follows the Posit Standard (2022). A number goes to the nearest pattern, and a tie goes to the even one. A number that is too large or too small stops at the largest or smallest nonzero posit. Near the ends of a format's range, some exponent bits don't fit and are cut off, and there "nearest" goes by ratio and not by difference.

### The best format of a width
These rules, in order, choose each row of a report, and which of the equally narrow formats is recommended:
1. The least worst error wins, once it is rounded up to a float. Two errors that round up to the same float are a tie, but two that merely print alike are not.
2. If those tie, the format with the fewest misses wins.
3. If those tie too, the smallest exponent size wins.

If several samples tie for the worst error in that same way, the worst sample is the first of them. Whether a sample misses the target goes by its exact error.

### Quires
Unlike the Standard's quire, this one grows with its total, so it never fills up. It becomes NaR only from a NaR posit, even one that's multiplied by zero, or from a NaR quire, and then it stays NaR. A NaR quire isn't zero. Two NaR quires of one format are equal, but quires of two formats never are.

### The texts that are read
The whole text has to be one of these:
- It can be a decimal number, such as `4.5`, `-.5`, `3.`, `004.500` or `+45E-1`. That's an optional `+` or `-`, then at least one digit from 0 to 9 with at most one point, then an optional exponent. An exponent is `e` or `E`, an optional `+` or `-`, and one or more digits.
- It can be `NaR`, spelled just so, with no sign.

Anything else fails with an `InvalidText { text }`, which holds the text just as it was given. That includes an empty text, spaces or line ends, separators between digits, hexadecimal, `inf` and `NaN`.

The text's exact value is rounded once, with no limit on its digits or its exponent, and a zero of either sign is zero. So the answer can differ from reading a float and calling `from_float`:
- In posit8, `1.06250000000000000001` gives 1.125. As a float it's the tie 1.0625, which gives 1.
- `1e999` gives `max_positive()` and `1e-999` gives `min_positive()`, though a float holds neither.

### How a refused text is printed
A refusal prints its whole text, escaped so that nothing in it is hidden or acts on a terminal. So a field that begins with a byte order mark gives `"\u{feff}1.5" is neither a decimal number nor NaR`. These rules apply between the quotes:
- A backslash prints as `\\`, and a double quote as `\"`.
- A tab, a line feed and a carriage return print as `\t`, `\n` and `\r`.
- Every other character from the space to `~` prints as itself.
- Anything else prints as `\u{…}`, with its code point in lowercase hexadecimal and no leading zeros. That includes visible characters, since a typographic minus looks like a hyphen.

## Times
Each time below is for a million items, so a millisecond here is a nanosecond for one item. Each is the best of five runs, on normally distributed numbers unless its row says otherwise. To measure your own machine, build a benchmark with `stet build FILE -o tmp/main`, and then run tmp/main.

| Benchmark | Work | Time |
|-|-|-:|
| bench/main.stet | `recommend` | 165 ms |
| | `report` | 2,300 ms |
| | `recommend`, with a late outlier | 19 ms |
| | `report`, with a late outlier | 4,700 ms |
| | `from_float` or `convert` | 7 ms |
| | `add`, `mul`, `div` or `sqrt` | 12 to 20 ms |
| bench/sums.stet | A loop of `mul` and `add` | 31 ms |
| | `dot` | 12 ms |
| | `sum`, or a loop of a quire's `add_product` | 42 ms |
| | A loop of `mul_add` | 115 ms |
| bench/reading.stet | `from_text` | 160 ms |
| | `from_text`, on numbers near 1e-280 | 1,100 ms |
| | Reading a float and calling `from_float`, for comparison | 20 ms |

A single run on a busy machine can take up to twice as long. The report with a late outlier has taken from 4.5 to 7 s. That outlier is a last sample that no format can hold, so the report has to measure every width.

Arithmetic and sums take about as long in posit8, posit16 and posit32. A sum takes time in proportion to its number of terms. Zeros, NaRs and terms that cancel speed up the loop of `mul` and `add`, but `dot` took about as long as the loop on those, or less. A long text takes time in proportion to its length, and so does printing its refusal.

These times are only measured. No test checks them.

## What's proved
Stet's prover has checked that the statements in this section hold for every format and every input.

### About choosing a format
- A recommended format meets the target on every sample, going by the exact error of storing it with `from_float`. No narrower format does, and if none is recommended, no format does.
- Of the formats of its width, the recommended one has the least worst error, rounded up to a float, and then the smallest exponent size.
- `measure` gives the exact count of misses, the largest error, and the first sample that has it. For those last two, each exact error is rounded up to a float.
- Each row of a `report` has the best format of its width, by the least worst error, then the fewest misses, and then the smallest exponent size. Its figures are those that `measure` gives for that format.
- `report` recommends what `recommend` does. If a format is recommended, it is the last row and has no misses. Every other row has some.
- `measure`, `recommend` and `report` refuse just an empty list, a sample or a limit that isn't finite, and a negative limit. A refusal names a fault that's really there, and `not_finite` has the index of the first such sample.

### About posits and arithmetic
- Ordering a format's patterns as signed integers orders its numbers. A posit's `pattern` is its `bits()`, read as a signed integer of the format's width. `less` follows that order, with NaR below every number.
- `zero`, `one`, `nar`, `min_positive` and `max_positive` are the values that they name.
- Each sum, difference, product, quotient, square root and conversion is the exact answer, correctly rounded. `to_float`, `neg` and `abs` are exact.
- A nonzero result never rounds to zero, and a large one never becomes NaR.

### About exact sums
- A quire starts at zero, and adding or subtracting a posit, a product or a quire changes its total by exactly that much, however large the total is. It's NaR just when something that went into it was.
- A quire's reading in any format, a `sum`, a `dot` and a `mul_add` are each the exact answer, correctly rounded. Each is zero just when that answer is, and NaR just when an operand is.
- Those answers don't depend on the order of the terms, or on how they were split among quires.
- Two quires are equal just when they have the same format, and either have the same total or are both NaR. `is_zero` is true just when the total is exactly zero.
- `dot` refuses just the lists whose lengths differ, and gives both lengths.

### About reading text
- `from_text` refuses just the texts that are neither a decimal number nor `NaR`, and its error holds the text. It gives NaR just for `NaR`, zero just for a zero, and otherwise the text's exact value, correctly rounded.
- A decimal number within one part in 2^32 of a posit reads as that posit, in the posit's own format. This is half of why a printed posit reads back. The other half, that a posit prints as such a number or as `NaR`, is only tested.
- A printed refusal has only characters from the space to `~`, and undoing the escapes between its quotes gives exactly the refused text.

### About your own program
Every call ends, and none panics, including printing, unless it mixes formats. Arithmetic and `less` need operands of one format, and `sum`, `dot` and a quire need them in their own format. So `posit16.dot` panics on two lists of posit8s.

Your program can call the package under `must not panic` and `must terminate`, and its own claims can rely on what's proved here. Its first `stet prove` then takes about a minute. test/importer.sh proves such a program as a separate project. One claim needs an exception: a function that calls `from_text` can only claim `never panics except ["deep recursion"]`, which leaves out running out of stack.

### What the proofs leave out
The proofs stop at the values that the calls return, and say nothing of time or memory. They take two things on trust:
- They trust the definitions that they're written in. src/definition.stet says what a pattern's value, a decimal number and correct rounding mean. src/target.stet says what an error is, and src/escaping.stet says how escapes are undone. Totals and the best format are defined beside the calls that compute them.
- They trust the claims of Stet's `big` package, which holds a quire's total and a text's digits.

## What's only tested
The statements in this section are checked on many inputs, but aren't proved. Most of the tests compare the package with a model, which is a separate, slow version that computes in exact fractions.

- **The proofs' definition of a posit is the Standard's.** The package is compared with published values and with the model. That covers every pair of posits up to 8 bits, every square root up to 16 bits, and edge cases and random ones up to 32.
- **The proofs define errors as they should.** `measure`, `recommend` and `report` are compared with the model in every format, on lists of random, tied and extreme samples.
- **The proofs define totals as they should.** Quires and sums are compared with the model on edge cases in every format, on random terms that cancel, on totals far beyond any format's range, and on every `mul_add` up to 5 bits.
- **The proofs define a decimal number as this page does.** `from_text` is compared with the model and a separate parser. That covers every text of up to five characters from a set of eight, random numbers, and numbers at and beside rounding boundaries in every format. test/long_texts.sh reads texts of a hundred million digits.
- **A refusal spells each character just as listed above,** and not by another escape that means the same. It's compared with a model on every character, and on random texts. test/long_texts.sh prints the refusals of texts of a hundred million bytes.
- **Whatever a posit prints reads back as that posit.** That's tested for every posit up to 12 bits, every posit16, and edge cases and random ones in every wider format.
- **Printed numbers are right.** A posit and a report's figures read back as the same numbers, apart from a report's errors, which are rounded up to three digits.
- **Arithmetic uses integer operations alone,** and so do quires, sums and reading text. test/integer_only.py builds every function that neither takes nor returns a float, and looks for float instructions in its machine code and in all that it calls. It needs Python and objdump, and is skipped on a processor other than x86-64. It reads an unoptimized build, and leaves out printing.
- **Mixing formats panics** in arithmetic, `less`, quires and sums, which check for it at run time on every call. Posits of two formats are never equal.
- **Changing a copy of a quire leaves the original alone.** The language sees to that.
- **The four programs on this page print what is shown.** test/readme.py runs them in a new project.
