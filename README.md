# posit
Posit numbers of 2 to 32 bits, with 0 to 5 exponent bits, as a Stet package. A posit is most precise near one, and trades precision for range away from it. The package does correctly rounded arithmetic with integer operations alone, computes sums and dot products exactly, and finds the narrowest format that suits your data.

Add it to a project with `stet add PATH/TO/THIS/FOLDER numbers/posit`.

```stet
import numbers/posit { Format, posit16 }

fn main() {
  format = Format(8, 1)  // 8 bits, with an exponent of 1 bit
  x = format.from_float(1.5).mul(format.from_int(3))
  Console.print("{x} is {x.bits().to_radix(2, 8)}")  // 4.5 is 01100001
  Console.print("{x.sqrt()} {x.convert(posit16).sqrt()}")  // 2.125 2.12109375

  if posit.recommend([0.82, -0.31, 0.057, 1.9], :relative(0.03)) is some(best) {
    Console.print("{best}")  // posit<9,1>
  }
}
```

| Call | What it does |
|-|-|
| `Format(width, exponent_size = 2)` | Chooses a format, or fails if it's out of range. `posit8`, `posit16` and `posit32` are the standard ones. |
| `format.from_float(x)`, `from_int(n)`, `x.convert(format)` | Rounds a number to a format. An infinity or a NaN becomes the invalid value, NaR. |
| `format.from_text(text)` | Reads a decimal number or `NaR`, or fails. See [Reading text](#reading-text). |
| `format.zero()`, `one()`, `nar()`, `min_positive()`, `max_positive()` | Returns a special value. |
| `x.add(y)`, `sub(y)`, `mul(y)`, `div(y)`, `sqrt()`, `neg()`, `abs()` | Computes. NaR comes only from a NaR, a zero divisor or the root of a negative number. |
| `format.sum(terms)`, `format.dot(left, right)`, `x.mul_add(y, z)` | Computes a sum, a dot product or x × y + z exactly, and rounds once. Empty lists give zero. |
| `x == y`, `x.less(y)`, `is_zero()`, `is_nar()` | Compares. To sort, use `x.pattern`, which is the bits as a signed integer. |
| `x.to_float()`, `x.bits()`, `format.from_bits(bits)` | Converts without loss. A `Posit` carries its format, so store its `bits()` to save space. |
| `posit.recommend(samples, target)` | Returns the narrowest format that meets the target on every sample, or none. |
| `posit.report(samples, target)` | Returns that, with the best format of each width up to it. It prints as a table. |
| `format.measure(samples, target)` | Returns one format's worst error, the sample that has it, and how many samples miss. |

Arithmetic, `less` and a quire panic on operands of two different formats, even NaRs, so `convert` a posit first. `dot` fails with a `LengthMismatch { left, right }` if its lists' lengths differ, whatever they hold. A target is `:relative(limit)` or `:absolute(limit)`. The last three calls fail if there are no samples, if a sample or the limit isn't finite, or if the limit is negative.

The best format of a width is chosen by these, in order:
1. The least worst error, rounded up to a float. Two errors that round up to the same float are a tie, but two that merely print alike are not.
2. The fewest misses.
3. The smallest exponent size.

A recommendation has two limits:
- **It covers only the format that it names,** so if you round the width up, `measure` that format. A wider one can miss even an ordinary target: for 0.13 at `:absolute(0.1)`, posit<3,2> is recommended and stores 0.0625, but posit<4,2> stores 0.25.
- **It covers storing the floats that it was given.** If you need its guarantee, store those floats with `from_float`, and don't read their texts again, since `from_text` can give another posit, which may miss the target.

Rounding is the Posit Standard's (2022): to the nearest pattern, with ties going to the even one, and stopping at the largest and smallest nonzero posits. Where exponent bits are cut off, "nearest" is by ratio and not by difference.

demo/main.stet is a longer tour, and bench/main.stet times the package. Build either with `stet build FILE -o tmp/main`. An operation takes about 5 to 25 ns. For a million samples, `recommend` takes about 0.2 s, and `report` 2 to 5 s.

## Reading text
`format.from_text(text)` reads one field, so split lines and fields first. The whole text has to be one of these:
- A decimal number, such as `4.5`, `-.5`, `3.`, `004.500` or `+45E-1`. That's an optional `+` or `-`, then at least one digit from 0 to 9 with at most one point, then an optional exponent. An exponent is `e` or `E`, an optional `+` or `-`, and one or more digits.
- `NaR`, spelled just so, with no sign.

Anything else fails with an `InvalidText { text }`, which holds the text just as it was given. That includes an empty text, spaces or line ends, separators between digits, hexadecimal, `inf` and `NaN`.

```stet
import numbers/posit { posit8 }

fn main() {
  for field in "0.1,NaR,1e999,inf".split(',') {
    x = posit8.from_text(field) catch refusal {
      Console.print("{refusal}")  // "inf" is neither a decimal number nor NaR
      continue
    }

    Console.print("{x}")  // 0.1015625, then NaR, then 16777216
  }
}
```

The text's exact value is rounded once, with no limit on its digits or its exponent, and a zero of either sign is zero. So the answer can differ from reading a float and calling `from_float`:
- In posit8, `1.06250000000000000001` gives 1.125. As a float it's the tie 1.0625, which gives 1.
- `1e999` gives `max_positive()` and `1e-999` gives `min_positive()`, though a float holds neither.

**A printed posit is only sure to read back in its own format.** To move it to another, read it in its own and then convert it, as in `posit32.from_text(text).convert(posit16)`.

A refusal prints its whole text, escaped so that nothing in it is hidden or acts on a terminal. So a field that begins with a byte order mark gives `"\u{feff}1.5" is neither a decimal number nor NaR`. Between the quotes:
- A backslash prints as `\\`, and a double quote as `\"`.
- A tab, a line feed and a carriage return print as `\t`, `\n` and `\r`.
- Every other character from the space to `~` prints as itself.
- Anything else prints as `\u{…}`, with its code point in lowercase hexadecimal and no leading zeros. That includes visible characters, since a typographic minus looks like a hyphen.

bench/reading.stet measured 0.3 s for a million ordinary fields, which is about ten times as long as by way of a float, and 2 s for numbers near 1e-280. A long text takes time in proportion to its length, and so does printing its refusal.

## Exact sums
A loop of `mul` and `add` rounds at every step, and in a small format it soon stalls. A quire holds a total exactly, and only rounds when it's read. `sum`, `dot` and `mul_add` give what a quire would.

```stet
import numbers/posit { Quire, posit8, posit16 }

fn main() {
  halves = List.filled(4000, posit8.from_float(0.5))
  Console.print("{posit8.dot(halves, halves)}")  // 1024, where a loop of mul and add gives 4

  var quire = Quire(posit8)
  for x in halves { quire.add_product(x, x) }
  Console.print("{quire.to_posit()} {quire.convert(posit16)}")  // 1024 1000

  quire.sub(posit8.from_int(1024))
  Console.print("{quire.to_posit()}")  // -24
}
```

| Call | What it does |
|-|-|
| `Quire(format)` | Makes a quire whose total is zero. A copy of a quire has a total of its own. |
| `quire.add(x)`, `sub(x)`, `add_product(x, y)`, `sub_product(x, y)`, `add_quire(other)`, `sub_quire(other)` | Changes the total in place, without rounding. |
| `quire.to_posit()`, `convert(format)` | Rounds the total once, to the quire's format or any other, and leaves the quire as it is. |
| `a == b`, `is_zero()`, `is_nar()` | Compares exact totals. Two NaR quires are equal, but quires of two formats never are. |

Unlike the Standard's quire, this one grows with its total, so it never fills up. It becomes NaR only from a NaR posit, even one that's multiplied by zero, or from a NaR quire, and then stays NaR.

bench/sums.stet measured these times for a million normally distributed terms. They're about the same in posit8, posit16 and posit32, and grow in proportion to the number of terms.

| Way | Time |
|-|-:|
| A loop of `mul` and `add` | 31 ms |
| `dot` | 11 ms |
| `sum`, or a loop of a quire's `add_product` | 42 ms |
| A loop of `mul_add` | 115 ms |

Zeros, NaRs and terms that cancel speed up the loop of `mul` and `add`, but `dot` kept up with it on those too.

## What's proved
These hold for every format and input.

Posits and arithmetic:
- Ordering a format's patterns as signed integers orders its numbers. A pattern is `bits()` read as a signed integer of the format's width. `less` follows that order, with NaR below every number.
- `zero`, `one`, `nar`, `min_positive` and `max_positive` are the values that they name.
- Each sum, difference, product, quotient, square root and conversion is the exact answer, correctly rounded. `to_float`, `neg` and `abs` are exact.
- A nonzero result never rounds to zero, and a large one never becomes NaR.

Reading text:
- `from_text` refuses just the texts that are neither a decimal number nor `NaR`, and its error holds the text. It gives NaR just for `NaR`, zero just for a zero, and otherwise the text's exact value, correctly rounded.
- Whatever a posit prints reads back as that posit, in its own format, but only half of that is proved: a decimal number within one part in 2^32 of a posit reads as it. That a posit prints as such a number, or as `NaR`, is only tested.
- A printed refusal has only characters from the space to `~`, and undoing the escapes between its quotes gives exactly the refused text.

Exact sums:
- A quire starts at zero, and adding or subtracting a posit, a product or a quire changes its total by exactly that much, however large the total is. It's NaR just when something that went into it was.
- A quire's reading in any format, a `sum`, a `dot` and a `mul_add` are each the exact answer, correctly rounded. Each is zero just when that answer is, and NaR just when an operand is.
- Those answers don't depend on the order of the terms, or on how they were split among quires.
- Two quires are equal just when they have the same format, and either have the same total or are both NaR. `is_zero` is true just when the total is exactly zero.
- `dot` refuses just the lists whose lengths differ, and gives both lengths.

Choosing a format:
- A recommended format meets the target on every sample, going by the exact error of storing it with `from_float`. No narrower format does, and if none is recommended, no format does.
- Of the formats of its width, the recommended one has the least worst error, rounded up to a float, and then the smallest exponent size.
- `measure` gives the exact count of misses, the largest error, and the first sample that has it. For those last two, each exact error is rounded up to a float.
- Each row of a `report` has the best format of its width, by the least worst error, then the fewest misses, and then the smallest exponent size. Its figures are those that `measure` gives for that format.
- `report` recommends what `recommend` does. If a format is recommended, it is the last row and has no misses. Every other row has some.
- `measure`, `recommend` and `report` refuse just an empty list, a sample or a limit that isn't finite, and a negative limit. A refusal names a fault that's really there, and `not_finite` has the index of the first such sample.

Every call ends, and none panics, including printing, unless it mixes formats. Arithmetic and `less` need operands of one format, and `sum`, `dot` and a quire need them in their own format. So `posit16.dot` panics on two lists of posit8s.

Your program can call the package under `must not panic` and `must terminate`, and its own claims can rely on what's proved here. Its first `stet prove` then takes about a minute. test/importer.sh proves such a program as a separate project. One claim needs an exception: a function that calls `from_text` can only claim `never panics except ["deep recursion"]`, which leaves out running out of stack.

The proofs stop at the values that the calls return, and say nothing of time or memory. They take two things on trust:
- The definitions that they're written in. src/definition.stet says what a pattern's value, a decimal number and correct rounding mean. Totals and errors are defined beside the calls that compute them, and src/escaping.stet says how escapes are undone.
- The claims of Stet's `big` package, which holds a quire's total and a text's digits.

## What's only tested
- That the definition is the standard's. The tests compare the package with published values, and with a separate model in exact fractions: on every pair of posits up to 8 bits, every square root up to 16 bits, and edge cases and random ones up to 32.
- That the claims about quires and sums define totals as they should. They're compared with that model on edge cases in every format, on random terms that cancel, on totals far beyond any format's range, and on every `mul_add` up to 5 bits.
- That the definition of a decimal number is the one above. `from_text` is compared with that model and a separate parser: on every text of up to five characters from a set of eight, on random numbers, and at and beside rounding boundaries in every format. test/long_texts.sh reads texts of a hundred million digits.
- That a refusal spells each character just as listed above, and not by another escape that means the same. It's compared with a model on every character, and on random texts. test/long_texts.sh prints the refusals of texts of a hundred million bytes.
- That whatever a posit prints reads back as that posit: for every posit up to 12 bits, every posit16, and edge cases and random ones in every wider format.
- That the claims in src/target.stet define errors as they should. `measure`, `recommend` and `report` are compared with that model in every format, on lists of random, tied and extreme samples.
- That arithmetic, including quires, sums and reading text, uses integer operations alone. test/integer_only.py builds every function that neither takes nor returns a float, and looks for float instructions in its machine code and in all that it calls. It needs Python and objdump, and is skipped on a processor other than x86-64. It reads an unoptimized build, and leaves out printing.
- That arithmetic, `less`, quires and sums panic on operands of two formats, which is checked at run time on every call, and that posits of two formats are never equal.
- That changing a copy of a quire leaves the original alone, which the language sees to.
- What's printed: that a posit and a report's figures read back as the same numbers, apart from a report's errors, which are rounded up to three digits.

The times above are only measured. No test checks them.
