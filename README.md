# posit
Posit numbers of 2 to 32 bits, with 0 to 5 exponent bits, as a Stet package. A posit is most precise near one, and trades precision for range away from it. The package does correctly rounded arithmetic with integer operations alone, and finds the narrowest format that suits your data.

Add it to a project with `stet add PATH/TO/THIS/FOLDER numbers/posit`.

```stet
import numbers/posit { Format, posit16 }

fn main() {
  format = Format(8, 1)  // 8 bits, with an exponent of 1 bit
  x = format.from_float(1.5).mul(format.from_int(3))
  Console.print("{x} is {x.bits().to_radix(2, 8)}")  // 4.5 is 01100001
  Console.print("{x.sqrt()} {x.convert(posit16).sqrt()}")  // 2.125 2.12109375

  if posit.recommend([0.82, -0.31, 0.057, 1.9], :relative(0.03)) is some(best) {
    Console.print("{best}")  // posit<9,1>
  }
}
```

| Call | What it does |
|-|-|
| `Format(width, exponent_size = 2)` | Chooses a format, or fails if it's out of range. `posit8`, `posit16` and `posit32` are the standard ones. |
| `format.from_float(x)`, `from_int(n)`, `x.convert(format)` | Rounds a number to a format. An infinity or a NaN becomes the invalid value, NaR. |
| `format.zero()`, `one()`, `nar()`, `min_positive()`, `max_positive()` | Returns a special value. |
| `x.add(y)`, `sub(y)`, `mul(y)`, `div(y)`, `sqrt()`, `neg()`, `abs()` | Computes. NaR comes only from a NaR, a zero divisor or the root of a negative number. |
| `x == y`, `x.less(y)`, `is_zero()`, `is_nar()` | Compares. To sort, use `x.pattern`, which is the bits as a signed integer. |
| `x.to_float()`, `x.bits()`, `format.from_bits(bits)` | Converts without loss. A `Posit` carries its format, so store its `bits()` to save space. |
| `posit.recommend(samples, target)` | Returns the narrowest format that meets the target on every sample, or none. |
| `posit.report(samples, target)` | Returns that, with the best format of each width up to it. It prints as a table. |
| `format.measure(samples, target)` | Returns one format's worst error, the sample that has it, and how many samples miss. |

Arithmetic and `less` panic on posits of two different formats, so `convert` one first. A target is `:relative(limit)` or `:absolute(limit)`. The last three calls fail if there are no samples, if a sample or the limit isn't finite, or if the limit is negative.

The best format of a width is chosen by these, in order:
1. The least worst error, rounded up to a float. Two errors that round up to the same float are a tie, but two that merely print alike are not.
2. The fewest misses.
3. The smallest exponent size.

Rounding is the Posit Standard's (2022): to the nearest pattern, with ties going to the even one, and stopping at the largest and smallest nonzero posits. Where exponent bits are cut off, "nearest" is by ratio and not by difference.

demo/main.stet is a longer tour, and bench/main.stet times the package. Build either with `stet build FILE -o tmp/main`. An operation takes about 5 to 25 ns. For a million samples, `recommend` takes about 0.2 s, and `report` 2 to 5 s.

## What's proved
These hold for every format and input. src/definition.stet says what a pattern's value and correct rounding mean.
- Ordering a format's patterns as signed integers orders its numbers. A pattern is `bits()` read as a signed integer. `less` follows that order, with NaR below every number.
- `zero`, `one`, `nar`, `min_positive` and `max_positive` are the values that they name.
- Each sum, difference, product, quotient, square root and conversion is the exact answer, correctly rounded. `to_float`, `neg` and `abs` are exact.
- A nonzero result never rounds to zero, and a large one never becomes NaR.
- A recommended format meets the target on every sample, going by the exact error. No narrower format does, and if none is recommended, no format does.
- Of the formats of its width, the recommended one has the least worst error, rounded up to a float, and then the smallest exponent.
- `measure` gives the exact count of misses, the largest exact error rounded up to a float, and the first sample that has that error.
- Each row of a `report` has the best format of its width, in the order above, and that format's figures, which are right as `measure`'s are. No format of that width has a smaller worst error, and none with the same worst error has fewer misses.
- `report` recommends what `recommend` does. If a format is recommended, it is the last row and has no misses. Every other row has some.
- `measure`, `recommend` and `report` refuse just the samples and limits that are listed above. A refusal names a fault that's really there, and `not_finite` has the index of the first such sample.
- Every call ends. None panics, including printing, unless it's arithmetic or `less` on posits of two formats.

Your program can call the package under `must not panic` and `must terminate`, and its own claims can rely on these. Its first `stet prove` then takes about a minute. test/importer.sh proves such a program as a separate project.

The proofs stop at the values that the calls return. They take src/definition.stet on trust, and say nothing of time or memory.

## What's only tested
- That the definition is the standard's. The tests compare the package with published values, and with a separate model in exact fractions: on every pair of posits up to 8 bits, every square root up to 16 bits, and edge cases and random ones up to 32.
- That the claims in src/fit.stet define errors as they should. `measure`, `recommend` and `report` are compared with that model in every format, on lists of random, tied and extreme samples.
- That arithmetic uses integer operations alone. test/integer_only.py builds every function that neither takes nor returns a float, and looks for float instructions in its machine code and in all that it calls. It needs Python and objdump, and is skipped on a processor other than x86-64. It reads an unoptimized build, and leaves out printing.
- That arithmetic and `less` panic on posits of two formats, which is checked at run time on every call, and that such posits are never equal.
- What's printed: that a posit and a report's figures read back as the same numbers, apart from a report's errors, which are rounded up to three digits.
