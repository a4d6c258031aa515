// Times each operation on a million numbers, and the choice of a format for as many samples.
import posit { Format, Posit, posit8, posit16, posit32 }
import random

const count = 1_000_000

// The checksum is printed so that the compiler can't drop the work.
fn time_operation(name: Str, operation: fn(Int) -> Posit) {
  start = Clock.monotonic()
  var checksum = 0
  for at in 0..count { checksum += operation(at).pattern }
  nanoseconds = (Clock.monotonic() - start).float_seconds() * 1e9 / F64(count)
  Console.print(
    "  {name.pad_end(11)}{nanoseconds.to_fixed(1).pad_start(5)} ns  (checksum {checksum})"
  )
}

fn time_format(format: Format, samples: [F64]) {
  Console.print("{format}")
  left = samples.map(sample => format.from_float(sample))
  right = left.reversed()
  time_operation("from_float", at => format.from_float(samples[at]))
  time_operation("convert", at => left[at].convert(posit8))
  time_operation("add", at => left[at].add(right[at]))
  time_operation("mul", at => left[at].mul(right[at]))
  time_operation("div", at => left[at].div(right[at]))
  time_operation("sqrt", at => left[at].abs().sqrt())
}

fn time_choice(name: Str, choose: fn() -> Format? fails posit.FitError) {
  start = Clock.monotonic()
  chosen = choose().map(format => "{format}") else "no format"
  Console.print("{name}: {chosen} in {(Clock.monotonic() - start).ms()} ms")
}

fn main() {
  var rng = random.new(1)
  samples = List.filled_by(count, _ => rng.normal())
  for format in [posit8, posit16, posit32] { time_format(format, samples) }

  // This is hard for a search, since every format holds all but the last sample.
  late_outlier = List.filled(count - 1, 0.9999) + [1e300]
  time_choice("recommend", () => posit.recommend(samples, :relative(0.01)))
  time_choice("report", () => posit.report(samples, :relative(0.01)).recommended)
  time_choice("recommend, late outlier", () => posit.recommend(late_outlier, :relative(0.01)))
  time_choice("report, late outlier", () => posit.report(late_outlier, :relative(0.01)).recommended)
}
