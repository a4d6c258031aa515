// Times each operation on a million numbers, and the choice of a format for as many samples.
import posit { Format, Target, posit8, posit16, posit32 }
import random
import ./timer { count, time, time_each }

fn time_format(format: Format, samples: [F64]) {
  Console.print("{format}")
  left = samples.map(sample => format.from_float(sample))
  right = left.reversed()
  time_each("from_float", at => format.from_float(samples[at]))
  time_each("convert", at => left[at].convert(posit8))
  time_each("add", at => left[at].add(right[at]))
  time_each("mul", at => left[at].mul(right[at]))
  time_each("div", at => left[at].div(right[at]))
  time_each("sqrt", at => left[at].abs().sqrt())
}

fn width_of(format: Format?) -> Int { format?.width else 0 }

fn time_choice(name: Str, samples: [F64]) {
  target = Target.relative(0.01)
  chosen = posit.recommend(samples, target).map(format => "{format}") else "no format"
  Console.print("{name}: {chosen}")
  time("recommend", first => width_of(posit.recommend(samples[first..], target)))
  time("report", first => width_of(posit.report(samples[first..], target).recommended))
}

fn main() {
  var rng = random.new(1)
  samples = List.filled_by(count, _ => rng.normal())
  for format in [posit8, posit16, posit32] { time_format(format, samples) }
  time_choice("Normal samples", samples)

  // This is hard for a search, since every format holds all but the last sample.
  time_choice("A late outlier", List.filled(count - 1, 0.9999) + [1e300])
}
