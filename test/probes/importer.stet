// A program that calls every function of the package, and relies on the rules that it proves.
// test/importer.sh proves it as a project of its own.

must not panic
must terminate

import posit { Format, Posit, Target, posit16 }

fn larger(a: Posit, b: Posit) -> Posit {
  require a.format == b.format

  claim if not a.is_nar() and not b.is_nar() { result.value() == max(a.value(), b.value()) }

  if a.less(b) { b } else { a }
}

fn square(x: Posit) -> Posit {
  claim result.is_zero() == x.is_zero() and result.is_nar() == x.is_nar()

  x.mul(x)
}

fn suits(format: Format, samples: [F64], target: Target) -> Bool {
  claim if succeeds { result == format.holds_all(samples, target) }

  format.measure(samples, target).misses == 0
}

fn choose(samples: [F64], target: Target, by_report: Bool) -> Format? {
  claim if succeeds and result is some(format) { format.holds_all(samples, target) }

  // A recommendation's ties still go to the smallest exponent, with no need to count misses.
  claim if succeeds and result is some(format) {
    every other: Format {
      if other.width == format.width and other.exponent_size < format.exponent_size {
        format.is_more_accurate(other, samples, target)
      }
    }
  }

  if by_report { return posit.report(samples, target).recommended }
  posit.recommend(samples, target)
}

// Someone who picks a format from a report is never sent to a worse one, as `measure` judges it.
fn beats_its_row(format: Format, samples: [F64], target: Target) -> Bool {
  claim if succeeds { not result }

  report = posit.report(samples, target)
  row = report.fits.get(Int(format.width) - 2) else return false
  fit = format.measure(samples, target)
  fit.worst_error < row.worst_error
    or (fit.worst_error == row.worst_error and fit.misses < row.misses)
}

fn compute(format: Format, n: Int) {
  x = format.from_int(n)
  y = square(x).add(format.one()).sqrt().div(format.max_positive()).sub(format.min_positive())
  z = larger(y.neg().abs(), format.zero())
  Console.print("{z.convert(posit16)} {z.is_zero()} {z.is_nar()}")
  Console.print("{format.from_float(z.to_float())} {format.from_bits(z.bits()) else format.nar()}")
}

fn main() {
  n = Env.args().size
  format = Format(n)
  compute(format, n)

  samples = [1.0, F64(n)]
  target = Target.relative(F64(n))
  Console.print("{target.limit()} {suits(format, samples, target)}")
  Console.print("{choose(samples, target, by_report: n > 8) else posit16}")
  Console.print("{posit.report(samples, target)}")
  Console.print("{beats_its_row(format, samples, target)}")
}
