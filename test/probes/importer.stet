// A program that calls every function of the package, and relies on the rules that it proves.
// test/importer.sh proves it as a project of its own.

must not panic
must terminate

import posit { Format, InvalidText, Posit, Quire, Target, posit16 }

fn larger(a: Posit, b: Posit) -> Posit {
  require a.format == b.format

  claim if not a.is_nar() and not b.is_nar() { result.value() == max(a.value(), b.value()) }

  if a.less(b) { b } else { a }
}

fn square(x: Posit) -> Posit {
  claim result.is_zero() == x.is_zero() and result.is_nar() == x.is_nar()

  x.mul(x)
}

fn suits(format: Format, samples: [F64], target: Target) -> Bool {
  claim if succeeds { result == format.holds_all(samples, target) }

  format.measure(samples, target).misses == 0
}

fn choose(samples: [F64], target: Target, by_report: Bool) -> Format? {
  claim if succeeds and result is some(format) { format.holds_all(samples, target) }

  // A recommendation's ties still go to the smallest exponent, with no need to count misses.
  claim if succeeds and result is some(format) {
    every other: Format {
      if other.width == format.width and other.exponent_size < format.exponent_size {
        format.is_more_accurate(other, samples, target)
      }
    }
  }

  if by_report { return posit.report(samples, target).recommended }
  posit.recommend(samples, target)
}

// Someone who picks a format from a report is never sent to a worse one, as `measure` judges it.
fn beats_its_row(format: Format, samples: [F64], target: Target) -> Bool {
  claim if succeeds { not result }

  report = posit.report(samples, target)
  row = report.fits.get(Int(format.width) - 2) else return false
  fit = format.measure(samples, target)
  fit.worst_error < row.worst_error
    or (fit.worst_error == row.worst_error and fit.misses < row.misses)
}

fn compute(format: Format, n: Int) {
  x = format.from_int(n)
  y = square(x).add(format.one()).sqrt().div(format.max_positive()).sub(format.min_positive())
  z = larger(y.neg().abs(), format.zero())
  Console.print("{z.convert(posit16)} {z.is_zero()} {z.is_nar()}")
  Console.print("{format.from_float(z.to_float())} {format.from_bits(z.bits()) else format.nar()}")
}

// However a list is split between two quires, joining them gives its sum.
fn sum_in_two_parts(format: Format, terms: [Posit], is_first: [Bool]) -> Posit {
  require is_first.size == terms.size, every x in terms { x.format == format }

  claim result == format.sum(terms) by {
    if not result.is_nar() {
      posit.rounding_is_unique(result, format.sum(terms), posit.exact_sum(terms))
    }
  }

  var first = Quire(format), second = Quire(format)
  for at, x in terms {
    invariant (first.is_nar() or second.is_nar()) == terms[..at].any(term => term.is_nar())
    invariant first.is_nar()
      or second.is_nar()
      or first.value() + second.value() == posit.exact_sum(terms[..at])

    if is_first[at] { first.add(x) } else { second.add(x) }
  }

  first.add_quire(second)
  first.to_posit()
}

// A term survives beside any other, however large.
fn hide_and_recover(start: Quire, x: Posit, y: Posit) -> Quire {
  require x.format == start.format, y.format == start.format

  claim result.format == start.format
  claim if not x.is_nar() and not y.is_nar() { result == start } by {
    posit.quires_are_equal_by_value(result, start)
  }

  var quire = start
  quire.add_product(x, y)
  quire.sub(x)
  quire.sub_product(x, y)
  quire.add(x)
  quire
}

fn differ(a: Quire, b: Quire) -> Bool {
  require a.format == b.format

  claim if not a.is_nar() and not b.is_nar() { result == (a.value() != b.value()) }

  var difference = copy a
  difference.sub_quire(b)
  not difference.convert(posit16).is_zero()
}

fn fuses_as_a_dot_product(x: Posit, y: Posit, z: Posit) -> Bool {
  require x.format == y.format, x.format == z.format

  claim succeeds and result

  fused = x.mul_add(y, z)
  (left, right) = ([x, z], [y, x.format.one()])
  dot = x.format.dot(left, right)
  proof if not fused.is_nar() {
    prove posit.exact_dot(left, right) == x.exact_product(y) + z.value()
    posit.rounding_is_unique(fused, dot, x.exact_product(y) + z.value())
  }

  fused == dot
}

fn sums_alike(format: Format, x: Posit, y: Posit, z: Posit) -> Bool {
  require x.format == format, y.format == format, z.format == format

  claim result

  (forward, backward) = (format.sum([x, y, z]), format.sum([z, y, x]))
  proof posit.sum_ignores_order(format, [x, y, z], [z, y, x])
  forward == backward
}

fn dots_alike(format: Format, x: Posit, y: Posit, z: Posit) -> Bool {
  require x.format == format, y.format == format, z.format == format

  claim succeeds and result

  (forward, backward) = (format.dot([x, y], [y, z]), format.dot([y, x], [z, y]))
  proof {
    prove posit.paired([x, y], [y, z]) == [(x, y), (y, z)]
    prove posit.paired([y, x], [z, y]) == [(y, z), (x, y)]
    posit.dot_ignores_order(format, [x, y], [y, z], [y, x], [z, y])
  }

  forward == backward
}

fn accumulate(format: Format, n: Int) {
  terms = Env.args().map(arg => format.from_int(arg.to_int() else n))
  x = sum_in_two_parts(format, terms, terms.map(term => term.pattern > 0))
  y = format.dot(terms, terms.reversed()) catch mismatch {
    Console.print("{mismatch}")
    format.nar()
  }

  quire = hide_and_recover(Quire(format), x, y)
  Console.print("{quire.is_zero()} {quire.is_nar()} {differ(quire, Quire(format))}")
  Console.print("{quire == Quire(format)} {fuses_as_a_dot_product(x, y, format.sum(terms))}")
  Console.print("{sums_alike(format, x, y, x.neg())} {dots_alike(format, x, y, x.neg())}")
}

// However small or large a weight is, reading it keeps its sign, and gives neither zero nor NaR.
fn read_weight(format: Format, field: Str) -> Posit {
  claim if posit.numeral(field) is some(number) and number.coefficient > 0 {
    succeeds
      and not result.is_zero()
      and not result.is_nar()
      and (result.pattern < 0) == number.is_negative
  }

  format.from_text(field)
}

// Whatever a field held, its message can't start a new line or an escape code.
fn message(refusal: InvalidText) -> Text {
  claim not result.has('\n') and not result.has('\r') and not result.has(0x1b)

  "{refusal}"
}

// Nor can it be taken for the message of another field.
pub proof fn messages_differ(a: InvalidText, b: InvalidText) {
  claim if message(a) == message(b) { a.text == b.text }

  utf8_back(a.text, b.text)
}

fn read_fields(format: Format) {
  for arg in Env.args() {
    x = read_weight(format, "{arg}") catch refusal {
      Console.print(message(refusal))
      continue
    }

    Console.print("{x}")
  }
}

fn main() {
  n = Env.args().size
  format = Format(n)
  compute(format, n)
  accumulate(format, n)
  read_fields(format)

  samples = [1.0, F64(n)]
  target = Target.relative(F64(n))
  Console.print("{target.limit()} {suits(format, samples, target)}")
  Console.print("{choose(samples, target, by_report: n > 8) else posit16}")
  Console.print("{posit.report(samples, target)}")
  Console.print("{beats_its_row(format, samples, target)}")
}
