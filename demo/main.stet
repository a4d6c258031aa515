// A tour of the package: arithmetic in three formats, tapered precision, and a choice of format.
import posit { Format, Posit, posit8, posit16, posit32 }

fn hypotenuse(a: Posit, b: Posit) -> Posit { a.mul(a).add(b.mul(b)).sqrt() }

fn show_arithmetic() {
  Console.print("The hypotenuse of 1.5 and 2.5:")
  for format in [posit8, posit16, posit32] {
    length = hypotenuse(format.from_float(1.5), format.from_float(2.5))
    Console.print("  {length} in {format}")
  }
}

fn show_taper(format: Format) {
  Console.print("\nSquaring again and again in {format} never reaches NaR or zero:")
  var large = format.from_float(1.5), small = format.from_float(0.75)
  for _ in 0..8 {
    Console.print("  {with_bits(large).pad_end(20)}{with_bits(small)}")
    (large, small) = (large.mul(large), small.mul(small))
  }
}

fn with_bits(x: Posit) -> Text { "{x.bits().to_radix(2, x.format.width)} {x}" }

fn choose_format() {
  weights = [0.82, -0.31, 0.057, 1.9, -0.44, 0.0, -2.6, 0.13]
  Console.print("\nStoring {weights} to within 3%:")
  report = posit.report(weights, :relative(0.03))
  Console.print("{report}")
  if report.recommended is some(format) {
    Console.print("They become {weights.map(weight => format.from_float(weight))}.")
  }
}

fn main() {
  show_arithmetic()
  show_taper(Format(8, 1))
  choose_format()
}
