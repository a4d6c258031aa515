// Posits as the Posit Standard defines them, in exact fractions. It's slow and plain, and computes
// nothing by the package's code.
import big { Integer }
import posit { Format }

// The denominator is positive.
pub data Fraction { numerator: Integer, denominator: Integer }

// Returns whole * 2^exponent.
pub fn scaled(whole: Int, exponent: Int = 0) -> Fraction {
  Fraction {
    numerator: Integer.from_int(whole).shl(max(exponent, 0)),
    denominator: Integer.from_int(1).shl(max(-exponent, 0)),
  }
}

pub fn exactly(x: F64) -> Fraction {
  (fraction, exponent) = x.frexp()
  scaled(fraction.ldexp(53).to_int() else panic("not finite"), exponent - 53)
}

pub fn Fraction.sign(self) -> Int { @numerator.sign() }
pub fn Fraction.neg(self) -> Fraction { Fraction { ..self, numerator: @numerator.neg() } }

pub fn Fraction.abs(self) -> Fraction { Fraction { ..self, numerator: @numerator.abs() } }

pub fn Fraction.compare(self, other: Fraction) -> Int {
  @numerator.mul(other.denominator).compare(other.numerator.mul(@denominator))
}

pub fn Fraction.add(self, other: Fraction) -> Fraction {
  Fraction {
    numerator: @numerator.mul(other.denominator).add(other.numerator.mul(@denominator)),
    denominator: @denominator.mul(other.denominator),
  }
}

pub fn Fraction.mul(self, other: Fraction) -> Fraction {
  Fraction {
    numerator: @numerator.mul(other.numerator),
    denominator: @denominator.mul(other.denominator),
  }
}

pub fn Fraction.reciprocal(self) -> Fraction? {
  if @sign() == 0 { return none }
  Fraction { numerator: @denominator.mul_int(@sign()), denominator: @numerator.abs() }
}

pub fn nar(format: Format) -> Int { -(1 << (Int(format.width) - 1)) }

// Returns none for NaR.
pub fn value(format: Format, pattern: Int) -> Fraction? {
  if pattern == nar(format) { return none }
  read_pattern(format.width, format.exponent_size, pattern)
}

fn read_pattern(width: Int, exponent_size: Int, pattern: Int) -> Fraction {
  if pattern == 0 { return scaled(0) }

  // The bits after the sign, with the first at the end, where it's popped from.
  var bits = List.filled_by(width - 1, place => (pattern.abs() >> place) & 1)
  first = bits.pop()
  var run = 1
  while bits.pop() == first { run += 1 }

  var scale = if first == 1 { run - 1 } else { -run }
  for _ in 0..exponent_size { scale = 2 * scale + (bits.pop() else 0) }

  var whole = 1
  for bit in reverse bits { whole = 2 * whole + bit }
  scaled(pattern.sign() * whole, scale - bits.size)
}

pub fn round(format: Format, x: Fraction) -> Int {
  if x.sign() == 0 { return 0 }
  positive = if x.sign() < 0 { x.neg() } else { x }
  x.sign() * round_positive(format, other => positive.compare(other))
}

// Rounds a positive number that's known only by how it compares with fractions.
pub fn round_positive(format: Format, compare: fn(Fraction) -> Int) -> Int {
  width = Int(format.width)
  largest = -nar(format) - 1
  below =
    largest.partition_point(at => compare(read_pattern(width, format.exponent_size, at + 1)) >= 0)
  if below == 0 { return 1 }
  if below == largest { return largest }

  side = compare(boundary_above(format, below))
  if side < 0 or (side == 0 and below % 2 == 0) { below } else { below + 1 }
}

// Where rounding changes from a pattern to the next: its bits, followed by a one.
pub fn boundary_above(format: Format, pattern: Int) -> Fraction {
  read_pattern(Int(format.width) + 1, format.exponent_size, 2 * pattern + 1)
}
