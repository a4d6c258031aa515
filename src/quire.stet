// The quire, which adds up posits and their products exactly, and only rounds when it's read.

part of posit

// The total counts units of 2^format.quire_exponent(), and is none for NaR. It grows as it needs
// to, so unlike the standard's quire, this one never fills up.
pub type Quire { pub readonly format: Format, total: Integer? }

// A total has just one representation, so comparing the fields compares the numbers.
Quire is Equal

// The place of the last bit in a product of the two smallest magnitudes.
fn Format.quire_exponent(self) -> Int { -2 * (@max_scale() + fraction_size) }

// The total, in the same units as a posit's value, or 0 for NaR. This is only for claims.
pub spec fn Quire.value(self) -> Int {
  total = @total else return 0
  total.value() * two_to(@format.quire_exponent())
}

// The product in those units, or 0 if either posit is NaR. This is only for claims.
pub spec fn Posit.exact_product(self, other: Posit) -> Int {
  opaque

  // The units are so small that the division never has a remainder.
  claim if not @is_nar() and not other.is_nar() {
    result * two_to(0) == @value() * other.value()
  } by {
    product_is_whole(self, other)
  }

  if @is_nar() or other.is_nar() { 0 } else { @value() * other.value() / two_to(0) }
}

pub proof fn quires_are_equal_by_value(a: Quire, b: Quire) {
  claim (a == b) == (a.format == b.format and a.is_nar() == b.is_nar() and a.value() == b.value())

  if a.total is some(left) and b.total is some(right) { left.equals_by_value(right) }
}

// It starts at zero.
pub fn Quire.new(format: Format) -> Quire {
  claim result.format == format and not result.is_nar() and result.value() == 0

  Quire { format, total: Integer.from_int(0) }
}

pub fn Quire.is_nar(self) -> Bool { @total is none }

pub fn Quire.is_zero(self) -> Bool {
  claim result == (not @is_nar() and @value() == 0)

  @total is some(total) and total.is_zero()
}

pub fn Quire.add(edit self, x: Posit) {
  require x.format == @format

  claim @format == old @format
  claim @is_nar() == ((old self).is_nar() or x.is_nar())
  claim if not @is_nar() { @value() == (old self).value() + x.value() }

  @add_product(x, @format.one())
}

pub fn Quire.sub(edit self, x: Posit) {
  require x.format == @format

  claim @format == old @format
  claim @is_nar() == ((old self).is_nar() or x.is_nar())
  claim if not @is_nar() { @value() == (old self).value() - x.value() }

  @add(x.neg())
}

pub fn Quire.add_product(edit self, x: Posit, y: Posit) {
  require x.format == @format, y.format == @format

  claim @format == old @format
  claim @is_nar() == ((old self).is_nar() or x.is_nar() or y.is_nar())
  claim if not @is_nar() { @value() == (old self).value() + x.exact_product(y) }

  if x.is_nar() or y.is_nar() {
    @total = none
  } else if not x.is_zero() and not y.is_zero() {
    @add_term(product_term(x, y))
  }
}

pub fn Quire.sub_product(edit self, x: Posit, y: Posit) {
  require x.format == @format, y.format == @format

  claim @format == old @format
  claim @is_nar() == ((old self).is_nar() or x.is_nar() or y.is_nar())
  claim if not @is_nar() { @value() == (old self).value() - x.exact_product(y) }

  @add_product(x.neg(), y)
}

pub fn Quire.add_quire(edit self, other: Quire) {
  require other.format == @format

  claim @format == old @format
  claim @is_nar() == ((old self).is_nar() or other.is_nar())
  claim if not @is_nar() { @value() == (old self).value() + other.value() }

  @total = if @total is some(a) and other.total is some(b) { a.add(b) } else { none }
}

pub fn Quire.sub_quire(edit self, other: Quire) {
  require other.format == @format

  claim @format == old @format
  claim @is_nar() == ((old self).is_nar() or other.is_nar())
  claim if not @is_nar() { @value() == (old self).value() - other.value() }

  @total = if @total is some(a) and other.total is some(b) { a.sub(b) } else { none }
}

// Rounds the total to the quire's own format.
pub fn Quire.to_posit(self) -> Posit {
  claim result.format == @format
  claim result.is_nar() == @is_nar() and result.is_zero() == @is_zero()
  claim if not @is_nar() { result.is_rounded_ratio(@value(), 1) }

  @convert(@format)
}

// Rounds the total straight to any format.
pub fn Quire.convert(self, format: Format) -> Posit {
  claim result.format == format
  claim result.is_nar() == @is_nar() and result.is_zero() == @is_zero()
  claim if not @is_nar() { result.is_rounded_ratio(@value(), 1) }

  total = @total else return format.nar()
  if total.is_zero() { return format.zero() }
  if magnitude.truncate_big(total.magnitude, @format.quire_exponent()) is some(number) {
    return format.round(total.negative, number)
  }

  proof huge_rounds_to_largest(format, @value().abs())
  if total.negative { format.max_positive().neg() } else { format.max_positive() }
}

// The number whole * 2^shift, in a quire's units.
data Term { whole: i128, shift: Size }

spec fn Term.value(self, format: Format) -> Int {
  @whole * two_to(format.quire_exponent() + @shift)
}

fn Quire.add_term(edit self, term: Term) {
  claim @format == old @format and @is_nar() == (old self).is_nar()
  claim if not @is_nar() { @value() == (old self).value() + term.value(@format) }

  proof definition.two_to_scales(@format.quire_exponent(), term.shift)
  @total = @total?.add(Integer.from_i128(term.whole).shl(term.shift))
}

// The product of two significands has at most this many bits.
const product_size = 2 * (fraction_size + 1)

inline fn product_term(x: Posit, y: Posit) -> Term {
  require x.format == y.format, not x.is_nar(), not y.is_nar(), not x.is_zero(), not y.is_zero()

  claim result.value(x.format) == x.exact_product(y)
  claim -1 << product_size < result.whole < 1 << product_size
    and result.shift <= 4 * x.format.max_scale()

  (a, b) = (x.magnitude(), y.magnitude())
  whole = a.significand * b.significand
  proof {
    magnitude.values_multiply(a, b)
    size = whole * two_to(a.scale + b.scale - 2 * fraction_size)
    prove x.value() * y.value()
      == if signs_differ(x, y) { -(a.value() * b.value()) } else { a.value() * b.value() }
    prove x.exact_product(y) == if signs_differ(x, y) { -size } else { size }
  }

  Term {
    whole: if signs_differ(x, y) { -whole } else { whole },
    shift: a.scale + b.scale + 2 * x.format.max_scale(),
  }
}
