// The quire, which adds up posits and their products exactly, and only rounds when it's read.

part of posit

// The total counts units of 2^format.quire_exponent(), and is none for NaR. It grows as it needs
// to, so unlike the standard's quire, this one never fills up.
pub type Quire { pub readonly format: Format, total: Integer? }

// A total has just one representation, so comparing the fields compares the numbers.
Quire is Equal

// The place of the last bit in a product of the two smallest magnitudes.
fn Format.quire_exponent(self) -> Int { -2 * (@max_scale() + fraction_size) }

// It starts at zero.
pub fn Quire.new(format: Format) -> Quire { Quire { format, total: Integer.from_int(0) } }

pub fn Quire.is_nar(self) -> Bool { @total is none }

pub fn Quire.is_zero(self) -> Bool { @total is some(total) and total.is_zero() }

pub fn Quire.add(edit self, x: Posit) {
  require x.format == @format

  @add_product(x, @format.one())
}

pub fn Quire.sub(edit self, x: Posit) {
  require x.format == @format

  @add(x.neg())
}

pub fn Quire.add_product(edit self, x: Posit, y: Posit) {
  require x.format == @format, y.format == @format

  if x.is_nar() or y.is_nar() {
    @total = none
  } else if not x.is_zero() and not y.is_zero() {
    @add_term(product_term(x, y))
  }
}

pub fn Quire.sub_product(edit self, x: Posit, y: Posit) {
  require x.format == @format, y.format == @format

  @add_product(x.neg(), y)
}

pub fn Quire.add_quire(edit self, other: Quire) {
  require other.format == @format

  @total = if @total is some(a) and other.total is some(b) { a.add(b) } else { none }
}

pub fn Quire.sub_quire(edit self, other: Quire) {
  require other.format == @format

  @total = if @total is some(a) and other.total is some(b) { a.sub(b) } else { none }
}

// Rounds the total to the quire's own format.
pub fn Quire.to_posit(self) -> Posit { @convert(@format) }

// Rounds the total straight to any format.
pub fn Quire.convert(self, format: Format) -> Posit {
  total = @total else return format.nar()
  if total.is_zero() { return format.zero() }
  if magnitude.truncate_big(total.magnitude, @format.quire_exponent()) is some(number) {
    return format.round(total.negative, number)
  }

  if total.negative { format.max_positive().neg() } else { format.max_positive() }
}

// The number whole * 2^shift, in a quire's units.
data Term { whole: i128, shift: Size }

fn Quire.add_term(edit self, term: Term) {
  @total = @total?.add(Integer.from_i128(term.whole).shl(term.shift))
}

inline fn product_term(x: Posit, y: Posit) -> Term {
  require x.format == y.format, not x.is_nar(), not y.is_nar(), not x.is_zero(), not y.is_zero()

  (a, b) = (x.magnitude(), y.magnitude())
  whole = a.significand * b.significand
  Term {
    whole: if signs_differ(x, y) { -whole } else { whole },
    shift: a.scale + b.scale + 2 * x.format.max_scale(),
  }
}
