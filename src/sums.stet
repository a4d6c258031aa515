// Calls that give what a quire would: the exact answer, rounded once.

part of posit

// The lengths of the two lists that a dot product was asked for.
pub data LengthMismatch { left: Size, right: Size }

// The sum of an empty list is zero.
pub fn Format.sum(self, terms: [Posit]) -> Posit {
  require every x in terms { x.format == self }

  var quire = Quire(self)
  for x in terms { quire.add(x) }
  quire.to_posit()
}

// Lists of different lengths are refused, whatever they hold.
pub fn Format.dot(self, left: [Posit], right: [Posit]) -> Posit fails LengthMismatch {
  require left.size != right.size
    or every at in 0..left.size { left[at].format == self and right[at].format == self }

  if left.size != right.size { fail LengthMismatch { left: left.size, right: right.size } }

  // Adding to a quire allocates, so products of like size are first gathered in one bin.
  var bins = List.filled(4 * @max_scale() / bin_spacing + 1, i128(0))
  for at, x in left {
    y = right[at]
    if x.is_nar() or y.is_nar() { return @nar() }
    if x.is_zero() or y.is_zero() { continue }
    add_to_bin(edit bins, product_term(x, y))
  }

  @quire_from_bins(bins).to_posit()
}

// Each bin's unit is this many bits above the last one's. A product then takes at most 77 bits of
// its bin, and a list has at most 2^48 items, so no bin can overflow.
const bin_spacing = 16

inline fn add_to_bin(edit bins: [i128], term: Term) {
  bins[term.shift / bin_spacing] += term.whole * (1 << (term.shift % bin_spacing))
}

fn Format.quire_from_bins(self, bins: [i128]) -> Quire {
  var quire = Quire(self)
  for at, whole in bins {
    if whole != 0 { quire.add_term(Term { whole, shift: at * bin_spacing }) }
  }

  quire
}

// The fused multiply-add: this times `factor`, plus `addend`.
pub fn Posit.mul_add(self, factor: Posit, addend: Posit) -> Posit {
  require @format == factor.format, @format == addend.format

  var quire = Quire(@format)
  quire.add_product(self, factor)
  quire.add(addend)
  quire.to_posit()
}

pub LengthMismatch is Shown {
  fn text(self) -> Text {
    "a dot product needs lists of one length, not {@left} and {@right}"
  }
}
