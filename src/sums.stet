// Calls that give what a quire would: the exact answer, rounded once.

part of posit

// The lengths of the two lists that a dot product was asked for.
pub data LengthMismatch { left: Size, right: Size }

// These two are in the same units as a posit's value, and leave out NaRs. They're only for claims.
pub spec fn exact_sum(terms: [Posit]) -> Int {
  terms.sum(x => if x.is_nar() { 0 } else { x.value() })
}

pub spec fn exact_dot(left: [Posit], right: [Posit]) -> Int {
  require left.size == right.size

  range_list(0, left.size).sum(at => left[at].exact_product(right[at]))
}

// The sum of an empty list is zero.
pub fn Format.sum(self, terms: [Posit]) -> Posit {
  require every x in terms { x.format == self }

  claim result.format == self
  claim result.is_nar() == terms.any(x => x.is_nar())
  claim if not result.is_nar() { result.is_zero() == (exact_sum(terms) == 0) }
  claim if not result.is_nar() { result.is_rounded_ratio(exact_sum(terms), 1) }

  var quire = Quire(self)
  for at, x in terms {
    invariant quire.format == self and quire.is_nar() == terms[..at].any(term => term.is_nar())
    invariant quire.is_nar() or quire.value() == exact_sum(terms[..at])

    quire.add(x)
  }

  quire.to_posit()
}

// Lists of different lengths are refused, whatever they hold.
pub fn Format.dot(self, left: [Posit], right: [Posit]) -> Posit fails LengthMismatch {
  require left.size != right.size
    or (left.all(x => x.format == self) and right.all(y => y.format == self))

  claim fails == (left.size != right.size)
  claim if fails LengthMismatch(lengths) {
    lengths.left == left.size and lengths.right == right.size
  }

  claim if succeeds {
    result.format == self
      and result.is_nar() == (left.any(x => x.is_nar()) or right.any(y => y.is_nar()))
  }

  claim if succeeds and not result.is_nar() {
    result.is_zero() == (exact_dot(left, right) == 0)
      and result.is_rounded_ratio(exact_dot(left, right), 1)
  }

  if left.size != right.size { fail LengthMismatch { left: left.size, right: right.size } }

  // Adding to a quire allocates, so products of like size are first gathered in one bin.
  var bins = List.filled(4 * @max_scale() / bin_spacing + 1, i128(0))

  // The bins start at zero, and always hold the exact total of the products so far.
  proof empty_bins_are_zero(self, bins, bins.size)
  for at, x in left {
    invariant every bin in bins { -at * max_bin_amount <= bin <= at * max_bin_amount }
    invariant @bins_value(bins, bins.size)
      == range_list(0, at).sum(done => left[done].exact_product(right[done]))

    y = right[at]
    if x.is_nar() or y.is_nar() { return @nar() }
    if x.is_zero() or y.is_zero() { continue }

    term = product_term(x, y)
    index = term.shift / bin_spacing
    amount = term.whole * (1 << (term.shift % bin_spacing))
    spec before = bins
    bins[index] += amount
    proof {
      binning_keeps_the_value(self, term)
      one_bin_changes(self, before, bins, bins.size, index)
    }
  }

  @quire_from_bins(bins).to_posit()
}

// Each bin's unit is this many bits above the last one's.
const bin_spacing = 16

// A product is shifted by less than the spacing, so it adds at most this to its bin. That's 2^77,
// and a list has at most 2^48 items, so no bin can overflow.
const max_bin_amount: i128 = 1 << (product_size + bin_spacing - 1)

fn Format.quire_from_bins(self, bins: [i128]) -> Quire {
  claim result.format == self and not result.is_nar()
  claim result.value() == @bins_value(bins, bins.size)

  var quire = Quire(self)
  for at, whole in bins {
    invariant quire.format == self and not quire.is_nar() and quire.value() == @bins_value(bins, at)

    if whole != 0 { quire.add_term(Term { whole, shift: at * bin_spacing }) }
  }

  quire
}

// The fused multiply-add: this times `factor`, plus `addend`.
pub fn Posit.mul_add(self, factor: Posit, addend: Posit) -> Posit {
  require @format == factor.format, @format == addend.format

  claim result.format == @format
  claim result.is_nar() == (@is_nar() or factor.is_nar() or addend.is_nar())
  claim if not result.is_nar() {
    result.is_zero() == (@exact_product(factor) + addend.value() == 0)
      and result.is_rounded_ratio(@exact_product(factor) + addend.value(), 1)
  }

  var quire = Quire(@format)
  quire.add_product(self, factor)
  quire.add(addend)
  quire.to_posit()
}

pub proof fn sum_ignores_order(format: Format, terms: [Posit], reordered: [Posit]) {
  require is_permutation(terms, reordered), every x in terms { x.format == format }
  require terms.size <= Size.max_items(), reordered.size <= Size.max_items()

  claim format.sum(terms) == format.sum(reordered)

  if not format.sum(terms).is_nar() {
    rounding_is_unique(format.sum(terms), format.sum(reordered), exact_sum(terms))
  }
}

pub spec fn paired(left: [Posit], right: [Posit]) -> [(Posit, Posit)] {
  require left.size == right.size

  range_list(0, left.size).map(at => (left[at], right[at]))
}

pub proof fn dot_ignores_order(format: Format, a: [Posit], b: [Posit], c: [Posit], d: [Posit]) {
  require a.size == b.size, c.size == d.size, is_permutation(paired(a, b), paired(c, d))
  require every x in a + b + c + d { x.format == format }
  require a.size <= Size.max_items(), c.size <= Size.max_items()

  claim format.dot(a, b) == format.dot(c, d)

  dot_goes_by_pairs(a, b)
  dot_goes_by_pairs(c, d)
  if not format.dot(a, b).is_nar() {
    rounding_is_unique(format.dot(a, b), format.dot(c, d), exact_dot(a, b))
  }
}

pub LengthMismatch is Shown {
  fn text(self) -> Text {
    "a dot product needs lists of one length, not {@left} and {@right}"
  }
}
