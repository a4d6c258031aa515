// Why a dot product's bins hold its exact total.

part of posit

spec fn Format.bin_unit(self, index: Int) -> Int {
  require index >= 0

  two_to(@quire_exponent() + index * bin_spacing)
}

// The total of the first `count` bins.
spec fn Format.bins_value(self, bins: [i128], count: Int) -> Int {
  require 0 <= count <= bins.size

  if count == 0 { return 0 }
  @bins_value(bins, count - 1) + bins[count - 1] * @bin_unit(count - 1)
}

proof fn empty_bins_are_zero(format: Format, bins: [i128], count: Int) {
  require 0 <= count <= bins.size, every bin in bins { bin == 0 }

  claim format.bins_value(bins, count) == 0

  if count > 0 { empty_bins_are_zero(format, bins, count - 1) }
}

proof fn binning_keeps_the_value(format: Format, term: Term) {
  claim term.value(format)
    == term.whole * (1 << (term.shift % bin_spacing)) * format.bin_unit(term.shift / bin_spacing)
}

proof fn one_bin_changes(format: Format, before: [i128], after: [i128], count: Int, index: Int) {
  require 0 <= count <= before.size, 0 <= index < before.size, after.size == before.size
  require every at in 0..before.size { at == index or after[at] == before[at] }

  spec change = (after[index] - before[index]) * format.bin_unit(index)
  claim format.bins_value(after, count)
    == format.bins_value(before, count) + if index < count { change } else { 0 }

  if count > 0 { one_bin_changes(format, before, after, count - 1, index) }
}

proof fn dot_goes_by_pairs(left: [Posit], right: [Posit]) {
  require left.size == right.size

  spec pairs = paired(left, right)
  claim exact_dot(left, right) == pairs.sum(pair => pair.0.exact_product(pair.1))
  claim (left.any(x => x.is_nar()) or right.any(y => y.is_nar()))
    == pairs.any(pair => pair.0.is_nar() or pair.1.is_nar())

  prove every at in 0..left.size { pairs[at] == (left[at], right[at]) }
}
