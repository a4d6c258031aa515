// Why a distance that's worked out in 128 bits is the exact one, rounded up.

part of distance

// A gap is only inexact if next to none of its bits have canceled.
spec fn is_gap(gap: Int, larger: Parts, smaller: Parts) -> Bool {
  step = two_to(larger.scale - 114)
  exact = larger.value() - smaller.value()
  exact == gap * step or (gap >= 1 << 113 and (gap - 1) * step < exact <= gap * step)
}

proof fn aligning_rounds_up(larger: Parts, smaller: Parts, aligned: i128) {
  spec apart = larger.scale - smaller.scale
  spec gap = larger.significand * (1 << 62) - aligned

  require smaller < larger
  require aligned == smaller.significand * (1 << 62) / (1 << min(apart, 115))

  claim 1 << 61 <= gap < 1 << 115
  claim is_gap(gap, larger, smaller)

  whole = smaller.significand * (1 << 62)
  definition.two_to_splits(larger.scale - 114, larger.scale - 52)
  definition.two_to_splits(smaller.scale - 114, smaller.scale - 52)
  definition.two_to_splits(smaller.scale - 114, larger.scale - 114)
  if apart <= 62 {
    shift_of_sum(62 - apart, apart)
    prove aligned == smaller.significand * (1 << (62 - apart)) by { cases apart }
    prove aligned * (1 << apart) == whole
  } else {
    prove aligned * (1 << apart) <= whole < (aligned + 1) * (1 << apart)
    prove 0 <= aligned < 1 << 52
  }
}

proof fn quotient_is_scaled(
  larger: Parts,
  smaller: Parts,
  unit: Parts,
  gap: Int,
  shift: Int,
  below: Int,
  excess: Int,
) {
  spec exponent = larger.scale - unit.scale - 62 - shift + excess
  spec low = below * unit.significand * (1 << excess)
  spec high = (below + 1) * unit.significand * (1 << excess)
  spec exact = larger.value() - smaller.value()

  require is_gap(gap, larger, smaller),
    0 <= shift <= 63,
    9 <= excess <= 10,
    exponent >= definition.unit_exponent,
    below > 0
  require low < gap * (1 << shift) <= high, gap * (1 << shift) < 1 << 115

  claim exact > 0
  claim below * two_to(exponent) * unit.value() < exact * two_to(0)
  claim exact * two_to(0) <= (below + 1) * two_to(exponent) * unit.value()

  last = larger.scale - 114 - shift
  definition.two_to_splits(last, last + shift)
  definition.two_to_splits(last, last + excess)
  definition.two_to_multiplies(exponent, unit.scale - 52)
  if gap >= 1 << 113 {
    prove shift <= 1
    prove low <= (gap - 1) * (1 << shift) by { cases shift, excess }
  }

  prove low * two_to(last) < exact <= high * two_to(last)
  prove two_to(exponent) * unit.value()
    == unit.significand * (1 << excess) * two_to(last) * two_to(0)
}
