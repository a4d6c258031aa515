// Why a number that's close to a posit rounds back to it.

part of posit

// No boundary lies between a posit and the magnitudes beside it.
proof fn between_neighbors_rounds_back(x: Posit, rounded: Posit, size: Exact) {
  require not x.is_nar(), not x.is_zero(), rounded.format == x.format
  require rounded.is_rounded(x.pattern < 0, size)

  spec rank = x.magnitude().rank()

  require size.versus(definition.value_at(rank - 1)) > 0
  require size.versus(definition.value_at(rank + 1)) < 0

  claim rounded == x

  Format { width, exponent_size } = x.format
  (own, other) = (Int(x.pattern).abs(), Int(rounded.pattern).abs())
  prove rank == x.format.boundary_rank(2 * own)
  if other > own {
    definition.ranks_rise(width + 1, exponent_size, 2 * own, 2 * other - 1)
    above = x.format.boundary_rank(2 * other - 1)
    if above > rank + 1 { definition.values_rise_with_ranks(rank + 1, above) }
  } else if other < own {
    definition.ranks_rise(width + 1, exponent_size, 2 * other + 1, 2 * own)
    below = x.format.boundary_rank(2 * other + 1)
    if below < rank - 1 { definition.values_rise_with_ranks(below, rank - 1) }
  }
}
