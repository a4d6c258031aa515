// Why each operation's truncated result stands for the exact one.

part of magnitude

proof fn versus_falls(exact: Exact, low: Int, high: Int) {
  require exact.is_positive(), 0 <= low < high

  claim exact.versus(low) > exact.versus(high)
}

// Nothing that rounding needs is lost by truncating.
pub proof fn compares_by_rank(number: Truncated, exact: Exact, rank: Int) {
  require rank >= -2000 << 30

  claim if number.stands_for(exact) {
    (exact.versus(value_at(rank)) > 0) == (number.rank() > 2 * rank)
      and (exact.versus(value_at(rank)) < 0) == (number.rank() < 2 * rank)
  }

  if not number.stands_for(exact) { return }

  floor = number.floor.rank()
  next_value(number.floor)
  if rank < floor {
    definition.values_rise_with_ranks(rank, floor)
    versus_falls(exact, value_at(rank), value_at(floor))
  }

  if rank > floor + 1 {
    definition.values_rise_with_ranks(floor + 1, rank)
    versus_falls(exact, value_at(floor + 1), value_at(rank))
  }
}

proof fn next_value(a: Magnitude) {
  claim value_at(a.rank() + 1) == (a.significand + 1) * two_to(a.scale - fraction_size)

  unfold value_at(a.rank() + 1)
  definition.two_to_splits(a.scale - 30, a.scale - 29)
}

proof fn cutting_keeps_the_value(whole: Int, exponent: Int, size: Int, kept: Int, rest: Int) {
  require 1 <= size <= 64, exponent >= -2030, exponent + size > -2000, 0 <= rest < 1 << 33
  require whole * (1 << (64 - size)) == kept * (1 << 33) + rest

  spec unit = two_to(exponent + size - 31)
  spec lost = whole * two_to(exponent) - kept * unit

  claim 0 <= lost < unit and (lost == 0) == (rest == 0)

  definition.two_to_splits(exponent, exponent + 33)
  definition.two_to_splits(exponent + size - 31, exponent + 33)
  prove whole * (two_to(exponent) * (1 << 33)) == whole * (unit * (1 << (64 - size)))
  prove whole * (1 << (64 - size)) * unit == (kept * (1 << 33) + rest) * unit
  prove lost * (1 << 33) == rest * unit
}
