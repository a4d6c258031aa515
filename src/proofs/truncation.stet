// Why each operation's truncated result stands for the exact one.

part of magnitude

// Nothing that rounding needs is lost by truncating.
pub proof fn compares_by_rank(number: Truncated, exact: Exact, rank: Int) {
  require rank >= definition.min_rank

  claim if number.stands_for(exact) {
    (exact.versus(value_at(rank)) > 0) == (number.rank() > 2 * rank)
      and (exact.versus(value_at(rank)) < 0) == (number.rank() < 2 * rank)
  }

  if not number.stands_for(exact) { return }

  floor = number.floor.rank()
  next_value(number.floor)
  if rank < floor { definition.values_rise_with_ranks(rank, floor) }

  if rank > floor + 1 { definition.values_rise_with_ranks(floor + 1, rank) }
}

proof fn next_value(a: Magnitude) {
  claim value_at(a.rank() + 1) == (a.significand + 1) * two_to(a.scale - fraction_size)
}

proof fn cutting_keeps_the_value(whole: Int, exponent: Int, size: Int, kept: Int, rest: Int) {
  require 1 <= size <= 64,
    exponent >= min_exponent,
    exponent + size > -max_magnitude_scale,
    0 <= rest < 1 << 33
  require whole * (1 << (64 - size)) == kept * (1 << 33) + rest

  spec unit = two_to(exponent + size - 31)
  spec lost = whole * two_to(exponent) - kept * unit

  claim 0 <= lost < unit and (lost == 0) == (rest == 0)

  definition.two_to_splits(exponent, exponent + 33)
  definition.two_to_splits(exponent + size - 31, exponent + 33)
  prove whole * (two_to(exponent) * (1 << 33)) == whole * (unit * (1 << (64 - size)))
  prove whole * (1 << (64 - size)) * unit == (kept * (1 << 33) + rest) * unit
}

proof fn dividing_keeps_the_value(whole: Int, exponent: Int, size: Int) {
  require exponent >= -max_magnitude_scale,
    size >= 1,
    big.power(2, size - 1) <= whole < big.power(2, size)

  spec kept = whole * big.power(2, 31) / big.power(2, size)
  spec rest = whole * big.power(2, 31) % big.power(2, size)
  spec unit = two_to(exponent + size - 31)
  spec lost = whole * two_to(exponent) - kept * unit

  claim hidden_bit <= kept < 2 * hidden_bit
  claim 0 <= lost < unit and (lost == 0) == (rest == 0)
  claim if exponent + size > max_magnitude_scale {
    whole * two_to(exponent) >= two_to(max_magnitude_scale)
  }

  divisor = big.power(2, size)
  prove whole * (1 << 31) == kept * divisor + rest and 0 <= rest < divisor
  definition.two_to_scales(exponent, size)
  prove unit * (1 << 31) == two_to(exponent) * divisor
  if exponent + size > max_magnitude_scale {
    definition.two_to_splits(max_magnitude_scale - fraction_size, exponent + size - 31)
  }
}

spec fn aligned(scale: Int, smaller: Operand) -> Int {
  require smaller.scale <= scale

  distance = scale - smaller.scale
  if distance <= 31 {
    smaller.significand * (1 << (31 - distance))
  } else {
    smaller.significand / 2
  }
}

// Aligning is either exact, or swaps one tiny amount for another.
proof fn aligning_keeps_the_result(
  larger: Operand,
  smaller: Operand,
  sign: Int,
  number: Truncated,
) {
  spec unit = two_to(larger.scale - 61)
  spec computed = (larger.significand * (1 << 31) + sign * aligned(larger.scale, smaller)) * unit
  spec exact = larger.value() + sign * smaller.value()

  require smaller.scale <= larger.scale, sign == 1 or sign == -1
  require number.stands_for(:ratio(computed, 1))

  claim number.stands_for(:ratio(exact, 1))

  if larger.scale - smaller.scale <= 31 {
    definition.two_to_splits(larger.scale - 61, smaller.scale - 30)
    return
  }

  prove unit >= 2 * two_to(smaller.scale - 30)

  neighbors_are_apart(larger)
  rank = if sign == 1 { larger.rank() } else { larger.rank() - 1 }
  one_gap_truncates_alike(number, rank, computed, exact)
}

proof fn neighbors_are_apart(a: Operand) {
  spec half_step = hidden_bit * two_to(a.scale - 61)

  claim value_at(a.rank() - 1) + half_step <= a.value() <= value_at(a.rank() + 1) - half_step
}

pub proof fn close_is_between_neighbors(a: Operand, exact: Exact) {
  spec margin = a.value() / (1 << 32)

  require exact is :ratio(_, denominator) and denominator > 0
  require exact.versus(a.value() - margin) >= 0, exact.versus(a.value() + margin) <= 0

  claim exact.is_positive()
  claim exact.versus(value_at(a.rank() - 1)) > 0 and exact.versus(value_at(a.rank() + 1)) < 0

  neighbors_are_apart(a)
}

proof fn one_gap_truncates_alike(number: Truncated, rank: Int, a: Int, b: Int) {
  require rank >= definition.min_rank, number.stands_for(:ratio(a, 1))
  require value_at(rank) < a < value_at(rank + 1), value_at(rank) < b < value_at(rank + 1)

  claim number.stands_for(:ratio(b, 1))

  compares_by_rank(number, :ratio(a, 1), rank)
  compares_by_rank(number, :ratio(a, 1), rank + 1)
}

// The lemmas below carry a result about significands over to the numbers themselves.

pub proof fn values_multiply(a: Operand, b: Operand) {
  claim a.value() * b.value()
    == a.significand * b.significand * two_to(a.scale + b.scale - 60) * two_to(0)

  definition.two_to_multiplies(a.scale - 30, b.scale - 30)
}

proof fn quotient_is_scaled(a: Operand, b: Operand, number: Truncated) {
  spec shift = 30 + a.scale - b.scale - number.floor.scale

  require shift == 30 or shift == 31

  spec remainder = a.significand * (1 << shift) - number.floor.significand * b.significand

  require 0 <= remainder < b.significand, number.is_inexact == (remainder > 0)

  claim number.stands_for(:ratio(a.value() * two_to(0), b.value()))

  step = two_to(number.floor.scale - 30)
  unit = step * two_to(b.scale - 30)
  definition.two_to_multiplies(number.floor.scale - 30, b.scale - 30)
  definition.two_to_splits(a.scale - 30 - shift, a.scale - 30)
  prove a.value() * two_to(0) - number.floor.value() * b.value() == remainder * unit
  prove 0 <= remainder * unit < step * b.value()
}

proof fn root_is_scaled(a: Operand, number: Truncated) {
  spec shift = 30 + a.scale - 2 * number.floor.scale
  spec root = number.floor.significand

  require shift == 30 or shift == 31

  spec radicand = a.significand * (1 << shift)

  require root * root <= radicand < (root + 1) * (root + 1),
    number.is_inexact == (root * root != radicand)

  claim number.stands_for(:root(a.value() * two_to(0)))

  step = two_to(number.floor.scale - 30)
  definition.two_to_multiplies(number.floor.scale - 30, number.floor.scale - 30)
  definition.two_to_splits(a.scale - 30 - shift, a.scale - 30)
  prove a.value() * two_to(0) == radicand * (step * step)
}
