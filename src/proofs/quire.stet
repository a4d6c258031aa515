// Why a quire can hold any product, and read any total.

part of posit

proof fn product_is_whole(x: Posit, y: Posit) {
  claim if not x.is_nar() and not y.is_nar() { x.value() * y.value() % two_to(0) == 0 }

  if x.is_nar() or y.is_nar() or x.is_zero() or y.is_zero() { return }
  magnitude.values_multiply(x.magnitude(), y.magnitude())
}

proof fn huge_rounds_to_largest(format: Format, size: Int) {
  require size >= two_to(max_magnitude_scale)

  claim Exact.ratio(size, 1).rounds_to(format.width, format.exponent_size, format.max_pattern())

  definition.values_rise_with_ranks(
    format.boundary_rank(2 * format.max_pattern() - 1),
    max_magnitude_scale << 30,
  )
  unfold definition.value_at(max_magnitude_scale << 30)
}
