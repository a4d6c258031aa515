// Why adding one to a float's bits skips no float.

part of binary64

proof fn bits_order_the_floats(x: F64, scale: Int, significand: u64) {
  require scale > -bias, hidden_bit <= significand < 2 * hidden_bit

  spec step = two_to(scale - fraction_size)
  spec bits = (scale + bias - 1) * hidden_bit + significand

  claim if bits < x.bits() < 1 << 63 {
    float_value(x) >= (significand + 1) * step
  } else {
    float_value(x) <= significand * step
  }

  if x.bits() >= 1 << 63 { return }

  field = max(Int(x.bits() >> 52), 1)
  whole = x.bits() - (field - 1) * hidden_bit
  exponent = field - 1075

  // Normal or subnormal, a float is a whole number of its own steps.
  prove 0 <= whole < 2 * hidden_bit and float_value(x) == whole * two_to(exponent)

  // A factor of two in the step outweighs any difference between two significands.
  if exponent < scale - 52 {
    definition.two_to_splits(exponent, scale - 52)
    prove 2 * two_to(exponent) <= step
    prove float_value(x) <= 2 * hidden_bit * two_to(exponent)
    prove hidden_bit * step <= significand * step
  } else if exponent > scale - 52 {
    definition.two_to_splits(scale - 52, exponent)
    prove two_to(exponent) >= 2 * step
    prove float_value(x) >= hidden_bit * two_to(exponent)
    prove 2 * hidden_bit * step >= (significand + 1) * step
  }
}
