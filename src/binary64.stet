// Takes an F64 apart and puts one together, by its bits.

part proofs/floats

import ./definition { float_value, two_to }

pub const fraction_size = 52
pub const hidden_bit: u64 = 1 << fraction_size

const bias = 1023
const max_field = 0x7ff

// The positive number significand / hidden_bit * 2^scale.
pub data Parts { scale: Int, significand: u64 }
  where -1074 <= scale <= 1023 and hidden_bit <= significand < 2 * hidden_bit

Parts is Ordered

pub spec fn Parts.value(self) -> Int { @significand * two_to(@scale - fraction_size) }

pub type Unpacked = zero | not_finite | nonzero(Parts)

pub fn is_negative(x: F64) -> Bool { (x.bits() >> 63) == 1 }

// Ignores the sign.
pub inline fn unpack(x: F64) -> Unpacked {
  claim if result is :nonzero(parts) {
    float_value(x) == if is_negative(x) { -parts.value() } else { parts.value() }
  }

  claim (result is :not_finite) == not x.is_finite()

  claim if result is :zero { float_value(x) == 0 }

  field = Int(x.bits() >> fraction_size) & max_field
  fraction = x.bits() & (hidden_bit - 1)
  if field == max_field { return :not_finite }
  if field > 0 {
    return :nonzero(Parts { scale: field - bias, significand: hidden_bit + fraction })
  }

  if fraction == 0 { return :zero }

  // A subnormal number has no hidden bit, so its first one is moved up to that place.
  shift = fraction_size + 1 - fraction.bit_width()
  proof definition.two_to_splits(-1074 - shift, -1074)
  :nonzero(Parts { scale: 1 - bias - shift, significand: fraction << shift })
}

pub inline fn pack(negative: Bool, parts: Parts) -> F64 {
  require parts.scale > -bias

  claim result.is_finite()
    and float_value(result) == if negative { -parts.value() } else { parts.value() }

  sign = u64(Int(negative)) << 63
  field = u64(parts.scale + bias) << fraction_size
  bits = sign + field + (parts.significand - hidden_bit)
  prove F64.from_bits(bits).bits() == bits
  F64.from_bits(bits)
}

// Returns the least float above significand / hidden_bit * 2^scale, which may be infinity.
pub inline fn next_above(scale: Int, significand: u64) -> F64 {
  require scale > -bias, hidden_bit <= significand < 2 * hidden_bit

  spec step = two_to(scale - fraction_size)

  claim result > 0.0
  claim every x: F64 {
    if x.is_finite() and x >= 0.0 {
      if result <= x {
        float_value(x) >= (significand + 1) * step
      } else {
        float_value(x) <= significand * step
      }
    }
  } by {
    bits_order_the_floats(x, scale, significand)
  }

  if scale > bias { return F64.infinity() }
  F64.from_bits((u64(scale + bias) << fraction_size) + (significand - hidden_bit) + 1)
}
