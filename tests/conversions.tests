import posit { Format, Posit, posit8, posit16, posit32 }
import random
import ./checks { expected_posit }
import ./inputs
import ./model

test "well-known patterns have their published values" {
  // This is the worked example in Gustafson and Yonemoto's "Beating Floating Point at its Own
  // Game".
  expect Format(16, 3).from_bits(0b0_0001_101_11011101)?.to_float() == 477.0 / 134_217_728.0
  expect posit32.from_float(3.141592653589793).bits() == 0x4c90_fdaa
  expect Format(16, 1).from_float(3.141592653589793).bits() == 0x5922
  expect Format(8, 0).max_positive().to_float() == 64.0
  expect posit8.max_positive().to_float() == 16_777_216.0
  expect posit16.min_positive().to_float() == F64(1).ldexp(-56)
}

test "floats beyond the range stop at its ends" (format: Format) {
  expect format.from_float(F64.max_value()) == format.max_positive()
  expect format.from_float(-F64.max_value()) == format.max_positive().neg()
  expect format.from_float(5e-324) == format.min_positive()
  expect format.from_float(-5e-324) == format.min_positive().neg()
}

test "floats that aren't numbers are NaR, and both zeros are zero" (format: Format) {
  for x in [F64.nan(), F64.infinity(), -F64.infinity()] { expect format.from_float(x).is_nar() }
  expect format.nar().to_float().is_nan()
  expect format.from_float(0.0).is_zero() and format.from_float(-0.0).is_zero()
}

test "where exponent bits are cut off, the boundary is the geometric mean" {
  // The two largest posit8s are 2^20 and 2^24.
  expect posit8.from_float(4_194_304.0).to_float() == 1_048_576.0
  expect posit8.from_float(4_194_305.0).to_float() == 16_777_216.0
}

test "numbers rise with their patterns, up to 12 bits" {
  for format in inputs.formats(2, 12) {
    all = inputs.all_posits(format)
    for at in 2..all.size { expect all[at - 1].to_float() < all[at].to_float() }
  }
}

fn check_float(format: Format, x: F64) {
  expect format.from_float(x) == expected_posit(format, model.exactly(x))
}

// Checks a posit's value, and the rounding of the floats at the boundary above it.
fn check_around(x: Posit) {
  value = model.value(x.format, x.pattern) else return
  expect model.exactly(x.to_float()).compare(value) == 0
  expect x.format.from_float(x.to_float()) == x

  boundary = model.boundary_above(x.format, x.pattern)
  tie = boundary.numerator.divide_to_float(boundary.denominator) else panic("it's in range")
  for near in [tie, tie.nextafter(0.0), tie.nextafter(2.0 * tie)] { check_float(x.format, near) }
}

test "every value and boundary matches the model, up to 8 bits" {
  for format in inputs.formats(2, 8) {
    for x in inputs.all_posits(format) { check_around(x) }
  }
}

test "values and boundaries of every wider format match the model" {
  var rng = random.new(1)
  for format in inputs.formats(9, 32) {
    for x in inputs.edge_posits(format) { check_around(x) }
    for _ in 0..20 { check_around(inputs.random_posit(format, edit rng)) }
  }
}

test "any float rounds as the model does" (format: Format, x: F64) {
  if x.is_finite() { check_float(format, x) }
}

fn check_conversion(x: Posit, format: Format) {
  expect x.convert(format) == expected_posit(format, model.value(x.format, x.pattern))
}

test "every conversion between formats of up to 8 bits matches the model" {
  formats = inputs.formats(2, 8)
  for x in formats.flat_map(inputs.all_posits) {
    for format in formats { check_conversion(x, format) }
  }
}

test "a posit converts to every format as in the model" (source: Format, seed: u32) {
  var rng = random.new(seed)
  x = inputs.random_posit(source, edit rng)
  for format in inputs.formats(2, 32) { check_conversion(x, format) }
}

test "widening a posit appends zeros to it" (x: Posit) {
  expect x.convert(Format { ..x.format, width: 32 }).bits()
    == x.bits() << (32 - Int(x.format.width))
}

test "an integer rounds as in the model" (format: Format, n: Int) {
  for whole in [n, 0, Int.min_value(), Int.max_value()] {
    expect format.from_int(whole) == expected_posit(format, model.scaled(whole))
  }
}

test "an integer that no float holds is rounded only once" {
  // Near 2^60, posit32s are 2^48 apart. As a float, the number just above this tie is the tie.
  tie = (1 << 60) + (1 << 47)
  expect posit32.from_int(tie) == posit32.from_int(1 << 60)
  expect posit32.from_int(tie + 1).to_float() == F64((1 << 60) + (1 << 48))
}
