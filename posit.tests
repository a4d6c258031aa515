// Formats, and a posit's bits, sign and order. The tests of other subjects are in tests/.
import ./tests/checks { check_panics }

test "a format is refused outside 2 to 32 bits, or 0 to 5 exponent bits" {
  expect Format(16) == posit16
  expect "{Format(2, 5)} {Format(32, 0)}" == "posit<2,5> posit<32,0>"
  expect Format(each(-8, 0, 1, 33, 264), 2) fails UnsupportedFormat { exponent_size: 2, .. }
  expect Format(8, each(-1, 6, 258)) fails UnsupportedFormat { width: 8, .. }
}

test "a refused format says what was wrong" {
  expect "{UnsupportedFormat { width: 64, exponent_size: 3 }}"
    == "a posit has 2 to 32 bits and an exponent of 0 to 5, not 64 and 3"
}

fn posit8_with_width(width: u8) -> Format {
  var format = posit8
  format.width = width
  format
}

test "a format's width can be set, but setting it out of range panics" {
  expect posit8_with_width(9) == Format(9, 2)
  check_panics(() => posit8_with_width(33))
}

test "the special values have the standard's bits" {
  expect posit8.zero().bits() == 0x00
  expect posit8.min_positive().bits() == 0x01
  expect posit8.one().bits() == 0x40
  expect posit8.max_positive().bits() == 0x7f
  expect posit8.nar().bits() == 0x80
  expect posit8.one().neg().bits() == 0xc0
  expect posit32.nar().bits() == 0x8000_0000
}

test "a posit's bits read back" (x: Posit) { expect x.format.from_bits(x.bits()) == x }

test "bits beyond the width are refused" {
  expect posit8.from_bits(0x100) is none
  expect posit8.from_bits(0xff)?.pattern == -1
  expect posit32.from_bits(0xffff_ffff)?.pattern == -1
}

test "zero and NaR have no sign" (format: Format) {
  for x in [format.zero(), format.nar()] { expect x.neg() == x and x.abs() == x }
  expect format.one().neg().abs() == format.one()
}

test "NaR is below every number" (x: Posit) { expect x.format.nar().less(x) == not x.is_nar() }

test "sorting by pattern puts NaR first, and then the numbers in order" {
  posits = [3.0, -0.5, F64.nan(), 0.0, -20.0, 0.25].map(x => posit8.from_float(x))
  sorted = posits.sorted_by(x => x.pattern)
  expect sorted.map(x => "{x}") == ["NaR", "-20", "-0.5", "0", "0.25", "3"]
  expect sorted.map(x => x.bits()) == [0x80, 0x9f, 0xc8, 0x00, 0x30, 0x4c]
}
