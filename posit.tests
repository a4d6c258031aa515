test "a format is refused outside 2 to 32 bits, or 0 to 5 exponent bits" {
  expect Format(16) == posit16
  expect "{Format(2, 5)} {Format(32, 0)}" == "posit<2,5> posit<32,0>"
  expect Format(each(-8, 0, 1, 33, 264), 2) fails UnsupportedFormat { exponent_size: 2, .. }
  expect Format(8, each(-1, 6, 258)) fails UnsupportedFormat { width: 8, .. }
}

test "a refused format says what was wrong" {
  expect "{UnsupportedFormat { width: 64, exponent_size: 3 }}"
    == "a posit has 2 to 32 bits and an exponent of 0 to 5, not 64 and 3"
}

test "the special values have the standard's bits" {
  expect posit8.zero().bits() == 0x00
  expect posit8.min_positive().bits() == 0x01
  expect posit8.one().bits() == 0x40
  expect posit8.max_positive().bits() == 0x7f
  expect posit8.nar().bits() == 0x80
  expect posit8.one().neg().bits() == 0xc0
  expect posit32.nar().bits() == 0x8000_0000
}

test "a posit's bits read back" (x: Posit) { expect x.format.from_bits(x.bits()) == x }

test "bits beyond the width are refused" {
  expect posit8.from_bits(0x100) is none
  expect posit8.from_bits(0xff)?.pattern == -1
  expect posit32.from_bits(0xffff_ffff)?.pattern == -1
}

test "zero and NaR have no sign" (format: Format) {
  for x in [format.zero(), format.nar()] { expect x.neg() == x and x.abs() == x }
  expect format.one().neg().abs() == format.one()
}

test "NaR is below every number" (x: Posit) { expect x.format.nar().less(x) == not x.is_nar() }

test scientific {
  0.0                    => "0"
  0.5                    => "5.00e-1"
  123.0                  => "1.23e2"
  0.010001               => "1.01e-2"
  0.9991                 => "1.00e0"
  5e-324                 => "5.00e-324"
  1e300                  => "1.00e300"
  1.7905284305910709e308 => "1.80e308"
  F64.infinity()         => "Infinity"
}

// A printed error is no less than the real one, and wouldn't be if its last digit were one lower.
fn check_scientific(error: F64) {
  printed = scientific(error)
  if error > 1.79e308 {
    // The next figure up is beyond the largest float, so it can't be read back.
    expect printed == "1.80e308"
    return
  }

  expect (try printed.to_float()) >= error

  (digits, exponent) = printed.cut('e')
  hundredths = digits.replace(".", "").to_int() else panic("no digits")
  power = exponent?.to_int() else panic("no exponent")
  expect 100 <= hundredths <= 999

  below = if hundredths == 100 { "999e{power - 3}" } else { "{hundredths - 1}e{power - 2}" }
  lower = below.to_float() else panic("it's a number")

  // The tiniest floats hold fewer than three digits, so two figures can read as the same one.
  expect lower < error or (error < 1e-320 and lower == error)
}

test "any error is printed rounded up" (x: F64) {
  if x.is_finite() and x != 0.0 { check_scientific(x.abs()) }
}

test "an error that's a hair from three digits is printed rounded up" {
  power = each(-300, -18, -3, 0, 20, 305)
  for digits in 100..1000 {
    round = try "{digits}e{power}".to_float()
    for error in [round.nextafter(0.0), round, round.nextafter(F64.infinity())] {
      check_scientific(error)
    }
  }
}
