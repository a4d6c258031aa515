import posit { Format, Posit, posit8, posit16, posit32 }
import random
import ./checks { check_refused, expected_posit }
import ./inputs
import ./model
import ./reading_model { ten_to }

test "a number reads the same however it's spelled" {
  for text in ["4.5", "+4.5", "004.500", "45e-1", ".45E+1", "45.e-01"] {
    expect Format(8, 1).from_text(text).bits() == 0x61
  }

  expect Format(8, 1).from_text("-4.5").bits() == 0x9f
  expect posit8.from_text("3.").bits() == 0x4c
}

test "a text is rounded to its format" {
  expect posit8.from_text("0.1").bits() == 0x25
  expect posit16.from_text("0.1").bits() == 0x24cd
  expect posit32.from_text("0.1").bits() == 0x24cc_cccd
  expect posit16.from_text("101325").bits() == 0x7c46
  expect posit32.from_text("101325").bits() == 0x7c45_e680
  expect posit16.from_text("-2.5e-3").bits() == 0xf171
}

test "a text that's a tie goes to the even pattern" {
  expect posit8.from_text("1.0625").bits() == 0x40
  expect posit8.from_text("1.07").bits() == 0x41
  expect posit8.from_text("1.1875").bits() == 0x42
}

test "a text that a float would take for a tie is rounded only once" {
  expect posit8.from_text("1.06250000000000000001").bits() == 0x41
  expect posit8.from_text("1.18749999999999999999").bits() == 0x41
}

test "every zero reads as zero, and NaR as NaR" {
  for text in ["0", "-0", "+0", "0.000", "-.0", "0e7", "0e99999999999999999999999"] {
    expect posit8.from_text(text) == posit8.zero()
  }

  expect posit8.from_text("NaR").bits() == 0x80
}

test "texts beyond the range stop at its ends" {
  exponent = each("290", "319", "320", "321", "999", "9223372036854775808", "18446744073709551616")
  for format in inputs.formats(2, 32) {
    expect format.from_text("1e{exponent}") == format.max_positive()
    expect format.from_text("-1e{exponent}") == format.max_positive().neg()
    expect format.from_text("1e-{exponent}") == format.min_positive()
    expect format.from_text("-1e-{exponent}") == format.min_positive().neg()
  }
}

test "any other text is refused, by an error that holds it and shows it" {
  unfinished = ["", "-", "+", ".", "-.", "e5", ".e5", "1e", "1e+"]
  misplaced = ["1.2.3", "--1", "+-1", "1-", "1e2.5", "1e+-2", "1e2e3"]
  spaced = [" 1", "1 ", "1\n", "1\r\n", "\t1", "- 1", "1e 2", "1e99999999999999999999 "]
  other_notations = ["1,5", "1_000", "0x40", "1/2", "1:2", "1f", "1d2", "１", "٣", "−1", "1é"]
  words = ["inf", "Infinity", "NaN", "nar", "NAR", "-NaR", "+NaR", "NaR ", "NaRe1"]
  for text in unfinished[..] + misplaced + spaced + other_notations + words { check_refused(text) }
}

fn check_text(format: Format, text: Str) {
  if reading_model.value(text) is some(exact) {
    expect format.from_text(text) == expected_posit(format, exact)
  } else {
    check_refused(text)
  }
}

test "every short text of digits, signs, points and exponents matches the model" {
  var texts: List<Text> = [""]
  for _ in 0..5 {
    texts =
      texts.flat_map(text => ["0", "3", "+", "-", ".", "e", "E", " "].map(next => text + next))
    for text in texts { check_text(posit16, text) }
  }
}

type Digit = u8 where it <= 9
type Power = Int where -400 <= it <= 400

test "any number matches the model" (format: Format, whole: [Digit], part: [Digit], power: Power) {
  mantissa = [whole, part].map(digits => digits.map(digit => "{digit}").join("")).join(".")
  check_text(format, mantissa)
  check_text(format, "-{mantissa}e{power}")
}

test "numbers beside each power of ten match the model" {
  for power in -330..=330 {
    for digits in ["1", "1.000000003", "9.999999999999"] {
      check_text(Format(32, 5), "{digits}e{power}")
    }
  }
}

// Spells the boundary above a posit in full, with extra zeros, and tries one more and one less in
// the last place.
fn check_boundary(x: Posit, extra_places: Int) {
  if x.is_nar() { return }
  tie = model.boundary_above(x.format, x.pattern)
  binary_places = tie.denominator.magnitude.bit_length() - 1
  places = binary_places + extra_places
  digits = tie.numerator.mul(ten_to(places)).shr(binary_places)
  for step in [-1, 0, 1] { check_text(x.format, "{digits.add_int(step)}e-{places}") }
}

test "texts at and beside every boundary match the model, up to 7 bits" {
  for x in inputs.formats(2, 7).flat_map(inputs.all_posits) {
    for extra_places in [0, 40] { check_boundary(x, extra_places) }
  }
}

test "texts at and beside boundaries of every wider format match the model" {
  var rng = random.new(1)
  for format in inputs.formats(8, 32) {
    for x in inputs.edge_posits(format) { check_boundary(x, rng.below(40)) }
    for extra_places in [0, 1, 20, 1500] {
      check_boundary(inputs.random_posit(format, edit rng), extra_places)
    }
  }
}

test "every digit of a long text counts" {
  (zeros, nines) = ("0".repeat(100_000), "9".repeat(100_000))
  expect posit8.from_text("1.0625{zeros}").bits() == 0x40
  expect posit8.from_text("1.0625{zeros}1").bits() == 0x41
  expect posit8.from_text("1.1874{nines}").bits() == 0x41
  for text in ["{zeros}1", "1{zeros}e-100000", "0.{zeros}1e100001", "0.1e{zeros}1"] {
    expect posit32.from_text(text) == posit32.one()
  }

  for text in [nines, "0.{zeros}1e{nines}"] {
    expect posit32.from_text(text) == posit32.max_positive()
  }

  for text in ["0.{zeros}1", "{nines}e-{nines}"] {
    expect posit32.from_text(text) == posit32.min_positive()
  }

  for text in ["{nines}x", "1e{nines}.", "0.{zeros}."] { check_refused(text) }
}
