import posit { Format, InvalidText, posit8, posit16, posit32 }
import ./inputs

test "a number reads the same however it's spelled" {
  for text in ["4.5", "+4.5", "004.500", "45e-1", ".45E+1", "45.e-01"] {
    expect Format(8, 1).from_text(text).bits() == 0x61
  }

  expect Format(8, 1).from_text("-4.5").bits() == 0x9f
  expect posit8.from_text("3.").bits() == 0x4c
}

test "a text is rounded to its format" {
  expect posit8.from_text("0.1").bits() == 0x25
  expect posit16.from_text("0.1").bits() == 0x24cd
  expect posit32.from_text("0.1").bits() == 0x24cc_cccd
  expect posit16.from_text("101325").bits() == 0x7c46
  expect posit32.from_text("101325").bits() == 0x7c45_e680
  expect posit16.from_text("-2.5e-3").bits() == 0xf171
}

test "a text that's a tie goes to the even pattern" {
  expect posit8.from_text("1.0625").bits() == 0x40
  expect posit8.from_text("1.07").bits() == 0x41
  expect posit8.from_text("1.1875").bits() == 0x42
}

test "a text that a float would take for a tie is rounded only once" {
  expect posit8.from_text("1.06250000000000000001").bits() == 0x41
  expect posit8.from_text("1.18749999999999999999").bits() == 0x41
}

test "every zero reads as zero, and NaR as NaR" {
  for text in ["0", "-0", "+0", "0.000", "-.0", "0e7", "0e99999999999999999999999"] {
    expect posit8.from_text(text) == posit8.zero()
  }

  expect posit8.from_text("NaR").bits() == 0x80
}

test "texts beyond the range stop at its ends" {
  exponent = each("290", "319", "320", "321", "999", "9223372036854775808", "18446744073709551616")
  for format in inputs.formats(2, 32) {
    expect format.from_text("1e{exponent}") == format.max_positive()
    expect format.from_text("-1e{exponent}") == format.max_positive().neg()
    expect format.from_text("1e-{exponent}") == format.min_positive()
    expect format.from_text("-1e-{exponent}") == format.min_positive().neg()
  }
}

fn check_refused(texts: [Str]) {
  for text in texts {
    x = posit16.from_text(text) catch refusal {
      expect refusal == InvalidText { text }
      expect "{refusal}" == "\"{text}\" is neither a decimal number nor NaR"
      continue
    }

    panic("\"{text}\" was read as {x}")
  }
}

test "any other text is refused, by an error that holds it and shows it" {
  check_refused(["", "-", "+", ".", "-.", "e5", ".e5", "1e", "1e+"])
  check_refused(["1.2.3", "--1", "+-1", "1-", "1e2.5", "1e+-2", "1e2e3"])
  check_refused([" 1", "1 ", "1\n", "1\r\n", "\t1", "- 1", "1e 2", "1e99999999999999999999 "])
  check_refused(["1,5", "1_000", "0x40", "1/2", "1:2", "1f", "1d2", "１", "٣", "−1", "1é"])
  check_refused(["inf", "Infinity", "NaN", "nar", "NAR", "-NaR", "+NaR", "NaR ", "NaRe1"])
}
