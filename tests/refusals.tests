import posit { InvalidText, posit16 }
import ./reading_model

fn check_shown(text: Str, quoted: Str) {
  x = posit16.from_text(text) catch refusal {
    expect refusal == InvalidText { text }
    expect "{refusal}" == "{quoted} is neither a decimal number nor NaR"
    return
  }

  panic("{quoted} was read as {x}")
}

test "a refusal shows a byte order mark, a line end and a tab" {
  check_shown("\u{feff}1.5", `"\u{feff}1.5"`)
  check_shown("2.5\r\n", `"2.5\r\n"`)
  check_shown("\t1", `"\t1"`)
}

test "a refusal gives the code point of a character that only looks like ASCII" {
  check_shown("\u{2212}1", `"\u{2212}1"`)
  check_shown("3\u{a0}", `"3\u{a0}"`)
  check_shown("\u{1d7cf}", `"\u{1d7cf}"`)
}

test "a refusal sends no control character to a terminal" {
  check_shown("\u{1b}[2J4", `"\u{1b}[2J4"`)
  check_shown("6\u{0}\u{7f}", `"6\u{0}\u{7f}"`)
}

test "a text's own quotes and backslashes can't pass for the refusal's" {
  check_shown(`"5"`, `"\"5\""`)
  check_shown(`1\r`, `"1\\r"`)
  check_shown(`\u{feff}`, `"\\u{feff}"`)
}

test "a refusal shows any other printable ASCII as it is" {
  check_shown("", `""`)
  check_shown("inf", `"inf"`)
  check_shown(" 1~", `" 1~"`)
}

test "a refusal shows all of a long text" {
  check_shown("\r".repeat(1_000_000), `"` + `\r`.repeat(1_000_000) + `"`)
}

fn check_against_model(text: Str) {
  expect "{InvalidText { text }}"
    == "{reading_model.quoted(text)} is neither a decimal number nor NaR"
}

test "every character is shown as in the model" {
  for code_point in 0..=0x10_ffff {
    if Char.of(u32(code_point)) is some(c) { check_against_model("{c}") }
  }
}

test "any text is shown as in the model" (text: Text) {
  check_against_model(text)

  // This one is full of what already look like escapes.
  check_against_model(reading_model.quoted(text))
}
