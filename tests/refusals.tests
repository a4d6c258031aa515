// How a refusal prints its text. tests/reading.tests checks which texts are refused.
import posit { InvalidText }
import ./checks { check_refused }
import ./reading_model

test "a refusal shows a byte order mark, a line end and a tab" {
  check_refused("\u{feff}1.5", `"\u{feff}1.5"`)
  check_refused("2.5\r\n", `"2.5\r\n"`)
  check_refused("\t1", `"\t1"`)
}

test "a refusal gives the code point of a character that only looks like ASCII" {
  check_refused("\u{2212}1", `"\u{2212}1"`)
  check_refused("3\u{a0}", `"3\u{a0}"`)
  check_refused("\u{1d7cf}", `"\u{1d7cf}"`)
}

test "a refusal sends no control character to a terminal" {
  check_refused("\u{1b}[2J4", `"\u{1b}[2J4"`)
  check_refused("6\u{0}\u{7f}", `"6\u{0}\u{7f}"`)
}

test "a text's own quotes and backslashes can't pass for the refusal's" {
  check_refused(`"5"`, `"\"5\""`)
  check_refused(`1\r`, `"1\\r"`)
  check_refused(`\u{feff}`, `"\\u{feff}"`)
}

test "a refusal shows any other printable ASCII as it is" {
  check_refused("", `""`)
  check_refused("inf", `"inf"`)
  check_refused(" 1~", `" 1~"`)
}

test "a refusal shows all of a long text" {
  check_refused("\r".repeat(1_000_000), `"` + `\r`.repeat(1_000_000) + `"`)
}

fn check_against_model(text: Str) {
  expect "{InvalidText { text }}"
    == "{reading_model.quoted(text)} is neither a decimal number nor NaR"
}

test "every character is shown as in the model" {
  for code_point in 0..=0x10_ffff {
    if Char.of(u32(code_point)) is some(c) { check_against_model("{c}") }
  }
}

test "any text is shown as in the model" (text: Text) {
  check_against_model(text)

  // This one is full of what already look like escapes.
  check_against_model(reading_model.quoted(text))
}
