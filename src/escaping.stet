// Shows any text in printable ASCII, so that a message hides none of it, and can't send commands to
// a terminal.

part proofs/escaping

pub spec fn is_printable(text: [u8]) -> Bool {
  every byte in text { ' ' <= byte <= '~' }
}

// The code points that a reader recovers from an escaped text. That's none if it has a broken
// escape, or a bare double quote, which would seem to end it.
pub spec fn unescaped(written: [u8]) -> List<Int>? {
  decreases written.size

  if written.size == 0 { return [] }
  (code_point, size) = try first_character(written)
  [code_point] + try unescaped(written[size..])
}

// The first code point of an escaped text, and how many bytes spell it.
spec fn first_character(written: [u8]) -> (Int, Int)? {
  claim if result is some((_, size)) { 0 < size <= written.size }

  match written {
    ['\\', '\\', ..] => ('\\', 2)
    ['\\', '"', ..] => ('"', 2)
    ['\\', 't', ..] => ('\t', 2)
    ['\\', 'n', ..] => ('\n', 2)
    ['\\', 'r', ..] => ('\r', 2)
    ['\\', 'u', '{', ..] => {
      end = try written.find('}')
      digits = written[3..end]
      if digits.size == 0 or digits.any(digit => digit_of(digit) >= 16) { return none }
      (value_of_digits(digits, 16), end + 1)
    }
    [] | ['\\', ..] | ['"', ..] => none
    else => (written[0], 1)
  }
}

pub fn escaped(text: Str) -> Text {
  claim is_printable(result)
  claim unescaped(result) == utf8_chars(text)

  var written = ""
  for c in text.chars {
    invariant unescaped(written) is some(done) and done + utf8_chars(_rest) == utf8_chars(text)

    piece = spelling(c)
    proof unescaping_joins(written, piece)
    written.add(piece)
  }

  written
}

fn spelling(c: Char) -> Text {
  claim is_printable(result)
  claim unescaped(result) == [Int(c)]

  match c {
    '\\' => `\\`
    '"' => `\"`
    '\t' => `\t`
    '\n' => `\n`
    '\r' => `\r`
    ' '..='~' => "{c}"
    else => "\\u\{{Int(c).hex(1)}}"
  }
}
