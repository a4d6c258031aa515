// Decimal numbers as README.md describes them, read a byte at a time into exact fractions. It's
// slow and plain, and shares no parser with the package.
import big { Integer }
import ./model { Fraction }

type Scanner { rest: [u8] }

fn Scanner.accept(edit self, byte: u8) -> Bool {
  if @rest.first() != byte { return false }
  @rest = @rest[1..]
  true
}

fn Scanner.sign(edit self) -> Int {
  if @accept('-') { return -1 }
  _ = @accept('+')
  1
}

// Appends a run of digits to a number, and returns how many there were.
fn Scanner.digits(edit self, edit number: Integer) -> Int {
  var count = 0
  while @rest.first() is some(byte) and '0' <= byte <= '9' {
    number = number.mul_int(10).add_int(byte - '0')
    @rest = @rest[1..]
    count += 1
  }

  count
}

// Returns none if the text isn't a decimal number.
pub fn value(text: Str) -> Fraction? {
  var scanner = Scanner { rest: text.bytes }
  var whole = Integer.from_int(0), power = Integer.from_int(0)

  sign = scanner.sign()
  before_point = scanner.digits(edit whole)
  after_point = if scanner.accept('.') { scanner.digits(edit whole) } else { 0 }
  if before_point + after_point == 0 { return none }

  if scanner.accept('e') or scanner.accept('E') {
    power_sign = scanner.sign()
    if scanner.digits(edit power) == 0 { return none }
    power = power.mul_int(power_sign)
  }

  if not scanner.rest.is_empty() { return none }

  exponent = power.sub_int(after_point).to_int() else panic("the model can't hold this number")
  Fraction {
    numerator: whole.mul_int(sign).mul(ten_to(max(exponent, 0))),
    denominator: ten_to(max(-exponent, 0)),
  }
}

pub fn ten_to(exponent: Int) -> Integer { Integer.from_int(10).pow(exponent) }

// How README.md says that a refusal shows its text, quotes included.
pub fn quoted(text: Str) -> Text { `"` + text.char_list().map(shown).join("") + `"` }

fn shown(c: Char) -> Text {
  if ['\\', '"', '\t', '\n', '\r'].find(c) is some(at) { return `\` + `\"tnr`[at..at + 1] }
  if 32 <= Int(c) <= 126 { return "{c}" }
  `\u{` + Int(c).to_radix(16) + `}`
}
