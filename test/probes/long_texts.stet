// Reads texts with a run of as many bytes as its argument says. test/long_texts.sh runs it.
import posit { posit8 }

fn main() {
  count = Env.args().first()?.to_int() else panic("it needs a count of bytes")
  (zeros, nines) = ("0".repeat(count), "9".repeat(count))
  show("1.0625{zeros}")
  show("1.0625{zeros}1")
  show("0.{zeros}3e{count + 1}")
  show("{nines}e-{count}")
  show(nines)
  show("1e-{nines}")
  show("{nines}x")
  show("\r".repeat(count))
  show("\u{1d7cf}".repeat(count / 4))
}

fn show(text: Str) {
  x = posit8.from_text(text) catch refusal {
    message = "{refusal}"
    Console.print("refused {refusal.text.size} bytes in {message.size}: {message.last_bytes(46)}")
    return
  }

  Console.print("{x}")
}
