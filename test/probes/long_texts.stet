// Reads texts with a run of as many digits as its argument says. test/long_texts.sh runs it.
import posit { posit8 }

fn main() {
  count = Env.args().first()?.to_int() else panic("it needs a count of digits")
  (zeros, nines) = ("0".repeat(count), "9".repeat(count))
  show("1.0625{zeros}")
  show("1.0625{zeros}1")
  show("0.{zeros}3e{count + 1}")
  show("{nines}e-{count}")
  show(nines)
  show("1e-{nines}")
  show("{nines}x")
}

fn show(text: Str) {
  x = posit8.from_text(text) catch refusal {
    Console.print("refused {refusal.text.size} bytes")
    return
  }

  Console.print("{x}")
}
