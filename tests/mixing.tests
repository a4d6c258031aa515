// The same pattern is another number in another format, so an answer for two formats would be wrong
// with nothing to show it.
import posit { Format, Posit, posit8 }
import sim
import tasks

type Operation = add | sub | mul | div | less

fn apply(operation: Operation, a: Posit, b: Posit) -> Text {
  match operation {
    :add => "{a.add(b)}"
    :sub => "{a.sub(b)}"
    :mul => "{a.mul(b)}"
    :div => "{a.div(b)}"
    :less => "{a.less(b)}"
  }
}

// Each differs from posit8 in just one way.
const near_formats = [Format { ..posit8, width: 9 }, Format { ..posit8, exponent_size: 1 }]

// Zero and NaR take shortcuts, which mustn't skip the check.
fn operands(format: Format) -> List<Posit> { [format.one(), format.zero(), format.nar()] }

fn check_panics(operation: Operation, a: Posit, b: Posit) {
  sim.allow_panics(1)
  expect tasks.isolated(() => apply(operation, a, b)) fails tasks.StopReport { reason: :panic, .. }
}

test "arithmetic and less panic on posits of two formats, until one is converted" {
  operation = each(Operation.all)
  a = each(operands(posit8))
  b = each(near_formats.flat_map(operands))
  check_panics(operation, a, b)
  check_panics(operation, b, a)
  expect tasks.isolated(() => apply(operation, a, b.convert(posit8))) succeeds
}

test "posits of two formats are never equal" {
  a = each(operands(posit8))
  expect a != a.convert(each(near_formats))
  expect a == a.convert(posit8)
}
