// The same pattern is another number in another format, so an answer for two formats would be wrong
// with nothing to show it.
import posit { Format, Posit, Quire, posit8, posit16 }
import sim
import tasks

type Operation = add | sub | mul | div | less

fn apply(operation: Operation, a: Posit, b: Posit) -> Text {
  match operation {
    :add => "{a.add(b)}"
    :sub => "{a.sub(b)}"
    :mul => "{a.mul(b)}"
    :div => "{a.div(b)}"
    :less => "{a.less(b)}"
  }
}

// Each differs from posit8 in just one way.
const near_formats = [Format { ..posit8, width: 9 }, Format { ..posit8, exponent_size: 1 }]

// Zero and NaR take shortcuts, which mustn't skip the check.
fn operands(format: Format) -> List<Posit> { [format.one(), format.zero(), format.nar()] }

fn check_panics(operation: Operation, a: Posit, b: Posit) {
  sim.allow_panics(1)
  expect tasks.isolated(() => apply(operation, a, b)) fails tasks.StopReport { reason: :panic, .. }
}

test "arithmetic and less panic on posits of two formats, until one is converted" {
  operation = each(Operation.all)
  a = each(operands(posit8))
  b = each(near_formats.flat_map(operands))
  check_panics(operation, a, b)
  check_panics(operation, b, a)
  expect tasks.isolated(() => apply(operation, a, b.convert(posit8))) succeeds
}

test "posits of two formats are never equal" {
  a = each(operands(posit8))
  expect a != a.convert(each(near_formats))
  expect a == a.convert(posit8)
}

type QuireOperation = add | sub | add_product | sub_product | add_quire | sub_quire

fn quire_of(x: Posit) -> Quire {
  var quire = Quire(x.format)
  quire.add(x)
  quire
}

// The quire starts at `start`. Only products use `y`.
fn accumulate(operation: QuireOperation, start: Posit, x: Posit, y: Posit) -> Posit {
  var quire = quire_of(start)
  match operation {
    :add => quire.add(x)
    :sub => quire.sub(x)
    :add_product => quire.add_product(x, y)
    :sub_product => quire.sub_product(x, y)
    :add_quire => quire.add_quire(quire_of(x))
    :sub_quire => quire.sub_quire(quire_of(x))
  }

  quire.to_posit()
}

fn check_quire_panics(operation: QuireOperation, start: Posit, x: Posit, y: Posit) {
  sim.allow_panics(1)
  expect tasks.isolated(() => accumulate(operation, start, x, y)) fails tasks.StopReport {
    reason: :panic,
    ..,
  }
}

test "a quire panics on a posit or a quire of another format" {
  operation = each(QuireOperation.all)
  own = each(operands(posit8))
  other = each((near_formats[..] + [posit16]).flat_map(operands))
  check_quire_panics(operation, own, other, own)
  check_quire_panics(operation, own, other, other)
  check_quire_panics(operation, other, own, own)
  if operation is :add_product | :sub_product { check_quire_panics(operation, own, own, other) }
  expect tasks.isolated(() => accumulate(operation, own, other.convert(posit8), own)) succeeds
}

test "quires of two formats are never equal" {
  expect Quire(posit8) != Quire(posit16)

  x = each(operands(posit8))
  expect quire_of(x) != quire_of(x.convert(each(near_formats)))
  expect quire_of(x) == quire_of(x)
}

fn check_call_panics(call: fn() -> Posit) {
  sim.allow_panics(1)
  expect tasks.isolated(call) fails tasks.StopReport { reason: :panic, .. }
}

fn dot(format: Format, left: [Posit], right: [Posit]) -> Posit {
  format.dot(left, right) catch _ { format.zero() }
}

test "sums, dot products and fused multiply-adds panic on a posit of another format" {
  own = each(operands(posit8))
  other = each((near_formats[..] + [posit16]).flat_map(operands))
  check_call_panics(() => posit8.sum([own, other]))
  check_call_panics(() => other.format.sum([own]))
  check_call_panics(() => dot(posit8, [own, other], [own, own]))
  check_call_panics(() => dot(posit8, [own, own], [own, other]))
  check_call_panics(() => dot(posit8, [other], [other]))
  check_call_panics(() => other.mul_add(own, own))
  check_call_panics(() => own.mul_add(other, own))
  check_call_panics(() => own.mul_add(own, other))
}
