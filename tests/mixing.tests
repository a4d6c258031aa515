// The same pattern is another number in another format, so an answer for two formats would be wrong
// with nothing to show it.
import posit { Format, Posit, Quire, posit8, posit16 }
import tasks
import ./checks { check_panics }
import ./inputs { quire_of }

// The first two differ from posit8 by one in just one field, so a check has to compare both fields.
// posit16 is the format that a user is likeliest to mix with it.
const other_formats = [
  Format { ..posit8, width: 9 },
  Format { ..posit8, exponent_size: 1 },
  posit16,
]

// Zero and NaR take shortcuts, which mustn't skip the check.
fn operands(format: Format) -> List<Posit> { [format.one(), format.zero(), format.nar()] }

type Operation = add | sub | mul | div | less

fn apply(operation: Operation, a: Posit, b: Posit) -> Text {
  match operation {
    :add => "{a.add(b)}"
    :sub => "{a.sub(b)}"
    :mul => "{a.mul(b)}"
    :div => "{a.div(b)}"
    :less => "{a.less(b)}"
  }
}

test "arithmetic and less panic on posits of two formats, until one is converted" {
  operation = each(Operation.all)
  a = each(operands(posit8))
  b = each(other_formats.flat_map(operands))
  check_panics(() => apply(operation, a, b))
  check_panics(() => apply(operation, b, a))
  expect tasks.isolated(() => apply(operation, a, b.convert(posit8))) succeeds
}

test "posits of two formats are never equal" {
  a = each(operands(posit8))
  expect a != a.convert(each(other_formats))
  expect a == a.convert(posit8)
}

type QuireOperation = add | sub | add_product | sub_product | add_quire | sub_quire

// The quire starts at `start`. Only products use `y`.
fn accumulate(operation: QuireOperation, start: Posit, x: Posit, y: Posit) -> Posit {
  var quire = quire_of(start)
  match operation {
    :add => quire.add(x)
    :sub => quire.sub(x)
    :add_product => quire.add_product(x, y)
    :sub_product => quire.sub_product(x, y)
    :add_quire => quire.add_quire(quire_of(x))
    :sub_quire => quire.sub_quire(quire_of(x))
  }

  quire.to_posit()
}

test "a quire panics on a posit or a quire of another format" {
  operation = each(QuireOperation.all)
  own = each(operands(posit8))
  other = each(other_formats.flat_map(operands))
  check_panics(() => accumulate(operation, own, other, own))
  check_panics(() => accumulate(operation, own, other, other))
  check_panics(() => accumulate(operation, other, own, own))
  if operation is :add_product | :sub_product {
    check_panics(() => accumulate(operation, own, own, other))
  }

  expect tasks.isolated(() => accumulate(operation, own, other.convert(posit8), own)) succeeds
}

test "quires of two formats are never equal" {
  expect Quire(posit8) != Quire(posit16)

  x = each(operands(posit8))
  expect quire_of(x) != quire_of(x.convert(each(other_formats)))
  expect quire_of(x) == quire_of(x)
}

test "sums, dot products and fused multiply-adds panic on a posit of another format" {
  own = each(operands(posit8))
  other = each(other_formats.flat_map(operands))
  check_panics(() => posit8.sum([own, other]))
  check_panics(() => other.format.sum([own]))
  check_panics(() => posit8.dot([own, other], [own, own]))
  check_panics(() => posit8.dot([own, own], [own, other]))
  check_panics(() => posit8.dot([other], [other]))
  check_panics(() => other.mul_add(own, own))
  check_panics(() => own.mul_add(other, own))
  check_panics(() => own.mul_add(own, other))
}
