import posit { Format, Posit, posit8 }
import random
import ./checks { expected_posit }
import ./inputs
import ./model

test "a tie goes to the even pattern" {
  // From 16 to 32, posit8s are 4 apart.
  two = posit8.from_float(2.0)
  expect posit8.from_float(16.0).add(two).to_float() == 16.0
  expect posit8.from_float(20.0).add(two).to_float() == 24.0
}

test "sums and differences stop at the ends of the range" (format: Format) {
  largest = format.max_positive()
  expect largest.add(largest) == largest
  expect largest.neg().sub(largest) == largest.neg()
}

test "a difference is zero only if its operands are equal" (x: Posit) {
  next = inputs.with_pattern(x.format, Int(x.pattern) + 1)
  expect not next.sub(x).is_zero()
  expect x.sub(x) == if x.is_nar() { x } else { x.format.zero() }
}

test "products and quotients stop at the ends of the range" (format: Format) {
  (smallest, largest) = (format.min_positive(), format.max_positive())
  expect smallest.mul(smallest) == smallest and smallest.neg().div(largest) == smallest.neg()
  expect largest.mul(largest) == largest and largest.neg().div(smallest) == largest.neg()
}

test "dividing by zero gives NaR" (x: Posit) { expect x.div(x.format.zero()).is_nar() }

type Operation = add | sub | mul | div

fn computed(operation: Operation, a: Posit, b: Posit) -> Posit {
  match operation {
    :add => a.add(b)
    :sub => a.sub(b)
    :mul => a.mul(b)
    :div => a.div(b)
  }
}

fn exact(operation: Operation, a: Posit, b: Posit) -> model.Fraction? {
  x = try model.value(a.format, a.pattern)
  y = try model.value(b.format, b.pattern)
  match operation {
    :add => x.add(y)
    :sub => x.add(y.neg())
    :mul => x.mul(y)
    :div => x.mul(try y.reciprocal())
  }
}

fn check_pair(a: Posit, b: Posit) {
  for operation in Operation.all {
    expect computed(operation, a, b) == expected_posit(a.format, exact(operation, a, b))
  }
}

fn check_all_pairs(posits: [Posit]) {
  for a in posits {
    for b in posits { check_pair(a, b) }
  }
}

test "every pair of posits matches the model, up to 8 bits" {
  set_time_limit(120s)
  for format in inputs.formats(2, 8) { check_all_pairs(inputs.all_posits(format)) }
}

test "pairs of edge values match the model in every wider format" {
  for format in inputs.formats(9, 32) { check_all_pairs(inputs.edge_posits(format)) }
}

test "random pairs match the model in every wider format" (seed: u32) {
  var rng = random.new(seed)
  for format in inputs.formats(9, 32) {
    a = inputs.random_posit(format, edit rng)
    check_pair(a, inputs.random_posit(format, edit rng))

    // Most of the bits of a close pair cancel.
    check_pair(a, inputs.with_pattern(format, Int(a.pattern) + rng.between(-9, 9)))
  }
}

fn modeled_root(x: Posit) -> Int {
  value = model.value(x.format, x.pattern) else return model.nar(x.format)
  if value.sign() < 0 { return model.nar(x.format) }
  if value.sign() == 0 { return 0 }
  model.round_positive(x.format, root => value.compare(root.mul(root)))
}

fn check_root(x: Posit) {
  expect x.sqrt() == inputs.with_pattern(x.format, modeled_root(x))
}

test "every square root matches the model, up to 16 bits" {
  set_time_limit(120s)
  for format in inputs.formats(2, 16) {
    for x in inputs.all_posits(format) { check_root(x) }
  }
}

test "roots of edge values match the model in every wider format" {
  for format in inputs.formats(17, 32) {
    for x in inputs.edge_posits(format) { check_root(x) }
  }
}

test "random roots match the model in every wider format" (seed: u32) {
  var rng = random.new(seed)
  for format in inputs.formats(17, 32) {
    x = inputs.random_posit(format, edit rng)
    check_root(x.abs())
    check_root(x.mul(x))
  }
}
