import posit { Format, LengthMismatch, Posit, Quire, posit8, posit16 }
import random
import ./checks { expected_posit }
import ./inputs
import ./model

test "a dot product keeps growing where a loop of multiplies and adds stalls" {
  halves = List.filled(4000, posit8.from_float(0.5))
  product = posit8.dot(halves, halves)
  expect product.to_float() == 1024.0 and product.bits() == 0x74

  var looped = posit8.zero()
  for x in halves { looped = looped.add(x.mul(x)) }
  expect looped.to_float() == 4.0
}

test "a sum keeps a term that adding one at a time loses" {
  format = Format(2, 0)
  one = format.one()
  expect one.add(one).add(one.neg()) == format.zero()
  expect format.sum([one, one, one.neg()]) == one
}

test "a fused multiply-add keeps the bits that a product alone would lose" {
  (x, z) = (posit8.from_float(1.125), posit8.from_float(-1.25))
  expect x.mul_add(x, z).to_float() == 0.015625 and x.mul_add(x, z).bits() == 0x18
  expect x.mul(x).add(z).is_zero()
}

// Rotating and reversing gives every order of up to three terms.
fn check_sum_in_every_order(terms: [F64], expected: F64) {
  posits = terms.map(x => posit8.from_float(x))
  for at in 0..posits.size {
    rotated = posits[at..] + posits[..at]
    expect posit8.sum(rotated).to_float() == expected
    expect posit8.sum(rotated.reversed()).to_float() == expected
  }
}

test "a sum's tie goes to the even pattern, unless the smallest posit tips it" {
  smallest = posit8.min_positive().to_float()
  check_sum_in_every_order([1.0, 0.0625], 1.0)
  check_sum_in_every_order([1.0, 0.0625, smallest], 1.125)
  check_sum_in_every_order([1.125, 0.0625], 1.25)
  check_sum_in_every_order([1.125, 0.0625, -smallest], 1.125)
}

test "NaR times zero is NaR" {
  (zero, one, nar) = (posit8.zero(), posit8.one(), posit8.nar())
  expect posit8.dot([one, nar], [posit8.from_int(2), zero]) == nar
  expect posit8.dot([zero, one], [nar, one]) == nar
  expect zero.mul_add(nar, one) == nar
}

test "empty lists give the format's zero" {
  format = each(inputs.formats(2, 32))
  expect format.sum([]) == format.zero() and format.dot([], []) == format.zero()
}

test "lists of different lengths are refused before anything else" {
  left = [posit16.one(), posit16.nar(), posit16.from_int(3)]
  right = [posit16.one(), posit16.from_int(2)]
  expect posit16.dot(left, right) fails LengthMismatch { left: 3, right: 2 }
  expect posit8.dot(right, left) fails LengthMismatch { left: 2, right: 3 }
  expect posit8.dot([], right) fails LengthMismatch { left: 0, right: 2 }
  expect "{LengthMismatch { left: 3, right: 2 }}"
    == "a dot product needs lists of one length, not 3 and 2"
}

fn exact_dot(left: [Posit], right: [Posit]) -> model.Fraction? {
  var total = model.scaled(0)
  for at, x in left {
    a = try model.value(x.format, x.pattern)
    b = try model.value(x.format, right[at].pattern)
    total = total.add(a.mul(b))
  }

  total
}

fn check_mul_add(x: Posit, y: Posit, z: Posit) {
  expect x.mul_add(y, z) == expected_posit(x.format, exact_dot([x, z], [y, x.format.one()]))
}

test "every fused multiply-add matches the model, up to 5 bits" {
  set_time_limit(120s)
  for format in inputs.formats(2, 5) {
    posits = inputs.all_posits(format)
    for x in posits {
      for y in posits {
        for z in posits { check_mul_add(x, y, z) }
      }
    }
  }
}

test "random fused multiply-adds match the model in every wider format" (seed: u32) {
  var rng = random.new(seed)
  for format in inputs.formats(6, 32) {
    (x, y) = (inputs.random_posit(format, edit rng), inputs.random_posit(format, edit rng))
    check_mul_add(x, y, inputs.random_posit(format, edit rng))

    // This leaves just the product's rounding error.
    check_mul_add(x, y, x.mul(y).neg())
  }
}

fn check_dot(format: Format, left: [Posit], right: [Posit]) {
  expect format.dot(left, right) == expected_posit(format, exact_dot(left, right))
}

test "dot products of edge values match the model in every format" {
  for format in inputs.formats(2, 32) {
    edges = inputs.edge_posits(format)
    for x in edges {
      for y in edges { check_dot(format, [x], [y]) }
    }
  }
}

test "random sums and dot products match the model, in any order" (seed: u32, format: Format) {
  var rng = random.new(seed)
  var pairs = List.filled_by(rng.below(12), _ => {
    (inputs.random_posit(format, edit rng), inputs.random_posit(format, edit rng))
  })

  // Canceling some terms brings the ones that they hid to the top.
  pairs += pairs.filter(_ => rng.chance(0.5)).map(((x, y)) => (x.neg(), y))
  for _ in 0..3 {
    rng.shuffle(edit pairs)
    (left, right) = (pairs.map(pair => pair.0), pairs.map(pair => pair.1))
    check_dot(format, left, right)
    expect format.sum(left) == expected_posit(format, exact_dot(left, left.map(_ => format.one())))
  }
}

test "a long dot product is what a quire gives" (seed: u32, format: Format) {
  var rng = random.new(seed)
  left =
    List.filled_by(1000, _ => inputs.random_posit(format, edit rng)).filter(x => not x.is_nar())
  right = left.reversed()
  var quire = Quire(format)
  for at, x in left { quire.add_product(x, right[at]) }
  expect format.dot(left, right) == quire.to_posit()
}

test "a million like products cancel exactly, and leave the smallest" {
  format = Format(32, 0)
  (x, smallest) = (format.from_float(1.999), format.min_positive())
  left = List.filled(500_000, x) + [smallest] + List.filled(500_000, x.neg())
  right = left.map(term => term.abs())
  expect format.dot(left, right) == smallest
  expect format.sum(left) == smallest
}
