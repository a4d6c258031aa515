import posit { Format, Posit, Quire, posit8, posit16, posit32 }
import random
import ./checks { expected_posit }
import ./inputs { quire_of }
import ./model

const widest = Format { width: 32, exponent_size: 5 }

test "the smallest product survives beside the largest" {
  (smallest, largest) = (widest.min_positive(), widest.max_positive())
  var quire = Quire(widest)
  quire.add_product(largest, largest)
  quire.add_product(smallest, smallest)
  quire.sub_product(largest, largest)
  expect not quire.is_zero() and quire.to_posit() == smallest

  quire.sub_product(smallest, smallest)
  expect quire.is_zero() and quire == Quire(widest)

  quire.sub_product(smallest, smallest)
  expect quire.to_posit() == smallest.neg()
}

test "a reading in another format is rounded once, and changes nothing" {
  var quire = Quire(posit16)
  for x in [1.0, 0.0625, 1.0.ldexp(-20)] { quire.add(posit16.from_float(x)) }
  expect quire.to_posit().to_float() == 1.0625
  expect quire.convert(posit8).to_float() == 1.125
  expect quire.to_posit().convert(posit8).to_float() == 1.0
  expect quire.convert(posit32).bits() == 0x4080_0080
}

test "a NaR operand makes a quire NaR for good" (x: Posit) {
  (format, nar) = (x.format, x.format.nar())
  other = each(x, format.zero())
  var quire = Quire(format)
  match each(0..4) {
    0 => quire.add(nar)
    1 => quire.sub(nar)
    2 => quire.add_product(nar, other)
    else => quire.sub_product(other, nar)
  }

  quire.add(other)
  expect quire.is_nar() and not quire.is_zero()
  expect quire.to_posit() == nar and quire.convert(posit16) == posit16.nar()
}

fn quarters(count: Int) -> Quire {
  half = posit8.from_float(0.5)
  var quire = Quire(posit8)
  for _ in 0..count { quire.add_product(half, half) }
  quire
}

test "thousands of products add up alike in one quire or two" {
  whole = quarters(4000)
  expect whole.to_posit().to_float() == 1024.0 and whole.convert(posit16).to_float() == 1000.0

  var joined = quarters(1500)
  joined.add_quire(quarters(2500))
  expect joined == whole
}

test "a quire doubles without limit, and its copy is left alone" {
  largest = posit8.max_positive()
  var quire = Quire(posit8)
  quire.add_product(largest, largest)
  for _ in 0..200 { quire.add_quire(quire) }
  expect quire.to_posit().to_float() == 16777216.0
  expect quire.convert(widest).bits() == 0x7fb0_0000
  expect quire.convert(widest).to_float() == 1.0.ldexp(248)

  for _ in 0..5000 { quire.add_quire(quire) }
  expect quire.to_posit() == largest and quire.convert(widest) == widest.max_positive()

  saved = quire
  quire.add(posit8.from_int(3))
  quire.sub_quire(saved)
  expect quire.to_posit().to_float() == 3.0
  expect saved.to_posit() == largest

  quire.sub_quire(saved)
  expect quire.to_posit() == largest.neg()
}

test "a NaR quire stays NaR, and makes another one NaR" {
  nar = quire_of(posit8.nar())
  var quire = copy nar
  quire.sub_quire(quire)
  expect quire.is_nar() and not quire.is_zero() and quire.convert(posit16).is_nar()

  var five = quire_of(posit8.from_int(5))
  expect five != nar
  if each(true, false) { five.add_quire(nar) } else { five.sub_quire(nar) }
  expect five.is_nar() and five == nar
}

test "quires that only read alike aren't equal" {
  one = quire_of(posit8.one())
  var near = copy one
  near.add_product(posit8.min_positive(), posit8.min_positive())
  expect near.to_posit() == one.to_posit() and near != one
}

// A quire, and the total that it should have, which is none for NaR.
data Tracked { quire: Quire, exact: model.Fraction? }

fn tracked(format: Format) -> Tracked { Tracked { quire: Quire(format), exact: model.scaled(0) } }

type Step = add | sub | add_product | sub_product

fn Tracked.apply(edit self, step: Step, x: Posit, y: Posit) {
  match step {
    :add => @quire.add(x)
    :sub => @quire.sub(x)
    :add_product => @quire.add_product(x, y)
    :sub_product => @quire.sub_product(x, y)
  }

  @exact = exact_after(@exact, step, x, y)
}

fn exact_after(total: model.Fraction?, step: Step, x: Posit, y: Posit) -> model.Fraction? {
  var term = try model.value(x.format, x.pattern)
  if step is :add_product | :sub_product { term = term.mul(try model.value(y.format, y.pattern)) }
  if step is :sub | :sub_product { term = term.neg() }
  (try total).add(term)
}

fn Tracked.check(self, format: Format) {
  expect @quire.is_nar() == (@exact is none)
  expect @quire.is_zero() == (@exact?.sign() == 0)
  expect @quire.convert(format) == expected_posit(format, @exact)
}

test "each step on edge values matches the model in every format" {
  set_time_limit(120s)
  step = each(Step.all)
  for format in inputs.formats(2, 32) {
    for x in inputs.edge_posits(format) {
      for y in inputs.edge_posits(format) {
        var state = tracked(format)
        state.apply(step, x, y)
        state.check(format)
        state.check(widest)
      }
    }
  }
}

test "random steps match the model, also as they're undone" (seed: u32, format: Format) {
  var rng = random.new(seed)
  readings = inputs.formats(2, 32)
  var state = tracked(format), done = List<(Step, Posit, Posit)>()
  for _ in 0..8 {
    step = try rng.choice(Step.all)
    (x, y) = (inputs.random_posit(format, edit rng), inputs.random_posit(format, edit rng))
    state.apply(step, x, y)
    state.check(format)
    state.check(try rng.choice(readings))
    done.push((step, x, y))
  }

  // As the large terms cancel, the small ones that they hid come to the top.
  rng.shuffle(edit done)
  for (step, x, y) in done {
    state.apply(step, x.neg(), y)
    state.check(format)
    state.check(try rng.choice(readings))
  }

  expect state.quire.is_nar() or state.quire == Quire(format)
}

test "a total matches the model at every scale, to beyond the widest range" {
  format = each(Format(2, 0), posit8, widest)
  var state = tracked(format)
  state.apply(
    each(Step.add_product, Step.sub_product),
    format.min_positive(),
    format.min_positive(),
  )
  for _ in 0..4100 {
    state.check(format)
    state.check(widest)
    state.quire.add_quire(state.quire)
    state.exact = state.exact?.mul(model.scaled(2))
  }
}

test "neither the order of terms nor their split among quires matters" (seed: u32, format: Format) {
  var rng = random.new(seed)
  var pairs = List.filled_by(12, _ => {
    (inputs.random_posit(format, edit rng), inputs.random_posit(format, edit rng))
  })

  var whole = Quire(format)
  for (x, y) in pairs { whole.add_product(x, y) }

  rng.shuffle(edit pairs)
  var joined = Quire(format), added = Quire(format), subtracted = Quire(format)
  for (x, y) in pairs {
    match rng.below(3) {
      0 => joined.add_product(y, x)
      1 => added.add_product(x, y)
      else => subtracted.sub_product(x, y)
    }
  }

  joined.sub_quire(subtracted)
  joined.add_quire(added)
  expect joined == whole
}
