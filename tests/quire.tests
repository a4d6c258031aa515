import posit { Format, Posit, Quire, posit8, posit16, posit32 }
import random
import ./inputs
import ./model

const widest = Format { width: 32, exponent_size: 5 }

test "the smallest product survives beside the largest" {
  (smallest, largest) = (widest.min_positive(), widest.max_positive())
  var quire = Quire(widest)
  quire.add_product(largest, largest)
  quire.add_product(smallest, smallest)
  quire.sub_product(largest, largest)
  expect not quire.is_zero() and quire.to_posit() == smallest

  quire.sub_product(smallest, smallest)
  expect quire.is_zero() and quire == Quire(widest)

  quire.sub_product(smallest, smallest)
  expect quire.to_posit() == smallest.neg()
}

test "a reading in another format is rounded once, and changes nothing" {
  var quire = Quire(posit16)
  for x in [1.0, 0.0625, 1.0.ldexp(-20)] { quire.add(posit16.from_float(x)) }
  expect quire.to_posit().to_float() == 1.0625
  expect quire.convert(posit8).to_float() == 1.125
  expect quire.to_posit().convert(posit8).to_float() == 1.0
  expect quire.convert(posit32).bits() == 0x4080_0080
}

test "a NaR operand makes a quire NaR for good" (x: Posit) {
  (format, nar) = (x.format, x.format.nar())
  other = each(x, format.zero())
  var quire = Quire(format)
  match each(0..4) {
    0 => quire.add(nar)
    1 => quire.sub(nar)
    2 => quire.add_product(nar, other)
    else => quire.sub_product(other, nar)
  }

  quire.add(other)
  expect quire.is_nar() and not quire.is_zero()
  expect quire.to_posit() == nar and quire.convert(posit16) == posit16.nar()
}

// A quire, and the total that it should have, which is none for NaR.
data Tracked { quire: Quire, exact: model.Fraction? }

fn tracked(format: Format) -> Tracked { Tracked { quire: Quire(format), exact: model.scaled(0) } }

type Step = add | sub | add_product | sub_product

fn Tracked.apply(edit self, step: Step, x: Posit, y: Posit) {
  match step {
    :add => @quire.add(x)
    :sub => @quire.sub(x)
    :add_product => @quire.add_product(x, y)
    :sub_product => @quire.sub_product(x, y)
  }

  @exact = exact_after(@exact, step, x, y)
}

fn exact_after(total: model.Fraction?, step: Step, x: Posit, y: Posit) -> model.Fraction? {
  var term = try model.value(x.format, x.pattern)
  if step is :add_product | :sub_product { term = term.mul(try model.value(y.format, y.pattern)) }
  if step is :sub | :sub_product { term = term.neg() }
  (try total).add(term)
}

fn Tracked.check(self, format: Format) {
  expect @quire.is_nar() == (@exact is none)
  expect @quire.is_zero() == (@exact?.sign() == 0)

  pattern = @exact.map(total => model.round(format, total)) else model.nar(format)
  expect @quire.convert(format) == inputs.with_pattern(format, pattern)
}

test "each step on edge values matches the model in every format" {
  set_time_limit(120s)
  step = each(Step.all)
  for format in inputs.formats(2, 32) {
    for x in inputs.edge_posits(format) {
      for y in inputs.edge_posits(format) {
        var state = tracked(format)
        state.apply(step, x, y)
        state.check(format)
        state.check(widest)
      }
    }
  }
}

test "random steps match the model, also as they're undone" (seed: u32, format: Format) {
  var rng = random.new(seed)
  readings = inputs.formats(2, 32)
  var state = tracked(format), done = List<(Step, Posit, Posit)>()
  for _ in 0..8 {
    step = try rng.choice(Step.all)
    (x, y) = (inputs.random_posit(format, edit rng), inputs.random_posit(format, edit rng))
    state.apply(step, x, y)
    state.check(format)
    state.check(try rng.choice(readings))
    done.push((step, x, y))
  }

  // As the large terms cancel, the small ones that they hid come to the top.
  rng.shuffle(edit done)
  for (step, x, y) in done {
    state.apply(step, x.neg(), y)
    state.check(format)
    state.check(try rng.choice(readings))
  }

  expect state.quire.is_nar() or state.quire == Quire(format)
}
