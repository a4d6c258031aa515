// Times exact sums of a million terms, beside a loop that rounds every product and partial sum.
import posit { Format, Posit, Quire, posit8, posit16, posit32 }
import random
import ./timer { count, time }

fn rounding_loop(format: Format, left: [Posit], right: [Posit]) -> Posit {
  var total = format.zero()
  for at, x in left { total = total.add(x.mul(right[at])) }
  total
}

fn quire_loop(format: Format, left: [Posit], right: [Posit]) -> Posit {
  var quire = Quire(format)
  for at, x in left { quire.add_product(x, right[at]) }
  quire.to_posit()
}

fn fused_loop(format: Format, left: [Posit], right: [Posit]) -> Posit {
  var total = format.zero()
  for at, x in left { total = x.mul_add(right[at], total) }
  total
}

// The rounding loop takes shortcuts on all but the first, so those are harder to keep up with.
type Data = normal | any_size | constant | canceling | mostly_zero | zero | nar

fn draw(kind: Data, format: Format, at: Int, edit rng: random.Rng) -> Posit {
  match kind {
    :normal => format.from_float(rng.normal())
    :any_size => format.from_float(rng.normal().ldexp(rng.between(-120, 120)))
    :constant => format.from_float(0.5)
    :canceling => format.from_int(if at % 2 == 0 { 1 } else { -1 })
    :mostly_zero => if rng.chance(0.9) { format.zero() } else { format.from_float(rng.normal()) }
    :zero => format.zero()
    :nar => format.nar()
  }
}

fn main() {
  var rng = random.new(1)
  for format in [posit8, posit16, posit32] {
    for kind in Data.all {
      Console.print("{format}, {kind.name}")
      left = List.filled_by(count, at => draw(kind, format, at, edit rng))
      right = List.filled_by(count, at => draw(kind, format, at / 2, edit rng))
      time("mul and add", first => rounding_loop(format, left[first..], right[first..]).pattern)
      time("dot", first => format.dot(left[first..], right[first..]).pattern)
      if kind == :normal {
        time("sum", first => format.sum(left[first..]).pattern)
        time("add_product", first => quire_loop(format, left[first..], right[first..]).pattern)
        time("mul_add", first => fused_loop(format, left[first..], right[first..]).pattern)
      }
    }
  }
}
