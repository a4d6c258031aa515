// Times reading a million fields, against going by way of a float.
import posit { posit32 }
import random
import ./timer { count, time_each }

fn time_fields(fields: [Text]) {
  Console.print("Fields like {fields[0]}")
  time_each("from_text", at => posit32.from_text(fields[at]))
  time_each("by a float", at => posit32.from_float(fields[at].to_float() else F64.nan()))
}

fn main() {
  var rng = random.new(1)
  samples = List.filled_by(count, _ => rng.normal())
  time_fields(samples.map(x => x.to_fixed(4)))
  time_fields(samples.map(x => "{x}"))
  time_fields(samples.map(x => "{x * 1e-280}"))
}
