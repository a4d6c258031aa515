// Times reading a million fields, against going by way of a float.
import posit { InvalidText, Posit, posit32 }
import random

const count = 1_000_000

// The checksum is printed so that the compiler can't drop the work.
fn time_reading(name: Str, fields: [Text], read_field: fn(Str) -> Posit fails InvalidText) {
  start = Clock.monotonic()
  var checksum = 0
  for field in fields { checksum += read_field(field).pattern }
  milliseconds = (Clock.monotonic() - start).ms()
  Console.print("  {name.pad_end(11)}{"{milliseconds}".pad_start(5)} ms  (checksum {checksum})")
}

fn time_fields(fields: [Text]) {
  Console.print("Fields like {fields[0]}")
  time_reading("from_text", fields, field => posit32.from_text(field))
  time_reading("by a float", fields, field => posit32.from_float(field.to_float() else F64.nan()))
}

fn main() {
  var rng = random.new(1)
  samples = List.filled_by(count, _ => rng.normal())
  time_fields(samples.map(x => x.to_fixed(4)))
  time_fields(samples.map(x => "{x}"))
  time_fields(samples.map(x => "{x * 1e-280}"))
}
