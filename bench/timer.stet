// The timer that every benchmark uses, so that their figures can be compared. Each is the best of
// five runs, in milliseconds for a million items, which is also nanoseconds for one.
import posit { Posit }

pub const count = 1_000_000

// `work` is given the index to start at, which is one later in each run, or the compiler would
// reuse an answer. It returns a checksum, which is printed so that the compiler can't drop the
// work.
pub fn time<E>(name: Str, work: fn(Int) -> Int fails E) fails E {
  var best = 1h, checksum = 0
  for first in 0..5 {
    start = Clock.monotonic()
    checksum += work(first)
    best = min(best, Clock.monotonic() - start)
  }

  milliseconds = (best.float_seconds() * 1000.0).to_fixed(1)
  Console.print("  {name.pad_end(12)}{milliseconds.pad_start(7)} ms  (checksum {checksum})")
}

// Times a call that's made once for each item, and is given its index.
pub fn time_each<E>(name: Str, call: fn(Int) -> Posit fails E) fails E {
  time(name, first => {
    var checksum = 0
    for at in first..count { checksum += call(at).pattern }
    checksum
  })
}
