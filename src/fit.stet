// Measures how well formats hold some samples, and finds the narrowest that meets a target.

part of posit

// How a format does on some samples. The error is of the target's kind, and is rounded up. The
// worst sample is the first that has it, and the misses are the samples whose error is over the
// target.
pub data Fit { format: Format, worst_error: F64, worst_sample: F64, misses: Int }

// Whether each of a fit's figures is right for its format.
pub spec fn Fit.describes(self, samples: [F64], target: Target) -> Bool {
  worst = samples.find_where(sample => @format.has_error(@worst_error, sample, target))
  @misses == @format.miss_count(samples, target)
    and @format.has_worst_error(@worst_error, samples, target)
    and worst is some(at)
    and identical(@worst_sample, samples[at])
}

// Whether its worst error is less than the other's: some limit tells them apart.
pub spec fn Format.is_more_accurate(self, other: Format, samples: [F64], target: Target) -> Bool {
  any limit: F64 {
    is_valid_limit(limit)
      and @holds_all(samples, target.with_limit(limit))
      and not other.holds_all(samples, target.with_limit(limit))
  }
}

// Formats rank by the least worst error, then the fewest misses, and then the smallest exponent.
pub spec fn Format.ranks_no_lower(self, other: Format, samples: [F64], target: Target) -> Bool {
  misses = @miss_count(samples, target)
  other_misses = other.miss_count(samples, target)
  wins_tie =
    misses < other_misses or (misses == other_misses and @exponent_size <= other.exponent_size)
  not other.is_more_accurate(self, samples, target)
    and (wins_tie or @is_more_accurate(other, samples, target))
}

pub spec fn Format.is_best_of_its_width(self, samples: [F64], target: Target) -> Bool {
  every other: Format {
    if other.width == @width { @ranks_no_lower(other, samples, target) }
  }
}

pub fn Format.measure(self, samples: [F64], target: Target) -> Fit fails FitError {
  claim succeeds == is_valid_request(samples, target)
  claim if fails FitError(error) { error.describes(samples, target) }
  claim if succeeds { result.format == self and result.describes(samples, target) }
  claim if succeeds { (result.misses == 0) == @holds_all(samples, target) }
  claim never panics

  @fit(Request(samples, target))
}

// Returns the narrowest format that meets the target on every sample, or none if no format does. Of
// several that are equally narrow, it has the least worst error, and then the smallest exponent.
pub fn recommend(samples: [F64], target: Target) -> Format? fails FitError {
  claim never panics
  claim succeeds == is_valid_request(samples, target)
  claim if fails FitError(error) { error.describes(samples, target) }
  claim if succeeds and result is some(best) { best.holds_all(samples, target) }
  claim if succeeds and result is some(best) { best.is_best_of_its_width(samples, target) }
  claim if succeeds {
    every other: Format {
      if other.holds_all(samples, target) { result is some(best) and best.width <= other.width }
    }
  }

  request = Request(samples, target)

  // Every width is tried in turn, since a bit more can make an error worse where exponent bits are
  // cut off.
  var last_miss = 0
  for width in 2..33 {
    invariant every other: Format {
      if other.width < width { not other.holds_all(samples, target) }
    }

    var sufficient = List<Format>()
    for tried, format in formats_of_width(u8(width)) {
      invariant every found in sufficient {
        found.width == width and found.holds_all(samples, target)
      }

      invariant every found in sufficient { found.exponent_size < tried }
      invariant every later in 0..sufficient.size {
        every earlier in 0..later {
          sufficient[earlier].exponent_size < sufficient[later].exponent_size
        }
      }

      invariant every other: Format {
        if other.width == width and other.exponent_size < tried {
          sufficient.has(other) or not other.holds_all(samples, target)
        }
      }

      match format.find_miss(request, suspect: last_miss) {
        some(at) => last_miss = at
        none => sufficient.push(format)
      }
    }

    // None of these has a miss, so a tie goes to the first, which has the smallest exponent.
    if sufficient.min_by(format => format.fit(request).worst_error) is some(best) {
      prove every other in sufficient { best.ranks_no_lower(other, samples, target) } by {
        figures_give_the_rank(best.fit(request), other.fit(request), samples, target)
      }

      prove every other: Format {
        if not other.holds_all(samples, target) { best.ranks_no_lower(other, samples, target) }
      } by {
        meeting_outranks_missing(best, other, samples, target)
      }

      return best
    }
  }

  none
}

// Returns the index of a sample that misses the target. The suspect is tried first, since a sample
// that ruled out one format usually rules out the next.
fn Format.find_miss(self, request: Request, suspect: Int) -> Int? {
  require 0 <= suspect < request.samples.size

  claim if result is some(at) {
    0 <= at < request.samples.size and not @holds(request.samples[at], request.target)
  } else {
    @holds_all(request.samples, request.target)
  }

  if not @meets(request.target, request.samples[suspect]) { return suspect }
  request.samples.find_where(sample => not @meets(request.target, sample))
}

fn Format.meets(self, target: Target, sample: F64) -> Bool {
  @storage_error(sample, target) <= target.limit()
}

fn formats_of_width(width: Width) -> List<Format> {
  claim result.size == 6
  claim every at, format in result { format.width == width and format.exponent_size == at }

  List.filled_by(6, exponent_size => Format { width, exponent_size: u8(exponent_size) })
}

fn Format.fit(self, request: Request) -> Fit {
  claim result.format == self and result.describes(request.samples, request.target)
  claim (result.misses == 0) == @holds_all(request.samples, request.target)
  claim (result.worst_error <= request.target.limit())
    == @holds_all(request.samples, request.target)
  claim never panics

  Request { samples, target } = request
  var fit = Fit { format: self, worst_error: 0.0, worst_sample: samples[0], misses: 0 }
  spec var worst_at = 0
  for at, sample in samples {
    invariant fit.misses == samples[..at].count(seen => not @holds(seen, target))
    invariant @has_worst_error(fit.worst_error, samples[..at], target)
    invariant 0 <= worst_at < max(at, 1) and identical(fit.worst_sample, samples[worst_at])
    invariant if at == 0 {
      fit.worst_error == 0.0
    } else {
      @has_error(fit.worst_error, samples[worst_at], target)
    }

    invariant every earlier in 0..worst_at {
      not @has_error(fit.worst_error, samples[earlier], target)
    }

    error = @storage_error(sample, target)
    if error > fit.worst_error {
      (fit.worst_error, fit.worst_sample) = (error, sample)
      spec worst_at = at
    }

    if error > target.limit() { fit.misses += 1 }
  }

  fit
}

fn Format.storage_error(self, sample: F64, target: Target) -> F64 {
  require sample.is_finite()

  claim @has_error(result, sample, target)
  claim if is_valid_limit(target.limit()) { (result <= target.limit()) == @holds(sample, target) }

  // Zero is stored exactly. Otherwise rounding keeps the sign, so only the magnitudes matter.
  :nonzero(exact) = binary64.unpack(sample) else return 0.0
  stored = @from_float(sample).float_parts()
  unit = match target {
    :relative(_) => exact
    :absolute(_) => distance.one
  }

  proof {
    error = (stored.value() - exact.value()).abs()
    prove exact.value() == float_value(sample).abs()
    prove error == (@from_float(sample).value() - float_value(sample)).abs()
    prove distance.one.value() == two_to(0)
    prove every limit: F64 {
      @holds(sample, target.with_limit(limit))
        == (error * two_to(0) <= float_value(limit) * unit.value())
    }
  }

  distance.between(stored, exact, unit)
}
