// Chooses a format: the narrowest that meets a target, and the best of that width.

part of posit

// Returns the narrowest format that meets the target on every sample, or none if no format does. Of
// several that are equally narrow, it has the least worst error, and then the smallest exponent.
pub fn recommend(samples: [F64], target: Target) -> Format? fails FitError {
  claim never panics
  claim succeeds == is_valid_request(samples, target)
  claim if fails FitError(error) { error.describes(samples, target) }
  claim if succeeds and result is some(best) { best.holds_all(samples, target) }
  claim if succeeds and result is some(best) { best.is_best_of_its_width(samples, target) }
  claim if succeeds {
    every other: Format {
      if other.holds_all(samples, target) { result is some(best) and best.width <= other.width }
    }
  }

  request = Request(samples, target)

  // Every width is tried in turn, since a bit more can make an error worse where exponent bits are
  // cut off.
  var last_miss = 0
  for width in 2..33 {
    // No narrower format meets the target.
    invariant every other: Format {
      if other.width < width { not other.holds_all(samples, target) }
    }

    sufficient = sufficient_formats(u8(width), request, edit last_miss)
    if most_accurate(sufficient, request) is some(best) { return best }
  }

  none
}

// Returns the formats of a width that meet the target on every sample. `last_miss` is the index of
// the sample that last ruled out a format.
fn sufficient_formats(width: Width, request: Request, edit last_miss: Int) -> List<Format> {
  require 0 <= last_miss < request.samples.size

  claim 0 <= last_miss < request.samples.size
  claim every other: Format {
    result.has(other) == (other.width == width and request.is_met_by(other))
  }

  var sufficient = List<Format>()
  for tried, format in formats_of_width(width) {
    invariant every other: Format {
      sufficient.has(other)
        == (other.width == width and other.exponent_size < tried and request.is_met_by(other))
    }

    match format.find_miss(request, suspect: last_miss) {
      some(at) => last_miss = at
      none => sufficient.push(format)
    }
  }

  sufficient
}

fn most_accurate(formats: [Format], request: Request) -> Format? {
  claim if result is some(best) { formats.has(best) } else { formats.is_empty() }

  // If it meets the target, it's the best of these, and of all the formats that don't.
  claim if result is some(best) and request.is_met_by(best) {
    every other: Format {
      if formats.has(other) or not request.is_met_by(other) {
        best.ranks_no_lower(other, request.samples, request.target)
      }
    }
  }

  best = try formats.min_by(format => (format.fit(request).worst_error, format.exponent_size))
  proof if request.is_met_by(best) {
    Request { samples, target } = request
    prove every other in formats { best.ranks_no_lower(other, samples, target) } by {
      figures_give_the_rank(best.fit(request), other.fit(request), samples, target)
    }

    meeting_outranks_missing(best, samples, target)
  }

  best
}

// Returns the index of a sample that misses the target. The suspect is tried first, since a sample
// that ruled out one format usually rules out the next.
fn Format.find_miss(self, request: Request, suspect: Int) -> Int? {
  require 0 <= suspect < request.samples.size

  claim if result is some(at) {
    0 <= at < request.samples.size and not @holds(request.samples[at], request.target)
  } else {
    @holds_all(request.samples, request.target)
  }

  if not @meets(request.target, request.samples[suspect]) { return suspect }
  request.samples.find_where(sample => not @meets(request.target, sample))
}

fn Format.meets(self, target: Target, sample: F64) -> Bool {
  @storage_error(sample, target) <= target.limit()
}

fn formats_of_width(width: Width) -> List<Format> {
  claim result.size == 6
  claim every at, format in result { format.width == width and format.exponent_size == at }

  List.filled_by(6, exponent_size => Format { width, exponent_size: u8(exponent_size) })
}

// The rest of this file is only for claims.

spec fn Request.is_met_by(self, format: Format) -> Bool { format.holds_all(@samples, @target) }

pub spec fn Format.is_best_of_its_width(self, samples: [F64], target: Target) -> Bool {
  every other: Format {
    if other.width == @width { @ranks_no_lower(other, samples, target) }
  }
}

// Formats rank by the least worst error, then the fewest misses, and then the smallest exponent.
pub spec fn Format.ranks_no_lower(self, other: Format, samples: [F64], target: Target) -> Bool {
  misses = @miss_count(samples, target)
  other_misses = other.miss_count(samples, target)
  wins_tie =
    misses < other_misses or (misses == other_misses and @exponent_size <= other.exponent_size)
  not other.is_more_accurate(self, samples, target)
    and (wins_tie or @is_more_accurate(other, samples, target))
}

// Whether its worst error is less than the other's: some limit tells them apart.
pub spec fn Format.is_more_accurate(self, other: Format, samples: [F64], target: Target) -> Bool {
  any limit: F64 {
    is_valid_limit(limit)
      and @holds_all(samples, target.with_limit(limit))
      and not other.holds_all(samples, target.with_limit(limit))
  }
}
