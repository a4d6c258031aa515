// Measures how well one format holds some samples.

part of posit

// How a format does on some samples. The error is of the target's kind, and is rounded up. The
// worst sample is the first that has it, and the misses are the samples whose error is over the
// target.
pub data Fit { format: Format, worst_error: F64, worst_sample: F64, misses: Int }

pub fn Format.measure(self, samples: [F64], target: Target) -> Fit fails FitError {
  claim succeeds == is_valid_request(samples, target)
  claim if fails FitError(error) { error.describes(samples, target) }
  claim if succeeds { result.format == self and result.describes(samples, target) }
  claim if succeeds { (result.misses == 0) == @holds_all(samples, target) }
  claim never panics

  @fit(Request(samples, target))
}

fn Format.fit(self, request: Request) -> Fit {
  claim result.format == self and result.describes(request.samples, request.target)
  claim (result.misses == 0) == @holds_all(request.samples, request.target)
  claim (result.worst_error <= request.target.limit())
    == @holds_all(request.samples, request.target)
  claim never panics

  Request { samples, target } = request
  var fit = Fit { format: self, worst_error: 0.0, worst_sample: samples[0], misses: 0 }
  spec var worst_at = 0
  for at, sample in samples {
    invariant fit.misses == samples[..at].count(seen => not @holds(seen, target))
    invariant @has_worst_error(fit.worst_error, samples[..at], target)
    invariant 0 <= worst_at < max(at, 1) and identical(fit.worst_sample, samples[worst_at])
    invariant if at == 0 {
      fit.worst_error == 0.0
    } else {
      @has_error(fit.worst_error, samples[worst_at], target)
    }

    invariant every earlier in 0..worst_at {
      not @has_error(fit.worst_error, samples[earlier], target)
    }

    error = @storage_error(sample, target)
    if error > fit.worst_error {
      (fit.worst_error, fit.worst_sample) = (error, sample)
      spec worst_at = at
    }

    if error > target.limit() { fit.misses += 1 }
  }

  fit
}

fn Format.storage_error(self, sample: F64, target: Target) -> F64 {
  require sample.is_finite()

  claim @has_error(result, sample, target)
  claim if is_valid_limit(target.limit()) { (result <= target.limit()) == @holds(sample, target) }

  // Zero is stored exactly. Otherwise rounding keeps the sign, so only the magnitudes matter.
  :nonzero(exact) = binary64.unpack(sample) else return 0.0
  stored = @from_float(sample).float_parts()
  unit = match target {
    :relative(_) => exact
    :absolute(_) => distance.one
  }

  proof {
    error = (stored.value() - exact.value()).abs()
    prove exact.value() == float_value(sample).abs()
    prove error == (@from_float(sample).value() - float_value(sample)).abs()
    prove distance.one.value() == two_to(0)
    prove every limit: F64 {
      @holds(sample, target.with_limit(limit))
        == (error * two_to(0) <= float_value(limit) * unit.value())
    }
  }

  distance.between(stored, exact, unit)
}

// Whether each of a fit's figures is right for its format. This is only for claims.
pub spec fn Fit.describes(self, samples: [F64], target: Target) -> Bool {
  worst = samples.find_where(sample => @format.has_error(@worst_error, sample, target))
  @misses == @format.miss_count(samples, target)
    and @format.has_worst_error(@worst_error, samples, target)
    and worst is some(at)
    and identical(@worst_sample, samples[at])
}
