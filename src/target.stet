// What an error means: a target, and the definitions of a sample's error that the claims use.

part of posit

// The largest error that a sample may have once it's stored. The absolute error is
// |stored - sample|, and the relative error is that divided by |sample|. Zero is stored exactly.
pub type Target = relative(F64) | absolute(F64)

pub fn Target.limit(self) -> F64 {
  claim identical(@with_limit(result), self)

  match self {
    :relative(limit) | :absolute(limit) => limit
  }
}

pub Target is Shown {
  fn text(self) -> Text {
    match self {
      :relative(limit) => "a relative error of at most {limit}"
      :absolute(limit) => "an absolute error of at most {limit}"
    }
  }
}

// The rest of this file is only for claims.

// Whether a sample's exact error is within the target.
pub spec fn Format.holds(self, sample: F64, target: Target) -> Bool {
  stored = @from_float(sample)
  if stored.is_nar() { return false }

  error = (stored.value() - float_value(sample)).abs()
  match target {
    :relative(limit) => error * two_to(0) <= float_value(limit) * float_value(sample).abs()
    :absolute(limit) => error <= float_value(limit)
  }
}

pub spec fn Format.holds_all(self, samples: [F64], target: Target) -> Bool {
  every sample in samples { @holds(sample, target) }
}

pub spec fn Format.miss_count(self, samples: [F64], target: Target) -> Int {
  samples.count(sample => not @holds(sample, target))
}

pub spec fn Target.with_limit(self, limit: F64) -> Target {
  match self {
    :relative(_) => :relative(limit)
    :absolute(_) => :absolute(limit)
  }
}

// Whether this is a sample's error of the target's kind, rounded up. That's the one float that is
// within just those limits that the exact error is within.
pub spec fn Format.has_error(self, error: F64, sample: F64, target: Target) -> Bool {
  error >= 0.0 and every limit: F64 {
    if is_valid_limit(limit) { (error <= limit) == @holds(sample, target.with_limit(limit)) }
  }
}

// The same, for the largest of several samples' errors.
pub spec fn Format.has_worst_error(self, error: F64, samples: [F64], target: Target) -> Bool {
  error >= 0.0 and every limit: F64 {
    if is_valid_limit(limit) {
      (error <= limit) == @holds_all(samples, target.with_limit(limit))
    }
  }
}
