// Measures how well formats hold some samples, and finds the narrowest that meets a target.

part of posit

// The largest error that a sample may have once it's stored. The absolute error is
// |stored - sample|, and the relative error is that divided by |sample|. Zero is stored exactly.
pub type Target = relative(F64) | absolute(F64)

// How a format does on some samples. The error is of the target's kind, and is rounded up. The
// worst sample is the first that has it, and the misses are the samples whose error is over the
// target.
pub data Fit { format: Format, worst_error: F64, worst_sample: F64, misses: Int }

// Every format would suit an empty list, and none can hold a NaN or an infinity, so an answer for
// those would hide a mistake in the data. `not_finite` has the first such sample's index.
pub type FitError = invalid_target | no_samples | not_finite(Int)

pub fn Target.limit(self) -> F64 {
  match self {
    :relative(limit) | :absolute(limit) => limit
  }
}

pub fn Format.measure(self, samples: [F64], target: Target) -> Fit fails FitError {
  check_request(samples, target)
  @fit(samples, target)
}

// Returns the narrowest format that meets the target on every sample, or none if no format does. Of
// several that are equally narrow, it has the least worst error, and then the smallest exponent.
pub fn recommend(samples: [F64], target: Target) -> Format? fails FitError {
  check_request(samples, target)

  // Every width is tried in turn, since a bit more can make an error worse where exponent bits are
  // cut off.
  var last_miss = 0
  for width in 2..33 {
    var sufficient = List<Format>()
    for format in formats_of_width(u8(width)) {
      match format.find_miss(samples, target, suspect: last_miss) {
        some(at) => last_miss = at
        none => sufficient.push(format)
      }
    }

    if sufficient.min_by(format => format.fit(samples, target).worst_error) is some(best) {
      return best
    }
  }

  none
}

// Returns the index of a sample that misses the target. The suspect is tried first, since a sample
// that ruled out one format usually rules out the next.
fn Format.find_miss(self, samples: [F64], target: Target, suspect: Int) -> Int? {
  require 0 <= suspect < samples.size

  if not @meets(target, samples[suspect]) { return suspect }
  samples.find_where(sample => not @meets(target, sample))
}

fn Format.meets(self, target: Target, sample: F64) -> Bool {
  @storage_error(sample, target) <= target.limit()
}

fn formats_of_width(width: Width) -> List<Format> {
  List.filled_by(6, exponent_size => Format { width, exponent_size: u8(exponent_size) })
}

fn check_request(samples: [F64], target: Target) fails FitError {
  if not (target.limit().is_finite() and target.limit() >= 0.0) { fail :invalid_target }
  if samples.is_empty() { fail :no_samples }
  if samples.find_where(sample => not sample.is_finite()) is some(at) { fail :not_finite(at) }
}

fn Format.fit(self, samples: [F64], target: Target) -> Fit {
  require samples.size > 0

  var fit = Fit { format: self, worst_error: 0.0, worst_sample: samples[0], misses: 0 }
  for sample in samples {
    error = @storage_error(sample, target)
    if error > fit.worst_error { (fit.worst_error, fit.worst_sample) = (error, sample) }
    if error > target.limit() { fit.misses += 1 }
  }

  fit
}

fn Format.storage_error(self, sample: F64, target: Target) -> F64 {
  if sample == 0.0 { return 0.0 }

  // Rounding keeps the sign, so only the magnitudes matter.
  :nonzero(exact) = binary64.unpack(sample) else panic("the samples were checked to be finite")
  stored = @from_float(sample).float_parts()
  unit = match target {
    :relative(_) => exact
    :absolute(_) => distance.one
  }

  distance.between(stored, exact, unit)
}

pub FitError is Shown {
  fn text(self) -> Text {
    match self {
      :invalid_target => "an error target has to be finite, and can't be negative"
      :no_samples => "there are no samples"
      :not_finite(at) => "the sample at index {at} isn't finite"
    }
  }
}
