// Checks the samples and the target that `measure`, `recommend` and `report` are given.

part of posit

// Every format would suit an empty list, and none can hold a NaN or an infinity, so an answer for
// those would hide a mistake in the data. `not_finite` has the first such sample's index.
pub type FitError = invalid_target | no_samples | not_finite(Int)

// Samples and a target that have been checked. A `proved require` on each helper would say the
// same, but an importer's proofs don't get past one.
type Request { samples: [F64], target: Target }
  where target.limit().is_finite()
    and target.limit() >= 0.0
    and samples.size > 0
    and samples.all(sample => sample.is_finite())

fn Request.new(samples: [F64], target: Target) -> Request fails FitError {
  claim succeeds == is_valid_request(samples, target)
  claim if fails FitError(error) { error.describes(samples, target) }
  claim if succeeds {
    identical(result.samples, samples) and identical(result.target, target)
  }

  if not (target.limit().is_finite() and target.limit() >= 0.0) { fail :invalid_target }
  if samples.is_empty() { fail :no_samples }
  if samples.find_where(sample => not sample.is_finite()) is some(at) { fail :not_finite(at) }
  Request { samples, target }
}

pub FitError is Shown {
  fn text(self) -> Text {
    match self {
      :invalid_target => "an error target has to be finite, and can't be negative"
      :no_samples => "there are no samples"
      :not_finite(at) => "the sample at index {at} isn't finite"
    }
  }
}

// The rest of this file is only for claims.

pub spec fn is_valid_limit(limit: F64) -> Bool { limit.is_finite() and limit >= 0.0 }

pub spec fn is_valid_request(samples: [F64], target: Target) -> Bool {
  is_valid_limit(target.limit())
    and samples.size > 0
    and every sample in samples { sample.is_finite() }
}

// Whether a refusal names something that really is wrong.
pub spec fn FitError.describes(self, samples: [F64], target: Target) -> Bool {
  match self {
    :invalid_target => not is_valid_limit(target.limit())
    :no_samples => samples.size == 0
    :not_finite(at) => 0 <= at < samples.size
      and not samples[at].is_finite()
      and every earlier in 0..at { samples[earlier].is_finite() }
  }
}
