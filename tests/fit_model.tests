// Errors and the choice of a format, as README.md defines them. Like the model of posits that it's
// built on, it computes nothing by the package's code.
import posit { Fit, Format, Report, Target }
import ./inputs
import ./model { Fraction }

pub fn exact_error(format: Format, sample: F64, target: Target) -> Fraction {
  exact = model.exactly(sample)
  stored =
    model.value(format, model.round(format, exact)) else panic("a number never rounds to NaR")
  gap = stored.add(exact.neg()).abs()
  if target is :relative(_) and exact.abs().reciprocal() is some(factor) {
    gap.mul(factor)
  } else {
    gap
  }
}

// The least float that isn't below an error. Floats from zero to infinity rise with their bits.
fn rounded_up(error: Fraction) -> F64 {
  finite_count = Int(F64.infinity().bits())
  least = finite_count.partition_point(bits => {
    model.exactly(F64.from_bits(u64(bits))).compare(error) < 0
  })

  F64.from_bits(u64(least))
}

pub fn measure(format: Format, samples: [F64], target: Target) -> Fit {
  limit = match target {
    :relative(most) | :absolute(most) => model.exactly(most)
  }

  errors = samples.map(sample => exact_error(format, sample, target))
  reported = errors.map(rounded_up)
  worst =
    reported.find_where(error => reported.all(other => other <= error)) else panic("no samples")
  Fit {
    format,
    worst_error: reported[worst],
    worst_sample: samples[worst],
    misses: errors.count(error => error.compare(limit) > 0),
  }
}

fn best(fits: [Fit]) -> Fit? {
  fits.min_by(fit => (fit.format.width, fit.worst_error, fit.misses, fit.format.exponent_size))
}

pub fn report(samples: [F64], target: Target) -> Report {
  all = inputs.formats(2, 32).map(format => measure(format, samples, target))
  recommended = best(all.filter(fit => fit.misses == 0))?.format
  var fits = List<Fit>()
  for width in 2..=Int(recommended?.width else 32) {
    fits.push(best(all.filter(fit => fit.format.width == width)) else panic("no formats"))
  }

  Report { target, sample_count: samples.size, fits, recommended }
}
