// A recommendation, with the evidence for it.

part of posit

// `fits` has the best format of each width, from 2 bits to the recommended width, or to 32 if
// nothing is recommended. The best has the least worst error, then the fewest misses, and then the
// smallest exponent. A Report prints as a table.
pub data Report { target: Target, sample_count: Int, fits: List<Fit>, recommended: Format? }

// Whether no format of its width measures a smaller worst error, or the same with fewer misses.
pub spec fn Fit.is_unbeaten(self, samples: [F64], target: Target) -> Bool {
  every other: Fit {
    if other.format.width == @format.width and other.describes(samples, target) {
      @worst_error < other.worst_error
        or (@worst_error == other.worst_error and @misses <= other.misses)
    }
  }
}

pub fn report(samples: [F64], target: Target) -> Report fails FitError {
  claim never panics
  claim succeeds == is_valid_request(samples, target)
  claim if fails FitError(error) { error.describes(samples, target) }
  claim if succeeds {
    identical(result.target, target) and result.sample_count == samples.size
  }

  // The recommendation keeps every rule of `recommend`.
  claim if succeeds { result.recommended == recommend(samples, target) }
  claim if succeeds and result.recommended is some(best) { best.holds_all(samples, target) }
  claim if succeeds {
    every other: Format {
      if other.holds_all(samples, target) {
        result.recommended is some(best) and best.width <= other.width
      }
    }
  }

  claim if succeeds { result.fits.size == (result.recommended?.width else 32) - 1 }
  claim if succeeds {
    every at, fit in result.fits {
      fit.format.width == at + 2
        and fit.format.is_best_of_its_width(samples, target)
        and fit.describes(samples, target)
    }
  }

  // Someone who picks a format from its row is never sent to a worse one.
  claim if succeeds {
    every fit in result.fits { fit.is_unbeaten(samples, target) }
  }

  // The rows never contradict the recommendation.
  claim if succeeds {
    every fit in result.fits { (fit.misses == 0) == (result.recommended == fit.format) }
  }

  claim if succeeds and result.recommended is some(best) { result.fits.last()?.format == best }

  request = Request(samples, target)
  recommended = recommend(samples, target)
  var fits = List<Fit>()
  for width in 2..=Int(recommended?.width else 32) {
    // Each width so far has its row.
    invariant every at, fit in fits {
      fit.format.width == at + 2
        and fit.format.is_best_of_its_width(samples, target)
        and fit.describes(samples, target)
    }

    invariant every fit in fits { (fit.misses == 0) == (recommended == fit.format) }

    fits.push(best_fit(u8(width), request))
  }

  Report { target, sample_count: samples.size, fits, recommended }
}

fn best_fit(width: Width, request: Request) -> Fit {
  claim result.format.width == width and result.describes(request.samples, request.target)
  claim result.format.is_best_of_its_width(request.samples, request.target)
  claim result.is_unbeaten(request.samples, request.target) by {
    best_is_unbeaten(result, request.samples, request.target)
  }

  candidates = formats_of_width(width).map(format => format.fit(request))
  best =
    candidates.min_by(fit => (fit.worst_error, fit.misses)) else panic("every width has formats")
  prove every other: Format {
    if other.width == width {
      best.format.ranks_no_lower(other, request.samples, request.target)
    }
  } by {
    figures_give_the_rank(best, candidates[other.exponent_size], request.samples, request.target)
  }

  best
}

pub Report is Shown {
  fn text(self) -> Text {
    var rows: List<List<Text>> = [["best format", "worst error", "misses", "worst sample"]]
    for fit in @fits {
      rows.push(["{fit.format}", scientific(fit.worst_error), "{fit.misses}", "{fit.worst_sample}"])
    }

    verdict = if @recommended is some(format) {
      "{format} is the narrowest format with"
    } else {
      "No format has"
    }

    lines = unicode.format_table(rows, [:left, :right, :right])
    "{lines}{verdict} {@target} on {@sample_count.with_noun("sample")}."
  }
}

// Writes an error with three digits. It rounds up, so that a miss never looks within the target.
fn scientific(error: F64) -> Text {
  (digits, exponent) = error.decimal_digits() else return "{error}"

  // Zero needs no rounding, and an error is only negative in a Fit that a caller made.
  if digits <= 0 { return "{error}" }

  places = digits.ilog10()
  leading = if places > 2 {
    digits.ceil_div(Int(10).pow(places - 2))
  } else {
    digits * Int(10).pow(2 - places)
  }

  if leading == 1000 { return "1.00e{exponent + places + 1}" }
  "{leading / 100}.{(leading % 100).zero_pad(2)}e{exponent + places}"
}
