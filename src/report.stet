// A recommendation, with the evidence for it.

part of posit

// `fits` has the format with the least worst error at each width, from 2 bits to the recommended
// width, or to 32 if nothing is recommended. A Report prints as a table.
pub data Report { target: Target, sample_count: Int, fits: List<Fit>, recommended: Format? }

pub fn report(samples: [F64], target: Target) -> Report fails FitError {
  recommended = recommend(samples, target)
  var fits = List<Fit>()
  for width in 2..=Int(recommended?.width else 32) {
    candidates = formats_of_width(u8(width)).map(format => format.fit(samples, target))
    fits.push(candidates.min_by(fit => fit.worst_error) else panic("every width has formats"))
  }

  Report { target, sample_count: samples.size, fits, recommended }
}

pub Report is Shown {
  fn text(self) -> Text {
    var rows: List<List<Text>> = [["best format", "worst error", "misses", "worst sample"]]
    for fit in @fits {
      rows.push(["{fit.format}", scientific(fit.worst_error), "{fit.misses}", "{fit.worst_sample}"])
    }

    verdict = if @recommended is some(format) {
      "{format} is the narrowest format with"
    } else {
      "No format has"
    }

    lines = unicode.format_table(rows, [:left, :right, :right])
    "{lines}{verdict} {@target} on {@sample_count.with_noun("sample")}."
  }
}

pub Target is Shown {
  fn text(self) -> Text {
    match self {
      :relative(limit) => "a relative error of at most {limit}"
      :absolute(limit) => "an absolute error of at most {limit}"
    }
  }
}

// Writes an error with three digits. It rounds up, so that a miss never looks within the target.
fn scientific(error: F64) -> Text {
  if error == 0.0 { return "0" }
  (digits, exponent) = error.decimal_digits() else return "{error}"

  places = digits.ilog10()
  leading = if places > 2 {
    digits.ceil_div(Int(10).pow(places - 2))
  } else {
    digits * Int(10).pow(2 - places)
  }

  if leading == 1000 { return "1.00e{exponent + places + 1}" }
  "{leading / 100}.{(leading % 100).zero_pad(2)}e{exponent + places}"
}
