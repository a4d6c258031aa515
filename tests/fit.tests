import posit { Format, Report, Target, posit8 }
import random
import ./fit_model
import ./inputs { random_request }

test "of equally narrow formats, the one with the least error is recommended" {
  // With three bits, 4 is stored as 2 if there's no exponent, and as 4 if there's one bit of it.
  expect Format(3, 0).measure([4.0], :relative(0.5)).misses == 0
  expect posit.recommend([4.0], :relative(0.5)) == Format(3, 1)
}

test "a report shows each width up to the recommended one" {
  expect "{posit.report([1.5, -4.0], :relative(0.25))}" == """
    best format  worst error  misses  worst sample
    posit<2,0>       7.50e-1       2  -4
    posit<3,1>       3.34e-1       1  1.5
    posit<4,0>             0       0  1.5
    posit<4,0> is the narrowest format with a relative error of at most 0.25 on 2 samples.
    """
}

test "a report says so if no format is good enough" {
  report = posit.report([0.1], :absolute(0.0))
  expect "{report}".ends_with("\nNo format has an absolute error of at most 0 on 1 sample.")
}

test "a printed report's figures read back as the report's" (seed: u32) {
  (samples, target) = random_request(seed)
  report = posit.report(samples, target)
  printed = "{report}"
  lines = printed.lines()
  expect lines.size == report.fits.size + 2

  for at, fit in report.fits {
    [format, error, misses, sample] = lines[at + 1].words().list() else panic("not four columns")
    expect format == "{fit.format}" and misses.to_int() == fit.misses
    expect fit.worst_error <= (try error.to_float()) <= 1.01 * fit.worst_error
    expect sample.to_float() == fit.worst_sample
  }

  (verdict, figures) = lines[lines.size - 1].cut_text(" error of at most ")
  expect verdict.starts_with(report.recommended.map(format => "{format} is") else "No format")
  expect verdict.ends_with(if target is :relative(_) { "relative" } else { "absolute" })

  [limit, "on", count, _] = (try figures).words().list() else panic("no limit and count")
  expect limit.to_float() == target.limit() and count.to_int() == samples.size
}

test "a report that a caller changed prints, even with a negative error" {
  var report = posit.report([1.0], :absolute(0.25))
  report.fits[0].worst_error -= report.target.limit()
  expect "{report}".lines()[1].words().list() == ["posit<2,0>", "-0.25", "0", "1"]
}

test "a report's only row without misses is the recommended format" (seed: u32) {
  (samples, target) = random_request(seed)
  report = posit.report(samples, target)
  expect report.recommended == posit.recommend(samples, target)
  expect report.fits.size == Int(report.recommended?.width else 32) - 1
  for at, fit in report.fits {
    expect fit.format.width == at + 2 and fit == fit.format.measure(samples, target)
    expect (fit.misses == 0) == (report.recommended == fit.format)
  }
}

fn check_against_model(samples: [F64], target: Target) {
  for format in inputs.formats(2, 32) {
    expect format.measure(samples, target) == fit_model.measure(format, samples, target)
  }

  modeled = fit_model.report(samples, target)
  expect posit.recommend(samples, target) == modeled.recommended
  expect posit.report(samples, target) == modeled
}

test "fits, recommendations and reports match the model on random samples" (seed: u32) {
  (samples, target) = random_request(seed)
  check_against_model(samples, target)
}

// Samples and limits of a few bits make ties: between two samples' errors, between two formats',
// and between an error and the limit.
test "fits, recommendations and reports match the model where errors tie" (seed: u32) {
  var rng = random.new(seed)
  count = 2 + rng.below(5)
  samples = List.filled_by(count, _ => F64(rng.between(-7, 7)).ldexp(rng.between(-4, 4)))
  limit = F64(rng.below(4)).ldexp(rng.between(-4, 1))
  check_against_model(samples, if rng.chance(0.5) { :relative(limit) } else { :absolute(limit) })
}

const extreme_samples: List<List<F64>> = [
  [0.0, -0.0],
  [1.0, 1e-320, 5e-324],
  [1e-5, 1e300, -F64.max_value()],
  [5e-324, F64.max_value()],
]

test "fits, recommendations and reports match the model at the ends of a float's range" {
  limit = each(-0.0, 5e-324, 1.0, F64.max_value())
  check_against_model(each(extreme_samples), each(Target.relative(limit), Target.absolute(limit)))
}

test "one bad sample is found anywhere in a long list" {
  var samples = List.filled(5000, 1.0)
  samples[each(0, 1, 2500, 4999)] = 0.1
  target = Target.relative(0.001)
  modeled = fit_model.report([1.0, 0.1], target)
  expect posit.report(samples, target) == Report { ..modeled, sample_count: 5000 }
  expect posit8.measure(samples, target) == fit_model.measure(posit8, [1.0, 0.1], target)
}

test "errors that round up to the same float are a tie" {
  // Each of these is so far beyond the narrow formats that its relative error rounds up to 1.
  expect posit8.measure([1e100, 1e300], :relative(1.0)).worst_sample == 1e100

  // posit<3,5> would come a little nearer to 1e300, with 2^32 against 2^16.
  samples = [1e-5, 1e300]
  expect Format(3, each(4, 5)).measure(samples, :relative(1.0)).worst_error == 1.0
  expect posit.recommend(samples, :relative(1.0)) == Format(3, 4)
}

// A report's row of this width, as it's printed but with single spaces.
fn row(report: Report, width: Int) -> Text {
  "{report}".lines()[width - 1].words().list().join(" ")
}

test "of formats whose worst errors tie, a row has the one with the fewest misses" {
  report = posit.report([0.015, 0.013, -0.015, 0.026, 0.011], :absolute(0.0002))
  expect report.recommended == Format(11, 2)

  // Exponent sizes 1, 2 and 3 tie, with 5, 2 and 2 misses at 10 bits, and 5 each at 8 bits.
  expect row(report, 10) == "posit<10,2> 3.68e-4 2 0.026"
  expect row(report, 8) == "posit<8,1> 1.35e-3 5 0.026"
}

test "a row's worst sample is that of the format that wins a tie" {
  // posit<8,0> is off by 1 on both 13 and 33, and posit<8,1> only on 33.
  report = posit.report([13.0, 33.0, 24.0], :absolute(0.5))
  expect row(report, 8) == "posit<8,1> 1.00e0 1 33"
  expect report.recommended == Format(11, 1)
}

test "misses decide the rows that a huge outlier ties" {
  report = posit.report([0.82, 570.0, 1900.0, 1e300], :relative(0.01))
  expect report.recommended is none

  for (width, exponent_size, misses) in [(12, 2, 2), (16, 1, 1), (18, 0, 1), (32, 5, 1)] {
    fit = report.fits[width - 2]
    expect fit.format == Format(width, exponent_size) and fit.misses == misses
  }
}

test "a smaller worst error outranks fewer misses" {
  samples = [1.1, 0.1, 1.6, 0.8]
  target = Target.relative(0.01)
  expect Format(8, 0).measure(samples, target).misses == 1
  expect row(posit.report(samples, target), 8) == "posit<8,1> 2.28e-2 4 1.1"
}

test "worst errors that only print alike aren't a tie" {
  // posit<3,5> comes a little nearer to 1e15 than posit<3,4>, which alone holds 65536.
  samples = [65_536.0, 1e15]
  target = Target.relative(0.01)
  rival = Format(3, 4).measure(samples, target)
  expect 0.999 < rival.worst_error < 1.0 and rival.misses == 1
  expect row(posit.report(samples, target), 3) == "posit<3,5> 1.00e0 2 1000000000000000"
}

test "of tied formats that meet the target, the smallest exponent is recommended" {
  samples = [0.82, -0.31, 0.057, 1.9]
  target = Target.relative(0.03)
  report = posit.report(samples, target)
  expect posit.recommend(samples, target) == Format(9, 1)
  expect report.recommended == Format(9, 1) and report.fits.last()?.format == Format(9, 1)
}
