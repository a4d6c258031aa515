// A report's rows, and how they print. tests/ranking.tests checks which format each row names.
import posit { Format }
import ./checks { row }
import ./inputs { random_request }

test "a report's only row without misses is the recommended format" (seed: u32) {
  (samples, target) = random_request(seed)
  report = posit.report(samples, target)
  expect report.recommended == posit.recommend(samples, target)
  expect report.fits.size == Int(report.recommended?.width else 32) - 1
  for at, fit in report.fits {
    expect fit.format.width == at + 2 and fit == fit.format.measure(samples, target)
    expect (fit.misses == 0) == (report.recommended == fit.format)
  }
}

test "a report shows each width up to the recommended one" {
  expect "{posit.report([1.5, -4.0], :relative(0.25))}" == """
    best format  worst error  misses  worst sample
    posit<2,0>       7.50e-1       2  -4
    posit<3,1>       3.34e-1       1  1.5
    posit<4,0>             0       0  1.5
    posit<4,0> is the narrowest format with a relative error of at most 0.25 on 2 samples.
    """
}

test "a report says so if no format is good enough" {
  report = posit.report([0.1], :absolute(0.0))
  expect "{report}".ends_with("\nNo format has an absolute error of at most 0 on 1 sample.")
}

test "an error that equals the limit meets it, though it prints as more" {
  report = posit.report([1.03125], :absolute(0.03125))
  expect report.fits.size == 1 and report.recommended == Format(2, 0)
  expect row(report, 2) == "posit<2,0> 3.13e-2 0 1.03125"
}

test "an error that's one float over the limit prints the same, and is a miss" {
  report = posit.report([1.03125], :absolute(0.031249999999999997))
  expect report.fits.size == 7 and report.recommended == Format(8, 0)
  for width in 2..=7 {
    expect row(report, width) == "posit<{width},0> 3.13e-2 1 1.03125"
  }

  expect row(report, 8) == "posit<8,0> 0 0 1.03125"
}

test "the smallest float misses at every width, by errors up to Infinity" {
  report = posit.report([5e-324], :relative(1.0))
  expect report.fits.size == 31 and report.recommended is none
  expect report.fits.all(fit => fit.misses == 1)
  expect row(report, 2) == "posit<2,0> Infinity 1 5e-324"
  expect row(report, 3) == "posit<3,0> Infinity 1 5e-324"
  expect row(report, 4) == "posit<4,5> 1.10e304 1 5e-324"
  expect row(report, 32) == "posit<32,5> 2.08e34 1 5e-324"
}

test "a printed report's figures read back as the report's" (seed: u32) {
  (samples, target) = random_request(seed)
  report = posit.report(samples, target)
  printed = "{report}"
  lines = printed.lines()
  expect lines.size == report.fits.size + 2

  for at, fit in report.fits {
    [format, error, misses, sample] = lines[at + 1].words().list() else panic("not four columns")
    expect format == "{fit.format}" and misses.to_int() == fit.misses
    expect fit.worst_error <= (try error.to_float()) <= 1.01 * fit.worst_error
    expect sample.to_float() == fit.worst_sample
  }

  (verdict, figures) = lines[lines.size - 1].cut_text(" error of at most ")
  expect verdict.starts_with(report.recommended.map(format => "{format} is") else "No format")
  expect verdict.ends_with(if target is :relative(_) { "relative" } else { "absolute" })

  [limit, "on", count, _] = (try figures).words().list() else panic("no limit and count")
  expect limit.to_float() == target.limit() and count.to_int() == samples.size
}

test "a report that a caller changed prints, even with a negative error" {
  var report = posit.report([1.0], :absolute(0.25))
  report.fits[0].worst_error -= report.target.limit()
  expect "{report}".lines()[1].words().list() == ["posit<2,0>", "-0.25", "0", "1"]
}
