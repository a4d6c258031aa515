import system { FakeLog, FakeStdout }

test "the demo computes, and recommends a format" {
  var stdout = FakeStdout.new()
  code = with Console = edit stdout, Log = FakeLog.new() { main() }
  expect code == 0
  expect stdout.out.contains("2.75 in posit<8,2>\n")
  expect stdout.out.contains("posit<9,1> is the narrowest format")
}
