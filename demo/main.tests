import system { FakeLog, FakeStdout }

test "Rump's example is wrong at 113 bits, and settles by 200" {
  var stdout = FakeStdout.new()
  code = with Console = edit stdout, Log = FakeLog.new() { main() }
  printed = stdout.out.utf8_lossy()
  expect code == 0
  expect printed.contains("113 bits: 1.1726039400531786319e0\n")
  expect printed.contains("200 bits: -8.2739605994682136814e-1\n")
  expect printed.contains("400 bits: -8.2739605994682136814e-1\n")
  expect printed.contains("1.4142135623730950487e0 < the root of 2 < 1.4142135623730950489e0\n")
  expect printed.contains("Huge plus tiny is 1e1000000000000, rounded_down\n")
}
