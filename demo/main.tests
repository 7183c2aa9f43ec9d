import system { FakeLog, FakeStdout }

test "the two objectives reserve different plants" {
  var stdout = FakeStdout.new()
  code = with Console = edit stdout, Log = FakeLog.new() { main() }
  output = stdout.out.utf8_lossy()
  expect code == 0
  expect output.contains("4112 <= least cost <= 4112\n  Reserve wind, gas, import, diesel for 2150")
  expect output.contains("6600 <= least cost <= 6600\n  Reserve hydro, biomass, gas for 3700")
}
