import system { FakeEnv, FakeLog, FakeStdout }

test "the demo shows the long-run weather and a whole magnet" {
  var stdout = FakeStdout.new()
  env = FakeEnv { arguments: ["1"], trusts_arguments: true }
  code = with Console = edit stdout, Env = env, Log = FakeLog.new() { main() }
  lines = stdout.out.utf8_lossy()
  expect code == 0

  // The true shares are 50%, 30% and 20%, and each has a standard error of about 0.15.
  expect lines.contains("  sun   50.2%\n  cloud 29.8%\n  rain  20.1%\n")
  expect lines.count("██") + lines.count("··") == side * side
}

test "a seed has to be a number" {
  env = FakeEnv { arguments: ["soon"], trusts_arguments: true }
  code = with Console = FakeStdout.new(), Env = env, Log = FakeLog.new() { main() }
  expect code == 2
}
