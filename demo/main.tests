import system { FakeLog, FakeStdout }

test "the demo draws four poses of five pins, with nothing flipped" {
  var stdout = FakeStdout.new()
  code = with Console = edit stdout, Log = FakeLog.new() { main() }
  svg = stdout.out.utf8_lossy()
  expect code == 0 and svg.starts_with("<svg") and svg.count("<circle") == 20
  expect not svg.contains("black")
}
