import system { FakeLog, FakeStdout }

test "the demo draws all of its dots" {
  var stdout = FakeStdout.new()
  code = with Console = edit stdout, Log = FakeLog.new() { main() }
  svg = stdout.out.utf8_lossy()
  expect code == 0 and svg.starts_with("<svg") and svg.ends_with("</svg>\n")
  expect svg.count("<circle") == 10_800
}
