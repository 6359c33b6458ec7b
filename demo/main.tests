import system { FakeLog, FakeStdout }

test "the company's name gets a different shape each time" {
  var stdout = FakeStdout.new()
  code = with Console = edit stdout, Log = FakeLog.new() { main() }
  expect code == 0

  printed = stdout.out.utf8_lossy()
  expect printed.lines().filter(line => line.starts_with("  3..")) == [
    "  3..15 株式会社 -> 203 (general rule)",
    "  3..15 株式会社 -> 103 (vertical rule)",
    "  3..9 株式 -> 202 (general rule)",
  ]
}
