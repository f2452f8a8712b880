import system { FakeLog, FakeStdout }

test "only the bars that moved are reported" {
  var stdout = FakeStdout.new()
  code = with Console = edit stdout, Log = FakeLog.new() { main() }
  expect code == 0
  expect stdout.out.utf8_lossy().lines() == [
    "Drawn again: looks the same, score 1.000000, 0 regions",
    "One faint pixel: looks the same, score 0.999999, 0 regions",
    "Two bars moved: CHANGED, score 0.996514, 2 regions",
    "  74x21 at (263, 371), lowest score 0.003",
    "  74x49 at (963, 385), lowest score 0.003",
    "Slightly paler bars: looks the same, score 0.998760, 0 regions",
  ]
}
