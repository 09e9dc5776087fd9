import system { FakeLog, FakeStdout }

test "Lina leaves out her vowels, which only costs her at the advanced level" {
  var stdout = FakeStdout.new()
  code = with Console = edit stdout, Log = FakeLog.new() { main() }
  lines = stdout.out.utf8_lossy().lines().map(line => "{line.trim()}")
  expect code == 0
  expect lines.filter(line => line.starts_with("Lina")) == ["Lina: 100%", "Lina: 67%"]
  expect lines[2..4] == ["Omar: 92%", "2 x dots: expected ة, wrote ه"]
  expect lines.has("not in the table: U+06CC at byte 76")
}
