import system { FakeLog, FakeStdout }

test "the demo learns each rule, and its reader only yields after a reset" {
  var stdout = FakeStdout.new()
  code = with Console = edit stdout, Log = FakeLog.new() { main() }
  expect code == 0

  output = stdout.out.utf8_lossy()
  lines = output.lines()
  expect lines[..5] == [
    "id: increment by 1, 75 -> 15 bytes",
    `venue: default "Frankfurt", 98 -> 28 bytes`,
    "account: copy, 12 -> 12 bytes",
    "cents: difference, 72 -> 34 bytes",
    "order: ending, 400 -> 150 bytes",
  ]

  for n, line in lines[6..] { expect line.ends_with("{trade(n)}") == [5, 6, 10, 11].has(n) }
  expect lines.size == 18
}
