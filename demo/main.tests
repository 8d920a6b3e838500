import system { FakeLog, FakeStdout }

test "the demo learns each rule, and its reader only yields after a reset" {
  var stdout = FakeStdout.new()
  code = with Console = edit stdout, Log = FakeLog.new() { main() }
  expect code == 0

  output = stdout.out.utf8_lossy()
  lines = output.lines()
  expect lines[..5] == [
    "id: increment by 1, 75 -> 15 bytes",
    `venue: default "Frankfurt", 98 -> 28 bytes`,
    "account: copy, 12 -> 12 bytes",
    "cents: difference, 72 -> 34 bytes",
    "order: ending, 400 -> 150 bytes",
  ]

  for n, line in lines[6..] { expect line.ends_with("{trade(n)}") == [5, 6, 10, 11].has(n) }
  expect lines.size == 18
}

test "a saved schema with an unknown key is refused" {
  saved = each(
    `[{"name":"id","kind":"int","Rule":{"increment":1}}]`,
    `[{"name":"id","kind":"int","rule":{"increment":1,"step":2}}]`,
    `[{"name":"id","kind":"int","rule":{"default":{"int":1,"Int":2}}}]`,
  )

  expect load_schema(saved) fails json.Error { .. }
}

test "a saved schema loads with its rule, or with copy if it names none" {
  expect load_schema(`[{"name":"id","kind":"int","rule":{"increment":1}}]`).fields
    == [Field { name: "id", kind: :int, rule: :increment(1) }]
  expect load_schema(`[{"name":"id","kind":"int"}]`).fields
    == [Field { name: "id", kind: :int, rule: :copy }]
}
