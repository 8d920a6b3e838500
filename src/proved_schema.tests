// `stet add` only copies a file that a public module or a test imports, so this test also lets a
// user prove the law.
test "saved_schema_is_the_same applies to a real schema" {
  schema = Schema.new([Field { name: "id", kind: :int, rule: :increment(1) }])
  expect saved_schema_is_the_same(schema)
}
