// The proof would also hold if no stream could meet its conditions, so here is one that does.
test "the law applies to a real stream" {
  schema = Schema.new([Field { name: "id", kind: :int, rule: :increment(1) }])
  entries = List.filled_by(9, n => Entry { record: [:int(n)], requests_reset: n == 4 })
  expect stream_is_read_exactly(schema, 3, Int.max_value(), entries, [1, 3, 4, 6, 7, 8, 0, 1, 1])
}
