fn schema_with(id: schema.Rule, venue: schema.Rule) -> Schema {
  Schema.new([
    Field { name: "id", kind: :int, rule: id },
    Field { name: "venue", kind: :text, rule: venue },
  ])
}

// The proofs would also hold if no sample could meet their conditions, so here is one that does.
test "costs_are_what_is_sent and trained_stream_is_shortest apply to a real sample" {
  sample: List<List<Value>> = List.filled_by(5, n => [Value.int(1000 + n), Value.text("Oslo")])
  (plain, rival) = (schema_with(:copy, :copy), schema_with(:difference, :ending))
  _ = costs_are_what_is_sent(plain, sample, 3, 0)
  expect trained_stream_is_shortest(plain, rival, sample, 3, Int.max_value())

  // Five headers of two bytes, two fingerprints, five numbers of two bytes, and two texts of five.
  expect stream_size(plain, sample, 3, 0) == 10 + 8 + 10 + 10
}
