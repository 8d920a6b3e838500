import ./schema { Field }

fn counter(step: Int) -> Schema {
  Schema.new([Field { name: "id", kind: :int, rule: :increment(step) }])
}

// Messages 0, 3, 4 and 7 are resets.
fn holds_for(arrivals: [Arrival], first: Sequence = 0) -> Bool {
  entries = List.filled_by(9, n => Entry { record: [:int(n)], requests_reset: n == 4 })
  stream_is_read_exactly(counter(1), 3, first, entries, arrivals)
}

// The proof would also hold if no stream could meet its conditions, so here are some that do.
test "stream_is_read_exactly applies to a real stream" {
  expect holds_for([1, 3, 4, 6, 7, 8, 0, 1, 1].map(n => Arrival.whole(n)), Int.max_value())
}

test "stream_is_read_exactly applies with something else among the messages" {
  intruder = each(
    Arrival.cut_short(1, 1),
    Arrival.cut_short(3, 99),
    Arrival.foreign(ForeignReset { schema: counter(2), sequence: 1, record: [:int(1)] }),
    Arrival.noise([0xff]),
    Arrival.noise([1, 2, 99]),  // This is a sound message 1, with another number in it.
  )

  expect holds_for([:whole(0), intruder, :whole(2), :whole(3), intruder, :whole(4), :whole(5)])
}
