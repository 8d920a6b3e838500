import ./schema { Field }

fn counter() -> Schema {
  Schema.new([Field { name: "id", kind: :int, rule: :increment(1) }])
}

// With an interval of 3, messages 0, 3, 4 and 7 are resets.
fn entries() -> List<Entry> {
  List.filled_by(9, n => Entry { record: [:int(n)], requests_reset: n == 4 })
}

// A proof would also hold if no stream could meet its conditions, so here are some that do.
test "records_are_exact_and_in_order applies to a real stream" {
  events: List<Event> = [
    :whole(1),
    :whole(0),
    :cut_short(2, 1),
    :whole(5),
    :whole(4),
    :give_up,
    :whole(0),
    :whole(6),
    :whole(8),
    :skip_through(6),
  ]
  expect records_are_exact_and_in_order(counter(), 3, Int.max_value(), entries(), 2, events)
}

test "every_record_is_returned applies to a real stream" {
  arrivals: List<Size> = [1, 3, 0, 2, 3, 5, 6, 4, 1, 8, 7, 8]
  expect every_record_is_returned(counter(), 3, Int.max_value(), entries(), 2, arrivals)
}

test "restart_gives_a_clash applies to a real stream" {
  events = List.filled_by(7, n => Event.whole(n))
  later = List.filled_by(9, n => Entry { record: [:int(5000 + n)], requests_reset: false })
  restart = Restart { reset_every: 100, first: each(0..7), entries: later }
  expect restart_gives_a_clash(counter(), 3, 0, entries(), 1, events, restart)
}
