import ./receiver { Window }

fn kept_after(sequences: [Sequence], window: Window) -> List<Sequence> {
  var returned = Returned.new()
  for sequence in sequences {
    returned.add(Stamp { sequence, is_reset: false }, [], window)
  }

  expect returned.oldest_first.size == returned.messages.size
  returned.messages.keys().sorted()
}

test "only the messages within a window of the last are kept" {
  expect kept_after([0, 1, 2, 3, 4], 2) == [2, 3, 4]
  expect kept_after([0, 1, 2, 5], 3) == [2, 5]
  expect kept_after([Int.max_value() - 1, Int.max_value(), 0, 1], 2) == [0, 1, Int.max_value()]
}

test "a number that's ahead again is forgotten, however large the window" {
  half = 1 << 62
  expect kept_after([0, 1, half - 1, half + 1], Int.max_value()) == [1, half - 1, half + 1]
}
