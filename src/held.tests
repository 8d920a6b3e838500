const largest = Int.max_value()

// Holds these numbers in this order, as resets if they're multiples of 5.
fn holding(sequences: [Sequence]) -> Held {
  var held = Held.new()
  for sequence in sequences {
    held.add(Stamp { sequence, is_reset: sequence % 5 == 0 }, [u8.wrap(sequence)])
  }

  held
}

test "a message is held until it's removed" {
  var held = holding([7, 5])
  expect held.count() == 2 and held.get(7) is some([7]) and held.get(6) is none
  expect held.remove(5) is some([5]) and held.remove(5) is none
  expect held.count() == 1 and held.nearest_reset(0) is none
}

test "the one held longest is dropped, whatever its number" {
  var held = holding([9, 3, 8, 1])
  _ = held.remove(9)
  held.drop_longest_held()
  expect held.messages.keys() == [1, 8]
}

test "the nearest reset may come after the numbers wrap" {
  held = holding([10, 5, 4, largest - 2])
  expect held.nearest_reset(3) == 5 and held.nearest_reset(6) == 10
  expect held.nearest_reset(largest - 3) == largest - 2 and held.nearest_reset(largest) == 5
}

test "just the numbers from 1 to 2^62 - 1 steps after the last stay held" {
  half = 1 << 62
  var low = holding([0, 6, 7, 8, half + 6, half + 7, half + 8, largest]), high = copy low
  low.drop_passed(7)
  expect low.messages.keys() == [8, half + 6]
  high.drop_passed(half + 7)
  expect high.messages.keys() == [0, 6, half + 8, largest]
}

test "gaps open and close as messages come and go" {
  var held = holding([4, 2, 3, 7])
  expect held.gaps_after(0) == [Run { first: 1, count: 1 }, Run { first: 5, count: 2 }]
  _ = held.remove(7)
  _ = held.remove(3)
  expect held.gaps_after(0) == [Run { first: 1, count: 1 }, Run { first: 3, count: 1 }]
  held.drop_passed(4)
  expect held.gaps_after(4) == [] and held.edges.is_empty()
}

test "a gap or a stretch of messages can span the wrap" {
  expect holding([2]).gaps_after(largest - 2) == [Run { first: largest - 1, count: 4 }]
  expect holding([largest, 0, 3]).gaps_after(largest - 2)
    == [Run { first: largest - 1, count: 1 }, Run { first: 1, count: 2 }]
}
