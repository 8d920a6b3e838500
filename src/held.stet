// The messages that a receiver holds until their turn. No call searches through them, so a large
// window costs memory but hardly any time.

import sorted { SortedMap }
import ./message { Sequence, Stamp }

internal type Held {
  messages: SortedMap<Sequence, Waiting>,
  resets: SortedMap<Sequence, ()>,
  by_arrival: SortedMap<Int, Sequence>,
  next_arrival: Int,
}

data Waiting { bytes: List<u8>, arrival: Int }

internal fn Held.new() -> Held {
  Held {
    messages: SortedMap.new(),
    resets: SortedMap.new(),
    by_arrival: SortedMap.new(),
    next_arrival: 0,
  }
}

internal fn Held.count(self) -> Size { @messages.size }

internal fn Held.get(self, sequence: Sequence) -> [u8]? { (try @messages.get(sequence)).bytes }

// Holds a message whose number isn't held yet.
internal fn Held.add(edit self, stamp: Stamp, take bytes: List<u8>) {
  _ = @messages.put(stamp.sequence, Waiting { bytes, arrival: @next_arrival })
  _ = @by_arrival.put(@next_arrival, stamp.sequence)
  @next_arrival += 1
  if stamp.is_reset { _ = @resets.put(stamp.sequence, ()) }
}

// Returns the message with that number, if it was held.
internal fn Held.remove(edit self, sequence: Sequence) -> List<u8>? {
  Waiting { bytes, arrival } = try @messages.remove(sequence)
  _ = @by_arrival.remove(arrival)
  _ = @resets.remove(sequence)
  bytes
}

internal fn Held.drop_longest_held(edit self) {
  if @by_arrival.first() is some(entry) { _ = @remove(entry.value) }
}

internal fn Held.drop_passed(edit self, last: Sequence) {
  while nearest(@messages, message.oldest_passed(last)) is some(sequence)
      and not message.is_ahead(sequence, last) {
    _ = @remove(sequence)
  }
}

internal fn Held.nearest_reset(self, last: Sequence) -> Sequence? { nearest(@resets, last) }

// The key that's the fewest steps from `start`.
fn nearest<V>(map: SortedMap<Sequence, V>, start: Sequence) -> Sequence? {
  var later = map.iter().at_least(start)
  (later.next() else map.first())?.key
}
