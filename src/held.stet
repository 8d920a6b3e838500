// The messages that a receiver holds until their turn. No call searches through them, so a large
// window costs memory but hardly any time.

import sorted { SortedMap }
import ./message { Sequence, Stamp }

// `count` numbers in a row, starting with `first`. They carry on from 0 if they pass the largest.
pub data Run { first: Sequence, count: Int }

internal type Held {
  messages: SortedMap<Sequence, Waiting>,
  resets: SortedMap<Sequence, ()>,
  by_arrival: SortedMap<Int, Sequence>,
  next_arrival: Int,
  // The first number of each stretch of held messages, and the first after it. With these, finding
  // the gaps takes time for each gap, and not for each message.
  edges: SortedMap<Sequence, ()>,
}

data Waiting { bytes: List<u8>, arrival: Int }

internal fn Held.new() -> Held {
  Held {
    messages: SortedMap.new(),
    resets: SortedMap.new(),
    by_arrival: SortedMap.new(),
    next_arrival: 0,
    edges: SortedMap.new(),
  }
}

internal fn Held.count(self) -> Size { @messages.size }

internal fn Held.get(self, sequence: Sequence) -> [u8]? { (try @messages.get(sequence)).bytes }

// Holds a message whose number isn't held yet.
internal fn Held.add(edit self, stamp: Stamp, take bytes: List<u8>) {
  _ = @messages.put(stamp.sequence, Waiting { bytes, arrival: @next_arrival })
  _ = @by_arrival.put(@next_arrival, stamp.sequence)
  @next_arrival += 1
  if stamp.is_reset { _ = @resets.put(stamp.sequence, ()) }
  flip_edges(edit @edges, stamp.sequence)
}

// Returns the message with that number, if it was held.
internal fn Held.remove(edit self, sequence: Sequence) -> List<u8>? {
  Waiting { bytes, arrival } = try @messages.remove(sequence)
  _ = @by_arrival.remove(arrival)
  _ = @resets.remove(sequence)
  flip_edges(edit @edges, sequence)
  bytes
}

internal fn Held.drop_longest_held(edit self) {
  if @by_arrival.first() is some(entry) { _ = @remove(entry.value) }
}

internal fn Held.drop_passed(edit self, last: Sequence) {
  while nearest(@messages, message.oldest_passed(last)) is some(sequence)
      and not message.is_ahead(sequence, last) {
    _ = @remove(sequence)
  }
}

internal fn Held.nearest_reset(self, last: Sequence) -> Sequence? { nearest(@resets, last) }

// The runs that aren't held, from just after `last` up to the furthest that is. Neither `last` nor
// the number after it may be held.
internal fn Held.gaps_after(self, last: Sequence) -> List<Run> {
  before_wrap = @edges.iter().greater_than(last).map((edge, _) => edge)
  after_wrap = @edges.iter().at_most(last).map((edge, _) => edge)

  var gaps = List<Run>(), first = message.next_sequence(last)
  for i, edge in before_wrap + after_wrap {
    if i % 2 == 0 {
      gaps.push(Run { first, count: message.steps_between(first, edge) })
    } else {
      first = edge
    }
  }

  gaps
}

// Adding or removing a message makes an edge on each side of it, or removes the one that was there.
fn flip_edges(edit edges: SortedMap<Sequence, ()>, sequence: Sequence) {
  for edge in [sequence, message.next_sequence(sequence)] {
    if edges.remove(edge) is none { _ = edges.put(edge, ()) }
  }
}

// The key that's the fewest steps from `start`.
fn nearest<V>(map: SortedMap<Sequence, V>, start: Sequence) -> Sequence? {
  var later = map.iter().at_least(start)
  (later.next() else map.first())?.key
}
