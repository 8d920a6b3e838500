// The messages that a receiver holds until their turn. No call searches through them, so a large
// window costs memory but hardly any time.

import sorted { SortedMap }
import ./message { Sequence, Stamp }

// `count` numbers in a row, starting with `first`. They carry on from 0 if they pass the largest.
pub data Run { first: Sequence, count: Int }

internal type Held {
  messages: SortedMap<Sequence, Waiting>,
  resets: SortedMap<Sequence, ()>,
  by_arrival: SortedMap<Int, Sequence>,
  next_arrival: Int,
  // The first number of each stretch of held messages, and the first after it. With these, finding
  // the gaps takes time for each gap, and not for each message.
  edges: SortedMap<Sequence, ()>,
}
  claim @messages.is_valid() and @resets.is_valid() and @by_arrival.is_valid() and @edges.is_valid()
  claim every entry in @resets.entries() { @messages.has(entry.key) }
  claim every entry in @messages.entries() { @by_arrival.get(entry.value.arrival) == entry.key }
  claim every entry in @by_arrival.entries() {
    entry.key < @next_arrival and @messages.get(entry.value)?.arrival == entry.key
  }
  claim every edge: Sequence {
    @edges.has(edge) == (@messages.has(edge) != @messages.has(previous(edge)))
  }

data Waiting { bytes: List<u8>, arrival: Int }

internal fn Held.new() -> Held {
  claim result.count() == 0 and every sequence: Sequence { result.get(sequence) is none }

  Held {
    messages: SortedMap.new(),
    resets: SortedMap.new(),
    by_arrival: SortedMap.new(),
    next_arrival: 0,
    edges: SortedMap.new(),
  }
}

internal fn Held.count(self) -> Size { @messages.size }

internal fn Held.get(self, sequence: Sequence) -> [u8]? { (try @messages.get(sequence)).bytes }

internal fn Held.add(edit self, stamp: Stamp, take bytes: List<u8>) {
  proved require @get(stamp.sequence) is none

  claim @count() == (old self).count() + 1
  claim @get(stamp.sequence) is some(kept) and kept == old bytes
  claim every other: Sequence {
    other == stamp.sequence or @get(other) == (old self).get(other)
  }

  put(edit @messages, stamp.sequence, Waiting { bytes, arrival: @next_arrival })
  put(edit @by_arrival, @next_arrival, stamp.sequence)
  @next_arrival = @next_arrival.checked_add(1) else out_of_room()
  if stamp.is_reset { put(edit @resets, stamp.sequence, ()) }
  flip_edges(edit @edges, stamp.sequence)
}

// Returns the message with that number, if it was held.
internal fn Held.remove(edit self, sequence: Sequence) -> List<u8>? {
  claim result == (old self).get(sequence) and @get(sequence) is none
  claim @count() == (old self).count() - if result is none { 0 } else { 1 }
  claim every other: Sequence { other == sequence or @get(other) == (old self).get(other) }

  Waiting { bytes, arrival } = try @messages.remove(sequence)
  _ = @by_arrival.remove(arrival)
  _ = @resets.remove(sequence)
  flip_edges(edit @edges, sequence)
  bytes
}

internal fn Held.drop_longest_held(edit self) {
  claim @count() == max((old self).count() - 1, 0)
  claim every sequence: Sequence {
    @get(sequence) is none or @get(sequence) == (old self).get(sequence)
  }

  if @by_arrival.first() is some(entry) { _ = @remove(entry.value) }
}

internal fn Held.drop_passed(edit self, last: Sequence) {
  claim @count() <= (old self).count()
  claim every sequence: Sequence {
    @get(sequence) == if message.is_ahead(sequence, last) { (old self).get(sequence) } else { none }
  }

  while nearest(@messages, message.oldest_passed(last)) is some(sequence)
      and not message.is_ahead(sequence, last) {
    decreases @count()
    invariant every other: Sequence {
      @get(other) == (old self).get(other)
        or (@get(other) is none and not message.is_ahead(other, last))
    }

    _ = @remove(sequence)
  }
}

internal fn Held.nearest_reset(self, last: Sequence) -> Sequence? {
  claim if result is some(sequence) { @get(sequence) is not none }

  nearest(@resets, last)
}

// The runs that aren't held, from just after `last` up to the furthest that is. Neither `last` nor
// the number after it may be held.
internal fn Held.gaps_after(self, last: Sequence) -> List<Run> {
  spec start = message.next_sequence(last)

  // No run goes further than the held messages do.
  claim every limit: Int {
    if @is_within(limit, start) {
      every run in result { message.steps_between(start, run.first) + run.count <= limit }
    }
  }

  edges = keys_after(@edges, last)
  prove every edge in edges, limit: Int {
    if @is_within(limit, start) { message.steps_between(start, edge) <= limit }
  }

  var gaps = List<Run>(), first = message.next_sequence(last)
  for i, edge in edges {
    invariant every j in i..edges.size {
      message.steps_between(start, first) <= message.steps_between(start, edges[j])
    }

    invariant every limit: Int {
      if @is_within(limit, start) {
        every run in gaps { message.steps_between(start, run.first) + run.count <= limit }
      }
    }

    if i % 2 == 0 {
      gaps.push(Run { first, count: message.steps_between(first, edge) })
    } else {
      first = edge
    }
  }

  gaps
}

// Adding or removing a message makes an edge on each side of it, or removes the one that was there.
fn flip_edges(edit edges: SortedMap<Sequence, ()>, sequence: Sequence) {
  claim if (old edges).is_valid() { edges.is_valid() }
  claim if (old edges).is_valid() {
    every edge: Sequence {
      edges.has(edge)
        == ((old edges).has(edge) != (edge == sequence or edge == message.next_sequence(sequence)))
    }
  }

  for edge in [sequence, message.next_sequence(sequence)] {
    if edges.remove(edge) is none { put(edit edges, edge, ()) }
  }
}

// The key that's the fewest steps from `start`.
fn nearest<V>(map: SortedMap<Sequence, V>, start: Sequence) -> Sequence? {
  proved require map.is_valid()

  claim if result is some(found) { map.has(found) }
  claim every key: Sequence {
    if map.has(key) {
      result is some(found)
        and message.steps_between(start, found) <= message.steps_between(start, key)
    }
  }

  var later = map.iter().at_least(start)
  (later.next() else map.first())?.key
}

// All the keys, in the order that they come after `last`.
fn keys_after(map: SortedMap<Sequence, ()>, last: Sequence) -> List<Sequence> {
  proved require map.is_valid()

  spec start = message.next_sequence(last)

  claim every key in result { map.has(key) }
  claim every i in 0..result.size, j in i..result.size {
    message.steps_between(start, result[i]) <= message.steps_between(start, result[j])
  }

  proof map.is_ascending_when_valid()
  spec high = map.iter().greater_than(last).entries()
  spec low = map.iter().at_most(last).entries()
  prove every i in 0..high.size, j in i..high.size { high[i].key <= high[j].key }
  prove every i in 0..low.size, j in i..low.size { low[i].key <= low[j].key }
  before_wrap = map.iter().greater_than(last).map((key, _) => key)
  after_wrap = map.iter().at_most(last).map((key, _) => key)
  prove before_wrap.size == high.size
    and every i, key in before_wrap { key == high[i].key and key > last }
  prove after_wrap.size == low.size
    and every i, key in after_wrap { key == low[i].key and key <= last }
  before_wrap + after_wrap
}

// A SortedMap would panic at this size anyway. Testing it here gives that panic a name, so that the
// receiver can claim to have no other.
fn put<K: Key + Ordered, V>(edit map: SortedMap<K, V>, take key: K, take value: V) {
  if map.size >= Size.max_items() { out_of_room() }
  put_with_room(edit map, key, value)
}

fn put_with_room<K: Key + Ordered, V>(edit map: SortedMap<K, V>, take key: K, take value: V) {
  require map.size < Size.max_items()

  claim never panics

  _ = map.put(key, value)
}

internal fn out_of_room() -> never {
  panic("a receiver can't index 2^48 numbers at once, or take 2^63 messages in all")
}

// ## Terms for the claims

internal spec fn Run.has(self, sequence: Sequence) -> Bool {
  message.steps_between(@first, sequence) < @count
}

spec fn previous(sequence: Sequence) -> Sequence {
  if sequence == 0 { Int.max_value() } else { sequence - 1 }
}

// Whether every held message is among the `count` numbers from `start` on.
internal spec fn Held.is_within(self, count: Int, start: Sequence) -> Bool {
  every sequence: Sequence {
    @get(sequence) is none or message.steps_between(start, sequence) < count
  }
}

internal spec fn Held.sequences(self) -> List<Sequence> {
  claim result.size == @count() by { @messages.size_counts_entries() }
  claim result.all_distinct(sequence => sequence) by { @messages.is_ascending_when_valid() }
  claim every sequence in result { @get(sequence) is not none }

  @messages.entries().map(entry => entry.key)
}
