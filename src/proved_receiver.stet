// The laws of a receiver over a whole stream. This file is only here for their proofs, and users
// can't import it.

import ./message { ResetInterval, Sequence }
import ./receiver { BadSequence, Numbered, Receiver, Window, position_after }
import ./schema { Schema }
import ./stream { Entry, Stream, write_all }

// How many numbers are ahead of the last record's. This comes from README.md, and not from the code
// that the laws check.
const numbers_ahead = (1 << 62) - 1

// What happens to a receiver next.
pub type Event =
  | whole(Size)            // The message with this index arrives.
  | cut_short(Size, Size)  // The same, with at most this many bytes, and at least one missing.
  | give_up
  | skip_through(Sequence)

// One writer writes the entries, and then the events happen to a new receiver. They may start late,
// jump ahead, repeat and go back.
//
// - Each record that's returned is exactly the one written, and later than the one before it. If it
//   isn't the very next, it's a reset.
// - A message that's cut short fails. A whole one only fails if it's too old, so never as a clash.
// - A number that was skipped while it was ahead is never returned or missing afterward.
pub fn records_are_exact_and_in_order(
  schema: Schema,
  reset_every: ResetInterval,
  first: Sequence,
  entries: [Entry],
  window: Window,
  events: [Event],
) -> Bool {
  proved require every entry in entries { schema.accepts(entry.record) }
  proved require every event in events {
    if event is :whole(n) | :cut_short(n, _) { n < entries.size }
  }

  claim succeeds and result

  stream = write_all(schema, reset_every, first, entries)
  var receiver = Receiver.new(schema, window), due = 0
  var after_skips = 0  // The index of the message after the furthest that was skipped.
  for event in events {
    invariant receiver.is_reading(stream) and receiver.position(stream) == due
    invariant receiver.window == window and after_skips <= receiver.first_awaited(stream)

    if is_any_missing(receiver, after_skips, first) { return false }

    released = happen(edit receiver, event, stream) catch problem {
      is_allowed = match event {
        :whole(n) => problem is BadSequence(:too_old) and due - 1 - n > window
        :cut_short(_, _) => true
        :give_up | :skip_through(_) => false
      }

      if not is_allowed { return false }
      continue
    }

    if event is :cut_short(_, _) { return false }

    spec start = due
    for i, numbered in released {
      invariant due == position_after(released, i, start, stream)

      n = index_of(numbered.sequence, first)
      if n >= entries.size or numbered.record != entries[n].record { return false }
      if n < due or (n > due and not stream.sent[n].is_reset) { return false }
      if n < after_skips { return false }
      due = n + 1
    }

    if event is :skip_through(sequence) and due > 0 {
      n = index_of(sequence, first)
      if n >= due and n - due < numbers_ahead { after_skips = max(after_skips, n + 1) }
    }
  }

  not is_any_missing(receiver, after_skips, first)
}

// One writer writes the entries, and each message reaches a new receiver whole, once or more, in
// the order of `arrivals`. None is overtaken by more than a window of later ones. The receiver then
// returns just the records from the first reset to arrive onward, in order.
pub fn every_record_is_returned(
  schema: Schema,
  reset_every: ResetInterval,
  first: Sequence,
  entries: [Entry],
  window: Window,
  arrivals: [Size],
) -> Bool {
  proved require every entry in entries { schema.accepts(entry.record) }
  proved require every n in arrivals { n < entries.size }
  proved require every n in 0..entries.size { arrivals.has(n) }
  proved require every time in 0..=arrivals.size, n in 0..entries.size {
    arrivals[..time].has(n) or overtakers(n, arrivals[..time], entries.size).size <= window
  }

  claim succeeds and result

  stream = write_all(schema, reset_every, first, entries)
  var receiver = Receiver.new(schema, window), due = 0, has_reset_arrived = false
  for time, n in arrivals {
    invariant receiver.is_reading(stream) and receiver.position(stream) == due
    invariant receiver.window == window and has_reset_arrived == (due > 0)
    invariant every k in 0..entries.size {
      receiver.holds(k, stream) == (k >= due and arrivals[..time].has(k))
    }

    invariant not receiver.holds(due, stream) and not receiver.is_skipping()
    invariant every k in 0..entries.size {
      if receiver.holds(k, stream) and stream.sent[k].is_reset { has_reset_arrived }
    }

    // All that's held has overtaken the message that's due, so the window never overflows.
    prove receiver.has_room_for(n, stream) by {
      if n > due and not receiver.holds(n, stream) {
        prove not arrivals[..time + 1].has(due)
        prove arrivals[..time + 1][time] == n
        receiver.holds_fewer_than(overtakers(due, arrivals[..time + 1], entries.size), n, stream)
      }
    }

    if stream.sent[n].is_reset and not has_reset_arrived { (due, has_reset_arrived) = (n, true) }
    released = receiver.receive(stream.sent[n].bytes) catch BadSequence.too_old { continue }
    spec start = due
    for i, numbered in released {
      invariant due == start + i

      if not has_reset_arrived or due >= entries.size { return false }
      if index_of(numbered.sequence, first) != due or numbered.record != entries[due].record {
        return false
      }

      due += 1
    }
  }

  prove not receiver.holds(due, stream)
  due == entries.size
}

// A writer that starts again, with the same schema.
pub data Restart { reset_every: ResetInterval, first: Sequence, entries: List<Entry> }

// One writer writes the entries, and the events happen to a new receiver, as in the first law. The
// writer then restarts at or before the last record, and just its new messages arrive, in order.
//
// Unless it sends the last reset that was returned again, byte for byte, it gives no record, and
// there's a clash by the time that it reaches the last record's number.
pub fn restart_gives_a_clash(
  schema: Schema,
  reset_every: ResetInterval,
  first: Sequence,
  entries: [Entry],
  window: Window,
  events: [Event],
  restart: Restart,
) -> Bool {
  proved require every entry in entries { schema.accepts(entry.record) }
  proved require every entry in restart.entries { schema.accepts(entry.record) }
  proved require every event in events {
    if event is :whole(n) | :cut_short(n, _) { n < entries.size }
  }

  claim succeeds and result

  stream = write_all(schema, reset_every, first, entries)
  var receiver = Receiver.new(schema, window), due = 0, latest_reset = 0
  for event in events {
    invariant receiver.is_reading(stream) and receiver.position(stream) == due
    invariant identical(receiver.schema, schema)
    invariant due == 0 or stream.is_latest_reset(latest_reset, due)

    released = happen(edit receiver, event, stream) catch _ { continue }
    spec start = due
    for i, numbered in released {
      invariant due == position_after(released, i, start, stream)
      invariant due == 0 or stream.is_latest_reset(latest_reset, due)

      n = index_of(numbered.sequence, first)
      if stream.sent[n].is_reset { latest_reset = n }
      due = n + 1
    }
  }

  // This many of the new writer's messages come before the last record's number. With any more, it
  // would have started ahead.
  behind = (i128(first) + due - 1 - restart.first).floor_mod(i128(1) << 63)
  if due == 0 or behind > numbers_ahead + 1 { return true }

  later = write_all(schema, restart.reset_every, restart.first, restart.entries)
  spec before = receiver
  for n, sent in later.sent {
    invariant identical(receiver, before)
    invariant n == 0 or n <= behind - (due - 1 - latest_reset)

    if sent.bytes == stream.sent[latest_reset].bytes { return true }
    released = receiver.receive(sent.bytes) catch BadSequence(reason) {
      if reason == :clash { return true }
      []
    }

    if released.size > 0 or n == behind { return false }
  }

  true
}

// Returns the records that an event releases, or fails as the receiver does.
fn happen(edit receiver: Receiver, event: Event, stream: Stream) -> List<Numbered> {
  proved require receiver.is_reading(stream)
  proved require if event is :whole(n) | :cut_short(n, _) { n < stream.sent.size }

  claim if succeeds { receiver.has_returned(result, old receiver, stream) }
  claim if fails { identical(receiver, old receiver) }
  claim identical(receiver.schema, old receiver.schema)

  match event {
    :whole(n) => receiver.receive(stream.sent[n].bytes)
    :cut_short(n, size) => {
      bytes = stream.sent[n].bytes
      receiver.receive(bytes[..min(size, bytes.size - 1)])
    }
    :give_up => receiver.give_up()
    :skip_through(sequence) => receiver.skip_through(sequence)
  }
}

// The later messages that have arrived, each counted once.
pub spec fn overtakers(n: Int, arrived: [Size], count: Int) -> List<Int> {
  claim every k in arrived {
    if n < k < count { result.has(k) }
  } by {
    if n < k < count { prove range_list(n + 1, count)[k - n - 1] == k }
  }

  range_list(n + 1, count).filter(later => any k in arrived { k == later })
}

// How many messages came before the one with this number.
fn index_of(sequence: Sequence, first: Sequence) -> Int {
  Int((i128(sequence) - first).floor_mod(i128(1) << 63))
}

// Whether a missing run starts among the first `count` messages, or wraps around to them.
fn is_any_missing(receiver: Receiver, count: Int, first: Sequence) -> Bool {
  claim every stream: Stream {
    if receiver.is_reading(stream)
        and stream.first == first
        and count <= receiver.first_awaited(stream) {
      not result
    }
  }

  for run in receiver.missing() {
    n = index_of(run.first, first)
    if run.count > 0 and n < count { return true }
    if count > 0 and i128(n) + run.count > i128(1) << 63 { return true }
  }

  false
}
