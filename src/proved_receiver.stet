// The laws of a receiver over a whole stream. This file is only here for their proofs, and users
// can't import it.

import ./inspection { Numbered }
import ./message { ResetInterval, Sequence }
import ./proved { Entry }
import ./receiver { BadSequence, Receiver, position_after }
import ./returned { Window }
import ./schema { Schema }
import ./stream { Sent, Stream }
import ./writer { Writer }

// What happens to a receiver next.
pub type Event =
  | whole(Size)            // The message with this index arrives.
  | cut_short(Size, Size)  // The same, with at most this many bytes, and at least one missing.
  | give_up

// One writer writes the entries, and then the events happen to a new receiver. They may start late,
// skip, repeat and go back.
//
// - Each record that's returned is exactly the one written, and later than the one before it. If it
//   isn't the very next, it's a reset.
// - A message that's cut short fails. A whole one only fails if it's too old, so never as a clash.
pub fn records_are_exact_and_in_order(
  schema: Schema,
  reset_every: ResetInterval,
  first: Sequence,
  entries: [Entry],
  window: Window,
  events: [Event],
) -> Bool {
  proved require every entry in entries { schema.accepts(entry.record) }
  proved require every event in events {
    if event is :whole(n) | :cut_short(n, _) { n < entries.size }
  }

  claim succeeds and result

  stream = write_all(schema, reset_every, first, entries)
  var receiver = Receiver.new(schema, window), due = 0
  for event in events {
    invariant receiver.is_reading(stream) and receiver.position(stream) == due
    invariant receiver.window == window

    released: List<Numbered> = match event {
      :whole(n) => receiver.receive(stream.sent[n].bytes) catch BadSequence.too_old {
        if due - 1 - n <= window { return false }
        continue
      }
      :cut_short(n, size) => {
        bytes = stream.sent[n].bytes
        prove stream.has_cut(n, bytes[..min(size, bytes.size - 1)])
        _ = receiver.receive(bytes[..min(size, bytes.size - 1)]) catch _ { continue }
        return false
      }
      :give_up => receiver.give_up()
    }

    spec start = due
    for i, numbered in released {
      invariant due == position_after(released, i, start, stream)

      n = index_of(numbered.sequence, first)
      if n >= entries.size or numbered.record != entries[n].record { return false }
      if n < due or (n > due and not stream.sent[n].is_reset) { return false }
      due = n + 1
    }
  }

  true
}

// How many messages came before the one with this number.
fn index_of(sequence: Sequence, first: Sequence) -> Int {
  Int((i128(sequence) - first).floor_mod(i128(1) << 63))
}

// Resets are counted here from the requirements, and not asked of the writer.
fn write_all(
  schema: Schema,
  reset_every: ResetInterval,
  first: Sequence,
  entries: [Entry],
) -> Stream {
  proved require every entry in entries { schema.accepts(entry.record) }

  claim succeeds and result.is_sound(schema)
  claim succeeds and result.first == first and result.sent.size == entries.size
  claim succeeds and every n, entry in entries { result.sent[n].record == entry.record }

  var writer = Writer.new(schema, reset_every, first)
  var stream = Stream { first, sent: [] }, last_reset = 0
  for n, entry in entries {
    invariant stream.first == first and stream.sent.size == n and 0 <= last_reset <= n
    invariant writer.next_sequence == stream.sequence(n)
    invariant writer.messages_before_reset()
      == if n == 0 { 0 } else { last_reset + reset_every - n }
    invariant if n > 0 { writer.latest_record() == entries[n - 1].record }
    invariant every k in 0..n { stream.sent[k].record == entries[k].record }
    invariant stream.is_sound(schema)

    is_reset = n == 0 or entry.requests_reset or n - last_reset == reset_every
    if is_reset { last_reset = n }

    if entry.requests_reset { writer.reset() }
    stream.sent.push(Sent { bytes: writer.write(entry.record), is_reset, record: entry.record })
  }

  stream
}
