// Terms for the claims about a receiver. Nothing here runs. A message's index is its place in the
// stream, counted from 0, and "message n" is the one with that index.

part of receiver

internal spec fn Receiver.is_skipping(self) -> Bool { @skipped is not none }

// Whether all that the receiver knows came from this stream.
internal spec fn Receiver.is_reading(self, stream: Stream) -> Bool {
  not @has_clashed
    and stream.is_sound(@schema)
    and (if @last is some(last) { stream.has_record(last.sequence, last.record) } else { true })
    and every sequence: Sequence {
      if @held.get(sequence) is some(bytes) { stream.has_message(sequence, bytes) }
    }
    and every sequence: Sequence {
      if @returned.get(sequence) is some(bytes) {
        stream.has_message(sequence, bytes) and stream.index(sequence) < @position(stream)
      }
    }
    and if @returned.latest_reset is some(reset) {
      stream.has_message(reset.sequence, reset.bytes)
        and stream.is_latest_reset(stream.index(reset.sequence), @position(stream))
    } else {
      @last is none
    }
}

// The index of the message after the last record's, or 0 before there's a last.
internal spec fn Receiver.position(self, stream: Stream) -> Int {
  if @last is some(last) { stream.index(last.sequence) + 1 } else { 0 }
}

// The index of the first message that's neither passed nor skipped.
internal spec fn Receiver.first_awaited(self, stream: Stream) -> Int {
  if @skipped is some(skipped) { stream.index(skipped) + 1 } else { @position(stream) }
}

// Whether these records lead from where `before` was to where this receiver is. Each is one that
// was written and not skipped, and comes directly after the one before it, or else is a later
// reset. No skip is undone.
internal spec fn Receiver.has_returned(
  self,
  records: [Numbered],
  before: Receiver,
  stream: Stream,
) -> Bool {
  start = before.position(stream)
  @is_reading(stream)
    and @position(stream) == position_after(records, records.size, start, stream)
    and @first_awaited(stream) >= before.first_awaited(stream)
    and every i, numbered in records {
      (n, due) = (stream.index(numbered.sequence), position_after(records, i, start, stream))
      stream.has_record(numbered.sequence, numbered.record)
        and n >= before.first_awaited(stream)
        and (n == due or (n > due and stream.sent[n].is_reset))
    }
}

internal spec fn position_after(
  records: [Numbered],
  count: Int,
  start: Int,
  stream: Stream,
) -> Int {
  require 0 <= count <= records.size

  if count == 0 { start } else { stream.index(records[count - 1].sequence) + 1 }
}

// Whether message n is held.
internal spec fn Receiver.holds(self, n: Int, stream: Stream) -> Bool {
  0 <= n < stream.sent.size and @held.get(stream.sequence(n)) is not none
}

// Whether message n is neither passed, skipped nor held.
spec fn Receiver.has_gap(self, n: Int, stream: Stream) -> Bool {
  @is_reading(stream) and @first_awaited(stream) <= n < stream.sent.size and not @holds(n, stream)
}

// Whether that's still a gap, and just the same messages are held after it as `before` held.
spec fn Receiver.waits_at(self, gap: Int, before: Receiver, stream: Stream) -> Bool {
  @has_gap(gap, stream)
    and every k in gap..stream.sent.size { @holds(k, stream) == before.holds(k, stream) }
}

// Whether the message with that number is held, and is either the next one or a reset.
spec fn Receiver.can_release(self, sequence: Sequence, stream: Stream) -> Bool {
  n = stream.index(sequence)
  @holds(n, stream) and (n == @position(stream) or stream.sent[n].is_reset)
}

// Whether these are the records from message `start` on, and just the later messages are still
// held.
spec fn Receiver.released_run(
  self,
  start: Int,
  records: [Numbered],
  before: Receiver,
  stream: Stream,
) -> Bool {
  @position(stream) == start + records.size
    and every i, numbered in records { stream.index(numbered.sequence) == start + i }
    and every k in 0..stream.sent.size {
      @holds(k, stream) == (before.holds(k, stream) and k >= @position(stream))
    }
}

// ## The bytes that `receive` is given
// A receiver's own writer is the one whose stream it's reading.

// What `before` has to become if the bytes are a whole message from its own writer. The records are
// exact and in order, and unless it was skipping or had no room, it has lost nothing.
spec fn Receiver.took_in(self, bytes: [u8], records: [Numbered], before: Receiver) -> Bool {
  every stream: Stream, n: Size {
    if before.is_own_message(bytes, n, stream) {
      @has_returned(records, before, stream)
        and if before.has_room_for(n, stream) and not before.is_skipping() {
          @lost_nothing(n, records, before, stream)
        }
    }
  }
}

// Such a message may only be refused as too old, and only if it's more than a window before the
// last record.
spec fn Receiver.may_refuse(self, bytes: [u8], as_too_old: Bool) -> Bool {
  every stream: Stream, n: Size {
    if @is_own_message(bytes, n, stream) { as_too_old and n + @window + 1 < @position(stream) }
  }
}

spec fn Receiver.is_own_message(self, bytes: [u8], n: Size, stream: Stream) -> Bool {
  @is_reading(stream) and stream.has_whole(n, bytes)
}

// Whether the bytes are only the start of a message from its own writer.
spec fn Receiver.is_cut_short(self, bytes: [u8]) -> Bool {
  any stream: Stream, n: Size { @is_reading(stream) and stream.has_cut(n, bytes) }
}

// Whether the bytes are a sound message from any writer with this schema, and its number is passed.
spec fn Receiver.is_passed(self, bytes: [u8]) -> Bool {
  any stream: Stream, n: Size { @is_passed_message(bytes, n, stream) }
}

// The same, and it can't be from the writer of the latest reset.
spec fn Receiver.is_from_restart(self, bytes: [u8]) -> Bool {
  any stream: Stream, n: Size {
    @is_passed_message(bytes, n, stream)
      and @last is some(last)
      and @returned.shows_restart(stream.stamp(n), bytes, last.sequence)
  }
}

spec fn Receiver.is_passed_message(self, bytes: [u8], n: Size, stream: Stream) -> Bool {
  stream.is_sound(@schema)
    and stream.has_whole(n, bytes)
    and not message.is_ahead(stream.sequence(n), @last?.sequence)
}

// Whether message n can arrive without more than a window being held.
internal spec fn Receiver.has_room_for(self, n: Int, stream: Stream) -> Bool {
  @held.count() < @window or @holds(n, stream) or n <= @position(stream)
}

// Whether this is what `before` becomes if message n is released or held, and no other is dropped
// or skipped, apart from those before the first reset.
internal spec fn Receiver.lost_nothing(
  self,
  n: Int,
  records: [Numbered],
  before: Receiver,
  stream: Stream,
) -> Bool {
  require 0 <= n < stream.sent.size

  due = before.position(stream)
  is_released = n == due or (due == 0 and stream.sent[n].is_reset)
  (if is_released and not before.holds(n, stream) {
    records.size > 0
      and @position(stream) == n + records.size
      and not @holds(@position(stream), stream)
      and every i, numbered in records { stream.index(numbered.sequence) == n + i }
  } else {
    records.size == 0 and @position(stream) == due
  })
    and every k in 0..stream.sent.size {
      @holds(k, stream) == ((k == n or before.holds(k, stream)) and k >= @position(stream))
    }
}

// If every held message is in a list that has another too, there's room for one more.
internal proof fn Receiver.holds_fewer_than(self, indexes: [Int], spare: Int, stream: Stream) {
  require @is_reading(stream),
    indexes.has(spare),
    0 <= spare < stream.sent.size,
    not @holds(spare, stream)
  require every k in 0..stream.sent.size {
    if @holds(k, stream) { indexes.has(k) }
  }

  claim @held.count() < indexes.size

  sequences = @held.sequences() + [stream.sequence(spare)]
  pigeonhole(sequences, sequence => stream.index(sequence), indexes)
}
