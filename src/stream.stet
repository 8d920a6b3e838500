// All that one writer sent. The laws and the claims about a receiver are stated in terms of this,
// and nothing else uses it.

import ./field_codec
import ./message { ResetInterval, Sequence, Stamp }
import ./schema { Schema, Value }
import ./writer { Writer }

internal data Stream { first: Sequence, sent: List<Sent> }
internal data Sent { bytes: List<u8>, is_reset: Bool, record: List<Value> }

// A record to write, and whether a reset is requested just before it.
pub data Entry { record: List<Value>, requests_reset: Bool }

// What a new writer sends for the entries. Resets are counted here from the requirements, and not
// asked of the writer.
internal fn write_all(
  schema: Schema,
  reset_every: ResetInterval,
  first: Sequence,
  entries: [Entry],
) -> Stream {
  proved require every entry in entries { schema.accepts(entry.record) }

  claim succeeds and result.is_sound(schema)
  claim succeeds and result.first == first and result.sent.size == entries.size
  claim succeeds and every n, entry in entries { result.sent[n].record == entry.record }

  var writer = Writer.new(schema, reset_every, first)
  var stream = Stream { first, sent: [] }, last_reset = 0
  for n, entry in entries {
    invariant stream.first == first and stream.sent.size == n and 0 <= last_reset <= n
    invariant writer.next_sequence == stream.sequence(n)
    invariant writer.messages_before_reset()
      == if n == 0 { 0 } else { last_reset + reset_every - n }
    invariant if n > 0 { writer.last_record() == entries[n - 1].record }
    invariant every k in 0..n { stream.sent[k].record == entries[k].record }

    is_reset = n == 0 or entry.requests_reset or n - last_reset == reset_every
    if is_reset { last_reset = n }

    if entry.requests_reset { writer.reset() }
    stream.sent.push(Sent { bytes: writer.write(entry.record), is_reset, record: entry.record })
  }

  stream
}

// The number of message n, in a stream that starts from `first`.
internal spec fn nth_sequence(first: Sequence, n: Size) -> Sequence {
  if first + n > Int.max_value() { first + n - (1 << 63) } else { first + n }
}

internal spec fn Stream.sequence(self, n: Size) -> Sequence { nth_sequence(@first, n) }

// How many messages come before the one with this number.
internal spec fn Stream.index(self, sequence: Sequence) -> Int {
  if sequence < @first { sequence - @first + (1 << 63) } else { sequence - @first }
}

internal spec fn Stream.stamp(self, n: Size) -> Stamp {
  require n < @sent.size

  Stamp { sequence: @sequence(n), is_reset: @sent[n].is_reset }
}

// What message n's record is predicted from.
internal spec fn Stream.basis(self, n: Size) -> List<Value> {
  require n < @sent.size

  message.basis(@stamp(n), @sent[max(n - 1, 0)].record)
}

// Whether the stream starts with a reset, and each message is the one for its record.
internal spec fn Stream.is_sound(self, schema: Schema) -> Bool {
  every n, sent in @sent {
    (n > 0 or sent.is_reset)
      and schema.accepts(sent.record)
      and message.is_message(sent.bytes, schema, @stamp(n), @basis(n), sent.record)
  }
}

// Whether these are the bytes of the message with that number.
internal spec fn Stream.has_message(self, sequence: Sequence, bytes: [u8]) -> Bool {
  @has_whole(@index(sequence), bytes)
}

internal spec fn Stream.has_record(self, sequence: Sequence, record: [Value]) -> Bool {
  @index(sequence) < @sent.size and record == @sent[@index(sequence)].record
}

// Whether message n is the last reset among the first `count`.
internal spec fn Stream.is_latest_reset(self, n: Int, count: Int) -> Bool {
  0 <= n < count <= @sent.size
    and @sent[n].is_reset
    and every k in n + 1..count { not @sent[k].is_reset }
}

// Whether the bytes are message n.
internal spec fn Stream.has_whole(self, n: Int, bytes: [u8]) -> Bool {
  0 <= n < @sent.size and bytes == @sent[n].bytes
}

// Whether the bytes are only the start of message n.
internal spec fn Stream.has_cut(self, n: Size, bytes: [u8]) -> Bool {
  n < @sent.size and field_codec.is_cut_from(bytes, @sent[n].bytes)
}
