// All that one writer sent, which is what the claims about a receiver are stated in terms of.

import ./field_codec
import ./message { Sequence, Stamp }
import ./schema { Schema, Value }

internal data Stream { first: Sequence, sent: List<Sent> }
internal data Sent { bytes: List<u8>, is_reset: Bool, record: List<Value> }

// The number of message n, and the other way around.
internal spec fn Stream.sequence(self, n: Size) -> Sequence {
  if @first + n > Int.max_value() { @first + n - (1 << 63) } else { @first + n }
}

internal spec fn Stream.index(self, sequence: Sequence) -> Int {
  if sequence < @first { sequence - @first + (1 << 63) } else { sequence - @first }
}

internal spec fn Stream.stamp(self, n: Size) -> Stamp {
  require n < @sent.size

  Stamp { sequence: @sequence(n), is_reset: @sent[n].is_reset }
}

// What message n's record is predicted from.
internal spec fn Stream.basis(self, n: Size) -> List<Value> {
  require n < @sent.size

  message.basis(@stamp(n), @sent[max(n - 1, 0)].record)
}

// Whether the stream starts with a reset, and each message is the one for its record.
internal spec fn Stream.is_sound(self, schema: Schema) -> Bool {
  every n, sent in @sent {
    (n > 0 or sent.is_reset)
      and schema.accepts(sent.record)
      and message.is_message(sent.bytes, schema, @stamp(n), @basis(n), sent.record)
  }
}

// Whether these are the bytes of the message with that number.
internal spec fn Stream.has_message(self, sequence: Sequence, bytes: [u8]) -> Bool {
  @has_whole(@index(sequence), bytes)
}

internal spec fn Stream.has_record(self, sequence: Sequence, record: [Value]) -> Bool {
  @index(sequence) < @sent.size and record == @sent[@index(sequence)].record
}

// Whether message n is the last reset among the first `count`.
internal spec fn Stream.is_latest_reset(self, n: Int, count: Int) -> Bool {
  0 <= n < count <= @sent.size
    and @sent[n].is_reset
    and every k in n + 1..count { not @sent[k].is_reset }
}

// Whether the bytes are message n.
internal spec fn Stream.has_whole(self, n: Int, bytes: [u8]) -> Bool {
  0 <= n < @sent.size and bytes == @sent[n].bytes
}

// Whether the bytes are only the start of message n.
internal spec fn Stream.has_cut(self, n: Size, bytes: [u8]) -> Bool {
  n < @sent.size and field_codec.is_cut_from(bytes, @sent[n].bytes)
}
