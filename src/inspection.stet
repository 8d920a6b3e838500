// Reads and checks a message without changing anything, so that a receiver can refuse a damaged one
// and still take another copy.

import ./damage { Damaged }
import ./incoming { Incoming }
import ./message { Sequence, Stamp }
import ./schema { Schema, Value }
import ./stream { Stream }

// A record, with the number of its message.
pub data Numbered { sequence: Sequence, record: List<Value> }

// Returns a message's stamp, unless it has damage that can be seen now. If it's a reset or directly
// follows `last`, that's any damage that a reader would find.
internal fn check(bytes: [u8], schema: Schema, last: Numbered?) -> Stamp fails Damaged {
  proved require fits(last, schema)

  claim if succeeds { result == incoming.stamp_in(bytes, schema) }
  claim every stream: Stream, n: Size {
    if stream.is_sound(schema) and n < stream.sent.size and bytes == stream.sent[n].bytes {
      if is_reading(stream, schema, last) or not stream.stamp(n).follows(last?.sequence) {
        succeeds and result == stream.stamp(n)
      }
    }
  }

  claim every stream: Stream, n: Size {
    if is_reading(stream, schema, last) and stream.has_cut(n, bytes) { fails }
  }

  opened = Incoming.open(bytes, schema)
  if decode(opened, schema, last) is none { opened.check_fields(schema) }
  opened.stamp
}

// Returns the record in a message, if that's a reset or directly follows `last`.
internal inline fn decode(opened: Incoming, schema: Schema, last: Numbered?) -> Numbered? {
  proved require fits(last, schema), opened.suits(schema)

  var record = if opened.stamp.is_reset {
    List.filled(schema.fields.size, Value.absent)
  } else if last is some(previous) and opened.stamp.follows(previous.sequence) {
    copy previous.record
  } else {
    return none
  }

  opened.read_record(schema, edit record)
  Numbered { sequence: opened.stamp.sequence, record }
}

// ## Terms for the claims

internal spec fn fits(last: Numbered?, schema: Schema) -> Bool {
  if last is some(numbered) { schema.accepts(numbered.record) } else { true }
}

// Whether the stream was written with this schema, and `last` is none or one of its records.
internal spec fn is_reading(stream: Stream, schema: Schema, last: Numbered?) -> Bool {
  stream.is_sound(schema)
    and if last is some(numbered) {
      stream.has_record(numbered.sequence, numbered.record)
    } else {
      true
    }
}
