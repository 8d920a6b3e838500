// Reads and checks a message without changing anything, so that a receiver can refuse a damaged one
// and still take another copy.

import cursor { Cursor }
import ./damage { Damaged }
import ./field_codec
import ./message { Sequence, Stamp }
import ./reader
import ./schema { Schema, Value }

// A record, with the number of its message.
pub data Numbered { sequence: Sequence, record: List<Value> }

// Returns a message's stamp, unless it has damage that can be seen now. If it's a reset or directly
// follows `last`, that's any damage that a reader would find.
internal fn check(bytes: [u8], schema: Schema, last: Numbered?) -> Stamp fails Damaged {
  {
    var input = cursor.new(bytes)
    bitmap = input.bytes(message.bitmap_size(schema.fields.size))
    stamp = Stamp.of(input.varint())
    if stamp.is_reset {
      // Leaving out `last` saves a copy of its record, which may be far longer than the message.
      _ = decode(bytes, schema, none)
    } else if stamp.follows(last?.sequence) {
      _ = decode(bytes, schema, last)
    } else {
      if message.has_spare_bits(bitmap, schema.fields.size) { fail Damaged.unknown_field }
      skip_fields(edit input, schema, bitmap)
      if not input.is_at_end() { fail Damaged.trailing_bytes }
    }

    stamp
  } catch cursor.Error(error) {
    fail damage.of_cursor_error(error)
  }
}

// Returns the record in a message, if that's a reset or directly follows `last`.
internal fn decode(bytes: [u8], schema: Schema, last: Numbered?) -> Numbered? {
  var record = if last is some(previous) {
    copy previous.record
  } else {
    List.filled(schema.fields.size, Value.absent)
  }

  sequence = try reader.read_message(bytes, schema, last?.sequence, edit record)
  Numbered { sequence, record }
}

fn skip_fields(edit input: Cursor, schema: Schema, bitmap: [u8]) {
  require bitmap.size == message.bitmap_size(schema.fields.size)

  for i, field in schema.fields {
    if message.has_bit(bitmap, i) { field_codec.skip_field(edit input, field.kind, field.rule) }
  }
}
