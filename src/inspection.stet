// Reads and checks a message without changing anything, so that a receiver can refuse a damaged one
// and still take another copy.

import cursor { Cursor }
import leb128
import ./damage { Damaged }
import ./field_codec
import ./message { Sequence, Stamp }
import ./reader
import ./schema { Schema, Value }
import ./stream { Stream }

// A record, with the number of its message.
pub data Numbered { sequence: Sequence, record: List<Value> }

// Returns a message's stamp, unless it has damage that can be seen now. If it's a reset or directly
// follows `last`, that's any damage that a reader would find.
internal fn check(bytes: [u8], schema: Schema, last: Numbered?) -> Stamp fails Damaged {
  proved require fits(last, schema)

  claim if succeeds { result == reader.stamp_in(bytes, schema) }
  claim every stream: Stream, n: Size {
    if stream.is_sound(schema) and n < stream.sent.size and bytes == stream.sent[n].bytes {
      if is_reading(stream, schema, last) or not stream.stamp(n).follows(last?.sequence) {
        succeeds and result == stream.stamp(n)
      }
    }
  }

  claim every stream: Stream, n: Size {
    if is_reading(stream, schema, last) and stream.has_cut(n, bytes) { fails }
  } by {
    if is_reading(stream, schema, last) and stream.has_cut(n, bytes) {
      spec sent = stream.sent[n]
      reader.header_survives_cut(
        bytes,
        sent.bytes,
        schema,
        stream.stamp(n),
        stream.basis(n),
        sent.record,
      )
    }
  }

  {
    var input = cursor.new(bytes)
    bitmap = input.bytes(message.bitmap_size(schema.fields.size))
    stamp = Stamp.of(input.varint())
    if stamp.is_reset {
      // Leaving out `last` saves a copy of its record, which may be far longer than the message.
      _ = decode(bytes, schema, none)
    } else if stamp.follows(last?.sequence) {
      _ = decode(bytes, schema, last)
    } else {
      if message.has_spare_bits(bitmap, schema.fields.size) { fail Damaged.unknown_field }
      skip_fields(edit input, schema, bitmap)
      if not input.is_at_end() { fail Damaged.trailing_bytes }
    }

    stamp
  } catch cursor.Error(error) {
    fail damage.of_cursor_error(error)
  }
}

// Returns the record in a message, if that's a reset or directly follows `last`.
internal fn decode(bytes: [u8], schema: Schema, last: Numbered?) -> Numbered? {
  proved require fits(last, schema)

  claim if succeeds { fits(result, schema) }
  claim every stream: Stream, n: Size {
    if is_reading(stream, schema, last) and n < stream.sent.size and bytes == stream.sent[n].bytes {
      succeeds
        and if stream.sent[n].is_reset or stream.stamp(n).follows(last?.sequence) {
          result is some(next)
            and next.sequence == stream.sequence(n)
            and next.record == stream.sent[n].record
        } else {
          result is none
        }
    }
  }

  claim every stream: Stream, n: Size {
    if is_reading(stream, schema, last) and stream.has_cut(n, bytes) {
      fails or not (stream.sent[n].is_reset or stream.stamp(n).follows(last?.sequence))
    }
  }

  var record = if last is some(previous) {
    copy previous.record
  } else {
    List.filled(schema.fields.size, Value.absent)
  }

  sequence = try reader.read_message(bytes, schema, last?.sequence, edit record)
  Numbered { sequence, record }
}

// Returns a message's stamp, and looks at nothing else.
internal fn stamp_of(bytes: [u8], schema: Schema) -> Stamp? {
  claim every stream: Stream, n: Size {
    if stream.is_sound(schema) and n < stream.sent.size and bytes == stream.sent[n].bytes {
      result == stream.stamp(n)
    }
  }

  var at: Int = message.bitmap_size(schema.fields.size)
  Stamp.of(try leb128.read(bytes, edit at))
}

fn skip_fields(edit input: Cursor, schema: Schema, bitmap: [u8]) {
  require bitmap.size == message.bitmap_size(schema.fields.size)

  claim every previous: List<Value>, record: List<Value> {
    if schema.accepts(previous)
        and reader.comes_next(old input.rest, schema, bitmap, previous, record) {
      succeeds and input.is_at_end()
    }
  }

  claim every previous: List<Value>, record: List<Value> {
    if schema.accepts(previous)
        and reader.ends_early(old input.rest, schema, bitmap, previous, record) {
      fails
    }
  }

  for i, field in schema.fields {
    invariant every previous: List<Value>, record: List<Value> {
      if schema.accepts(previous)
          and reader.comes_next(old input.rest, schema, bitmap, previous, record) {
        old input.rest == message.fields_bytes(schema.fields, previous, record, i) + input.rest
      }
    }

    invariant every previous: List<Value>, record: List<Value> {
      if schema.accepts(previous)
          and reader.ends_early(old input.rest, schema, bitmap, previous, record) {
        old input.rest == message.fields_bytes(schema.fields, previous, record, i) + input.rest
      }
    }

    prove every previous: List<Value>, record: List<Value> {
      if schema.accepts(previous)
          and reader.comes_next(old input.rest, schema, bitmap, previous, record) {
        input.rest.starts_with(field_codec.sent_bytes(field.rule, previous[i], record[i]))
      }
    } by {
      message.fields_only_add(schema.fields, previous, record, i + 1, record.size)
    }

    prove every previous: List<Value>, record: List<Value> {
      if schema.accepts(previous)
          and reader.ends_early(old input.rest, schema, bitmap, previous, record) {
        sent = field_codec.sent_bytes(field.rule, previous[i], record[i])
        input.rest.starts_with(sent) or field_codec.is_cut_from(input.rest, sent)
      }
    } by {
      message.fields_only_add(schema.fields, previous, record, i + 1, record.size)
    }

    if message.has_bit(bitmap, i) { field_codec.skip_field(edit input, field.kind, field.rule) }
  }
}

// ## Terms for the claims

internal spec fn fits(last: Numbered?, schema: Schema) -> Bool {
  if last is some(numbered) { schema.accepts(numbered.record) } else { true }
}

// Whether the stream was written with this schema, and `last` is none or one of its records.
internal spec fn is_reading(stream: Stream, schema: Schema, last: Numbered?) -> Bool {
  stream.is_sound(schema)
    and if last is some(numbered) {
      stream.has_record(numbered.sequence, numbered.record)
    } else {
      true
    }
}
