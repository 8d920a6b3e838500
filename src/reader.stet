// Turns messages back into records.

import cursor { Cursor }
import leb128
import ./damage { Damaged }
import ./field_codec
import ./message { Sequence, Stamp }
import ./schema { Schema, Value }

// The receiving end of one stream.
pub type Reader {
  pub readonly schema: Schema,
  // The number of the latest record, or none while the reader is waiting for a reset. A jump in it
  // shows how many records were lost.
  pub readonly sequence: Sequence?,
  values: List<Value>,
}
  claim @values.size == @schema.fields.size

// A new reader waits for a reset, so it can join a stream at any point.
pub fn Reader.new(take schema: Schema) -> Reader {
  values = List.filled(schema.fields.size, Value.absent)
  Reader { schema, sequence: none, values }
}

// Returns the record in one whole message, if that's a reset or directly follows the latest record.
// After none or a failure, nothing is returned until the next reset.
pub fn Reader.read(edit self, bytes: [u8]) -> List<Value>? fails Damaged {
  claim never panics
  claim terminates
  claim if succeeds and result is some(record) {
    @sequence is not none and record == @values
  } else {
    @sequence is none
  }

  claim if @sequence is some(sequence) { (old self).may_yield(bytes, sequence) }
  claim @took_in(old self, bytes, succeeds)

  @receive(bytes)
  copy (try @record())
}

// Does the same, but leaves the record in the reader, for `record` to lend without copying it.
pub fn Reader.receive(edit self, bytes: [u8]) fails Damaged {
  claim never panics
  claim terminates
  claim if fails { @sequence is none }
  claim if @sequence is some(sequence) { (old self).may_yield(bytes, sequence) }
  claim @took_in(old self, bytes, succeeds)

  // Only a message that's read to its end puts a number back, so anything else stops the reader.
  latest = @sequence.take()
  @sequence = read_message(bytes, @schema, latest, edit @values) catch cursor.Error(error) {
    fail damage.of_cursor_error(error)
  }
}

// The record in the last message that was received, or none if that yielded nothing.
pub fn Reader.record(self) -> [Value]? {
  claim if result is some(record) {
    @sequence is not none and record == @values
  } else {
    @sequence is none
  }

  if @sequence is none { none } else { @values }
}

// Turns the previous record into the message's, and returns its number. Returns none if the message
// depends on one that wasn't read.
fn read_message(bytes: [u8], schema: Schema, latest: Sequence?, edit values: [Value]) -> Sequence? {
  require values.size == schema.fields.size

  claim if succeeds and result is some(sequence) {
    stamp = stamp_in(bytes, schema)
    stamp.sequence == sequence and (stamp.is_reset or stamp.follows(latest))
  }

  claim every stamp: Stamp, previous: List<Value>, record: List<Value> {
    if schema.accepts(record) and message.is_message(bytes, schema, stamp, previous, record) {
      if not stamp.is_reset and not stamp.follows(latest) {
        succeeds and result is none
      } else if previous == message.basis(stamp, old values) {
        succeeds and result == stamp.sequence and values == record
      }
    }
  }

  var input = cursor.new(bytes)
  bitmap = input.bytes(message.bitmap_size(values.size))
  stamp = Stamp.of(input.varint())
  if stamp.is_reset {
    if input.be32() != schema.fingerprint { fail Damaged.other_schema }
    for edit value in values { value = :absent }
  } else if not stamp.follows(latest) {
    return none
  }

  if message.has_spare_bits(bitmap, values.size) { fail Damaged.unknown_field }
  read_fields(edit input, schema, bitmap, edit values)
  if not input.is_at_end() { fail Damaged.trailing_bytes }
  stamp.sequence
}

fn read_fields(edit input: Cursor, schema: Schema, bitmap: [u8], edit values: [Value]) {
  require values.size == schema.fields.size, bitmap.size == message.bitmap_size(values.size)

  claim every record: List<Value> {
    if comes_next(old input.rest, schema, bitmap, old values, record) {
      succeeds and values == record and input.is_at_end()
    }
  }

  for i, field in schema.fields {
    invariant every record: List<Value> {
      if comes_next(old input.rest, schema, bitmap, old values, record) {
        values[..i] == record[..i]
          and old input.rest
            == message.fields_bytes(schema.fields, old values, record, i) + input.rest
      }
    }

    prove every record: List<Value> {
      if comes_next(old input.rest, schema, bitmap, old values, record) {
        input.rest.starts_with(field_codec.sent_bytes(field.rule, values[i], record[i]))
      }
    } by {
      message.fields_only_add(schema.fields, old values, record, i + 1, record.size)
    }

    if message.has_bit(bitmap, i) {
      field_codec.read_field(edit input, field.kind, field.rule, edit values[i])
    } else {
      field_codec.predict(field.rule, edit values[i])
    }
  }
}

// ## Terms for the claims

// The stamp in any bytes that have one.
spec fn stamp_in(bytes: [u8], schema: Schema) -> Stamp {
  Stamp.of(leb128.first(bytes[min(message.bitmap_size(schema.fields.size), bytes.size)..]))
}

// Whether the bytes have this number, and are a reset or directly follow the latest record.
spec fn Reader.may_yield(self, bytes: [u8], sequence: Sequence) -> Bool {
  stamp = stamp_in(bytes, @schema)
  stamp.sequence == sequence and (stamp.is_reset or stamp.follows(@sequence))
}

// What `before` has to become if the bytes are a sound message. It waits if that's out of sequence,
// and holds its record if that was predicted from what the reader held.
spec fn Reader.took_in(self, before: Reader, bytes: [u8], has_succeeded: Bool) -> Bool {
  identical(@schema, before.schema)
    and every stamp: Stamp, previous: List<Value>, record: List<Value> {
      if @schema.accepts(record) and message.is_message(bytes, @schema, stamp, previous, record) {
        if not stamp.is_reset and not stamp.follows(before.sequence) {
          has_succeeded and @sequence is none
        } else if previous == message.basis(stamp, before.values) {
          has_succeeded and @sequence == stamp.sequence and @values == record
        }
      }
    }
}

// Whether the bitmap and the rest of a message are those for `record`.
spec fn comes_next(
  rest: [u8],
  schema: Schema,
  bitmap: [u8],
  previous: [Value],
  record: [Value],
) -> Bool {
  previous.size == record.size
    and schema.accepts(record)
    and message.marks_defiant(bitmap, schema.fields, previous, record, record.size)
    and rest == message.fields_bytes(schema.fields, previous, record, record.size)
}
