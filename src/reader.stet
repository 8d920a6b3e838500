// Turns messages back into records.

import cursor { Cursor }
import ./damage { Damaged }
import ./field_codec
import ./message { Sequence, Stamp }
import ./schema { Schema, Value }

// The receiving end of one stream.
pub type Reader {
  pub readonly schema: Schema,
  // The number of the latest record, or none while the reader is waiting for a reset. A jump in it
  // shows how many records were lost.
  pub readonly sequence: Sequence?,
  values: List<Value>,
}
  claim @values.size == @schema.fields.size

// A new reader waits for a reset, so it can join a stream at any point.
pub fn Reader.new(take schema: Schema) -> Reader {
  values = List.filled(schema.fields.size, Value.absent)
  Reader { schema, sequence: none, values }
}

// Returns the record in one whole message, if that's a reset or directly follows the latest record.
// After none or a failure, nothing is returned until the next reset.
pub fn Reader.read(edit self, bytes: [u8]) -> List<Value>? fails Damaged {
  claim never panics
  claim terminates

  @receive(bytes)
  copy (try @record())
}

// Does the same, but leaves the record in the reader, for `record` to lend without copying it.
pub fn Reader.receive(edit self, bytes: [u8]) fails Damaged {
  claim never panics
  claim terminates

  // Only a message that's read to its end puts a number back, so anything else stops the reader.
  latest = @sequence.take()
  @sequence = read_message(bytes, @schema, latest, edit @values) catch cursor.Error(error) {
    fail damage.of_cursor_error(error)
  }
}

// The record in the last message that was received, or none if that yielded nothing.
pub fn Reader.record(self) -> [Value]? {
  if @sequence is none { none } else { @values }
}

// Turns the previous record into the message's, and returns its number. Returns none if the message
// depends on one that wasn't read.
fn read_message(bytes: [u8], schema: Schema, latest: Sequence?, edit values: [Value]) -> Sequence? {
  require values.size == schema.fields.size

  var input = cursor.new(bytes)
  bitmap = input.bytes(message.bitmap_size(values.size))
  stamp = Stamp.of(input.varint())
  if stamp.is_reset {
    if input.be32() != schema.fingerprint { fail Damaged.other_schema }
    for edit value in values { value = :absent }
  } else if not stamp.follows(latest) {
    return none
  }

  if message.has_spare_bits(bitmap, values.size) { fail Damaged.unknown_field }
  read_fields(edit input, schema, bitmap, edit values)
  if not input.is_at_end() { fail Damaged.trailing_bytes }
  stamp.sequence
}

fn read_fields(edit input: Cursor, schema: Schema, bitmap: [u8], edit values: [Value]) {
  require values.size == schema.fields.size, bitmap.size == message.bitmap_size(values.size)

  for i, field in schema.fields {
    if message.has_bit(bitmap, i) {
      field_codec.read_field(edit input, field.kind, field.rule, edit values[i])
    } else {
      field_codec.predict(field.rule, edit values[i])
    }
  }
}
