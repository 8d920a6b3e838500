// Turns messages back into records.

import cursor { Cursor }
import leb128
import ./damage { Damaged }
import ./field_codec { is_cut_from }
import ./message { Sequence, Stamp }
import ./schema { Schema, Value }

// Reads one stream whose messages arrive in order. It holds none back, so any message but the next
// one is a gap.
pub type Reader {
  pub readonly schema: Schema,
  // The number of the last record, or none while the reader is waiting for a reset. A jump ahead
  // shows how many records were lost, and a late or repeated reset takes it back.
  pub readonly sequence: Sequence?,
  values: List<Value>,
}
  // Whatever bytes have arrived, each field has one value, which is absent or of the field's kind.
  claim @schema.accepts(@values)

// A new reader waits for a reset, so it can join a stream at any point.
pub fn Reader.new(take schema: Schema) -> Reader {
  values = List.filled(schema.fields.size, Value.absent)
  Reader { schema, sequence: none, values }
}

// Returns the record in one whole message, if that's a reset or directly follows the last record.
// After none or a failure, nothing is returned until the next reset.
pub fn Reader.read(edit self, bytes: [u8]) -> List<Value>? fails Damaged {
  claim never panics
  claim terminates
  claim if succeeds and result is some(record) {
    @sequence is not none and record == @values
  } else {
    @sequence is none
  }

  claim if @sequence is some(sequence) { (old self).may_yield(bytes, sequence) }
  claim @took_in(old self, bytes, succeeds)
  claim if (old self).is_cut_short(bytes) { @sequence is none }
  claim if is_foreign_reset(bytes, @schema) { fails Damaged.other_schema }

  @receive(bytes)
  copy (try @record())
}

// Does the same, but leaves the record in the reader, for `record` to lend without copying it.
pub fn Reader.receive(edit self, bytes: [u8]) fails Damaged {
  claim never panics
  claim terminates
  claim if fails { @sequence is none }
  claim if @sequence is some(sequence) { (old self).may_yield(bytes, sequence) }
  claim @took_in(old self, bytes, succeeds)
  claim if (old self).is_cut_short(bytes) { @sequence is none }
  claim if is_foreign_reset(bytes, @schema) { fails Damaged.other_schema }

  // Only a message that's read to its end puts a number back, so anything else stops the reader.
  last = @sequence.take()
  @sequence = read_message(bytes, @schema, last, edit @values) catch cursor.Error(error) {
    fail damage.of_cursor_error(error)
  }
}

// The record in the message that was just received, or none if that yielded nothing.
pub fn Reader.record(self) -> [Value]? {
  claim if result is some(record) {
    @sequence is not none and record == @values
  } else {
    @sequence is none
  }

  if @sequence is none { none } else { @values }
}

// Turns the previous record into the message's, and returns its number. Returns none if the message
// depends on one that wasn't read. It's inline so that a receiver's calls don't slow a reader down.
internal inline fn read_message(
  bytes: [u8],
  schema: Schema,
  last: Sequence?,
  edit values: [Value],
) -> Sequence? {
  proved require schema.accepts(values)

  claim schema.accepts(values)
  claim if succeeds and result is some(sequence) {
    stamp = stamp_in(bytes, schema)
    stamp.sequence == sequence and (stamp.is_reset or stamp.follows(last))
  }

  claim every stamp: Stamp, previous: List<Value>, record: List<Value> {
    if schema.accepts(record) and message.is_message(bytes, schema, stamp, previous, record) {
      if not stamp.is_reset and not stamp.follows(last) {
        succeeds and result is none
      } else if previous == message.basis(stamp, old values) {
        succeeds and result == stamp.sequence and values == record
      }
    }
  }

  claim every whole: List<u8>, stamp: Stamp, previous: List<Value>, record: List<Value> {
    if schema.accepts(record)
        and message.is_message(whole, schema, stamp, previous, record)
        and is_cut_from(bytes, whole) {
      if not stamp.is_reset and not stamp.follows(last) {
        fails or result is none
      } else if previous == message.basis(stamp, old values) {
        fails
      }
    }
  } by {
    header_survives_cut(bytes, whole, schema, stamp, previous, record)
  }

  claim if is_foreign_reset(bytes, schema) { fails Damaged.other_schema }

  var input = cursor.new(bytes)
  bitmap = input.bytes(message.bitmap_size(values.size))
  stamp = Stamp.of(input.varint())
  if stamp.is_reset {
    if input.be32() != schema.fingerprint { fail Damaged.other_schema }
    for edit value in values { value = :absent }
  } else if not stamp.follows(last) {
    return none
  }

  if message.has_spare_bits(bitmap, values.size) { fail Damaged.unknown_field }
  read_fields(edit input, schema, bitmap, edit values)
  if not input.is_at_end() { fail Damaged.trailing_bytes }
  stamp.sequence
}

fn read_fields(edit input: Cursor, schema: Schema, bitmap: [u8], edit values: [Value]) {
  require bitmap.size == message.bitmap_size(values.size)
  proved require schema.accepts(values)

  claim schema.accepts(values)
  claim every record: List<Value> {
    if comes_next(old input.rest, schema, bitmap, old values, record) {
      succeeds and values == record and input.is_at_end()
    }
  }

  claim every record: List<Value> {
    if ends_early(old input.rest, schema, bitmap, old values, record) { fails }
  }

  for i, field in schema.fields {
    invariant every record: List<Value> {
      if ends_early(old input.rest, schema, bitmap, old values, record) {
        values[..i] == record[..i]
          and old input.rest
            == message.fields_bytes(schema.fields, old values, record, i) + input.rest
      }
    }

    invariant every record: List<Value> {
      if comes_next(old input.rest, schema, bitmap, old values, record) {
        values[..i] == record[..i]
          and old input.rest
            == message.fields_bytes(schema.fields, old values, record, i) + input.rest
      }
    }

    prove every record: List<Value> {
      if comes_next(old input.rest, schema, bitmap, old values, record) {
        input.rest.starts_with(field_codec.sent_bytes(field.rule, values[i], record[i]))
      }
    } by {
      message.fields_only_add(schema.fields, old values, record, i + 1, record.size)
    }

    prove every record: List<Value> {
      if ends_early(old input.rest, schema, bitmap, old values, record) {
        sent = field_codec.sent_bytes(field.rule, values[i], record[i])
        input.rest.starts_with(sent) or is_cut_from(input.rest, sent)
      }
    } by {
      message.fields_only_add(schema.fields, old values, record, i + 1, record.size)
    }

    if message.has_bit(bitmap, i) {
      field_codec.read_field(edit input, field.kind, field.rule, edit values[i])
    } else {
      field_codec.predict(field.rule, edit values[i])
    }
  }
}

// ## Terms for the claims

// The stamp in any bytes that have one.
internal spec fn stamp_in(bytes: [u8], schema: Schema) -> Stamp {
  Stamp.of(leb128.first(bytes[min(message.bitmap_size(schema.fields.size), bytes.size)..]))
}

// Whether the bytes have this number, and are a reset or directly follow the last record.
spec fn Reader.may_yield(self, bytes: [u8], sequence: Sequence) -> Bool {
  stamp = stamp_in(bytes, @schema)
  stamp.sequence == sequence and (stamp.is_reset or stamp.follows(@sequence))
}

// What `before` has to become if the bytes are a sound message. It waits if that's out of sequence,
// and holds its record if that was predicted from what the reader held.
spec fn Reader.took_in(self, before: Reader, bytes: [u8], has_succeeded: Bool) -> Bool {
  identical(@schema, before.schema)
    and every stamp: Stamp, previous: List<Value>, record: List<Value> {
      if @schema.accepts(record) and message.is_message(bytes, @schema, stamp, previous, record) {
        if not stamp.is_reset and not stamp.follows(before.sequence) {
          has_succeeded and @sequence is none
        } else if previous == message.basis(stamp, before.values) {
          has_succeeded and @sequence == stamp.sequence and @values == record
        }
      }
    }
}

// Whether the bitmap and the rest of a message are those for `record`.
internal spec fn comes_next(
  rest: [u8],
  schema: Schema,
  bitmap: [u8],
  previous: [Value],
  record: [Value],
) -> Bool {
  previous.size == record.size
    and schema.accepts(record)
    and message.marks_defiant(bitmap, schema.fields, previous, record, record.size)
    and rest == message.fields_bytes(schema.fields, previous, record, record.size)
}

// The same, but the rest is cut short.
internal spec fn ends_early(
  rest: [u8],
  schema: Schema,
  bitmap: [u8],
  previous: [Value],
  record: [Value],
) -> Bool {
  previous.size == record.size
    and schema.accepts(record)
    and message.marks_defiant(bitmap, schema.fields, previous, record, record.size)
    and is_cut_from(rest, message.fields_bytes(schema.fields, previous, record, record.size))
}

// Whether the bytes are only the start of a sound message, which is out of sequence or was
// predicted from what the reader holds.
spec fn Reader.is_cut_short(self, bytes: [u8]) -> Bool {
  any whole: List<u8>, stamp: Stamp, previous: List<Value>, record: List<Value> {
    @is_cut_message(bytes, whole, stamp, previous, record)
  }
}

internal spec fn Reader.is_cut_message(
  self,
  bytes: [u8],
  whole: [u8],
  stamp: Stamp,
  previous: [Value],
  record: [Value],
) -> Bool {
  is_in_sequence = stamp.is_reset or stamp.follows(@sequence)
  @schema.accepts(record)
    and message.is_message(whole, @schema, stamp, previous, record)
    and is_cut_from(bytes, whole)
    and (not is_in_sequence or previous == message.basis(stamp, @values))
}

// Whether the bytes are a reset with another fingerprint. Its bitmap has to be as long as this
// schema's, since that's how a reader finds the stamp.
spec fn is_foreign_reset(bytes: [u8], schema: Schema) -> Bool {
  any other: Schema, stamp: Stamp, previous: List<Value>, record: List<Value> {
    other.fingerprint != schema.fingerprint
      and message.bitmap_size(other.fields.size) == message.bitmap_size(schema.fields.size)
      and stamp.is_reset
      and message.is_message(bytes, other, stamp, previous, record)
  }
}

// If a cut leaves a whole header, that's the message's own, and it's the fields that end early.
internal proof fn header_survives_cut(
  bytes: [u8],
  whole: [u8],
  schema: Schema,
  stamp: Stamp,
  previous: [Value],
  record: [Value],
) {
  spec size = message.bitmap_size(schema.fields.size)
  spec stamp_size = leb128.end(bytes[min(size, bytes.size)..], 0)
  spec header_end = size + stamp_size + if stamp.is_reset { 4 } else { 0 }

  claim if schema.accepts(record)
      and message.is_message(whole, schema, stamp, previous, record)
      and is_cut_from(bytes, whole)
      and stamp_size > 0 {
    stamp_in(bytes, schema) == stamp
      and (bytes.size < header_end
        or ends_early(bytes[header_end..], schema, bytes[..size], previous, record))
  }

  if schema.accepts(record)
      and message.is_message(whole, schema, stamp, previous, record)
      and is_cut_from(bytes, whole)
      and stamp_size > 0 {
    number = stamp.number()
    if is_cut_from(bytes[size..], leb128.encoding(number)) {
      field_codec.cut_number_has_no_end(bytes[size..], number)
    }
  }
}
