// Takes a message apart, as message.stet lays it out. Readers and receivers both open one to see
// its stamp, and then decide what to do with its fields.

import cursor { Cursor }
import leb128
import ./damage { Damaged }
import ./field_codec { is_cut_from }
import ./message { Stamp }
import ./schema { Schema, Value }

// A message that has been read as far as its fields, which are the `rest`. Its methods are inline,
// since calling them would be a large part of the time that a short message takes.
internal data Incoming { bitmap: [u8], stamp: Stamp, rest: [u8] }

// Reads the bitmap and the stamp, and checks a reset's fingerprint.
internal inline fn Incoming.open(bytes: [u8], schema: Schema) -> Incoming fails Damaged {
  from bytes

  claim if succeeds {
    result.stamp == stamp_in(bytes, schema) and result.suits(schema)
  }

  claim if is_foreign_reset(bytes, schema) { fails Damaged.other_schema }

  // A sound message opens, with its own stamp and fields.
  claim every stamp: Stamp, previous: List<Value>, record: List<Value> {
    if schema.accepts(record) and message.is_message(bytes, schema, stamp, previous, record) {
      succeeds
        and result.stamp == stamp
        and comes_next(result.rest, schema, result.bitmap, previous, record)
    }
  }

  // If one that's cut short opens at all, the cut is among its fields.
  claim every whole: List<u8>, stamp: Stamp, previous: List<Value>, record: List<Value> {
    if succeeds
        and schema.accepts(record)
        and message.is_message(whole, schema, stamp, previous, record)
        and is_cut_from(bytes, whole) {
      result.stamp == stamp and ends_early(result.rest, schema, result.bitmap, previous, record)
    }
  } by {
    header_survives_cut(bytes, whole, schema, stamp, previous, record)
  }

  {
    var input = cursor.new(bytes)
    bitmap = input.bytes(message.bitmap_size(schema.fields.size))
    stamp = Stamp.of(input.varint())
    if stamp.is_reset and input.be32() != schema.fingerprint { fail Damaged.other_schema }
    Incoming { bitmap, stamp, rest: input.rest }
  } catch cursor.Error(error) {
    fail damage.of_cursor_error(error)
  }
}

// Turns the previous record into the message's. For a reset, any record will do.
internal inline fn Incoming.read_record(self, schema: Schema, edit values: [Value]) fails Damaged {
  proved require @suits(schema), schema.accepts(values)

  spec previous = message.basis(@stamp, old values)

  claim schema.accepts(values)
  claim every record: List<Value> {
    if comes_next(@rest, schema, @bitmap, previous, record) { succeeds and values == record }
  }

  claim every record: List<Value> {
    if ends_early(@rest, schema, @bitmap, previous, record) { fails }
  }

  if @stamp.is_reset {
    for edit value in values { value = :absent }
  }

  @go_through_fields(schema, (edit input) => read_fields(edit input, schema, @bitmap, edit values))
}

// Looks for damage when the previous record isn't known. It fails if `read_record` would, whatever
// that record was.
internal inline fn Incoming.check_fields(self, schema: Schema) fails Damaged {
  proved require @suits(schema)

  claim every previous: List<Value>, record: List<Value> {
    if schema.accepts(previous) and comes_next(@rest, schema, @bitmap, previous, record) {
      succeeds
    }
  }

  claim every previous: List<Value>, record: List<Value> {
    if schema.accepts(previous) and ends_early(@rest, schema, @bitmap, previous, record) { fails }
  }

  @go_through_fields(schema, (edit input) => skip_fields(edit input, schema, @bitmap))
}

// Has `consume` move past the schema's fields, and fails if the message has anything more.
inline fn Incoming.go_through_fields(
  self,
  schema: Schema,
  consume: fn(edit Cursor) fails Damaged | cursor.Error,
) fails Damaged {
  if message.has_spare_bits(@bitmap, schema.fields.size) { fail Damaged.unknown_field }
  var input = cursor.new(@rest)
  consume(edit input) catch cursor.Error(error) { fail damage.of_cursor_error(error) }
  if not input.is_at_end() { fail Damaged.trailing_bytes }
}

fn read_fields(edit input: Cursor, schema: Schema, bitmap: [u8], edit values: [Value]) {
  require bitmap.size == message.bitmap_size(values.size)
  proved require schema.accepts(values)

  claim schema.accepts(values)
  claim every record: List<Value> {
    if comes_next(old input.rest, schema, bitmap, old values, record) {
      succeeds and values == record and input.is_at_end()
    }
  }

  claim every record: List<Value> {
    if ends_early(old input.rest, schema, bitmap, old values, record) { fails }
  }

  for i, field in schema.fields {
    invariant every record: List<Value> {
      if ends_early(old input.rest, schema, bitmap, old values, record) {
        values[..i] == record[..i]
          and old input.rest
            == message.fields_bytes(schema.fields, old values, record, i) + input.rest
      }
    }

    invariant every record: List<Value> {
      if comes_next(old input.rest, schema, bitmap, old values, record) {
        values[..i] == record[..i]
          and old input.rest
            == message.fields_bytes(schema.fields, old values, record, i) + input.rest
      }
    }

    prove every record: List<Value> {
      if comes_next(old input.rest, schema, bitmap, old values, record) {
        input.rest.starts_with(field_codec.sent_bytes(field.rule, values[i], record[i]))
      }
    } by {
      message.fields_only_add(schema.fields, old values, record, i + 1, record.size)
    }

    prove every record: List<Value> {
      if ends_early(old input.rest, schema, bitmap, old values, record) {
        sent = field_codec.sent_bytes(field.rule, values[i], record[i])
        input.rest.starts_with(sent) or is_cut_from(input.rest, sent)
      }
    } by {
      message.fields_only_add(schema.fields, old values, record, i + 1, record.size)
    }

    if message.has_bit(bitmap, i) {
      field_codec.read_field(edit input, field.kind, field.rule, edit values[i])
    } else {
      field_codec.predict(field.rule, edit values[i])
    }
  }
}

fn skip_fields(edit input: Cursor, schema: Schema, bitmap: [u8]) {
  require bitmap.size == message.bitmap_size(schema.fields.size)

  claim every previous: List<Value>, record: List<Value> {
    if schema.accepts(previous) and comes_next(old input.rest, schema, bitmap, previous, record) {
      succeeds and input.is_at_end()
    }
  }

  claim every previous: List<Value>, record: List<Value> {
    if schema.accepts(previous) and ends_early(old input.rest, schema, bitmap, previous, record) {
      fails
    }
  }

  for i, field in schema.fields {
    invariant every previous: List<Value>, record: List<Value> {
      if schema.accepts(previous) and comes_next(old input.rest, schema, bitmap, previous, record) {
        old input.rest == message.fields_bytes(schema.fields, previous, record, i) + input.rest
      }
    }

    invariant every previous: List<Value>, record: List<Value> {
      if schema.accepts(previous) and ends_early(old input.rest, schema, bitmap, previous, record) {
        old input.rest == message.fields_bytes(schema.fields, previous, record, i) + input.rest
      }
    }

    prove every previous: List<Value>, record: List<Value> {
      if schema.accepts(previous) and comes_next(old input.rest, schema, bitmap, previous, record) {
        input.rest.starts_with(field_codec.sent_bytes(field.rule, previous[i], record[i]))
      }
    } by {
      message.fields_only_add(schema.fields, previous, record, i + 1, record.size)
    }

    prove every previous: List<Value>, record: List<Value> {
      if schema.accepts(previous) and ends_early(old input.rest, schema, bitmap, previous, record) {
        sent = field_codec.sent_bytes(field.rule, previous[i], record[i])
        input.rest.starts_with(sent) or field_codec.is_cut_from(input.rest, sent)
      }
    } by {
      message.fields_only_add(schema.fields, previous, record, i + 1, record.size)
    }

    if message.has_bit(bitmap, i) { field_codec.skip_field(edit input, field.kind, field.rule) }
  }
}

// ## Terms for the claims

// Whether the bitmap is of the size that this schema needs.
internal spec fn Incoming.suits(self, schema: Schema) -> Bool {
  @bitmap.size == message.bitmap_size(schema.fields.size)
}

// The stamp in any bytes that have one.
internal spec fn stamp_in(bytes: [u8], schema: Schema) -> Stamp {
  Stamp.of(leb128.first(bytes[min(message.bitmap_size(schema.fields.size), bytes.size)..]))
}

// Whether the bitmap and the rest of a message are those for `record`.
internal spec fn comes_next(
  rest: [u8],
  schema: Schema,
  bitmap: [u8],
  previous: [Value],
  record: [Value],
) -> Bool {
  previous.size == record.size
    and schema.accepts(record)
    and message.marks_defiant(bitmap, schema.fields, previous, record, record.size)
    and rest == message.fields_bytes(schema.fields, previous, record, record.size)
}

// The same, but the rest is cut short.
internal spec fn ends_early(
  rest: [u8],
  schema: Schema,
  bitmap: [u8],
  previous: [Value],
  record: [Value],
) -> Bool {
  previous.size == record.size
    and schema.accepts(record)
    and message.marks_defiant(bitmap, schema.fields, previous, record, record.size)
    and is_cut_from(rest, message.fields_bytes(schema.fields, previous, record, record.size))
}

// Whether the bytes are a reset with another fingerprint. Its bitmap has to be as long as this
// schema's, since that's how a reader finds the stamp.
internal spec fn is_foreign_reset(bytes: [u8], schema: Schema) -> Bool {
  any other: Schema, stamp: Stamp, previous: List<Value>, record: List<Value> {
    other.fingerprint != schema.fingerprint
      and message.bitmap_size(other.fields.size) == message.bitmap_size(schema.fields.size)
      and stamp.is_reset
      and message.is_message(bytes, other, stamp, previous, record)
  }
}

// If a cut leaves a whole header, that's the message's own, and it's the fields that end early.
proof fn header_survives_cut(
  bytes: [u8],
  whole: [u8],
  schema: Schema,
  stamp: Stamp,
  previous: [Value],
  record: [Value],
) {
  spec size = message.bitmap_size(schema.fields.size)
  spec stamp_size = leb128.end(bytes[min(size, bytes.size)..], 0)
  spec header_end = size + stamp_size + if stamp.is_reset { 4 } else { 0 }

  claim if schema.accepts(record)
      and message.is_message(whole, schema, stamp, previous, record)
      and is_cut_from(bytes, whole)
      and stamp_size > 0 {
    stamp_in(bytes, schema) == stamp
      and (bytes.size < header_end
        or ends_early(bytes[header_end..], schema, bytes[..size], previous, record))
  }

  if schema.accepts(record)
      and message.is_message(whole, schema, stamp, previous, record)
      and is_cut_from(bytes, whole)
      and stamp_size > 0 {
    number = stamp.number()
    if is_cut_from(bytes[size..], leb128.encoding(number)) {
      field_codec.cut_number_has_no_end(bytes[size..], number)
    }
  }
}
