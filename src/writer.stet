// Turns records into messages.

import leb128
import ./field_codec
import ./message { ResetInterval, Sequence, Stamp }
import ./schema { BadRecord, Schema, Value }

// The sending end of one stream.
pub type Writer {
  pub readonly schema: Schema,
  pub readonly reset_every: ResetInterval,
  pub readonly next_sequence: Sequence,
  until_reset: Int,  // How many messages come before the next reset.
  previous: List<Value>,
}
  claim @previous.size == @schema.fields.size
  claim 0 <= @until_reset < @reset_every

// The first message is a reset. A writer that takes over from another, after a restart or with
// retrained rules, has to start above the other's numbers, or a reader could take the two for one.
pub fn Writer.new(
  take schema: Schema,
  reset_every: ResetInterval = message.default_reset_interval,
  first_sequence: Sequence = 0,
) -> Writer {
  previous = List.filled(schema.fields.size, Value.absent)
  Writer { schema, reset_every, next_sequence: first_sequence, until_reset: 0, previous }
}

// Returns the message for a record, which has one value for each of the schema's fields.
pub fn Writer.write(edit self, record: [Value]) -> List<u8> fails BadRecord {
  claim never panics
  claim terminates
  claim succeeds == @schema.accepts(record)
  claim if fails { identical(self, old self) }
  claim if succeeds {
    (old self).sends(record, result) and @comes_after(old self, record)
  }

  var out = List<u8>()
  @write_to(edit out, record)
  out
}

// Appends that message to `out`, so that one buffer can be used again and again. If the record is
// refused, neither the writer nor `out` is changed.
pub fn Writer.write_to(edit self, edit out: List<u8>, record: [Value]) fails BadRecord {
  claim never panics
  claim terminates
  claim succeeds == @schema.accepts(record)
  claim if fails { identical(self, old self) and out == old out }
  claim if succeeds {
    out.starts_with(old out) and (old self).sends(record, out[old out.size..])
  }

  claim if succeeds { @comes_after(old self, record) }

  @schema.check(record)

  stamp = @stamp()
  if stamp.is_reset {
    for edit value in @previous { value = :absent }
  }

  put_message(edit out, @schema, stamp, edit @previous, record)
  @next_sequence = message.next_sequence(@next_sequence)
  @until_reset = (if stamp.is_reset { @reset_every } else { @until_reset }) - 1
}

// Makes the next message a reset, as when a reader is known to have joined or to have lost its
// place. The interval starts again from there.
pub fn Writer.reset(edit self) { @until_reset = 0 }

// The stamp of the next message.
internal fn Writer.stamp(self) -> Stamp {
  Stamp { sequence: @next_sequence, is_reset: @until_reset == 0 }
}

// Appends a message, and leaves its record in `previous`.
fn put_message(
  edit out: List<u8>,
  schema: Schema,
  stamp: Stamp,
  edit previous: [Value],
  record: [Value],
) {
  require previous.size == schema.fields.size, record.size == schema.fields.size

  claim out.starts_with(old out)
  claim message.is_message(out[old out.size..], schema, stamp, old previous, record)
  claim previous == record

  start = out.size
  out.grow_by(message.bitmap_size(record.size), 0)
  leb128.put(edit out, stamp.number())
  if stamp.is_reset { out.put_be32(schema.fingerprint) }
  spec body = start + message.bitmap_size(record.size)
  for i, field in schema.fields {
    invariant previous[..i] == record[..i] and previous[i..] == (old previous)[i..]
    invariant message.marks_defiant(out[start..body], schema.fields, old previous, record, i)
    invariant out[body..]
      == message.header_bytes(schema, stamp)
        + message.fields_bytes(schema.fields, old previous, record, i)

    if not field_codec.is_predicted(field.rule, previous[i], record[i]) {
      message.set_bit(edit out[start..], i)
      field_codec.put_field(edit out, field.rule, previous[i], record[i])
    }

    previous[i] = record[i]
  }
}

// ## Terms for the claims

internal spec fn Writer.messages_before_reset(self) -> Int { @until_reset }

internal spec fn Writer.last_record(self) -> List<Value> { @previous }

// Whether `bytes` is this writer's next message, for that record.
internal spec fn Writer.sends(self, record: [Value], bytes: [u8]) -> Bool {
  message.is_message(bytes, @schema, @stamp(), message.basis(@stamp(), @previous), record)
}

// Whether this is what `before` becomes by writing that record.
internal spec fn Writer.comes_after(self, before: Writer, record: [Value]) -> Bool {
  identical(@schema, before.schema)
    and @reset_every == before.reset_every
    and @next_sequence == message.next_sequence(before.next_sequence)
    and @until_reset
      == (if before.until_reset == 0 { @reset_every } else { before.until_reset }) - 1
    and @previous == record
}
