// Turns messages back into records.

import ./damage { Damaged }
import ./field_codec { is_cut_from }
import ./incoming { Incoming, is_foreign_reset, stamp_in }
import ./message { Sequence, Stamp }
import ./schema { Schema, Value }

// Reads one stream whose messages arrive in order. It holds none back, so any message but the next
// one is a gap.
pub type Reader {
  pub readonly schema: Schema,
  // The number of the last record, or none while the reader is waiting for a reset. A jump ahead
  // shows how many records were lost, and a late or repeated reset takes it back.
  pub readonly sequence: Sequence?,
  values: List<Value>,
}
  // Whatever bytes have arrived, each field has one value, which is absent or of the field's kind.
  claim @schema.accepts(@values)

// A new reader waits for a reset, so it can join a stream at any point.
pub fn Reader.new(take schema: Schema) -> Reader {
  values = List.filled(schema.fields.size, Value.absent)
  Reader { schema, sequence: none, values }
}

// Returns the record in one whole message, if that's a reset or directly follows the last record.
// After none or a failure, nothing is returned until the next reset.
pub fn Reader.read(edit self, bytes: [u8]) -> List<Value>? fails Damaged {
  claim never panics
  claim terminates
  claim if succeeds and result is some(record) {
    @sequence is not none and record == @values
  } else {
    @sequence is none
  }

  claim if @sequence is some(sequence) { (old self).may_yield(bytes, sequence) }
  claim @took_in(old self, bytes, succeeds)
  claim if (old self).is_cut_short(bytes) { @sequence is none }
  claim if is_foreign_reset(bytes, @schema) { fails Damaged.other_schema }

  @receive(bytes)
  copy (try @record())
}

// Does the same, but leaves the record in the reader, for `record` to lend without copying it.
pub fn Reader.receive(edit self, bytes: [u8]) fails Damaged {
  claim never panics
  claim terminates
  claim if fails { @sequence is none }
  claim if @sequence is some(sequence) { (old self).may_yield(bytes, sequence) }
  claim @took_in(old self, bytes, succeeds)
  claim if (old self).is_cut_short(bytes) { @sequence is none }
  claim if is_foreign_reset(bytes, @schema) { fails Damaged.other_schema }

  // Only a message that's read to its end puts a number back, so anything else stops the reader.
  last = @sequence.take()
  opened = Incoming.open(bytes, @schema)
  if opened.stamp.is_reset or opened.stamp.follows(last) {
    opened.read_record(@schema, edit @values)
    @sequence = opened.stamp.sequence
  }
}

// The record in the message that was just received, or none if that yielded nothing.
pub fn Reader.record(self) -> [Value]? {
  claim if result is some(record) {
    @sequence is not none and record == @values
  } else {
    @sequence is none
  }

  if @sequence is none { none } else { @values }
}

// ## Terms for the claims

// Whether the bytes have this number, and are a reset or directly follow the last record.
spec fn Reader.may_yield(self, bytes: [u8], sequence: Sequence) -> Bool {
  stamp = stamp_in(bytes, @schema)
  stamp.sequence == sequence and (stamp.is_reset or stamp.follows(@sequence))
}

// What `before` has to become if the bytes are a sound message. It waits if that's out of sequence,
// and holds its record if that was predicted from what the reader held.
spec fn Reader.took_in(self, before: Reader, bytes: [u8], has_succeeded: Bool) -> Bool {
  identical(@schema, before.schema)
    and every stamp: Stamp, previous: List<Value>, record: List<Value> {
      if @schema.accepts(record) and message.is_message(bytes, @schema, stamp, previous, record) {
        if not stamp.is_reset and not stamp.follows(before.sequence) {
          has_succeeded and @sequence is none
        } else if previous == message.basis(stamp, before.values) {
          has_succeeded and @sequence == stamp.sequence and @values == record
        }
      }
    }
}

// Whether the bytes are only the start of a sound message, which is out of sequence or was
// predicted from what the reader holds.
spec fn Reader.is_cut_short(self, bytes: [u8]) -> Bool {
  any whole: List<u8>, stamp: Stamp, previous: List<Value>, record: List<Value> {
    @is_cut_message(bytes, whole, stamp, previous, record)
  }
}

internal spec fn Reader.is_cut_message(
  self,
  bytes: [u8],
  whole: [u8],
  stamp: Stamp,
  previous: [Value],
  record: [Value],
) -> Bool {
  is_in_sequence = stamp.is_reset or stamp.follows(@sequence)
  @schema.accepts(record)
    and message.is_message(whole, @schema, stamp, previous, record)
    and is_cut_from(bytes, whole)
    and (not is_in_sequence or previous == message.basis(stamp, @values))
}
