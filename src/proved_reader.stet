// The law of a reader over a whole stream. This file is only here for its proof, and users can't
// import it.

import ./message { ResetInterval, Sequence }
import ./reader { Reader }
import ./schema { Schema, Value }
import ./stream { Entry, write_all }
import ./writer { Writer }

// What reaches the reader.
pub type Arrival =
  | whole(Size)            // The message with this index.
  | cut_short(Size, Size)  // The same, with at most this many bytes, and at least one missing.
  | foreign(ForeignReset)
  | noise(List<u8>)  // Any bytes at all.

// The reset that a writer with another schema sends for a record.
pub data ForeignReset { schema: Schema, sequence: Sequence, record: List<Value> }

// One writer writes the entries, and then its messages reach a new reader in the order of
// `arrivals`, which may start late, skip, repeat and go back, and have other things among them.
//
// - A whole message never fails. The reader yields exactly the record that was written if it's a
//   reset, or if the reader has just yielded the one before, and otherwise it yields nothing.
// - A message that's cut short yields nothing, and another schema's reset fails. Each is a gap.
// - Noise that yields nothing is a gap too. But noise can be a sound message, and if it yields a
//   record, the reader is misled. The law then says nothing until the next reset, which is read
//   exactly.
pub fn stream_is_read_exactly(
  schema: Schema,
  reset_every: ResetInterval,
  first: Sequence,
  entries: [Entry],
  arrivals: [Arrival],
) -> Bool {
  proved require every entry in entries { schema.accepts(entry.record) }
  proved require every arrival in arrivals { arrival.can_happen(schema, entries.size) }

  claim succeeds and result

  stream = write_all(schema, reset_every, first, entries)
  var reader = Reader.new(schema), yielded: Size? = none, is_misled = false
  for arrival in arrivals {
    invariant is_misled
      or if yielded is some(k) {
        k < entries.size
          and reader.sequence == stream.sequence(k)
          and reader.record() is some(record)
          and record == entries[k].record
      } else {
        reader.sequence is none
      }

    match arrival {
      :whole(n) => if is_misled and not stream.sent[n].is_reset {
        _ = yields(edit reader, stream.sent[n].bytes)
      } else if stream.sent[n].is_reset or (yielded is some(k) and n == k + 1) {
        if reader.read(stream.sent[n].bytes) != entries[n].record { return false }
        (yielded, is_misled) = (n, false)
      } else {
        if reader.read(stream.sent[n].bytes) is not none { return false }
        yielded = none
      }
      :cut_short(n, size) => {
        bytes = stream.sent[n].bytes
        part = bytes[..min(size, bytes.size - 1)]

        // This message was predicted from what the reader holds, unless it's out of sequence.
        prove is_misled
          or reader.is_cut_message(part, bytes, stream.stamp(n), stream.basis(n), entries[n].record)

        has_yielded = yields(edit reader, part)
        if has_yielded and not is_misled { return false }
        (yielded, is_misled) = (none, has_yielded)
      }
      :foreign(reset) => {
        if not refuses(edit reader, reset) { return false }
        (yielded, is_misled) = (none, false)
      }
      :noise(bytes) => (yielded, is_misled) = (none, yields(edit reader, bytes))
    }
  }

  true
}

// The fingerprint follows the bitmap, so a reader only finds it if their bitmaps are of one size.
pub spec fn Arrival.can_happen(self, schema: Schema, message_count: Size) -> Bool {
  match self {
    :whole(n) | :cut_short(n, _) => n < message_count
    :foreign(reset) => reset.schema.accepts(reset.record)
      and reset.schema.fingerprint != schema.fingerprint
      and reset.schema.fields.size.ceil_div(8) == schema.fields.size.ceil_div(8)
    :noise(_) => true
  }
}

fn yields(edit reader: Reader, bytes: [u8]) -> Bool {
  (reader.read(bytes) catch _ { none }) is not none
}

// Whether the reader fails with `:other_schema`.
fn refuses(edit reader: Reader, reset: ForeignReset) -> Bool {
  proved require Arrival.foreign(reset).can_happen(reader.schema, 0)

  claim succeeds and result and reader.sequence is none
  claim identical(reader.schema, old reader.schema)

  var writer = Writer.new(reset.schema, first_sequence: reset.sequence)
  bytes = writer.write(reset.record)
  _ = reader.read(bytes) catch problem { return problem == :other_schema }
  false
}
