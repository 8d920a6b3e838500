// The laws that span several calls. This file is only here for their proofs, and users can't import
// it.

import json
import ./message { ResetInterval, Sequence, Stamp }
import ./reader { Reader }
import ./schema { Field, Schema, Value }
import ./writer { Writer }

// ## A saved schema

// Any schema that's saved as JSON is read back with the same fields and the same fingerprint,
// whether or not it's read strictly.
pub fn saved_schema_is_the_same(schema: Schema) -> Bool {
  claim succeeds and result

  saved = json.encode(schema.fields)
  fields = json.decode_strict<List<Field>>(saved)
  if json.try_decode<List<Field>>(saved) != fields { return false }
  loaded = Schema.new(fields)
  loaded.fields == schema.fields and loaded.fingerprint == schema.fingerprint
}

// ## A whole stream

// A record to write, and whether a reset is requested just before it.
pub data Entry { record: List<Value>, requests_reset: Bool }

// What reaches the reader.
pub type Arrival =
  | whole(Size)            // The message with this index.
  | cut_short(Size, Size)  // The same, with at most this many bytes, and at least one missing.
  | foreign(ForeignReset)
  | noise(List<u8>)  // Any bytes at all.

// The reset that a writer with another schema sends for a record.
pub data ForeignReset { schema: Schema, sequence: Sequence, record: List<Value> }

// One writer writes the entries, and then its messages reach a new reader in the order of
// `arrivals`, which may start late, skip, repeat and go back, and have other things among them.
//
// - A whole message never fails. The reader yields exactly the record that was written if it's a
//   reset, or if the reader has just yielded the one before, and otherwise it yields nothing.
// - A message that's cut short yields nothing, and another schema's reset fails. Each is a gap.
// - Noise that yields nothing is a gap too. But noise can be a sound message, and if it yields a
//   record, the reader is misled. The law then says nothing until the next reset, which is read
//   exactly.
pub fn stream_is_read_exactly(
  schema: Schema,
  reset_every: ResetInterval,
  first: Sequence,
  entries: [Entry],
  arrivals: [Arrival],
) -> Bool {
  proved require every entry in entries { schema.accepts(entry.record) }
  proved require every arrival in arrivals { arrival.can_happen(schema, entries.size) }

  claim succeeds and result

  var writer = Writer.new(schema, reset_every, first)
  var messages = List<List<u8>>(), is_reset = List<Bool>(), last_reset = 0
  for n, entry in entries {
    invariant messages.size == n and is_reset.size == n and 0 <= last_reset <= n
    invariant writer.next_sequence == numbered(first, n)
    invariant writer.messages_before_reset()
      == if n == 0 { 0 } else { last_reset + reset_every - n }
    invariant if n > 0 { writer.last_record() == entries[n - 1].record }
    invariant every k in 0..n { is_sent(messages[k], schema, first, entries, k, is_reset[k]) }

    // Resets are counted here from the requirements, and not asked of the writer.
    is_reset.push(n == 0 or entry.requests_reset or n - last_reset == reset_every)
    if is_reset[n] { last_reset = n }

    if entry.requests_reset { writer.reset() }
    messages.push(writer.write(entry.record))
  }

  var reader = Reader.new(schema), yielded: Size? = none, is_misled = false
  for arrival in arrivals {
    invariant is_misled
      or if yielded is some(k) {
        k < entries.size
          and reader.sequence == numbered(first, k)
          and reader.record() is some(record)
          and record == entries[k].record
      } else {
        reader.sequence is none
      }

    match arrival {
      :whole(n) => if is_misled and not is_reset[n] {
        _ = yields(edit reader, messages[n])
      } else if is_reset[n] or (yielded is some(k) and n == k + 1) {
        if reader.read(messages[n]) != entries[n].record { return false }
        (yielded, is_misled) = (n, false)
      } else {
        if reader.read(messages[n]) is not none { return false }
        yielded = none
      }
      :cut_short(n, size) => {
        part = messages[n][..min(size, messages[n].size - 1)]

        // This message was predicted from what the reader holds, unless it's out of sequence.
        spec stamp = Stamp { sequence: numbered(first, n), is_reset: is_reset[n] }
        spec previous = message.basis(stamp, entries[max(n - 1, 0)].record)
        prove is_misled
          or reader.is_cut_message(part, messages[n], stamp, previous, entries[n].record)

        has_yielded = yields(edit reader, part)
        if has_yielded and not is_misled { return false }
        (yielded, is_misled) = (none, has_yielded)
      }
      :foreign(reset) => {
        if not refuses(edit reader, reset) { return false }
        (yielded, is_misled) = (none, false)
      }
      :noise(bytes) => (yielded, is_misled) = (none, yields(edit reader, bytes))
    }
  }

  true
}

// The fingerprint follows the bitmap, so a reader only finds it if their bitmaps are of one size.
pub spec fn Arrival.can_happen(self, schema: Schema, message_count: Size) -> Bool {
  match self {
    :whole(n) | :cut_short(n, _) => n < message_count
    :foreign(reset) => reset.schema.accepts(reset.record)
      and reset.schema.fingerprint != schema.fingerprint
      and reset.schema.fields.size.ceil_div(8) == schema.fields.size.ceil_div(8)
    :noise(_) => true
  }
}

fn yields(edit reader: Reader, bytes: [u8]) -> Bool {
  (reader.read(bytes) catch _ { none }) is not none
}

// Whether the reader fails with `:other_schema`.
fn refuses(edit reader: Reader, reset: ForeignReset) -> Bool {
  proved require Arrival.foreign(reset).can_happen(reader.schema, 0)

  claim succeeds and result and reader.sequence is none
  claim identical(reader.schema, old reader.schema)

  var writer = Writer.new(reset.schema, first_sequence: reset.sequence)
  bytes = writer.write(reset.record)
  _ = reader.read(bytes) catch problem { return problem == :other_schema }
  false
}

// The sequence number of message n.
internal spec fn numbered(first: Sequence, n: Size) -> Sequence { (first + n) % (1 << 63) }

// Whether the bytes are message n.
spec fn is_sent(
  bytes: [u8],
  schema: Schema,
  first: Sequence,
  entries: [Entry],
  n: Size,
  is_reset: Bool,
) -> Bool {
  require n < entries.size

  stamp = Stamp { sequence: numbered(first, n), is_reset }
  previous = message.basis(stamp, entries[max(n - 1, 0)].record)
  (n > 0 or is_reset) and message.is_message(bytes, schema, stamp, previous, entries[n].record)
}
