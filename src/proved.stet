// The laws that span several calls. This file is only here for their proofs, and users can't import
// it.

import json
import ./message { ResetInterval, Sequence, Stamp }
import ./reader { Reader }
import ./schema { Field, Schema, Value }
import ./writer { Writer }

// ## A saved schema

// Any schema that's saved as JSON is read back with the same fields and the same fingerprint.
pub fn saved_schema_is_the_same(schema: Schema) -> Bool {
  claim succeeds and result

  fields = json.try_decode<List<Field>>(json.encode(schema.fields)) else return false
  loaded = Schema.new(fields)
  loaded.fields == schema.fields and loaded.fingerprint == schema.fingerprint
}

// ## A whole stream

// A record to write, and whether a reset is requested just before it.
pub data Entry { record: List<Value>, requests_reset: Bool }

// One writer writes the entries, and then its messages reach a new reader in the order of
// `arrivals`, which may start late, skip, repeat and go back. The reader never fails. It yields
// exactly the record that was written if the message is a reset, or if it has just yielded the one
// before, and otherwise it yields nothing.
pub fn stream_is_read_exactly(
  schema: Schema,
  reset_every: ResetInterval,
  first: Sequence,
  entries: [Entry],
  arrivals: [Size],
) -> Bool {
  proved require every entry in entries { schema.accepts(entry.record) }
  proved require every n in arrivals { n < entries.size }

  claim succeeds and result

  var writer = Writer.new(schema, reset_every, first)
  var messages = List<List<u8>>(), is_reset = List<Bool>(), last_reset = 0
  for n, entry in entries {
    invariant messages.size == n and is_reset.size == n and 0 <= last_reset <= n
    invariant writer.next_sequence == numbered(first, n)
    invariant writer.messages_before_reset()
      == if n == 0 { 0 } else { last_reset + reset_every - n }
    invariant if n > 0 { writer.latest_record() == entries[n - 1].record }
    invariant every k in 0..n { is_sent(messages[k], schema, first, entries, k, is_reset[k]) }

    // Resets are counted here from the requirements, and not asked of the writer.
    is_reset.push(n == 0 or entry.requests_reset or n - last_reset == reset_every)
    if is_reset[n] { last_reset = n }

    if entry.requests_reset { writer.reset() }
    messages.push(writer.write(entry.record))
  }

  var reader = Reader.new(schema), yielded: Size? = none
  for n in arrivals {
    invariant if yielded is some(k) {
      k < entries.size
        and reader.sequence == numbered(first, k)
        and reader.record() is some(record)
        and record == entries[k].record
    } else {
      reader.sequence is none
    }

    found = reader.read(messages[n])
    if is_reset[n] or (yielded is some(k) and n == k + 1) {
      if found != entries[n].record { return false }
      yielded = n
    } else {
      if found is not none { return false }
      yielded = none
    }
  }

  true
}

// The sequence number of message n.
internal spec fn numbered(first: Sequence, n: Size) -> Sequence { (first + n) % (1 << 63) }

// Whether the bytes are message n.
spec fn is_sent(
  bytes: [u8],
  schema: Schema,
  first: Sequence,
  entries: [Entry],
  n: Size,
  is_reset: Bool,
) -> Bool {
  require n < entries.size

  stamp = Stamp { sequence: numbered(first, n), is_reset }
  previous = message.basis(stamp, entries[max(n - 1, 0)].record)
  (n > 0 or is_reset) and message.is_message(bytes, schema, stamp, previous, entries[n].record)
}
