// The laws that tie the trainer to the bytes that a real writer sends. This file is only here for
// their proofs, and users can't import it.

import leb128
import ../predictable
import ./message { ResetInterval, Sequence }
import ./schema { Field, Schema, Value }
import ./stream { nth_sequence }
import ./trainer { record_cost, sample_cost }
import ./writer { Writer }

// The costs add up to just what a new writer sends for the sample, apart from the headers.
pub fn costs_are_what_is_sent(
  schema: Schema,
  sample: [List<Value>],
  reset_every: ResetInterval,
  first: Sequence,
) -> ProofOnly<Bool> {
  proved require every record in sample { schema.accepts(record) }

  claim succeeds and result

  costs = predictable.costs(schema, sample, reset_every)
  sent = stream_size(schema, sample, reset_every, first)
  proof_only(
    sent == headers_size(schema.fields.size, sample.size, reset_every, first) + costs.sum()
  )
}

// No other choice of rules makes a new writer send the sample in fewer bytes than the trained ones.
// The rival may differ in one field or in all of them.
pub fn trained_stream_is_shortest(
  schema: Schema,
  rival: Schema,
  sample: [List<Value>],
  reset_every: ResetInterval,
  first: Sequence,
) -> Bool {
  proved require every record in sample { schema.accepts(record) }
  proved require rival.fields.size == schema.fields.size
  proved require every i, field in rival.fields { field.kind == schema.fields[i].kind }

  claim succeeds and result

  trained = predictable.train(schema, sample, reset_every)
  stream_size(trained, sample, reset_every, first) <= stream_size(rival, sample, reset_every, first)
}

// How many bytes a new writer sends for the sample.
fn stream_size(
  schema: Schema,
  sample: [List<Value>],
  reset_every: ResetInterval,
  first: Sequence,
) -> Size {
  proved require every record in sample { schema.accepts(record) }

  claim succeeds
    and result
      == headers_size(schema.fields.size, sample.size, reset_every, first)
        + rules_cost(schema.fields, sample, reset_every)

  var writer = Writer.new(schema, reset_every, first), out = List<u8>()
  for n, record in sample {
    invariant writer.next_sequence == nth_sequence(first, n)
    invariant writer.messages_before_reset()
      == if n % reset_every == 0 { 0 } else { reset_every - n % reset_every }
    invariant if n > 0 { writer.last_record() == sample[n - 1] }
    invariant out.size
      == headers_size(schema.fields.size, n, reset_every, first)
        + range_list(0, n).sum(k => body_size(schema.fields, sample, k, reset_every))

    spec previous = message.basis(writer.stamp(), writer.last_record())
    proof fields_add_up(schema.fields, sample, n, reset_every, previous, record.size)
    writer.write_to(edit out, record)
  }

  proof messages_add_up(schema.fields, sample, reset_every)
  out.size
}

// The bytes of the bitmaps, stamps and fingerprints in a new writer's first messages. No rule
// changes them.
pub spec fn headers_size(
  field_count: Size,
  count: Size,
  reset_every: ResetInterval,
  first: Sequence,
) -> Int {
  if count == 0 { return 0 }
  n = count - 1
  stamp = 2 * nth_sequence(first, n)
  headers_size(field_count, n, reset_every, first)
    + field_count.ceil_div(8)
    + if n % reset_every == 0 {
      leb128.encoding(stamp + 1).size + 4
    } else {
      leb128.encoding(stamp).size
    }
}

// ## Why the trainer's count is the writer's

// What the trainer counts for all the fields of the whole sample.
spec fn rules_cost(fields: [Field], sample: [List<Value>], reset_every: ResetInterval) -> Int {
  range_list(0, fields.size).sum(i => field_cost(fields, sample, i, reset_every))
}

spec fn field_cost(
  fields: [Field],
  sample: [List<Value>],
  i: Int,
  reset_every: ResetInterval,
) -> Int {
  if 0 <= i < fields.size and i <= Size.largest() {
    sample_cost(fields[i].rule, sample, i, reset_every)
  } else {
    0
  }
}

// What the trainer counts for all the fields of message n.
spec fn body_size(
  fields: [Field],
  sample: [List<Value>],
  n: Int,
  reset_every: ResetInterval,
) -> Int {
  range_list(0, fields.size).sum(i => field_size(fields, sample, n, i, reset_every))
}

spec fn field_size(
  fields: [Field],
  sample: [List<Value>],
  n: Int,
  i: Int,
  reset_every: ResetInterval,
) -> Int {
  if 0 <= i < fields.size and i <= Size.largest() {
    record_cost(fields[i].rule, sample, n, i, reset_every)
  } else {
    0
  }
}

// That's the size of what a writer sends for them.
proof fn fields_add_up(
  fields: [Field],
  sample: [List<Value>],
  n: Size,
  reset_every: ResetInterval,
  previous: [Value],
  count: Size,
) {
  require n < sample.size,
    count <= fields.size,
    previous.size == fields.size,
    sample[n].size == fields.size
  require if n % reset_every == 0 {
    every value in previous { value == :absent }
  } else {
    previous == sample[n - 1]
  }

  claim message.fields_bytes(fields, previous, sample[n], count).size
    == range_list(0, count).sum(i => field_size(fields, sample, n, i, reset_every))

  if count > 0 {
    fields_add_up(fields, sample, n, reset_every, previous, count - 1)
  }
}

// The writer goes message by message, and the trainer field by field, and their totals are the
// same.
proof fn messages_add_up(fields: [Field], sample: [List<Value>], reset_every: ResetInterval) {
  claim range_list(0, sample.size).sum(n => body_size(fields, sample, n, reset_every))
    == rules_cost(fields, sample, reset_every)

  prove every i in range_list(0, fields.size) {
    field_cost(fields, sample, i, reset_every)
      == range_list(0, sample.size).sum(n => field_size(fields, sample, n, i, reset_every))
  }

  sum_by_rows_or_columns(
    range_list(0, sample.size),
    range_list(0, fields.size),
    (n, i) => field_size(fields, sample, n, i, reset_every),
    n => body_size(fields, sample, n, reset_every),
    i => field_cost(fields, sample, i, reset_every),
  )
}
