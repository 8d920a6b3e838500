// Finds the rule that sends each field of a sample in the fewest bytes.
//
// Every field has a bit in the bitmap whatever its rule is, so the fields don't affect each other,
// and the cheapest rule for each makes the cheapest stream.

import ./field_codec
import ./message { ResetInterval }
import ./schema { BadRecord, Field, Kind, Rule, Schema, Value }

// The record at this index of a sample doesn't fit the schema.
pub data BadSample { index: Size, problem: BadRecord }

BadSample is Shown {
  fn text(self) -> Text { "sample record {@index}: {@problem}" }
}

// One field of one message: the value to send, and the one that it's predicted from.
data Change { previous: read Value, value: read Value }

const absent: Value = :absent

pub fn costs(schema: Schema, sample: [List<Value>], reset_every: ResetInterval) -> List<Int>
    fails BadSample {
  check_sample(schema, sample)
  List.filled_by(schema.fields.size, i => {
    cost(schema.fields[i].rule, changes_of(sample, i, reset_every))
  })
}

fn check_sample(schema: Schema, sample: [List<Value>]) fails BadSample {
  for index, record in sample {
    schema.check(record) catch problem { fail BadSample { index, problem } }
  }
}

// What a new writer would see of one field, if it were given the sample.
fn changes_of(sample: [List<Value>], field: Size, reset_every: ResetInterval) -> List<Change> {
  var changes = List<Change>()
  for i, record in sample {
    if i % reset_every == 0 {
      changes.push(Change { previous: absent, value: record[field] })
    } else {
      changes.push(Change { previous: sample[i - 1][field], value: record[field] })
    }
  }

  changes
}

fn cost(rule: Rule, changes: [Change]) -> Int {
  var total = 0, scratch = List<u8>()
  for change in changes {
    if not field_codec.is_predicted(rule, change.previous, change.value) {
      total += sent_size(edit scratch, rule, change)
    }
  }

  total
}

// A field is measured by writing it, so that the trainer can't disagree with the writer.
fn sent_size(edit scratch: List<u8>, rule: Rule, change: Change) -> Size {
  scratch.clear()
  field_codec.put_field(edit scratch, rule, change.previous, change.value)
  scratch.size
}
