// Finds the rule that sends each field of a sample in the fewest bytes.
//
// Every field has a bit in the bitmap whatever its rule is, so the fields don't affect each other,
// and the cheapest rule for each makes the cheapest stream.

import ./field_codec
import ./message { ResetInterval }
import ./schema { BadRecord, Field, Kind, Rule, Schema, Value }

// The record at this index of a sample doesn't fit the schema.
pub data BadSample { index: Size, problem: BadRecord }

BadSample is Shown {
  fn text(self) -> Text { "sample record {@index}: {@problem}" }
}

// One field of one message: the value to send, and the one that it's predicted from.
data Change { previous: read Value, value: read Value }

const absent: Value = :absent

pub fn train(schema: Schema, sample: [List<Value>], reset_every: ResetInterval) -> Schema
    fails BadSample {
  check_sample(schema, sample)
  var rules = List<Rule>()
  for i, field in schema.fields {
    rules.push(cheapest_rule(field, changes_of(sample, i, reset_every)))
  }

  schema.with_rules(rules)
}

pub fn costs(schema: Schema, sample: [List<Value>], reset_every: ResetInterval) -> List<Int>
    fails BadSample {
  check_sample(schema, sample)
  List.filled_by(schema.fields.size, i => {
    cost(schema.fields[i].rule, changes_of(sample, i, reset_every))
  })
}

fn check_sample(schema: Schema, sample: [List<Value>]) fails BadSample {
  for index, record in sample {
    schema.check(record) catch problem { fail BadSample { index, problem } }
  }
}

// What a new writer would see of one field, if it were given the sample.
fn changes_of(sample: [List<Value>], field: Size, reset_every: ResetInterval) -> List<Change> {
  var changes = List<Change>()
  for i, record in sample {
    if i % reset_every == 0 {
      changes.push(Change { previous: absent, value: record[field] })
    } else {
      changes.push(Change { previous: sample[i - 1][field], value: record[field] })
    }
  }

  changes
}

// A field keeps its rule unless another is cheaper.
fn cheapest_rule(field: Field, changes: [Change]) -> Rule {
  var best = copy field.rule, least = cost(field.rule, changes)
  for rule in candidates(field.kind, changes) {
    bytes = cost(rule, changes)
    if bytes < least { (best, least) = (rule, bytes) }
  }

  best
}

// The best rule of each sort. A tie goes to the earlier one, so those that take a value from the
// sample come last, as they're the likeliest to fit it by chance.
fn candidates(kind: Kind, changes: [Change]) -> List<Rule> {
  usual = Rule.default(best_default(changes))
  match kind {
    :int => [:copy, :difference, :increment(best_step(changes)), usual]
    :text | :bytes => [:copy, :ending, usual]
  }
}

// A default saves the bytes of each value that equals it, and the rest are sent whole. So the best
// isn't always the commonest: a long value can save more.
fn best_default(changes: [Change]) -> Value {
  var savings = Map<Value, Int>(), scratch = List<u8>()
  for change in changes {
    savings.get_or_insert(change.value, 0) += sent_size(edit scratch, :copy, change)
  }

  greatest(savings) else :absent
}

// In the same way, a step saves the bytes of each number that moved by that much.
fn best_step(changes: [Change]) -> Int {
  var savings = Map<Int, Int>(), scratch = List<u8>()
  for change in changes {
    if change.step() is some(step) {
      savings.get_or_insert(step, 0) += sent_size(edit scratch, :copy, change)
    }
  }

  greatest(savings) else 1
}

fn Change.step(self) -> Int? {
  if @previous is :int(from) and @value is :int(to) { to -% from } else { none }
}

// The first key that saves the most, or none if nothing is saved.
fn greatest<K: Key + Copy>(savings: Map<K, Int>) -> K? {
  var best: K? = none, most = 0
  for key, saved in savings {
    if saved > most { (best, most) = (key, saved) }
  }

  best
}

fn cost(rule: Rule, changes: [Change]) -> Int {
  var total = 0, scratch = List<u8>()
  for change in changes {
    if not field_codec.is_predicted(rule, change.previous, change.value) {
      total += sent_size(edit scratch, rule, change)
    }
  }

  total
}

// A field is measured by writing it, so that the trainer can't disagree with the writer.
fn sent_size(edit scratch: List<u8>, rule: Rule, change: Change) -> Size {
  scratch.clear()
  field_codec.put_field(edit scratch, rule, change.previous, change.value)
  scratch.size
}
