// Finds the rule that sends each field of a sample in the fewest bytes.
//
// Every field has a bit in the bitmap whatever its rule is, so the fields don't affect each other,
// and the cheapest rule for each makes the cheapest stream.

import ./field_codec
import ./message { ResetInterval }
import ./schema { BadRecord, Field, Kind, Rule, Schema, Value }

// The record at this index of a sample doesn't fit the schema.
pub data BadSample { index: Size, problem: BadRecord }

BadSample is Shown {
  fn text(self) -> Text { "sample record {@index}: {@problem}" }
}

// One field of one message: the value to send, and the one that it's predicted from.
data Change { previous: read Value, value: read Value }

const absent: Value = :absent

pub fn train(schema: Schema, sample: [List<Value>], reset_every: ResetInterval) -> Schema
    fails BadSample {
  claim succeeds == every record in sample { schema.accepts(record) }
  claim if succeeds { is_cheapest_version(result, schema, sample, reset_every) }
  claim if succeeds { settles_ties(result, schema, sample, reset_every) }

  check_sample(schema, sample)
  var rules = List<Rule>()
  for i, field in schema.fields {
    invariant rules.size == i
    invariant every k in 0..i {
      is_cheapest(rules[k], schema.fields[k].kind, sample, k, reset_every)
    }

    invariant every k in 0..i {
      wins_ties(rules[k], schema.fields[k], sample, k, reset_every)
    }

    rules.push(cheapest_rule(field, changes_of(sample, i, reset_every)))
  }

  schema.with_rules(rules)
}

pub fn costs(schema: Schema, sample: [List<Value>], reset_every: ResetInterval) -> List<Int>
    fails BadSample {
  claim succeeds == every record in sample { schema.accepts(record) }
  claim if succeeds { are_costs(result, schema, sample, reset_every) }

  check_sample(schema, sample)
  List.filled_by(schema.fields.size, i => {
    cost(schema.fields[i].rule, changes_of(sample, i, reset_every))
  })
}

fn check_sample(schema: Schema, sample: [List<Value>]) fails BadSample {
  claim succeeds == every record in sample { schema.accepts(record) }

  for index, record in sample {
    schema.check(record) catch problem { fail BadSample { index, problem } }
  }
}

// What a new writer would see of one field, if it were given the sample.
fn changes_of(sample: [List<Value>], field: Size, reset_every: ResetInterval) -> List<Change> {
  proved require every record in sample { field < record.size }

  claim every rule: Rule {
    total_cost(rule, result) == sample_cost(rule, sample, field, reset_every)
  }

  claim result.size == sample.size
    and every i, change in result { change.value == sample[i][field] }

  var changes = List<Change>()
  for i, record in sample {
    invariant changes.size == i and every k, change in changes { change.value == sample[k][field] }
    invariant every rule: Rule {
      total_cost(rule, changes)
        == range_list(0, i).sum(n => record_cost(rule, sample, n, field, reset_every))
    }

    if i % reset_every == 0 {
      changes.push(Change { previous: absent, value: record[field] })
    } else {
      changes.push(Change { previous: sample[i - 1][field], value: record[field] })
    }
  }

  changes
}

// A field keeps its rule unless another is cheaper.
fn cheapest_rule(field: Field, changes: [Change]) -> Rule {
  proved require field.rule.suits(field.kind)
  proved require every change in changes { change.value.fits(field.kind) }

  claim result.suits(field.kind)
  claim every rule: Rule {
    if rule.suits(field.kind) { total_cost(result, changes) <= total_cost(rule, changes) }
  }

  claim result == field.rule or total_cost(result, changes) < total_cost(field.rule, changes)
  claim result == field.rule or every rule: Rule {
    if rule.suits(field.kind) and rank(rule) < rank(result) {
      total_cost(result, changes) < total_cost(rule, changes)
    }
  }

  var best = copy field.rule, least = cost(field.rule, changes)
  rules = candidates(field.kind, changes)
  for i, rule in rules {
    invariant least == total_cost(best, changes) and best.suits(field.kind)
    invariant every k in 0..i { least <= total_cost(rules[k], changes) }

    // Only a lower cost displaces the best so far.
    invariant best == field.rule or least < total_cost(field.rule, changes)

    bytes = cost(rule, changes)
    if bytes < least { (best, least) = (rule, bytes) }
  }

  best
}

// The best rule of each sort. A tie goes to the earlier one, so those that take a value from the
// sample come last, as they're the likeliest to fit it by chance.
fn candidates(kind: Kind, changes: [Change]) -> List<Rule> {
  proved require every change in changes { change.value.fits(kind) }

  claim every rule in result { rule.suits(kind) }
  claim every i in 0..result.size {
    every k in 0..i { rank(result[k]) < rank(result[i]) }
  }

  claim every rule: Rule {
    if rule.suits(kind) {
      any candidate in result {
        rank(candidate) == rank(rule)
          and total_cost(candidate, changes) <= total_cost(rule, changes)
      }
    }
  }

  usual = Rule.default(best_default(changes))
  match kind {
    :int => [:copy, :difference, :increment(best_step(changes)), usual]
    :text | :bytes => [:copy, :ending, usual]
  }
}

// A default saves the bytes of each value that equals it, and the rest are sent whole. So the best
// isn't always the commonest: a long value can save more.
fn best_default(changes: [Change]) -> Value {
  claim result == :absent or any change in changes { change.value == result }
  claim every other: Value {
    total_cost(:default(result), changes) <= total_cost(:default(other), changes)
  } by {
    default_saves(result, changes)
    default_saves(other, changes)
  }

  var savings = Map<Value, Int>(), scratch = List<u8>()
  for i, change in changes {
    invariant every value: Value {
      (savings.get(value) else 0) == default_saving(value, changes[..i])
    }

    invariant every value, _ in savings {
      any earlier in changes { earlier.value == value }
    }

    savings.get_or_insert(change.value, 0) += sent_size(edit scratch, :copy, change)
  }

  greatest(savings) else :absent
}

// In the same way, a step saves the bytes of each number that moved by that much.
fn best_step(changes: [Change]) -> Int {
  claim every other: Int {
    total_cost(:increment(result), changes) <= total_cost(:increment(other), changes)
  } by {
    // Cost plus saving is the same for both steps, so the one that saves more costs less.
    step_saves(result, changes)
    step_saves(other, changes)
  }

  var savings = Map<Int, Int>(), scratch = List<u8>()
  for i, change in changes {
    invariant every step: Int {
      (savings.get(step) else 0) == step_saving(step, changes[..i])
    }

    if change.step() is some(step) {
      savings.get_or_insert(step, 0) += sent_size(edit scratch, :copy, change)
    }
  }

  greatest(savings) else 1
}

fn Change.step(self) -> Int? {
  if @previous is :int(from) and @value is :int(to) { to -% from } else { none }
}

// The first key that saves the most, or none if nothing is saved.
fn greatest<K: Key + Copy>(savings: Map<K, Int>) -> K? {
  claim if result is some(best) {
    savings.get(best) is some(most) and most > 0 and every _, saved in savings { saved <= most }
  } else {
    every _, saved in savings { saved <= 0 }
  }

  var best: K? = none, most = 0
  for key, saved in savings {
    invariant if best is some(leader) {
      savings.get(leader) == most and most > 0
    } else {
      most == 0
    }

    if saved > most { (best, most) = (key, saved) }
  }

  best
}

fn cost(rule: Rule, changes: [Change]) -> Int {
  claim result == total_cost(rule, changes)

  var total = 0, scratch = List<u8>()
  for change in changes {
    if not field_codec.is_predicted(rule, change.previous, change.value) {
      total += sent_size(edit scratch, rule, change)
    }
  }

  total
}

// A field is measured by writing it, so that the trainer can't disagree with the writer.
fn sent_size(edit scratch: List<u8>, rule: Rule, change: Change) -> Size {
  claim result == field_codec.field_bytes(rule, change.previous, change.value).size

  scratch.clear()
  field_codec.put_field(edit scratch, rule, change.previous, change.value)
  scratch.size
}

// ## Terms for the claims

// Whether each number is the bytes that its field takes under its rule.
pub spec fn are_costs(
  bytes: [Int],
  schema: Schema,
  sample: [List<Value>],
  reset_every: ResetInterval,
) -> Bool {
  bytes.size == schema.fields.size and every i, field in schema.fields {
    bytes[i] == sample_cost(field.rule, sample, i, reset_every)
  }
}

// Whether `trained` has the schema's names and kinds, each with a rule that no other beats.
pub spec fn is_cheapest_version(
  trained: Schema,
  schema: Schema,
  sample: [List<Value>],
  reset_every: ResetInterval,
) -> Bool {
  trained.fields.size == schema.fields.size and every i, field in trained.fields {
    field.name == schema.fields[i].name
      and field.kind == schema.fields[i].kind
      and is_cheapest(field.rule, field.kind, sample, i, reset_every)
  }
}

spec fn is_cheapest(
  rule: Rule,
  kind: Kind,
  sample: [List<Value>],
  field: Size,
  reset_every: ResetInterval,
) -> Bool {
  rule.suits(kind) and every other: Rule {
    if other.suits(kind) {
      sample_cost(rule, sample, field, reset_every)
        <= sample_cost(other, sample, field, reset_every)
    }
  }
}

// Whether each field has kept its rule, or else has one that's cheaper than that, and cheaper than
// every rule that would be preferred to it.
pub spec fn settles_ties(
  trained: Schema,
  schema: Schema,
  sample: [List<Value>],
  reset_every: ResetInterval,
) -> Bool {
  trained.fields.size == schema.fields.size and every i, field in schema.fields {
    wins_ties(trained.fields[i].rule, field, sample, i, reset_every)
  }
}

spec fn wins_ties(
  rule: Rule,
  before: Field,
  sample: [List<Value>],
  field: Size,
  reset_every: ResetInterval,
) -> Bool {
  rule == before.rule or every other: Rule {
    if other == before.rule or (other.suits(before.kind) and rank(other) < rank(rule)) {
      sample_cost(rule, sample, field, reset_every) < sample_cost(other, sample, field, reset_every)
    }
  }
}

// The order in which README.md settles a tie, with the lowest first.
spec fn rank(rule: Rule) -> Int {
  match rule {
    :copy => 0
    :difference | :ending => 1
    :increment(_) => 2
    :default(_) => 3
  }
}

// The bytes that a field adds to the sample's messages, by the format that the writer follows.
internal spec fn sample_cost(
  rule: Rule,
  sample: [List<Value>],
  field: Size,
  reset_every: ResetInterval,
) -> Int {
  range_list(0, sample.size).sum(n => record_cost(rule, sample, n, field, reset_every))
}

internal spec fn record_cost(
  rule: Rule,
  sample: [List<Value>],
  n: Int,
  field: Size,
  reset_every: ResetInterval,
) -> Int {
  previous = if n % reset_every == 0 { Value.absent } else { value_at(sample, n - 1, field) }
  field_codec.sent_bytes(rule, previous, value_at(sample, n, field)).size
}

// A spec function needs an answer for every index, though the claims only use those that exist.
spec fn value_at(sample: [List<Value>], n: Int, field: Size) -> Value {
  if 0 <= n < sample.size and field < sample[n].size { sample[n][field] } else { :absent }
}

spec fn total_cost(rule: Rule, changes: [Change]) -> Int {
  changes.sum(change => field_codec.sent_bytes(rule, change.previous, change.value).size)
}

// ## Why the best default and step are the ones that save the most

spec fn whole_size(change: Change) -> Int {
  field_codec.field_bytes(:copy, change.previous, change.value).size
}

spec fn default_saving(value: Value, changes: [Change]) -> Int {
  claim result >= 0

  changes.sum(change => if change.value == value { whole_size(change) } else { 0 })
}

spec fn step_saving(step: Int, changes: [Change]) -> Int {
  claim result >= 0

  changes.sum(change => if change.step() == step { whole_size(change) } else { 0 })
}

// Every default has the same sum of cost and saving.
proof fn default_saves(value: Value, changes: [Change]) {
  claim total_cost(:default(value), changes) + default_saving(value, changes)
    == changes.sum(whole_size)
}

// So has every step.
proof fn step_saves(step: Int, changes: [Change]) {
  require Int.min_value() <= step <= Int.max_value()

  claim total_cost(:increment(step), changes) + step_saving(step, changes)
    == changes.sum(change => if change.step() is none and change.value == change.previous {
      0
    } else {
      whole_size(change)
    })
}
