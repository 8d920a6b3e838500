// The trainer, judged by what a real writer sends.

import predictable { BadSample, Field, Kind, Rule, Schema, Value, Writer, costs, train }
import random
import ./samples

type TrainingInterval = Int where 1 <= it <= 12
type RecordCount = Int where 0 <= it <= 24

fn single(kind: Kind, rule: Rule = :copy) -> Schema {
  Schema.new([Field { name: "a", kind, rule }])
}

fn column(values: [Value]) -> List<List<Value>> { values.map(value => List.filled(1, value)) }

fn numbers(values: [Int]) -> List<List<Value>> { column(values.map(n => Value.int(n))) }

fn stream_size(schema: Schema, sample: [List<Value>], interval: Int) -> Int {
  var writer = Writer.new(schema, interval), out = List<u8>()
  for record in sample { writer.write_to(edit out, record) }
  out.size
}

test "a field costs only the bytes that are sent for it" {
  sample = numbers([1000, 1001, 1002, 1003])
  expect costs(single(:int, :copy), sample) == [8]
  expect costs(single(:int, :difference), sample) == [5]
  expect costs(single(:int, :increment(1)), sample) == [2]
  expect costs(single(:int, :increment(1)), sample, reset_every: 2) == [4]
}

test "the costs add up to what a writer sends" (
  seed: u64,
  count: RecordCount,
  interval: TrainingInterval,
) {
  var rng = random.new(seed)
  schema = samples.schema(edit rng, 8)
  sample = samples.records(edit rng, schema, count)

  // Each message has a byte of bitmap and a byte of stamp, and each reset a fingerprint.
  overhead = 2 * count + 4 * count.ceil_div(interval)
  expect costs(schema, sample, interval).sum() + overhead == stream_size(schema, sample, interval)
}

test "unless they're told otherwise, the trainer and the writer both reset every 100 messages" {
  expect Writer.new(single(:int)).reset_every == 100
  expect costs(single(:int), numbers(List.filled(100, 7))) == [1]
  expect costs(single(:int), numbers(List.filled(101, 7))) == [2]

  // Only a second reset makes a default cheaper than copy here.
  runs = [1, 1] + List.filled(98, 7)
  expect train(single(:int), numbers(runs)).fields[0].rule == :copy
  expect train(single(:int), numbers(runs + [7])).fields[0].rule == :default(:int(7))
}

test "a sample that doesn't fit is refused, with the record's index" {
  expect costs(single(:int), column([:int(1), :text("no")])) fails BadSample {
    index: 1,
    problem: :wrong_kind("a"),
  }

  expect train(single(:int), [[:int(1)], [:int(2)], []]) fails BadSample {
    index: 2,
    problem: :wrong_size(0),
  }
}

fn suggested(kind: Kind, sample: [List<Value>], interval: Int = 100) -> Rule {
  train(single(kind), sample, interval).fields[0].rule
}

fn texts(values: [Str]) -> List<List<Value>> { column(values.map(text => Value.text(text))) }

test "each habit gets its rule" {
  expect suggested(:int, numbers([500, 510, 520, 530])) == :increment(10)
  expect suggested(:int, numbers([3, 2, 1, 0, -1])) == :increment(-1)
  expect suggested(:int, numbers([90_000, 90_003, 89_998, 90_020])) == :difference
  expect suggested(:int, numbers([7, 7, 7, 9000, 9000, 9000, 5, 5, 5])) == :copy
  expect suggested(:text, texts(["ok", "ok", "late", "ok", "ok"])) == :default(:text("ok"))
  expect suggested(:text, texts(["order-17", "order-18", "order-21"])) == :ending
  expect suggested(:text, column([:absent, :text("a"), :absent, :absent, :text("b"), :absent]))
    == :default(:absent)
}

test "the best default saves the most bytes, and needn't be the commonest" {
  long = "a much longer value"
  expect suggested(:text, texts(["a", long, "a", "b", "a", long, "a"])) == :default(:text(long))
}

test "the best step saves the most bytes, and needn't be the commonest" {
  big = 1 << 40
  expect suggested(:int, numbers([1, 2, 3, 4, big, big + big, 3 * big, 0])) == :increment(big)
}

test "frequent resets favor a default" {
  runs = texts(["north", "north", "north", "south", "south", "south"])
  expect suggested(:text, runs) == :copy
  expect suggested(:text, runs, 1) == :default(:text("north"))
}

test "a field keeps its rule in a tie, as it does on an empty sample" {
  schema = single(:int, :increment(5))
  expect train(schema, []).fields == schema.fields
  expect train(schema, column([:absent, :absent])).fields == schema.fields
}

// Checks that two rules cost the same, and that a field which had a worse one is given the first.
fn expect_preferred(kind: Kind, sample: [List<Value>], winner: Rule, loser: Rule, worse: Rule) {
  expect costs(single(kind, winner), sample) == costs(single(kind, loser), sample)
  expect train(single(kind, worse), sample).fields[0].rule == winner

  // The loser is as cheap, so a field that already has it keeps it.
  expect train(single(kind, loser), sample).fields[0].rule == loser
}

test "a tie goes to copy, then difference or ending, then increment, then default" {
  expect_preferred(:int, numbers([5, 5, 5, 6, 6, 6]), :copy, :difference, :default(:absent))
  expect_preferred(:int, numbers([900, 901, 903]), :difference, :increment(1), :copy)
  expect_preferred(:int, numbers([1, 2]), :increment(1), :default(:int(1)), :copy)

  runs = texts(["ab", "ab", "ab", "abc", "abc", "abc"])
  expect_preferred(:text, runs, :copy, :ending, :default(:absent))

  items = texts(["item-1", "item-2", "item-3"])
  expect_preferred(:text, items, :ending, :default(:text("item-1")), :copy)
}

test "of two defaults or two steps that tie, the one that the sample shows first is chosen" {
  (a, b) = (Rule.default(:text("a")), Rule.default(:text("b")))
  expect_preferred(:text, texts(["a", "b", "a", "b"]), a, b, :copy)
  expect_preferred(:text, texts(["b", "a", "b", "a"]), b, a, :copy)
  expect_preferred(:int, numbers([1, 3, 5, 6, 7]), :increment(2), :increment(1), :copy)
  expect_preferred(:int, numbers([1, 2, 3, 5, 7]), :increment(1), :increment(2), :copy)
}

test "training again changes nothing" (seed: u64, count: RecordCount, interval: TrainingInterval) {
  var rng = random.new(seed)
  schema = samples.schema(edit rng, 4)
  sample = samples.records(edit rng, schema, count)
  trained = train(schema, sample, interval)
  expect train(trained, sample, interval) == trained
}

test "no other rule makes a writer send less" (
  seed: u64,
  count: RecordCount,
  interval: TrainingInterval,
) {
  var rng = random.new(seed)
  schema = samples.schema(edit rng, 2)
  sample = samples.records(edit rng, schema, count)
  trained = train(schema, sample, interval)
  expect trained == Schema.new(trained.fields)

  least = stream_size(trained, sample, interval)
  for i, field in schema.fields {
    expect trained.fields[i].name == field.name and trained.fields[i].kind == field.kind
    for rule in samples.rules(field.kind) {
      var fields = copy trained.fields
      fields[i].rule = rule
      expect least <= stream_size(Schema.new(fields), sample, interval)
    }
  }
}
