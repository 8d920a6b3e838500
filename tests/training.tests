// The trainer, judged by what a real writer sends.

import predictable { BadSample, Field, Kind, Rule, Schema, Value, Writer, costs }
import random
import ./samples

type Interval = Int where 1 <= it <= 12
type RecordCount = Int where 0 <= it <= 24

fn single(kind: Kind, rule: Rule = :copy) -> Schema {
  Schema.new([Field { name: "a", kind, rule }])
}

fn column(values: [Value]) -> List<List<Value>> { values.map(value => List.filled(1, value)) }

fn numbers(values: [Int]) -> List<List<Value>> { column(values.map(n => Value.int(n))) }

fn stream_size(schema: Schema, sample: [List<Value>], interval: Int) -> Int {
  var writer = Writer.new(schema, interval), out = List<u8>()
  for record in sample { writer.write_to(edit out, record) }
  out.size
}

test "a field costs only the bytes that are sent for it" {
  sample = numbers([1000, 1001, 1002, 1003])
  expect costs(single(:int, :copy), sample) == [8]
  expect costs(single(:int, :difference), sample) == [5]
  expect costs(single(:int, :increment(1)), sample) == [2]
  expect costs(single(:int, :increment(1)), sample, reset_every: 2) == [4]
}

test "the costs add up to what a writer sends" (seed: u64, count: RecordCount, interval: Interval) {
  var rng = random.new(seed)
  schema = samples.schema(edit rng, 8)
  sample = samples.records(edit rng, schema, count)

  // Each message has a byte of bitmap and a byte of stamp, and each reset a fingerprint.
  overhead = 2 * count + 4 * count.ceil_div(interval)
  expect costs(schema, sample, interval).sum() + overhead == stream_size(schema, sample, interval)
}

test "a sample that doesn't fit is refused, with the record's index" {
  expect costs(single(:int), column([:int(1), :text("no")])) fails BadSample {
    index: 1,
    problem: :wrong_kind("a"),
  }
}
