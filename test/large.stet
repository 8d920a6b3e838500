// Trains on, writes and reads streams that are far larger than the other tests', in each direction.

import predictable { Field, Reader, Rule, Schema, Value, Writer }

// Checks that every record is read back, and returns the rules that were learned.
fn round_trip(fields: [Field], records: [List<Value>]) -> List<Rule> {
  schema = predictable.train(Schema.new(fields), records)
  var writer = Writer.new(schema), reader = Reader.new(schema)
  for n, record in records {
    if reader.read(writer.write(record)) != record { panic("record {n} differs") }
  }

  schema.fields.map(field => field.rule)
}

fn many_records() {
  fields: List<Field> = [Field { name: "id", kind: :int }, Field { name: "order", kind: :text }]
  var records = List<List<Value>>()
  for n in 0..500_000 { records.push([:int(7 * n), :text("ORDER-{n.zero_pad(9)}")]) }
  if round_trip(fields, records) != [:increment(7), :ending] { panic("many records: wrong rules") }
}

fn many_fields() {
  fields = List.filled_by(50_001, i => Field { name: "{i}", kind: :int })
  records = List.filled_by(5, n => List.filled_by(fields.size, i => Value.int(1000 + n * (i + 1))))
  for i, rule in round_trip(fields, records) {
    if rule != :increment(i + 1) { panic("many fields: wrong rule for field {i}") }
  }
}

fn long_values() {
  start = "é".repeat(10_000_000)
  records = List.filled_by(4, n => List.filled(1, Value.text("{start}{n}")))
  if round_trip([Field { name: "page", kind: :text }], records) != [:ending] {
    panic("long values: wrong rule")
  }
}

fn main() {
  many_records()
  many_fields()
  long_values()
}
