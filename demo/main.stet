// Learns rules for a feed of trades, and sends the feed to a reader that joins late and then misses
// a message.

import json
import predictable { Field, Reader, Schema, Value, Writer }

const reset_every = 5

fn trade(n: Int) -> List<Value> {
  [
    :int(70_000 + n),
    :text(if n % 7 == 3 { "London" } else { "Frankfurt" }),
    :int(if n < 12 { 4100 } else { 4200 }),
    :int(182_500 + n * n % 23),
    :text("ORDER-2027-{(3 * n).zero_pad(4)}"),
    if n % 6 == 5 { :text("odd lot") } else { :absent },
  ]
}

// Plain `decode` would skip a misspelled key, such as "Rule", and so load another schema.
fn load_schema(saved: Str) -> Schema { Schema.new(json.decode_strict<List<Field>>(saved)) }

fn main() {
  untrained = Schema.new([
    Field { name: "id", kind: :int },
    Field { name: "venue", kind: :text },
    Field { name: "account", kind: :int },
    Field { name: "cents", kind: :int },
    Field { name: "order", kind: :text },
    Field { name: "note", kind: :text },
  ])

  // Learn the rules from some records.
  sample = List.filled_by(25, trade)
  schema = predictable.train(untrained, sample, reset_every)
  before = predictable.costs(untrained, sample, reset_every)
  after = predictable.costs(schema, sample, reset_every)
  for i, field in schema.fields {
    Console.print("{field.name}: {field.rule}, {before[i]} -> {after[i]} bytes")
  }

  // The reader needs the same schema, which can be sent to it as JSON.
  published = json.encode(schema.fields)
  var reader = Reader.new(load_schema(published))
  var writer = Writer.new(schema, reset_every)

  for n in 0..12 {
    message = writer.write(trade(n))
    outcome = if n < 3 or n == 7 {
      "not delivered"
    } else if reader.read(message) is some(record) {
      "{record}"
    } else {
      "waiting for a reset"
    }

    Console.print("message {n}, {message.size} bytes: {outcome}")
  }
}
