// Whole streams, through the package's public names, over a network that misbehaves.

import predictable { Field, Reader, Schema, Sequence, Value, Writer }
import random
import ./model
import ./samples { FieldCount, Interval }

// What happens to the next record. `replay` also delivers an earlier message, just before it.
type Step = deliver | lose | request_reset | replay(u8) | join

test "the writer's bytes are the model's" (seed: u64, width: FieldCount, interval: Interval) {
  var rng = random.new(seed)
  schema = samples.schema(edit rng, width)
  records = samples.records(edit rng, schema, 20)
  var writer = Writer.new(schema, interval, first_sequence: 55)
  for i, record in records {
    previous: List<Value>? = if i % interval == 0 { none } else { records[i - 1] }
    expect writer.write(record) == model.message(schema, 55 + i, previous, record)
  }
}

test "a record is yielded exactly when all since a reset arrived in order" (
  seed: u64,
  width: FieldCount,
  interval: Interval,
  steps: List<Step>,
) {
  var rng = random.new(seed)
  schema = samples.schema(edit rng, width)
  records = samples.records(edit rng, schema, steps.size)

  var writer = Writer.new(schema, interval), messages = List<List<u8>>(), resets = List<Int>()
  for i, step in steps {
    if step is :request_reset { writer.reset() }
    if i == 0 or step is :request_reset or i - interval == resets.last() { resets.push(i) }
    messages.push(writer.write(records[i]))
  }

  var reader = Reader.new(schema), heard = List<Int>()
  for i, step in steps {
    arrivals: List<Int> = match step {
      :deliver | :request_reset | :join => [i]
      :lose => []
      :replay(pick) => [Int(pick) % (i + 1), i]
    }

    if step is :join { (reader, heard) = (Reader.new(schema), []) }
    for n in arrivals {
      heard.push(n)
      reset = resets.last_where(at => at <= n) else panic("the first message is a reset")
      needed = List.filled_by(n + 1 - reset, k => reset + k)
      if heard.last_items(needed.size) == needed {
        expect reader.read(messages[n]) == records[n] and reader.sequence == n
      } else {
        expect reader.read(messages[n]) is none
      }
    }
  }
}

test "a message that's cut anywhere is reported as cut short" (seed: u64, width: FieldCount) {
  var rng = random.new(seed)
  schema = samples.schema(edit rng, width)

  // From 63, the stamp grows to two bytes, so a cut can fall inside it.
  var writer = Writer.new(schema, 3, first_sequence: 63), reader = Reader.new(schema)
  for record in samples.records(edit rng, schema, 4) {
    message = writer.write(record)
    for size in 0..message.size {
      var unlucky = copy reader
      expect unlucky.read(message[..size]) fails :truncated
      expect unlucky.sequence is none
    }

    expect reader.read(message) == record
  }
}

test "any values are read back exactly" (rows: List<(Int?, Text?, List<u8>?)>, first: Sequence) {
  schema = Schema.new([
    Field { name: "a", kind: :int, rule: :difference },
    Field { name: "b", kind: :text, rule: :ending },
    Field { name: "c", kind: :bytes, rule: :ending },
  ])

  var writer = Writer.new(schema, first_sequence: first), reader = Reader.new(schema)
  for (a, b, c) in rows {
    record: List<Value> = [
      a.map(n => Value.int(n)) else :absent,
      b.map(text => Value.text(text)) else :absent,
      c.map(bytes => Value.bytes(bytes)) else :absent,
    ]

    expect reader.read(writer.write(record)) == record
  }
}

test "absent, unchanged, zero and empty stay apart under every rule" {
  (kind, blank) = each(
    (predictable.Kind.int, Value.int(0)),
    (predictable.Kind.text, Value.text("")),
    (predictable.Kind.bytes, Value.bytes([])),
  )

  other = samples.values(kind)[1]
  for rule in samples.rules(kind) {
    schema = Schema.new([Field { name: "a", kind, rule }])
    var writer = Writer.new(schema), reader = Reader.new(schema)

    // Each of the three follows each of the three.
    for value in [:absent, :absent, blank, blank, other, other, :absent, other, blank, :absent] {
      expect reader.read(writer.write([value])) == [value]
    }
  }
}
