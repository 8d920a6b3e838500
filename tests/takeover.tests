// A second writer takes over a stream and carries on its numbers, with the same rules or retrained
// ones. `stream_is_read_exactly` is about one writer, so no proof covers that.

import predictable { Field, Numbered, Reader, Receiver, Run, Schema, Writer }
import random
import ./helpers { counter, counting, expect_nothing, expect_themselves }
import ./samples { FieldCount, Interval }

// Which message arrives: the one that was written after the last to arrive, or any other.
type Arrival = next | pick(u8)

test "a writer that carries on the numbers never misleads a reader of either schema" (
  seed: u64,
  width: FieldCount,
  interval: Interval,
  is_retrained: Bool,
  arrivals: List<Arrival>,
) {
  var rng = random.new(seed)
  schema = samples.schema(edit rng, width)
  (earlier, later) = (samples.records(edit rng, schema, 6), samples.records(edit rng, schema, 6))
  new_schema = if is_retrained { predictable.train(schema, later, interval) } else { schema }

  var writer = Writer.new(schema, interval), sent = helpers.written(edit writer, earlier)
  writer = Writer.new(new_schema, interval, first_sequence: writer.next_sequence)
  sent += helpers.written(edit writer, later)

  for own in [schema, new_schema] {
    var reader = Reader.new(own), n = -1, has_yielded = false
    for arrival in arrivals {
      last = n
      n = (if arrival is :pick(index) { Int(index) } else { n + 1 }) % sent.size
      is_own = sent[n].fingerprint == own.fingerprint
      is_due = is_own and (sent[n].is_reset or (has_yielded and n == last + 1))
      if is_due {
        expect reader.read(sent[n].bytes) == sent[n].numbered.record and reader.sequence == n
      } else if sent[n].is_reset {
        expect reader.read(sent[n].bytes) fails :other_schema
      } else {
        expect reader.read(sent[n].bytes) is none
      }

      has_yielded = is_due
    }
  }
}

test "a receiver refuses a retrained writer, and one with the new schema reads it" {
  retrained = Schema.new([Field { name: "id", kind: :int, rule: :difference }])
  var writer = Writer.new(retrained, reset_every: 5, first_sequence: 3)
  later = helpers.written(edit writer, [[:int(1003)], [:int(1004)]])

  var receiver = Receiver.new(counter(), window: 10)
  expect_themselves(edit receiver, counting(1000, count: 3, reset_every: 5))
  expect receiver.receive(later[0].bytes) fails :other_schema
  expect_nothing(edit receiver, later[1..])
  expect receiver.give_up() == [] and receiver.missing() == [Run { first: 3, count: 1 }]

  receiver = Receiver.new(retrained, window: 10)
  expect_nothing(edit receiver, later[1..])
  expect receiver.receive(later[0].bytes) == [
    Numbered { sequence: 3, record: [:int(1003)] },
    Numbered { sequence: 4, record: [:int(1004)] },
  ]
}
