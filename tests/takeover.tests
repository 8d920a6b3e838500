// A second writer takes over a stream and carries on its numbers, with the same rules or retrained
// ones. `stream_is_read_exactly` is about one writer, so no proof covers that.

import predictable { Reader, Writer }
import random
import ./helpers
import ./samples { FieldCount, Interval }

// Which message arrives: the one that was written after the last to arrive, or any other.
type Arrival = next | pick(u8)

test "a writer that carries on the numbers never misleads a reader of either schema" (
  seed: u64,
  width: FieldCount,
  interval: Interval,
  is_retrained: Bool,
  arrivals: List<Arrival>,
) {
  var rng = random.new(seed)
  schema = samples.schema(edit rng, width)
  (earlier, later) = (samples.records(edit rng, schema, 6), samples.records(edit rng, schema, 6))
  new_schema = if is_retrained { predictable.train(schema, later, interval) } else { schema }

  var writer = Writer.new(schema, interval), sent = helpers.written(edit writer, earlier)
  writer = Writer.new(new_schema, interval, first_sequence: writer.next_sequence)
  sent += helpers.written(edit writer, later)

  for own in [schema, new_schema] {
    var reader = Reader.new(own), n = -1, has_yielded = false
    for arrival in arrivals {
      last = n
      n = (if arrival is :pick(index) { Int(index) } else { n + 1 }) % sent.size
      is_own = sent[n].fingerprint == own.fingerprint
      is_due = is_own and (sent[n].is_reset or (has_yielded and n == last + 1))
      if is_due {
        expect reader.read(sent[n].bytes) == sent[n].numbered.record and reader.sequence == n
      } else if sent[n].is_reset {
        expect reader.read(sent[n].bytes) fails :other_schema
      } else {
        expect reader.read(sent[n].bytes) is none
      }

      has_yielded = is_due
    }
  }
}
