// Written streams, and what the tests of a receiver expect of them.

import predictable { Field, Numbered, Receiver, ResetInterval, Schema, Sequence, Value, Writer }

// One message of a written stream, and what went into it.
pub data Sent { bytes: List<u8>, numbered: Numbered, is_reset: Bool, fingerprint: u32 }

// What a writer sends for these records. Its next message has to be a reset.
pub fn written(edit writer: Writer, records: [List<Value>]) -> List<Sent> {
  var stream = List<Sent>()
  for n, record in records {
    numbered = Numbered { sequence: writer.next_sequence, record }
    is_reset = n % writer.reset_every == 0
    bytes = writer.write(record)
    stream.push(Sent { bytes, numbered, is_reset, fingerprint: writer.schema.fingerprint })
  }

  stream
}

pub fn records_of(stream: [Sent]) -> List<Numbered> { stream.map(sent => sent.numbered) }

pub fn counter(name: Str = "id") -> Schema {
  Schema.new([Field { name, kind: :int, rule: :increment(1) }])
}

// A stream of the counter's schema, whose records count up from `base`.
pub fn counting(
  base: Int,
  count: Size,
  reset_every: ResetInterval,
  first: Sequence = 0,
) -> List<Sent> {
  var writer = Writer.new(counter(), reset_every, first)
  written(edit writer, List.filled_by(count, n => List.filled(1, Value.int(base + n))))
}

// A reset with this number, whose record holds just n.
pub fn reset_at(sequence: Sequence, n: Int, schema: Schema) -> List<u8> {
  var writer = Writer.new(schema, first_sequence: sequence)
  writer.write([:int(n)])
}

// Checks that each message returns just its own record.
pub fn expect_themselves(edit receiver: Receiver, messages: [Sent]) {
  for sent in messages { expect receiver.receive(sent.bytes) == [sent.numbered] }
}

pub fn expect_nothing(edit receiver: Receiver, messages: [Sent]) {
  for sent in messages { expect receiver.receive(sent.bytes) == [] }
}

// The expectations above take a record's number from the writer, so this pins it.
test "a counting stream is numbered from its first message, and counts up from its base" {
  first = each(0, 100)
  for n, sent in counting(1000, count: 16, reset_every: 5, first: first) {
    expect sent.numbered == Numbered { sequence: first + n, record: [:int(1000 + n)] }
  }
}
