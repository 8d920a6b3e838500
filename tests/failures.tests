// Failures as they print.

import predictable { Field, Receiver, Schema, Writer }
import ./helpers { counter, counting }

fn printed<T, E: Shown>(call: fn() -> T fails E) -> Text {
  _ = call() catch problem { return "{problem}" }
  panic("the call didn't fail")
}

test "a record or a sample that doesn't fit says why" {
  schema = counter()
  var writer = Writer.new(schema)
  expect printed(() => writer.write([:int(1000), :int(1001)]))
    == "the record has 2 values, not one per field"
  expect printed(() => predictable.train(schema, [[:int(1000)], [:text("no")]]))
    == "sample record 1: the value for id is of the wrong kind"
}

test "a bad schema names the field" {
  id = Field { name: "id", kind: :int, rule: :increment(1) }
  expect printed(() => Schema.new([id, id])) == "two fields are named id"
  expect printed(() => Schema.new([Field { ..id, rule: :ending }]))
    == "the rule for id doesn't suit its kind"
}

fn refusal(edit receiver: Receiver, bytes: [u8]) -> Text {
  _ = receiver.receive(bytes) catch problem { return "{problem}" }
  panic("the message wasn't refused")
}

test "a receiver says why it refuses a message" {
  earlier = counting(1000, count: 9, reset_every: 5)
  later = counting(5000, count: 6, reset_every: 5)
  var receiver = Receiver.new(counter(), window: 2)
  _ = receiver.receive(earlier[0].bytes)
  expect refusal(edit receiver, earlier[2].bytes + [0])
    == "the message has bytes after its last field"

  for sent in earlier[5..] { _ = receiver.receive(sent.bytes) }
  expect refusal(edit receiver, earlier[5].bytes)
    == "the message is more than a window older than the last record"
  expect refusal(edit receiver, later[5].bytes)
    == "two different messages had the same number, so the writer has probably restarted"
}
