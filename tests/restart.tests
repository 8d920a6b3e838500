// A writer restarts from numbers that the stream has already used. Unless a test says otherwise,
// the old writer's record n holds 1000 + n, the new one's holds 5000 + n, and both reset every 100.

import predictable { Field, Numbered, Receiver, Schema, Sequence, Writer }

fn counter(name: Str = "id") -> Schema {
  Schema.new([Field { name, kind: :int, rule: :increment(1) }])
}

data Sent { bytes: List<u8>, numbered: Numbered }

fn Sent.by(edit writer: Writer, value: Int) -> Sent {
  numbered = Numbered { sequence: writer.next_sequence, record: [:int(value)] }
  Sent { bytes: writer.write(numbered.record), numbered }
}

fn written(base: Int, first: Sequence = 0) -> List<Sent> {
  var writer = Writer.new(counter(), first_sequence: first)
  List.filled_by(251, n => Sent.by(edit writer, base + n))
}

fn expect_themselves(edit receiver: Receiver, messages: [Sent]) {
  for sent in messages { expect receiver.receive(sent.bytes) == [sent.numbered] }
}

fn receiver_after(messages: [Sent]) -> Receiver {
  var receiver = Receiver.new(counter(), window: 10)
  expect_themselves(edit receiver, messages)
  receiver
}

test "a late restart from 0 clashes at the latest reset" {
  var receiver = receiver_after(written(1000)[..150])
  later = written(5000)
  for sent in later[..100] { expect receiver.receive(sent.bytes) fails :too_old }
  for sent in later[100..201] { expect receiver.receive(sent.bytes) fails :clash }
  expect receiver.give_up() == [] and receiver.missing() == []
}

test "a restart from a stale number clashes at once" {
  var receiver = receiver_after(written(1000)[..150])
  first = each(100, 101, 120, 149)
  expect receiver.receive(written(5000 + first, first)[0].bytes) fails :clash
}

test "a slow line still does no harm" {
  earlier = written(1000)
  var receiver = receiver_after(earlier[..150])
  for n in [0, 100, 120] { expect receiver.receive(earlier[n].bytes) fails :too_old }
  for n in [139, 149] { expect receiver.receive(earlier[n].bytes) == [] }

  reset = written(5000)[100].bytes
  expect receiver.receive(reset[..reset.size - 1]) fails :truncated
  var foreign = Writer.new(counter("other"), first_sequence: 100)
  expect receiver.receive(foreign.write([:int(5100)])) fails :other_schema
  expect_themselves(edit receiver, earlier[150..151])
}

test "only the latest reset counts, however it was reached" {
  (earlier, later) = (written(1000), written(5000))
  var receiver = receiver_after(earlier[..50])
  for sent in earlier[200..205] { expect receiver.receive(sent.bytes) == [] }
  released = if each(false, true) { receiver.skip_through(199) } else { receiver.give_up() }
  expect released == earlier[200..205].map(sent => sent.numbered)
  expect_themselves(edit receiver, earlier[205..250])

  for n in [0, 100] { expect receiver.receive(later[n].bytes) fails :too_old }
  expect_themselves(edit receiver, earlier[250..])
  expect receiver.receive(later[200].bytes) fails :clash
}

test "a restart clashes when the numbers have wrapped since the latest reset" {
  earlier = written(1000, Int.max_value() - 1)[..50]
  expect earlier[49].numbered.sequence == 47
  var receiver = receiver_after(earlier)
  expect receiver.receive(written(5000)[0].bytes) fails :clash
}
