// A writer restarts from numbers that the stream has already used. Unless a test says otherwise,
// the old writer's record n holds 1000 + n, the new one's holds 5000 + n, and both reset every 100.

import predictable { BadSequence, Field, Numbered, Receiver, Rule, Schema, Sequence, Value, Writer }
import random { Rng }
import ./helpers { Sent, counter, counting, expect_nothing, expect_themselves, reset_at }
import ./samples { SmallWindow }

fn stream(base: Int, first: Sequence = 0) -> List<Sent> {
  counting(base, count: 251, reset_every: 100, first: first)
}

fn receiver_after(messages: [Sent], window: predictable.Window = 10) -> Receiver {
  var receiver = Receiver.new(counter(), window)
  expect_themselves(edit receiver, messages)
  receiver
}

test "a restart from 0 is a clash, and so is all that follows" {
  earlier = counting(1000, count: 6, reset_every: 5)
  later = counting(5000, count: 6, reset_every: 5)
  var receiver = receiver_after(earlier[..3], window: 3)
  expect receiver.receive(later[0].bytes) fails :clash
  for bytes in [earlier[3].bytes, later[3].bytes, later[5].bytes, List<u8>()] {
    expect receiver.receive(bytes) fails :clash
  }

  expect receiver.give_up() == [] and receiver.missing() == []
}

test "a restart from 0 is still a clash once the window has moved on" {
  earlier = counting(1000, count: 6, reset_every: 5)
  var receiver = receiver_after(earlier[..5], window: 3)
  expect receiver.receive(stream(5000)[0].bytes) fails :clash
  expect receiver.receive(earlier[5].bytes) fails :clash
}

test "a late restart from 0 clashes at the latest reset" {
  var receiver = receiver_after(stream(1000)[..150])
  later = stream(5000)
  for sent in later[..100] { expect receiver.receive(sent.bytes) fails :too_old }
  for sent in later[100..201] { expect receiver.receive(sent.bytes) fails :clash }
  expect receiver.give_up() == [] and receiver.missing() == []
}

test "a restart from a stale number clashes at once" {
  var receiver = receiver_after(stream(1000)[..150])
  first = each(100, 101, 120, 149)
  expect receiver.receive(stream(5000 + first, first)[0].bytes) fails :clash
}

test "a slow line still does no harm" {
  earlier = stream(1000)
  var receiver = receiver_after(earlier[..150])
  for n in [0, 100, 120] { expect receiver.receive(earlier[n].bytes) fails :too_old }
  for n in [139, 149] { expect receiver.receive(earlier[n].bytes) == [] }

  reset = stream(5000)[100].bytes
  expect receiver.receive(reset[..reset.size - 1]) fails :truncated
  expect receiver.receive(reset_at(100, 5100, counter("other"))) fails :other_schema
  expect_themselves(edit receiver, earlier[150..151])
}

test "only the latest reset counts, however it was reached" {
  (earlier, later) = (stream(1000), stream(5000))
  var receiver = receiver_after(earlier[..50])
  expect_nothing(edit receiver, earlier[200..205])
  released = if each(false, true) { receiver.skip_through(199) } else { receiver.give_up() }
  expect released == helpers.records_of(earlier[200..205])
  expect_themselves(edit receiver, earlier[205..250])

  for n in [0, 100] { expect receiver.receive(later[n].bytes) fails :too_old }
  expect_themselves(edit receiver, earlier[250..])
  expect receiver.receive(later[200].bytes) fails :clash
}

test "a full window sets the latest reset" {
  earlier = counting(1000, count: 9, reset_every: 5)
  later = counting(5000, count: 6, reset_every: 5)
  var receiver = receiver_after(earlier[..1], window: 2)
  expect_nothing(edit receiver, earlier[5..7])
  expect receiver.receive(earlier[7].bytes) == helpers.records_of(earlier[5..8])
  expect_themselves(edit receiver, earlier[8..])
  expect receiver.receive(earlier[5].bytes) fails :too_old
  expect receiver.receive(later[0].bytes) fails :too_old
  expect receiver.receive(later[5].bytes) fails :clash
}

test "a restart clashes when the numbers have wrapped since the latest reset" {
  earlier = stream(1000, Int.max_value() - 1)[..50]
  expect earlier[49].numbered.sequence == 47
  var receiver = receiver_after(earlier)
  expect receiver.receive(stream(5000)[0].bytes) fails :clash
}

// What becomes of the new writer's 100, which has the latest reset's number.
type Fate = lost | same_bytes | other_schema

// README.md gives this as a limit.
test "a restart misleads if the message that would show it is lost, the same or another schema's" {
  (earlier, later) = (stream(1000), stream(5000))
  var receiver = receiver_after(earlier[..150])
  match each(Fate.all) {
    :lost => {}
    :same_bytes => expect receiver.receive(earlier[100].bytes) fails :too_old
    :other_schema => {
      expect receiver.receive(reset_at(100, 5100, counter("other"))) fails :other_schema
    }
  }

  for sent in later[101..139] { expect receiver.receive(sent.bytes) fails :too_old }
  expect_nothing(edit receiver, later[139..150])
  expect receiver.receive(later[150].bytes) == [earlier[150].numbered]
}

// This is why README.md asks for a higher `first_sequence` after a restart.
test "a writer that starts again from 0 can send the very bytes of a reader's next message" {
  (rule, misread) = each((Rule.difference, 1001), (Rule.copy, 6001))
  var newcomer = Writer.new(Schema.new([Field { name: "cents", kind: :int, rule }]))
  _ = newcomer.write([:int(5000)])  // This reset is lost.

  var writer = Writer.new(Schema.new([Field { name: "cents", kind: :int, rule: :difference }]))
  _ = writer.write([:int(1000)])
  expect newcomer.write([:int(5001)]) == writer.write([:int(misread)])
}

// ## Starting a new receiver

fn by_difference() -> Schema {
  Schema.new([Field { name: "id", kind: :int, rule: :difference }])
}

// The old writer's 0 to 49, and then the new one's 0 to 119, which hold 5000 + 2n.
fn restarted_after_49() -> List<Sent> {
  var earlier = Writer.new(by_difference()), later = Writer.new(by_difference())
  helpers.written(edit earlier, List.filled_by(50, n => List.filled(1, Value.int(1000 + n))))
    + helpers.written(edit later, List.filled_by(120, n => List.filled(1, Value.int(5000 + 2 * n))))
}

// The indexes that arrive, if line B is three messages behind line A.
fn on_two_lines(count: Size) -> List<Int> {
  List.filled_by(count + 3, n => n).flat_map(n => [n, n - 3]).filter(n => 0 <= n < count)
}

test "a receiver that's started when the slower line brings the new 0 returns every record" {
  sent = restarted_after_49()
  arrivals = on_two_lines(sent.size)
  from_line_b = arrivals[arrivals.find_last_where(n => n == 50) else panic("it arrives")..]
  expect from_line_b[..6].map(n => sent[n].numbered.sequence) == [0, 4, 1, 5, 2, 6]

  var receiver = Receiver.new(by_difference(), window: 100), returned = List<Numbered>()
  for n in from_line_b { returned += receiver.receive(sent[n].bytes) }
  expect returned == helpers.records_of(sent[50..])
}

// This is why README.md says to wait.
test "a receiver that's started at the clash reads the old writer's late messages as new" {
  sent = restarted_after_49()
  arrivals = on_two_lines(sent.size)
  from_line_a = arrivals[arrivals.find(50) else panic("it arrives")..]

  var receiver = Receiver.new(by_difference(), window: 100), returned = List<Numbered>()
  for n in from_line_a {
    returned += receiver.receive(sent[n].bytes) catch :clash { break }
  }

  expect returned[47..].map(numbered => numbered.record)
    == [[:int(5093)], [:int(5094)], [:int(5095)]]
}

// ## Any restart

type FewFields = Int where 0 <= it <= 3
type LongInterval = Int where 1 <= it <= 40  // The latest reset can be far outside the window.

fn drawn(edit rng: Rng, take writer: Writer, count: Size) -> List<Sent> {
  records = samples.records(edit rng, writer.schema, count)
  helpers.written(edit writer, records)
}

// Messages are lost, late and repeated, and the caller sometimes gives up or skips. Returns the
// indexes of the messages whose records came.
fn deliver_badly(edit rng: Rng, edit receiver: Receiver, messages: [Sent]) -> List<Int> {
  var returned = receiver.receive(messages[0].bytes)
  for due in 1..messages.size {
    sent = messages[if rng.below(4) == 0 { rng.below(messages.size) } else { due }]
    returned += match rng.below(20) {
      0 => receiver.give_up()
      1 => receiver.skip_through(sent.numbered.sequence)
      else => receiver.receive(sent.bytes) catch :too_old { [] }
    }
  }

  returned.map(numbered => {
    messages.find_where(sent => sent.numbered == numbered) else panic("it wasn't written")
  })
}

test "a restart gives a clash before any record, unless it sends the latest reset again" (
  seed: u64,
  width: FewFields,
  old_interval: LongInterval,
  new_interval: LongInterval,
  window: SmallWindow,
) {
  var rng = random.new(seed)
  schema = samples.schema(edit rng, width)
  first = [50, Int.max_value() - rng.below(60)][rng.below(2)]
  earlier = drawn(edit rng, Writer.new(schema, old_interval, first), 60)
  var receiver = Receiver.new(schema, window)
  returned = deliver_badly(edit rng, edit receiver, earlier)
  last = returned[returned.size - 1]
  latest_reset = earlier[returned.last_where(n => n % old_interval == 0) else panic("0 is one")]

  // The new writer starts at the last record, or up to 50 before the old writer did.
  for back in 0..=last + 50 {
    start = if back <= last {
      earlier[last - back].numbered.sequence
    } else {
      first + (last - back)
    }

    var trial = copy receiver, is_settled = false
    for sent in drawn(edit rng, Writer.new(schema, new_interval, start), back + 1) {
      if sent.bytes == latest_reset.bytes { is_settled = true }
      if is_settled { break }

      released = trial.receive(sent.bytes) catch BadSequence(reason) {
        is_settled = reason == :clash
        []
      }

      expect released == []
    }

    expect is_settled
  }
}
