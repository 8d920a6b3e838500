// A receiver, through the package's public names, in cases that are worked by hand. A message or a
// record is named by its number. Restarts are in restart.tests.

import predictable { Field, Numbered, Reader, Receiver, Schema, Sequence, Value, Writer }
import ./helpers { Sent, counter, counting, expect_nothing, expect_themselves, reset_at }

const largest = Int.max_value()

// Messages 0 to 15, of which 0, 5, 10 and 15 are resets. Record n holds `base + n`.
fn stream(base: Int = 1000) -> List<Sent> { counting(base, count: 16, reset_every: 5) }

fn sent(numbers: [Sequence]) -> List<Sent> { numbers.map(n => stream()[n]) }

fn bytes_of(n: Sequence) -> List<u8> { stream()[n].bytes }

fn holding(sequence: Sequence, n: Int) -> Numbered { Numbered { sequence, record: [:int(n)] } }

fn records(numbers: [Sequence]) -> List<Numbered> { numbers.map(n => holding(n, 1000 + n)) }

fn missing(receiver: Receiver) -> List<(Int, Int)> {
  receiver.missing().map(run => (Int(run.first), run.count))
}

test "repeats and a swap" {
  var receiver = Receiver.new(counter(), 3)
  expect_themselves(edit receiver, sent([0]))
  expect_nothing(edit receiver, sent([0]))
  expect_themselves(edit receiver, sent([1]))
  expect_nothing(edit receiver, sent([3, 1, 4, 3]))
  expect missing(receiver) == [(2, 1)]
  expect receiver.receive(bytes_of(2)) == [holding(2, 1002), holding(3, 1003), holding(4, 1004)]
  expect missing(receiver) == []
  expect_nothing(edit receiver, sent([2]))
}

test "joining late" {
  var receiver = Receiver.new(counter(), 3)
  expect_nothing(edit receiver, sent([4, 6]))
  expect missing(receiver) == []
  expect receiver.receive(bytes_of(5)) == records([5, 6])
  expect_nothing(edit receiver, sent([4]))
  expect_themselves(edit receiver, sent([7]))
}

test "a loss" {
  var receiver = Receiver.new(counter(), 3)
  expect_themselves(edit receiver, sent([0, 1]))
  expect_nothing(edit receiver, sent([3, 4, 5]))
  expect receiver.receive(bytes_of(6)) == records([5, 6])
  expect missing(receiver) == []
  expect_nothing(edit receiver, sent([3]))
  expect receiver.receive(bytes_of(2)) fails :too_old
  expect_themselves(edit receiver, sent([7]))
}

test "a full window with no reset, and then a resend" {
  var receiver = Receiver.new(counter(), 2)
  expect_themselves(edit receiver, sent([0]))
  expect_nothing(edit receiver, sent([2, 3, 4]))
  expect missing(receiver) == [(1, 2)]
  expect_themselves(edit receiver, sent([1]))
  expect missing(receiver) == [(2, 1)]
  expect receiver.receive(bytes_of(2)) == records([2, 3, 4])
}

test "giving up" {
  var receiver = Receiver.new(counter(), 10)
  expect_themselves(edit receiver, sent([0]))
  expect_nothing(edit receiver, sent([2, 5, 6, 8, 10, 12]))
  expect missing(receiver) == [(1, 1), (3, 2), (7, 1), (9, 1), (11, 1)]
  expect receiver.give_up() == records([5, 6, 10])
  expect missing(receiver) == [(11, 1)]
  expect receiver.give_up() == []
  expect receiver.receive(bytes_of(11)) == records([11, 12])
}

test "damage" {
  var receiver = Receiver.new(counter(), 3)
  expect_themselves(edit receiver, sent([0]))
  expect receiver.receive(bytes_of(5)[..bytes_of(5).size - 1]) fails :truncated
  expect missing(receiver) == []
  expect_nothing(edit receiver, sent([2]))
  expect receiver.receive(bytes_of(1) + [0]) fails :trailing_bytes
  expect receiver.receive(reset_at(1, 1001, counter("other"))) fails :other_schema
  expect missing(receiver) == [(1, 1)]
  expect receiver.receive(bytes_of(1)) == records([1, 2])
}

test "damage out of sequence is a gap to a reader, but a failure to a receiver" {
  var reader = Reader.new(counter()), receiver = Receiver.new(counter(), 10)
  expect reader.read(bytes_of(0)) is some([:int(1000)])
  expect reader.read(bytes_of(2) + [0]) is none
  expect reader.read(bytes_of(1)) is none

  expect_themselves(edit receiver, sent([0]))
  expect receiver.receive(bytes_of(2) + [0]) fails :trailing_bytes
  expect receiver.receive(bytes_of(1)) == [holding(1, 1001)]
}

test "giving up goes on from a requested reset, and from the one an interval later" {
  var writer = Writer.new(counter(), reset_every: 5), receiver = Receiver.new(counter(), 10)
  rows = List.filled_by(9, n => List.filled(1, Value.int(1000 + n)))
  var messages = helpers.written(edit writer, rows[..3])
  writer.reset()
  messages += helpers.written(edit writer, rows[3..])

  expect_themselves(edit receiver, messages[..1])
  expect_nothing(edit receiver, [3, 4, 6, 8].map(n => messages[n]))
  expect missing(receiver) == [(1, 2), (5, 1), (7, 1)]
  expect receiver.give_up() == records([3, 4, 8])
  expect missing(receiver) == []
}

test "records with no fields are still put in order" {
  var writer = Writer.new(Schema.new([]), reset_every: 5)
  var receiver = Receiver.new(Schema.new([]), 10)
  messages = helpers.written(edit writer, [[], [], []])
  expect messages.map(message => message.bytes) == [[1, 0, 0, 0, 0], [2], [4]]
  expect receiver.receive(messages[0].bytes) == [Numbered { sequence: 0, record: [] }]
  expect receiver.receive(messages[2].bytes) == [] and missing(receiver) == [(1, 1)]
  expect receiver.receive(messages[1].bytes)
    == [Numbered { sequence: 1, record: [] }, Numbered { sequence: 2, record: [] }]
}

test "wrapping, and a writer that takes over" {
  var receiver = Receiver.new(counter(), 3)
  messages = counting(1000, count: 4, reset_every: 5, first: largest - 1)
  expect receiver.receive(messages[0].bytes) == [holding(largest - 1, 1000)]
  expect receiver.receive(messages[2].bytes) == [] and receiver.receive(messages[3].bytes) == []
  expect missing(receiver) == [(largest, 1)]
  expect receiver.receive(messages[1].bytes)
    == [holding(largest, 1001), holding(0, 1002), holding(1, 1003)]
  expect receiver.receive(reset_at(1_000_000_000_000, 7, counter())) == []
  expect missing(receiver) == [(2, 999_999_999_998)]
  expect receiver.give_up() == [holding(1_000_000_000_000, 7)]
}

test "other bytes for a held number are a clash, but not for one that was skipped" {
  var receiver = Receiver.new(counter(), 3)
  expect_themselves(edit receiver, sent([5]))
  expect receiver.receive(reset_at(4, 7, counter())) == []
  expect_nothing(edit receiver, sent([4, 7, 10]))
  expect receiver.receive(reset_at(7, 7, counter())) fails :clash
  expect receiver.give_up() == [] and missing(receiver) == []
}

test "a repeat doesn't save the message that has been held longest" {
  var receiver = Receiver.new(counter(), 2)
  expect_themselves(edit receiver, sent([0]))
  expect_nothing(edit receiver, sent([3, 2, 3, 4]))
  expect receiver.receive(bytes_of(1)) == records([1, 2])
}

// README.md gives this as a limit.
test "a late joiner can drop a message that overtook its first reset" {
  var receiver = Receiver.new(counter(), 2)
  expect_nothing(edit receiver, sent([6, 3, 4]))
  expect_themselves(edit receiver, sent([5]))
}

test "damage that's only seen in its turn costs nothing but that copy" {
  schema = Schema.new([
    Field { name: "id", kind: :int, rule: :increment(1) },
    Field { name: "path", kind: :text, rule: :ending },
  ])

  var writer = Writer.new(schema), receiver = Receiver.new(schema, 3)
  rows: List<List<Value>> = List.filled_by(4, n => [Value.int(n), Value.text("/{n}")])
  messages = helpers.written(edit writer, rows)
  written = helpers.records_of(messages)
  drops_nine: List<u8> = [2, 4, 10, 0]  // This is numbered 2.

  expect receiver.receive(messages[0].bytes) == written[..1]
  expect receiver.receive(drops_nine) == [] and receiver.receive(messages[3].bytes) == []
  expect receiver.receive(messages[1].bytes) == written[1..2]
  expect missing(receiver) == [(2, 1)]

  // Now that it's in its turn, it fails, though its first field had already been read.
  expect receiver.receive(drops_nine) fails :ending_too_long
  expect receiver.receive(messages[2].bytes) == written[2..]
}

// README.md gives this as a limit.
test "a sound copy is a clash while a damaged one waits for its turn" {
  schema = Schema.new([Field { name: "path", kind: :text, rule: :ending }])
  var writer = Writer.new(schema), receiver = Receiver.new(schema, 3)
  messages = helpers.written(edit writer, [[:text("ab")], [:text("ac")], [:text("ad")]])
  drops_nine: List<u8> = [1, 4, 10, 1, 'd']  // This is numbered 2.

  expect receiver.receive(messages[0].bytes).size == 1 and receiver.receive(drops_nine) == []
  expect receiver.receive(messages[2].bytes) fails :clash
  expect receiver.receive(messages[1].bytes) fails :clash
}

// README.md gives this as a limit.
test "a flipped bit in a reset's number makes real resets too old, until there's a new receiver" {
  var messages = counting(101_000, count: 401, reset_every: 100, first: 100_000)
  messages[100].bytes[3] ^= 0x40

  var receiver = Receiver.new(counter(), 10)
  for n in 0..100 {
    expect receiver.receive(messages[n].bytes) == records([100_000 + n])
  }

  expect_nothing(edit receiver, messages[100..110])
  expect receiver.receive(messages[110].bytes) == [holding(624_388, 101_100)]
  for message in messages[111..350] { expect receiver.receive(message.bytes) fails :too_old }

  receiver = Receiver.new(counter(), 10)
  expect_nothing(edit receiver, messages[350..400])
  expect receiver.receive(messages[400].bytes) == records([100_400])
}

// ## Skipping

test "a skip still waits at a later gap" {
  var receiver = Receiver.new(counter(), 10)
  expect_themselves(edit receiver, sent([0, 1, 2, 3]))
  expect_nothing(edit receiver, sent([5, 6, 8, 9, 10]))
  expect missing(receiver) == [(4, 1), (7, 1)]
  expect receiver.skip_through(4) == [holding(5, 1005), holding(6, 1006)]
  expect missing(receiver) == [(7, 1)]
  expect receiver.receive(bytes_of(7)) == records([7, 8, 9, 10])
}

test "a skip beyond the furthest held" {
  var receiver = Receiver.new(counter(), 10)
  expect_themselves(edit receiver, sent([0, 1]))
  expect_nothing(edit receiver, sent([3]))
  expect receiver.skip_through(4) == [] and missing(receiver) == []
  expect_nothing(edit receiver, sent([2, 3, 6]))
  expect missing(receiver) == [(5, 1)]
  expect receiver.receive(bytes_of(5)) == records([5, 6])
}

test "a skip goes on from a held reset on the way" {
  var receiver = Receiver.new(counter(), 10)
  expect_themselves(edit receiver, sent([0]))
  expect_nothing(edit receiver, sent([5, 6, 8, 10, 11, 13, 15]))
  expect receiver.skip_through(9) == records([5, 6, 10, 11])
  expect missing(receiver) == [(12, 1), (14, 1)]
  expect receiver.receive(bytes_of(12)) == records([12, 13])
  expect receiver.receive(bytes_of(14)) == records([14, 15])
}

test "skips that change nothing" {
  var receiver = Receiver.new(counter(), 10)
  expect receiver.skip_through(4) == []
  expect_themselves(edit receiver, sent([0, 1]))
  expect receiver.skip_through(1) == [] and receiver.skip_through(0) == []
  expect_themselves(edit receiver, sent([2]))
  expect receiver.skip_through(9) == [] and receiver.skip_through(4) == []
  expect_nothing(edit receiver, sent([5]))
  expect missing(receiver) == [] and receiver.give_up() == []
  expect_themselves(edit receiver, sent([10]))
}

test "skipped messages take no room" {
  var receiver = Receiver.new(counter(), 3)
  expect_themselves(edit receiver, sent([0]))
  expect receiver.skip_through(4) == []
  expect_nothing(edit receiver, sent([3, 4, 2, 6, 7, 8]))
  expect missing(receiver) == [(5, 1)]
  expect receiver.receive(bytes_of(5)) == records([5, 6, 7, 8])
  expect receiver.receive(bytes_of(4)) fails :too_old
}

test "a skip that wraps, and a long one" {
  var receiver = Receiver.new(counter(), 10)
  messages = counting(1000, count: 7, reset_every: 5, first: largest - 1)
  expect receiver.receive(messages[0].bytes) == [holding(largest - 1, 1000)]
  expect receiver.receive(messages[5].bytes) == [] and receiver.receive(messages[6].bytes) == []
  expect missing(receiver) == [(largest, 4)]
  expect receiver.skip_through(2) == [holding(3, 1005), holding(4, 1006)]
  expect receiver.receive(reset_at(1_000_000_000_000, 7, counter())) == []
  expect receiver.skip_through(999_999_999_999) == [holding(1_000_000_000_000, 7)]
  expect missing(receiver) == []
}

test "a skip after a clash" {
  var receiver = Receiver.new(counter(), 10)
  expect_themselves(edit receiver, sent([0]))
  expect_nothing(edit receiver, sent([5]))
  expect receiver.receive(stream(5000)[0].bytes) fails :clash
  expect receiver.skip_through(4) == []
  expect receiver.receive(bytes_of(5)) fails :clash
}

test "a skip through a held number returns it, if a held reset leads to it" {
  var receiver = Receiver.new(counter(), 10)
  expect_themselves(edit receiver, sent([0]))
  expect_nothing(edit receiver, sent([5, 6, 7, 10]))
  expect receiver.skip_through(each(5, 6, 7)) == records([5, 6, 7])
  expect missing(receiver) == [(8, 2)]
  expect_themselves(edit receiver, sent([8]))
}

test "a skip carries on over held messages that can't be read, to a reset" {
  var receiver = Receiver.new(counter(), 10)
  expect_themselves(edit receiver, sent([0, 1]))
  expect_nothing(edit receiver, sent([3, 4, 5, 6, 10]))
  expect receiver.skip_through(2) == records([5, 6])
  expect missing(receiver) == [(7, 3)]
}

test "a skip waits at a gap before the next reset, which might be a reset itself" {
  var receiver = Receiver.new(counter(), 10)
  expect_themselves(edit receiver, sent([0, 1]))
  expect_nothing(edit receiver, sent([3, 5, 6]))
  expect receiver.skip_through(2) == [] and missing(receiver) == [(4, 1)]

  var other = copy receiver
  expect receiver.receive(bytes_of(4)) == records([5, 6])
  expect other.receive(reset_at(4, 1004, counter())) == records([4, 5, 6])
}

test "messages that a skip makes unreadable take no room, and aren't missing" {
  var receiver = Receiver.new(counter(), 1)
  expect_themselves(edit receiver, sent([0]))
  expect receiver.skip_through(1) == []
  expect_nothing(edit receiver, sent([2, 3, 6, 2]))
  expect missing(receiver) == [(4, 2)]
  expect_nothing(edit receiver, sent([4]))
  expect receiver.receive(bytes_of(5)) == records([5, 6])
}

test "a skipped number can be damaged, but can't clash" {
  var receiver = Receiver.new(counter(), 10)
  expect_themselves(edit receiver, sent([0]))
  expect_nothing(edit receiver, sent([3]))
  expect receiver.skip_through(4) == []
  for n in [1, 3] {
    expect receiver.receive(bytes_of(n) + [0]) fails :trailing_bytes
    expect receiver.receive(reset_at(n, 7, counter())) == []
  }

  expect receiver.receive(stream(5000)[0].bytes) fails :clash
}

test "a skipped number has no turn, in which a bad ending would be seen" {
  schema = Schema.new([Field { name: "path", kind: :text, rule: :ending }])
  var writer = Writer.new(schema), receiver = Receiver.new(schema, 3)
  drops_nine: List<u8> = [1, 2, 10, 0]  // This is numbered 1.
  expect receiver.receive(writer.write([:text("/")])).size == 1
  expect receiver.receive(drops_nine) fails :ending_too_long
  expect receiver.skip_through(1) == [] and receiver.receive(drops_nine) == []
}

test "a skip doesn't move the end of what's ahead" {
  half = 1 << 62
  var receiver = Receiver.new(counter(), 10)
  expect_themselves(edit receiver, sent([0]))
  expect receiver.skip_through(half) == []
  expect_themselves(edit receiver, sent([1]))
  expect receiver.skip_through(half - 1) == []
  expect receiver.receive(reset_at(half + 1, 7, counter())) fails :too_old
  expect receiver.receive(reset_at(half, 7, counter())) == [holding(half, 7)]
}

test "a skipped number can be used again once the numbers wrap around to it" {
  var receiver = Receiver.new(counter(), 10)
  expect_themselves(edit receiver, sent([0]))
  expect receiver.skip_through(4) == []
  for sequence in [1 << 61, 2 << 61, 3 << 61, 0] {
    expect receiver.receive(reset_at(sequence, 1000, counter())) == []
    expect receiver.give_up() == [holding(sequence, 1000)]
  }

  expect_themselves(edit receiver, sent([1, 2, 3, 4]))
}
