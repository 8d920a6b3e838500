import ./schema { Field }
import ./writer { Writer }

fn events() -> Schema {
  Schema.new([
    Field { name: "id", kind: :int, rule: :increment(1) },
    Field { name: "path", kind: :text, rule: :ending },
    Field { name: "load", kind: :int, rule: :difference },
  ])
}

fn event(n: Int) -> List<Value> { [:int(n), :text("/café/{n}"), :int(1000 * n)] }

// Ten messages, of which 0, 4 and 8 are resets.
fn stream(first_sequence: Sequence = 0) -> List<List<u8>> {
  var writer = Writer.new(events(), 4, first_sequence)
  List.filled_by(10, n => writer.write(event(n)))
}

// Which events a new reader yields when these messages arrive. Each has to be the one that was
// sent.
fn yielded(messages: [List<u8>], arrivals: [Int]) -> List<Int> {
  var reader = Reader.new(events()), found = List<Int>()
  for n in arrivals {
    record = reader.read(messages[n]) else continue
    expect record == event(n)
    found.push(n)
  }

  found
}

test "an unbroken stream is read in full" {
  expect yielded(stream(), [0, 1, 2, 3, 4, 5]) == [0, 1, 2, 3, 4, 5]
}

test "a late reader joins at the next reset" { expect yielded(stream(), [1, 2, 3, 4, 5]) == [4, 5] }

test "after a gap, nothing is yielded until a reset" {
  expect yielded(stream(), [0, 2, 3, 4, 5]) == [0, 4, 5]
  expect yielded(stream(), [0, 1, 2, 3, 5, 6, 7, 8]) == [0, 1, 2, 3, 8]
  expect yielded(stream(), [0, 1, 4, 5]) == [0, 1, 4, 5]
}

test "a message that's late or repeated counts as a gap" {
  expect yielded(stream(), [0, 2, 1, 2, 3, 4]) == [0, 4]
  expect yielded(stream(), [0, 1, 1, 2, 3, 4]) == [0, 1, 4]
}

test "a reset is accepted whatever its number" {
  expect yielded(stream(), [4, 5, 0, 0, 1]) == [4, 5, 0, 0, 1]
}

test "a replay from an old reset yields its records again, and costs those up to the next" {
  expect yielded(stream(), [0, 1, 2, 3, 4, 5, 0, 1, 6, 7, 8]) == [0, 1, 2, 3, 4, 5, 0, 1, 8]
}

test "the largest sequence number is followed by 0" {
  var reader = Reader.new(events())
  messages = stream(Int.max_value())
  expect reader.read(messages[0]) == event(0) and reader.sequence == Int.max_value()
  expect reader.read(messages[1]) == event(1) and reader.sequence == 0
}

test "a record with no fields still has a number" {
  var writer = Writer.new(Schema.new([])), reader = Reader.new(Schema.new([]))
  for n in 0..3 {
    expect reader.read(writer.write([])) is some([]) and reader.sequence == n
  }
}

test "the reader lends a record only while it's the last" {
  var reader = Reader.new(events())
  messages = stream()
  expect reader.record() is none
  reader.receive(messages[0])
  expect reader.record() is some(record) and record == event(0)
  reader.receive(messages[2])
  expect reader.record() is none
}

test "a message that's cut short anywhere is refused, and stops the reader until a reset" {
  var reader = Reader.new(events())
  messages = stream()
  _ = reader.read(messages[0])
  expect reader.read(messages[1][..each(0..messages[1].size)]) fails :truncated
  expect reader.read(messages[1]) is none and reader.read(messages[2]) is none
  expect reader.read(messages[4]) == event(4)
}

test "a message with more than its fields is refused" {
  var reader = Reader.new(events()), reset = copy stream()[0]
  expect reader.read(reset + [0]) fails :trailing_bytes
  reset[0] |= each(u8(0x08), u8(0x80))
  expect reader.read(reset) fails :unknown_field
  expect reader.sequence is none
}

test "a reader with other rules yields nothing" {
  var fields = copy events().fields
  fields[0].rule = :increment(2)
  var reader = Reader.new(Schema.new(fields))
  messages = stream()
  expect reader.read(messages[0]) fails :other_schema
  expect reader.read(messages[1]) is none
}

test "a reader recovers from any bytes at the next reset" (noise: List<List<u8>>) {
  var reader = Reader.new(events())
  messages = stream()
  for bytes in noise {
    _ = reader.read(messages[0])
    _ = reader.read(bytes) catch _ {}
    expect reader.read(messages[4]) == event(4)
  }
}
