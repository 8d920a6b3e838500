import ./schema { Field }

fn trades() -> Schema {
  Schema.new([
    Field { name: "id", kind: :int, rule: :increment(1) },
    Field { name: "venue", kind: :text, rule: :default(:text("X")) },
    Field { name: "size", kind: :int, rule: :copy },
    Field { name: "price", kind: :int, rule: :difference },
    Field { name: "symbol", kind: :text, rule: :ending },
  ])
}

fn counters(count: Size) -> Schema {
  Schema.new(List.filled_by(count, i => Field { name: "{i}", kind: :int }))
}

// The stamps of the next few messages of a writer that has one field.
fn stamps(edit writer: Writer, count: Size) -> List<u8> {
  var found = List<u8>()
  for _ in 0..count { found.push(writer.write([:int(1)])[1]) }
  found
}

test "a message carries only the fields that defied prediction" {
  var writer = Writer.new(trades())
  expect writer.write([:int(1), :text("X"), :int(5), :int(50), :text("AB")])
    == concat([[0b11101, 1], trades().fingerprint.be_bytes(), [3, 11, 101, 1, 2, 'A', 'B']])
  expect writer.write([:int(2), :text("X"), :int(5), :int(50), :text("AB")]) == [0, 2]
  expect writer.write([:int(3), :text("Y"), :int(5), :int(49), :text("AC")])
    == [0b11010, 4, 2, 'Y', 2, 2, 1, 'C']
}

test "a value that goes absent is sent, and one that stays absent isn't" {
  var writer = Writer.new(counters(1))
  _ = writer.write([:int(0)])
  expect writer.write([:int(0)]) == [0, 2]
  expect writer.write([:absent]) == [1, 4, 0]
  expect writer.write([:absent]) == [0, 6]
  expect writer.write([:int(0)]) == [1, 8, 1]
}

test "the bitmap has a byte for each eight fields" {
  var writer = Writer.new(counters(9)), record = List.filled(9, Value.absent)
  _ = writer.write(record)
  record[7] = :int(0)
  record[8] = :int(1)
  expect writer.write(record) == [0x80, 1, 2, 1, 3]
}

test "resets come at the interval, and on request" {
  var writer = Writer.new(counters(1), reset_every: 3)
  expect stamps(edit writer, 5) == [1, 2, 4, 7, 8]
  writer.reset()
  expect stamps(edit writer, 4) == [11, 12, 14, 17]
}

test "with an interval of 1, every message is a reset" {
  var writer = Writer.new(counters(1), reset_every: 1, first_sequence: 10)
  expect stamps(edit writer, 3) == [21, 23, 25]
}

test "a record that's refused changes nothing" {
  var writer = Writer.new(counters(2)), out: List<u8> = [99]
  _ = writer.write([:int(1), :int(1)])
  expect writer.write_to(edit out, [:int(2), :text("no")]) fails :wrong_kind("1")
  expect writer.write_to(edit out, [:int(2)]) fails :wrong_size(1)
  writer.write_to(edit out, [:int(1), :int(2)])
  expect out == [99, 0b10, 2, 5]
}
