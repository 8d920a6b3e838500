// The damage that a receiver sees in a message as it arrives. Its other tests are in tests/.

import ./reader { Reader }
import ./schema { Field }
import ./writer { Writer }

fn events() -> Schema {
  Schema.new([
    Field { name: "id", kind: :int, rule: :difference },
    Field { name: "path", kind: :text, rule: :ending },
    Field { name: "user", kind: :text, rule: :copy },
    Field { name: "key", kind: :bytes, rule: :ending },
  ])
}

// Each path differs from the one before inside a character.
fn event(n: Int) -> List<Value> {
  path = if n % 2 == 0 { "/café" } else { "/cafè" }
  [:int(1000 * n), :text(path), :text("zoë {n}"), :bytes([0xff, u8(n)])]
}

// A reset, and the message after it.
fn stream() -> List<List<u8>> {
  var writer = Writer.new(events())
  List.filled_by(2, n => writer.write(event(n)))
}

fn first() -> Numbered { Numbered { sequence: 0, record: event(0) } }

// Checks a message as a receiver with this last record would.
fn check(bytes: [u8], schema: Schema, last: Numbered?) -> Stamp {
  Receiver { ..Receiver.new(schema, window: 1), last }.check_for_damage(bytes)
}

fn damage_in(bytes: [u8], last: Numbered?) -> Damaged? {
  schema = events()
  _ = check(bytes, schema, last) catch problem { return problem }
  none
}

test "a sound message passes, in its turn or not" {
  (n, last) = (each(0, 1), each(none, some(first())))
  expect check(stream()[n], events(), last) == Stamp { sequence: n, is_reset: n == 0 }
}

test "a message that's cut short or too long fails, in its turn or not" {
  (bytes, last) = (stream()[each(0, 1)], each(none, some(first())))
  for size in 0..bytes.size { expect damage_in(bytes[..size], last) == :truncated }
  expect damage_in(bytes + [0], last) == :trailing_bytes
}

test "other damage that needs no previous record is seen before its turn" {
  expect damage_in([0x10, 2], none) == :unknown_field
  expect damage_in(concat([[1, 2], List.filled(10, u8(0xff)), [0x7f]]), none) == :number_too_large
  expect damage_in([4, 2, 2, 0xa9], none) == :invalid_text
  expect damage_in([2, 2, 2, 1, 0xff], none) == :invalid_text
}

test "an ending that doesn't fit the previous value is only seen in its turn" {
  (drops_nine, splits_character) = ([u8(2), 2, 10, 0], [u8(2), 2, 2, 0])
  expect damage_in(drops_nine, none) is none and damage_in(splits_character, none) is none
  expect damage_in(drops_nine, first()) == :ending_too_long
  expect damage_in(splits_character, first()) == :invalid_text
}

test "in its turn, a message with a flipped bit fails just as for a reader" {
  n = each(0, 1)
  for bit in 0..8 * stream()[n].size {
    var bytes = copy stream()[n], plain = Reader.new(events())
    bytes[bit / 8] ^= u8(1) << (bit % 8)
    plain.receive(stream()[0])
    record = plain.read(bytes) catch problem {
      expect damage_in(bytes, first()) == problem
      continue
    }

    if record is not none { expect damage_in(bytes, first()) is none }
  }
}

test "an ending is refused early just when no text could come before it" {
  schema = Schema.new([Field { name: "path", kind: :text, rule: :ending }])
  alphabet: List<u8> = ['a', 0x80, 0xbf, 0xc3, 0xff]
  var endings: List<List<u8>> = [[]]
  for at in 0..1 + 5 + 25 + 125 {
    for byte in alphabet { endings.push(endings[at] + [byte]) }
  }

  // A character of each size, with each number of its bytes left.
  dropped = each(0..6)
  var starts = List<List<u8>>()
  for character in ["a", "é", "€", "\u{50000}"] {
    for kept in max(character.size - dropped, 0)..=character.size {
      starts.push(copy character.bytes[..kept])
    }
  }

  for ending in endings {
    bytes = concat([[1, 2, u8(dropped + 1), u8(ending.size)], ending])
    has_passed = (some(check(bytes, schema, none)) catch _ { none }) is not none
    expect has_passed == starts.any(start => (start + ending).utf8() is not none)
  }
}
