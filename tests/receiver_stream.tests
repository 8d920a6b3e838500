// What has to hold of a receiver over a whole stream, stated without its rules.

import predictable { Numbered, Receiver, Schema, Sequence, Writer }
import random { Rng }
import ./helpers { Sent, records_of }
import ./samples { FieldCount, Interval, SmallWindow }

// What happens next. A message is picked by how far it is from the one that's due.
type Step = deliver(i8) | cut(i8, u8) | lose | give_up | skip(i8)

// The numbers wrap at the fourth message.
fn drawn(edit rng: Rng, schema: Schema, interval: Interval, count: Size) -> List<Sent> {
  var writer = Writer.new(schema, interval, first_sequence: Int.max_value() - 2)
  helpers.written(edit writer, samples.records(edit rng, schema, count))
}

test "records are exact and in order, and only a reset follows a gap" (
  seed: u64,
  width: FieldCount,
  interval: Interval,
  window: SmallWindow,
  steps: List<Step>,
) {
  var rng = random.new(seed)
  schema = samples.schema(edit rng, width)
  stream = drawn(edit rng, schema, interval, steps.size)
  records = records_of(stream)
  var receiver = Receiver.new(schema, window), returned = List<Numbered>()
  for due, step in steps {
    match step {
      :deliver(offset) => {
        bytes = stream[(due + offset % 8).floor_mod(steps.size)].bytes
        returned += receiver.receive(bytes) catch :too_old { [] }
      }
      :cut(offset, size) => {
        bytes = stream[(due + offset % 8).floor_mod(steps.size)].bytes
        expect receiver.receive(bytes[..Int(size) % bytes.size]) fails :truncated
      }
      :lose => {}
      :give_up => returned += receiver.give_up()
      :skip(offset) => {
        returned += receiver.skip_through(
          records[(due + offset % 8).floor_mod(steps.size)].sequence
        )
      }
    }
  }

  var next = 0
  for numbered in returned + receiver.give_up() {
    n = records.find(numbered) else panic("record {numbered.sequence} wasn't written")
    expect n == next or (n > next and n % interval == 0)
    next = n + 1
  }
}

// Every order of the first `count` numbers in which none is overtaken by more than `window`.
fn orders(count: Size, window: SmallWindow) -> List<List<Int>> {
  if count == 0 { return [[]] }

  // Number 0 is overtaken by all that come before it, and overtakes none.
  var found = List<List<Int>>()
  for order in orders(count - 1, window) {
    later = order.map(n => n + 1)
    for at in 0..=min(window, later.size) { found.push(later[..at] + [0] + later[at..]) }
  }

  found
}

test "every order that the window allows gives every record from the first reset to arrive" {
  (window, interval, has_second_line) = (each(1, 2, 3), each(1, 2, 3, 9), each(false, true))
  var rng = random.new(1)
  schema = samples.schema(edit rng, 3)
  stream = drawn(edit rng, schema, interval, 7)
  records = records_of(stream)
  for order in orders(7, window) {
    first_reset = order.first_where(n => n % interval == 0) else panic("message 0 is a reset")
    var receiver = Receiver.new(schema, window), returned = List<Numbered>()
    for at, n in order {
      returned += receiver.receive(stream[n].bytes) catch :too_old {
        expect n < first_reset
        []
      }

      if has_second_line {
        expect (receiver.receive(stream[order[at / 2]].bytes) catch :too_old { [] }) == []
      }
    }

    expect returned == records[first_reset..] and receiver.missing() == []
  }
}

// The caller asks for what's missing, and skips a number once the sender says that it's gone.
test "skipping what's gone loses only the records that depend on it" (
  seed: u64,
  interval: Interval,
) {
  var rng = random.new(seed)
  schema = samples.schema(edit rng, 3)
  stream = drawn(edit rng, schema, interval, 30)
  records = records_of(stream)
  is_gone = List.filled_by(30, n => 0 < n < 29 and rng.below(6) == 0)
  var receiver = Receiver.new(schema, window: 30), returned = List<Numbered>()
  for n in 0..30 {
    is_late = 0 < n < 29 and rng.below(3) == 0
    if not is_gone[n] and not is_late { returned += receiver.receive(stream[n].bytes) }
  }

  var asked = Set<Int>()
  while receiver.missing().first() is some(run) {
    n = records.find_where(numbered => numbered.sequence == run.first) else panic("it was written")
    expect not asked.has(n)
    asked.add(n)
    returned += if is_gone[n] {
      receiver.skip_through(run.first)
    } else {
      receiver.receive(stream[n].bytes)
    }
  }

  var readable = List<Numbered>()
  for n, numbered in records {
    if not is_gone[n - n % interval..n + 1].has(true) { readable.push(numbered) }
  }

  expect returned == readable
}

test "messages with any bytes changed never crash a receiver" (
  seed: u64,
  width: FieldCount,
  window: SmallWindow,
  changes: List<(u8, u8, List<u8>)>,
) {
  var rng = random.new(seed)
  schema = samples.schema(edit rng, width)
  stream = drawn(edit rng, schema, 3, 12)
  var receiver = Receiver.new(schema, window)
  for (pick, place, noise) in changes {
    bytes = stream[Int(pick) % stream.size].bytes
    at = Int(place) % bytes.size
    changed = concat([bytes[..at], noise, bytes[min(at + noise.size, bytes.size)..]])
    _ = receiver.receive(changed) catch _ {}
    expect receiver.missing().size <= window
  }

  _ = receiver.give_up()
}
