// Times training, writing and reading on a made-up feed, and checks every record that's read.
// Its argument is the number of records, which is a million if it's left out.

import predictable { Field, Reader, Schema, Value, Writer }
import random

data Usage {}

Usage is Shown {
  fn text(self) -> Text {
    "the argument is the number of records, which must be at least 1"
  }
}

fn feed(count: Size) -> List<List<Value>> {
  var rng = random.new(1), records = List<List<Value>>()
  var time = 1_800_000_000_000_000, cents = 182_500, account = 4100
  for n in 0..count {
    time += rng.below(5000)
    cents += rng.below(7) - 3
    if rng.below(20) == 0 { account = rng.below(100_000) }
    records.push([
      :int(n),
      :int(time),
      :int(cents),
      :int(account),
      :int(if rng.below(5) == 0 { rng.below(1000) } else { 100 }),
      :text(if rng.below(10) == 0 { "London" } else { "Frankfurt" }),
      :text("ORDER-2027-{n.zero_pad(9)}"),
      if rng.below(50) == 0 { :text("odd lot") } else { :absent },
    ])
  }

  records
}

fn untrained() -> Schema {
  numbers = ["id", "time", "cents", "account", "size"].map(name => Field { name, kind: :int })
  texts = ["venue", "order", "note"].map(name => Field { name, kind: :text })
  Schema.new(numbers + texts)
}

fn report(job: Str, start: MonotonicTime, count: Size) {
  Console.print("{job}: {1000 * (Clock.monotonic() - start).micros() / count} ns a record")
}

fn main() {
  count = match Env.args() {
    [] => 1_000_000
    [word] if word.to_int() is some(n) and 1 <= n <= Size.largest() => n
    else => fail Usage {}
  }

  records = feed(count)

  var start = Clock.monotonic()
  schema = predictable.train(untrained(), records)
  report("train", start, count)

  start = Clock.monotonic()
  var writer = Writer.new(schema), stream = List<u8>(), bounds: List<Size> = [0]
  for record in records {
    writer.write_to(edit stream, record)
    bounds.push(stream.size)
  }

  report("write_to", start, count)

  start = Clock.monotonic()
  var reader = Reader.new(schema)
  for n, record in records {
    reader.receive(stream[bounds[n]..bounds[n + 1]])
    if not (reader.record() is some(found) and found == record) { panic("record {n} differs") }
  }

  report("receive and compare", start, count)

  start = Clock.monotonic()
  for n, record in records {
    if reader.read(stream[bounds[n]..bounds[n + 1]]) != record { panic("record {n} differs") }
  }

  report("read and compare", start, count)
  Console.print("{(F64(stream.size) / F64(count)).to_fixed(1)} bytes a message")
}
