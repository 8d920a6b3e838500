// A reader's time has to follow the size of the messages, and not that of the value that they've
// built up. Here 16,000 messages, each of which fits in a packet, grow one value to 22 MB.

import leb128
import predictable { Field, Kind, Reader, Schema, Value, Writer }

const message_count = 16_000

// The messages are made by hand, since a writer would have to be given each whole value.
fn time_to_receive(kind: Kind, dropped: Size, limit: Duration) -> Duration {
  schema = Schema.new([Field { name: "log", kind, rule: :ending }])
  var writer = Writer.new(schema), reader = Reader.new(schema)
  reader.receive(writer.write([value_of(kind, "é")]))

  // Each ending puts back the bytes that it drops, and then adds a line.
  line = "é".repeat(700)
  ending = concat(["é".bytes.last_items(dropped), line])
  start = Clock.monotonic()
  for n in 1..=message_count {
    var message: List<u8> = [1]
    for number in [2 * n, dropped + 1, ending.size] { leb128.put(edit message, u64(number)) }
    message.extend(ending)
    reader.receive(message)
    if Clock.monotonic() - start > limit { panic("only {n} {kind} messages were read in {limit}") }
  }

  elapsed = Clock.monotonic() - start
  if not (reader.record() is some([value])
      and value == value_of(kind, "é{line.repeat(message_count)}")) {
    panic("the {kind} value differs")
  }

  elapsed
}

fn value_of(kind: Kind, text: Str) -> Value {
  if kind == :text { :text(text) } else { :bytes(text.bytes) }
}

fn main() {
  // Dropping one byte makes each ending start inside a character.
  for dropped in 0..2 {
    as_bytes = time_to_receive(:bytes, dropped, limit: 60s)

    // Both take milliseconds. The extra seconds allow for a busy machine.
    _ = time_to_receive(:text, dropped, limit: as_bytes * 20 + 5s)
  }
}
