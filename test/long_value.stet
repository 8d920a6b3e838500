// A small message has to be as quick to receive when the reader holds a long value as when it holds
// a short one. This tries each kind and rule that can keep a value, with each sort of message.

import predictable { Field, Kind, Reader, Rule, Schema, Value, Writer }

const message_count = 50_000

// What each message after the reset does.
type Traffic = unchanged | new_ending | ending_inside_character | out_of_sequence | cut_short

fn record(kind: Kind, start: Str, traffic: Traffic, n: Int) -> List<Value> {
  ending = match traffic {
    :new_ending => "{n}"
    :ending_inside_character => if n % 2 == 0 { "é" } else { "è" }
    :unchanged | :out_of_sequence | :cut_short => ""
  }

  [if kind == :text { :text(start + ending) } else { :bytes(concat([start, ending])) }]
}

// Only the reset depends on how the value starts, so the rest are written for an empty start.
fn time_to_receive(schema: Schema, start: Str, traffic: Traffic, limit: Duration) -> Duration {
  field = schema.fields[0]
  var writer = Writer.new(schema, reset_every: message_count + 1), reader = Reader.new(schema)
  var first_writer = Writer.new(schema)
  reader.receive(first_writer.write(record(field.kind, start, traffic, 0)))
  _ = writer.write(record(field.kind, "", traffic, 0))
  if traffic == :out_of_sequence { _ = writer.write(record(field.kind, "", traffic, 0)) }

  began = Clock.monotonic()
  for n in 1..message_count {
    message = writer.write(record(field.kind, "", traffic, n))
    if traffic == :cut_short {
      reader.receive(message[..message.size - 1]) catch :truncated {}
    } else {
      reader.receive(message)
    }

    if Clock.monotonic() - began > limit {
      panic("{field.kind}, {field.rule}, {traffic}: only {n} messages were read in {limit}")
    }
  }

  elapsed = Clock.monotonic() - began
  is_right = if reader.record() is some(found) {
    found == record(field.kind, start, traffic, message_count - 1)
  } else {
    traffic is :out_of_sequence | :cut_short
  }

  if not is_right {
    panic("{field.kind}, {field.rule}, {traffic}: the record differs")
  }

  elapsed
}

fn main() {
  long = "é".repeat(10_000_000)
  for kind in [Kind.text, Kind.bytes] {
    for rule in [Rule.copy, Rule.ending] {
      schema = Schema.new([Field { name: "page", kind, rule }])
      for traffic in Traffic.all {
        // Under copy, a changed value is sent whole.
        if rule == :copy and traffic is :new_ending | :ending_inside_character { continue }
        when_short = time_to_receive(schema, "", traffic, limit: 60s)

        // Both take milliseconds. The extra seconds allow for a busy machine.
        _ = time_to_receive(schema, long, traffic, limit: when_short * 20 + 5s)
      }
    }
  }
}
