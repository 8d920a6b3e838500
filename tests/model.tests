// A slow, plain version of the format, which calls none of the package's code.

import predictable { Rule, Schema, Value }

// The message for a record. `previous` is none in a reset.
pub fn message(schema: Schema, sequence: Int, previous: List<Value>?, record: [Value]) -> List<u8> {
  var bitmap = List<u8>(), body = List<u8>()
  for i, field in schema.fields {
    if i % 8 == 0 { bitmap.push(0) }
    before = if previous is some(values) { values[i] } else { Value.absent }
    if record[i] != prediction(field.rule, before) {
      bitmap[i / 8] += u8(2.pow(i % 8))
      body += field_bytes(field.rule, before, record[i])
    }
  }

  if previous is none {
    concat([bitmap, varint(2 * i128(sequence) + 1), schema.fingerprint.be_bytes(), body])
  } else {
    concat([bitmap, varint(2 * i128(sequence)), body])
  }
}

fn prediction(rule: Rule, previous: Value) -> Value {
  match (rule, previous) {
    (:default(value), _) => value
    (:increment(step), :int(n)) => :int(wrapped(i128(n) + step))
    else => previous
  }
}

fn field_bytes(rule: Rule, previous: Value, value: Value) -> List<u8> {
  match (rule, previous, value) {
    (_, _, :absent) => [0]
    (:difference, :int(before), :int(n)) => number(wrapped(i128(n) - before))
    (_, _, :int(n)) => number(n)
    (:ending, _, _) => {
      (before, bytes) = (bytes_of(previous), bytes_of(value))
      var kept = min(before.size, bytes.size)
      while before[..kept] != bytes[..kept] { kept -= 1 }
      concat([varint(before.size - kept + 1), varint(bytes.size - kept), bytes[kept..]])
    }
    else => varint(bytes_of(value).size + 1) + bytes_of(value)
  }
}

fn bytes_of(value: Value) -> List<u8> {
  match value {
    :text(text) => text.bytes
    :bytes(bytes) => bytes
    else => []
  }
}

fn number(n: Int) -> List<u8> {
  varint(1 + if n >= 0 { 2 * i128(n) } else { -2 * i128(n) - 1 })
}

fn wrapped(n: i128) -> Int {
  span = i128(1) << 64
  Int(if n > Int.max_value() { n - span } else if n < Int.min_value() { n + span } else { n })
}

fn varint(n: i128) -> List<u8> {
  var bytes = List<u8>(), left = n
  while left >= 128 {
    bytes.push(u8(left % 128 + 128))
    left /= 128
  }

  bytes + [u8(left)]
}
