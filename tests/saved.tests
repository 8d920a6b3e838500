// What users have saved has to stay readable, so a failure here is never mended by changing a
// literal. The fingerprints were worked out with another CRC-32, from descriptions written by hand.

import json
import predictable { Field, Kind, Reader, Rule, Schema, Value, Writer }

// Checks that a field named "a" is saved as this JSON, is read from it, and has this fingerprint.
fn expect_saved(kind: Kind, rule: Rule, kind_json: Str, rule_json: Str, fingerprint: u32) {
  saved = "[\{\"name\":\"a\",\"kind\":{kind_json},\"rule\":{rule_json}}]"
  fields: List<Field> = [Field { name: "a", kind, rule }]
  expect json.encode(fields) == saved
  expect json.decode<List<Field>>(saved) == fields
  expect json.decode_strict<List<Field>>(saved) == fields
  expect Schema.new(fields).fingerprint == fingerprint
}

test "the rules that hold no value are saved as they always were" {
  expect_saved(:int, :copy, `"int"`, `"copy"`, 0xa7ea_29f8)
  expect_saved(:text, :copy, `"text"`, `"copy"`, 0xbef1_18b9)
  expect_saved(:bytes, :copy, `"bytes"`, `"copy"`, 0x95dc_4b7a)
  expect_saved(:int, :difference, `"int"`, `"difference"`, 0x49e4_48d4)
  expect_saved(:text, :ending, `"text"`, `"ending"`, 0xce9b_ec36)
  expect_saved(:bytes, :ending, `"bytes"`, `"ending"`, 0xe5b6_bff5)
}

test "an increment is saved as it always was" {
  (step, saved, fingerprint) = each(
    (1, `{"increment":1}`, u32(0xd3e7_7df3)),
    (0, `{"increment":0}`, u32(0x3de9_1cdf)),
    (-300, `{"increment":-300}`, u32(0x93c4_739b)),
    (Int.max_value(), `{"increment":9223372036854775807}`, u32(0x71d6_269a)),
    (Int.min_value(), `{"increment":-9223372036854775808}`, u32(0xea77_b45b)),
  )

  expect_saved(:int, :increment(step), `"int"`, saved, fingerprint)
}

test "an absent default is saved as it always was" {
  expect_saved(:int, :default(:absent), `"int"`, `{"default":"absent"}`, 0x78d8_4ecb)
  expect_saved(:text, :default(:absent), `"text"`, `{"default":"absent"}`, 0x791a_24fc)
  expect_saved(:bytes, :default(:absent), `"bytes"`, `{"default":"absent"}`, 0x7b5c_9aa5)
}

test "a default number is saved as it always was" {
  (n, saved, fingerprint) = each(
    (0, `{"default":{"int":0}}`, u32(0x0fdf_7e5d)),
    (-300, `{"default":{"int":-300}}`, u32(0x9040_a7f5)),
    (Int.max_value(), `{"default":{"int":9223372036854775807}}`, u32(0x29ba_9f5b)),
    (Int.min_value(), `{"default":{"int":-9223372036854775808}}`, u32(0xb21b_0d9a)),
  )

  expect_saved(:int, :default(:int(n)), `"int"`, saved, fingerprint)
}

test "a default text is saved as it always was" {
  (text, saved, fingerprint) = each(
    ("", `{"default":{"text":""}}`, u32(0x0e1d_146a)),
    ("absent", `{"default":{"text":"absent"}}`, u32(0xfd2a_26c8)),
    ("café \"x\"\n", `{"default":{"text":"café \"x\"\n"}}`, u32(0xf398_706e)),
  )

  expect_saved(:text, :default(:text(text)), `"text"`, saved, fingerprint)
}

test "default bytes are saved as they always were" {
  expect_saved(:bytes, :default(:bytes([])), `"bytes"`, `{"default":{"bytes":""}}`, 0x0c5b_aa33)

  // These bytes show which base64 it is, and that it's padded.
  rule = Rule.default(:bytes([0, 0xfb, 0xff, 0xfe]))
  expect_saved(:bytes, rule, `"bytes"`, `{"default":{"bytes":"APv//g=="}}`, 0xc2fc_80c9)
}

test "an empty name and a long one keep their fingerprints" {
  expect Schema.new([Field { name: "", kind: :int }]).fingerprint == 0x8846_e984
  expect Schema.new([Field { name: "é".repeat(100), kind: :int }]).fingerprint == 0xc91b_5a59
}

test "a rule that isn't known is refused, and never taken for copy" {
  rule = each(`"delta"`, `{"step":1}`, `{"default":{"float":1}}`, `{"increment":1.5}`, `null`)
  expect json.try_decode<Field>("\{\"name\":\"a\",\"kind\":\"int\",\"rule\":{rule}}") is none
}

test "a saved schema still reads and writes a saved stream" {
  // A field with no rule has copy.
  saved = `
    [
      {"name": "id", "kind": "int", "rule": {"increment": 1}},
      {"name": "venue", "kind": "text", "rule": {"default": {"text": "X"}}},
      {"name": "size", "kind": "int"},
      {"name": "cents", "kind": "int", "rule": "difference"},
      {"name": "key", "kind": "bytes", "rule": "ending"}
    ]
    `

  schema = Schema.new(json.decode_strict<List<Field>>(saved))
  stream: List<(List<Value>, List<u8>)> = [
    (
      [:int(1), :text("X"), :int(5), :int(50), :bytes([7, 8])],
      [0b11101, 1, 0x65, 0x66, 0x29, 0x0c, 3, 11, 101, 1, 2, 7, 8],
    ),
    ([:int(2), :text("X"), :int(5), :int(50), :bytes([7, 8])], [0, 2]),
    (
      [:int(9), :text("Y"), :absent, :int(49), :bytes([7, 9])],
      [0b11111, 4, 19, 2, 'Y', 0, 2, 2, 1, 9],
    ),
  ]

  var writer = Writer.new(schema), reader = Reader.new(schema)
  for (record, message) in stream {
    expect writer.write(record) == message
    expect reader.read(message) == record
  }
}
