// A checksum of a schema, which each reset carries. Without it, a reader that had other rules than
// the writer's, as after retraining, would yield wrong records and never know.

import crc
import cursor
import leb128
import ./field_codec
import ./schema { Field, Kind, Rule }

// The CRC-32 of each field's name, kind and rule. This is part of the format, so a change to any
// byte here would shut out existing readers.
internal fn of(fields: [Field]) -> u32 {
  claim result == checksum(fields)

  var description = List<u8>()
  for i, field in fields {
    invariant description == fields[..i].flat_map(field_description)

    cursor.put_length_prefixed(edit description, field.name.bytes)
    description.extend([kind_code(field.kind), rule_code(field.rule)])
    match field.rule {
      :default(value) => field_codec.put_field(edit description, :copy, :absent, value)
      :increment(step) => field_codec.put_field(edit description, :copy, :absent, :int(step))
      :copy | :difference | :ending => {}
    }
  }

  crc.crc32(0, description)
}

table kind_code(kind: Kind) -> u8 {
  :int   => 0
  :text  => 1
  :bytes => 2
}

table rule_code(rule: Rule) -> u8 {
  :default(_)   => 0
  :copy         => 1
  :increment(_) => 2
  :difference   => 3
  :ending       => 4
}

// ## The format, for the claims

internal spec fn checksum(fields: [Field]) -> u32 {
  opaque

  crc.crc32_of(0, fields.flat_map(field_description))
}

spec fn field_description(field: Field) -> List<u8> {
  kind: u8 = match field.kind {
    :int => 0
    :text => 1
    :bytes => 2
  }

  rule: List<u8> = match field.rule {
    :default(value) => [0] + field_codec.field_bytes(:copy, :absent, value)
    :copy => [1]
    :increment(step) => [2] + field_codec.field_bytes(:copy, :absent, :int(step))
    :difference => [3]
    :ending => [4]
  }

  leb128.encoding(field.name.size) + field.name.bytes + [kind] + rule
}
