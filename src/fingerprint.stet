// A checksum of a schema, which each reset carries. Without it, a reader that had other rules than
// the writer's, as after retraining, would yield wrong records and never know.

import crc
import cursor
import ./field_codec
import ./schema { Field, Kind, Rule }

// The CRC-32 of each field's name, kind and rule. This is part of the format, so a change to any
// byte here would shut out existing readers.
internal fn of(fields: [Field]) -> u32 {
  var description = List<u8>()
  for field in fields {
    cursor.put_length_prefixed(edit description, field.name.bytes)
    description.extend([kind_code(field.kind), rule_code(field.rule)])
    match field.rule {
      :default(value) => field_codec.put_field(edit description, :copy, :absent, value)
      :increment(step) => field_codec.put_field(edit description, :copy, :absent, :int(step))
      :copy | :difference | :ending => {}
    }
  }

  crc.crc32(0, description)
}

table kind_code(kind: Kind) -> u8 {
  :int   => 0
  :text  => 1
  :bytes => 2
}

table rule_code(rule: Rule) -> u8 {
  :default(_)   => 0
  :copy         => 1
  :increment(_) => 2
  :difference   => 3
  :ending       => 4
}
