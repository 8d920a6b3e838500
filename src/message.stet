// The layout of a message, which the writer and the reader share:
//
//   the bitmap        a bit for each field, lowest first, which is set if the field is sent
//   the stamp         a varint: twice the sequence number, plus 1 in a reset
//   the fingerprint   the schema's, in four bytes with the highest first, and only in a reset
//   the fields        those whose bits are set, in order, as field_codec.stet writes them
//
// A reset is written as though every field of the previous record had been absent, so it depends on
// no earlier message.

import leb128
import ./field_codec
import ./schema { Field, Schema, Value }

// A message's place in its stream.
pub type Sequence = Int where it >= 0

// The number of messages from one reset to the next. With 1, every message is a reset.
pub type ResetInterval = Int where it >= 1

pub const default_reset_interval = 100

// Numbers wrap, so only those up to this many steps after the last record's count as ahead of it.
// That's just under half of them.
internal const furthest_ahead = (1 << 62) - 1

internal data Stamp { sequence: Sequence, is_reset: Bool }

internal fn Stamp.number(self) -> u64 { 2 * u64(@sequence) + u64(@is_reset) }

internal fn Stamp.of(number: u64) -> Stamp {
  Stamp { sequence: Int(number / 2), is_reset: number % 2 == 1 }
}

internal fn Stamp.follows(self, last: Sequence?) -> Bool {
  last is some(sequence) and @sequence == next_sequence(sequence)
}

// A stream may start at any number, so the largest is followed by 0.
internal fn next_sequence(sequence: Sequence) -> Sequence {
  if sequence == Int.max_value() { 0 } else { sequence + 1 }
}

// How many times `next_sequence` has to be applied to get from one number to the other.
internal fn steps_between(start: Sequence, end: Sequence) -> Sequence {
  claim (start + result) % (1 << 63) == end

  if end >= start { end - start } else { end - start + Int.max_value() + 1 }
}

// A number that isn't ahead of the last is passed. Before there's a last, all are ahead.
internal fn is_ahead(sequence: Sequence, last: Sequence?) -> Bool {
  if last is some(start) { 1 <= steps_between(start, sequence) <= furthest_ahead } else { true }
}

// The first number after those that are ahead.
internal fn oldest_passed(last: Sequence) -> Sequence {
  half = furthest_ahead + 1
  if last < half { last + half } else { last - half }
}

internal fn bitmap_size(field_count: Size) -> Size {
  // Every field has a bit, and there's no byte to spare.
  claim field_count <= 8 * result < field_count + 8

  (field_count + 7) / 8
}

internal fn set_bit(edit bitmap: [u8], index: Size) {
  require index / 8 < bitmap.size

  claim every i in 0..8 * bitmap.size {
    has_bit(bitmap, i) == (i == index or has_bit(old bitmap, i))
  }

  bitmap[index / 8] |= u8(1) << (index % 8)
}

internal fn has_bit(bitmap: [u8], index: Size) -> Bool {
  require index / 8 < bitmap.size

  // The lowest bit of the first byte is the first field's.
  claim result == (bitmap[index / 8] / (1 << (index % 8)) % 2 == 1)

  (bitmap[index / 8] >> (index % 8)) & 1 == 1
}

// Whether a bit after the last field's is set.
internal fn has_spare_bits(bitmap: [u8], field_count: Size) -> Bool {
  require bitmap.size == bitmap_size(field_count)

  claim result == any index in field_count..8 * bitmap.size { has_bit(bitmap, index) }

  used = field_count % 8  // How many of the last byte's bits are fields', unless it's full.
  used > 0 and bitmap[field_count / 8] >> used != 0
}

// ## The format, for the claims

// Whether `bytes` is the message that sends `record` when it's predicted from `previous`.
internal spec fn is_message(
  bytes: [u8],
  schema: Schema,
  stamp: Stamp,
  previous: [Value],
  record: [Value],
) -> Bool {
  size = bitmap_size(schema.fields.size)
  previous.size == schema.fields.size
    and record.size == schema.fields.size
    and size <= bytes.size
    and marks_defiant(bytes[..size], schema.fields, previous, record, record.size)
    and bytes[size..]
      == header_bytes(schema, stamp) + fields_bytes(schema.fields, previous, record, record.size)
}

// Whether the bits that are set are just those of the first `count` fields that defy prediction.
internal spec fn marks_defiant(
  bitmap: [u8],
  fields: [Field],
  previous: [Value],
  record: [Value],
  count: Int,
) -> Bool {
  require count <= fields.size, previous.size == fields.size, record.size == fields.size

  every i in 0..8 * bitmap.size {
    has_bit(bitmap, i)
      == (i < count and record[i] != field_codec.prediction(fields[i].rule, previous[i]))
  }
}

internal spec fn header_bytes(schema: Schema, stamp: Stamp) -> List<u8> {
  leb128.encoding(2 * stamp.sequence + if stamp.is_reset { 1 } else { 0 })
    + if stamp.is_reset { big_endian_bytes(schema.fingerprint, 4) } else { [] }
}

// What's sent for the first `count` fields.
internal spec fn fields_bytes(
  fields: [Field],
  previous: [Value],
  record: [Value],
  count: Int,
) -> List<u8> {
  require count <= fields.size, previous.size == fields.size, record.size == fields.size

  if count <= 0 { return [] }
  last = count - 1
  fields_bytes(fields, previous, record, last)
    + field_codec.sent_bytes(fields[last].rule, previous[last], record[last])
}

internal proof fn fields_only_add(
  fields: [Field],
  previous: [Value],
  record: [Value],
  fewer: Int,
  more: Int,
) {
  require 0 <= fewer <= more <= fields.size,
    previous.size == fields.size,
    record.size == fields.size

  claim fields_bytes(fields, previous, record, more)
    .starts_with(fields_bytes(fields, previous, record, fewer))
}

// What a message's record is predicted from, if `last` was the record before it.
internal spec fn basis(stamp: Stamp, last: [Value]) -> List<Value> {
  if stamp.is_reset { last.map(_ => Value.absent) } else { last }
}
