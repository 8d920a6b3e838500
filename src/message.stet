// The layout of a message, which the writer and the reader share:
//
//   the bitmap   a bit for each field, lowest first, which is set if the field is sent
//   the stamp    a varint: twice the sequence number, plus 1 in a reset
//   the fields   those whose bits are set, in order, as field_codec.stet writes them
//
// A reset is written as though every field of the previous record had been absent, so it depends on
// no earlier message.

// A message's place in its stream.
pub type Sequence = Int where it >= 0

// The number of messages from one reset to the next. With 1, every message is a reset.
pub type ResetInterval = Int where it >= 1

pub const default_reset_interval = 100

internal data Stamp { sequence: Sequence, is_reset: Bool }

internal fn Stamp.number(self) -> u64 { 2 * u64(@sequence) + u64(@is_reset) }

// A stream may start at any number, so the largest is followed by 0.
internal fn next_sequence(sequence: Sequence) -> Sequence {
  if sequence == Int.max_value() { 0 } else { sequence + 1 }
}

internal fn bitmap_size(field_count: Size) -> Size { (field_count + 7) / 8 }

internal fn set_bit(edit bitmap: [u8], index: Size) {
  require index / 8 < bitmap.size

  bitmap[index / 8] |= u8(1) << (index % 8)
}
