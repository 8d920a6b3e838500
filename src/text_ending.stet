// Keeps text valid when its ending is replaced. An ending is counted in bytes, so it can start
// inside a character.

import ./damage { Damaged }

// Replaces all but the first `kept` bytes of a text.
internal fn text_with_ending(take text: Text, kept: Size, ending: [u8]) -> Text {
  proved require kept <= text.size

  claim succeeds == is_utf8((old text).bytes[..kept] + ending)
  claim if succeeds { result.bytes == (old text).bytes[..kept] + ending }

  // An ending can start inside a character, and is then validated along with its first bytes.
  whole = text.first_bytes(kept).size
  proof valid_after_valid(text.bytes[..whole], text.bytes[whole..kept] + ending)
  if whole == kept {
    text.truncate(whole)
    text.add(ending.utf8() else fail Damaged.invalid_text)
  } else {
    joined = concat([text.bytes[whole..kept], ending])
    text.truncate(whole)
    text.add(joined.utf8() else fail Damaged.invalid_text)
  }

  text
}

// Whether these bytes could replace the last `dropped` bytes of some text. They may start by
// finishing a character that lost as many bytes, which is three at most.
internal fn can_end_text(ending: [u8], dropped: u64) -> Bool {
  claim result == ends_text(ending, dropped)

  for start in 0..=min(Int(min(dropped, 3)), ending.size) {
    if start == ending.size or not 0x80 <= ending[start] < 0xc0 {
      return ending[start..].utf8() is not none
    }
  }

  false
}

// ## Terms and lemmas about UTF-8

// After valid text, the rest can be validated by itself.
proof fn valid_after_valid(start: [u8], rest: [u8]) {
  require is_utf8(start)

  claim is_utf8(start + rest) == is_utf8(rest)

  if is_utf8(start + rest) { utf8_match(start + rest, start, 0) }
}

internal spec fn ends_text(ending: [u8], dropped: Int) -> Bool {
  any start in 0..=min(min(dropped, 3), ending.size) {
    is_utf8(ending[start..]) and every i in 0..start { not ending.is_boundary(i) }
  }
}

// What a writer sends always passes, wherever the two texts part.
internal proof fn real_ending_can_end_text(previous: [u8], text: [u8], kept: Int) {
  require is_utf8(previous), is_utf8(text)
  require 0 <= kept <= min(previous.size, text.size), previous[..kept] == text[..kept]

  claim ends_text(text[kept..], previous.size - kept)

  split_character_ends_in_both(previous, text, kept)
}

// How many bytes are left of a character that's cut at this place.
spec fn to_boundary(text: [u8], at: Int) -> Int {
  if text.is_boundary(at) { return 0 }
  if text.is_boundary(at + 1) { 1 } else if text.is_boundary(at + 2) { 2 } else { 3 }
}

// A character's first byte gives its size, so if two texts part inside one, it's as long in both.
proof fn split_character_ends_in_both(previous: [u8], text: [u8], kept: Int) {
  require is_utf8(previous), is_utf8(text)
  require 0 <= kept <= min(previous.size, text.size), previous[..kept] == text[..kept]

  spec end = kept + to_boundary(text, kept)
  claim text.is_boundary(end) and end <= previous.size

  if kept > 0 {
    width = utf8_width(text[0])
    if width <= kept {
      split_character_ends_in_both(previous[width..], text[width..], kept - width)
    }
  }
}
