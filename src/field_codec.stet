// Predicts one field, and writes and reads one that defied its prediction.
//
// A field that's sent starts with a code, which is a varint. The code 0 means that it's absent.
// Any other is one more than a number whose meaning depends on the field:
//
//   a number                  its zigzag form
//   a number, by difference   the zigzag form of how far it moved
//   text or bytes             their size, and then they follow
//   the same, by ending       how many bytes to drop, and then a varint size and the new ending
//
// Sums and differences wrap around at 64 bits, so any number can follow any other.

import cursor { Cursor }
import leb128
import ./damage { Damaged }
import ./schema { Kind, Rule, Value }
import ./text_ending { can_end_text, text_with_ending }

// ## Predicting

internal fn is_predicted(rule: Rule, previous: Value, value: Value) -> Bool {
  claim result == (value == prediction(rule, previous))

  match rule {
    :default(usual) => value == usual
    :increment(step) if previous is :int(n) => value is :int(next) and next == n +% step
    :increment(_) | :copy | :difference | :ending => value == previous
  }
}

// Turns the previous value into the one that the rule predicts.
internal fn predict(rule: Rule, edit value: Value) {
  claim value == prediction(rule, old value)

  match rule {
    :default(usual) => if value != usual { value = usual }
    :increment(step) => if value is :int(n) { value = :int(n +% step) }
    :copy | :difference | :ending => {}
  }
}

// The number that a sent number is measured from.
fn origin(rule: Rule, previous: Value) -> Int {
  if rule is :difference and previous is :int(n) { n } else { 0 }
}

fn contents(value: Value) -> [u8] {
  match value {
    :text(text) => text.bytes
    :bytes(bytes) => bytes
    :absent | :int(_) => []
  }
}

// ## The format, for the claims
// Each writer below claims to append these bytes. Each reader claims that if they come next, it
// finds the same value and moves past them, and that it fails if the input ends among them.

// The one value that a rule predicts, as the table in README.md gives it. This calls none of the
// code above, so that a slip there can't change what's claimed too.
internal spec fn prediction(rule: Rule, previous: Value) -> Value {
  match (rule, previous) {
    (:default(usual), _) => usual
    (:increment(step), :int(n)) => :int(wrapped(n + step))
    else => previous
  }
}

// A sum or a difference of two numbers, brought back into 64 bits.
spec fn wrapped(n: Int) -> Int {
  if n > Int.max_value() { n - (1 << 64) } else if n < Int.min_value() { n + (1 << 64) } else { n }
}

// What a field adds to a message, which is nothing if it's predicted.
internal spec fn sent_bytes(rule: Rule, previous: Value, value: Value) -> List<u8> {
  if value == prediction(rule, previous) { [] } else { field_bytes(rule, previous, value) }
}

internal spec fn field_bytes(rule: Rule, previous: Value, value: Value) -> List<u8> {
  match value {
    :absent => [0]
    :int(n) => code_bytes(number_code(rule, previous, n))
    :text(_) | :bytes(_) => contents_bytes(rule, bytes_of(previous), bytes_of(value))
  }
}

spec fn number_code(rule: Rule, previous: Value, n: Int) -> u64 {
  require Int.min_value() <= n <= Int.max_value()

  leb128.zigzag(if rule is :difference and previous is :int(from) { wrapped(n - from) } else { n })
}

spec fn bytes_of(value: Value) -> [u8] {
  if value is :text(text) { text.bytes } else if value is :bytes(bytes) { bytes } else { [] }
}

spec fn code_bytes(n: Int) -> List<u8> {
  require n >= 0

  leb128.encoding(n + 1)
}

spec fn contents_bytes(rule: Rule, previous: [u8], bytes: [u8]) -> List<u8> {
  code_bytes(contents_code(rule, previous, bytes)) + after_code(rule, previous, bytes)
}

spec fn contents_code(rule: Rule, previous: [u8], bytes: [u8]) -> Int {
  claim result >= 0

  if rule is :ending { previous.size - shared_size(previous, bytes) } else { bytes.size }
}

spec fn after_code(rule: Rule, previous: [u8], bytes: [u8]) -> List<u8> {
  if rule is not :ending { return bytes }
  kept = shared_size(previous, bytes)
  leb128.encoding(bytes.size - kept) + bytes[kept..]
}

// How many bytes two values start with in common.
spec fn shared_size(a: [u8], b: [u8]) -> Int {
  claim 0 <= result <= min(a.size, b.size)
  claim every i in 0..result { a[i] == b[i] }
  claim result == min(a.size, b.size) or a[result] != b[result]

  if a.size == 0 or b.size == 0 or a[0] != b[0] { 0 } else { 1 + shared_size(a[1..], b[1..]) }
}

// Whether `part` is the start of `whole`, with at least one byte missing.
internal spec fn is_cut_from(part: [u8], whole: [u8]) -> Bool {
  part.size < whole.size and part == whole[..part.size]
}

// Only a varint's last byte ends it, so one that's cut short is never read as another number.
internal proof fn cut_number_has_no_end(part: [u8], n: Int) {
  require n >= 0, is_cut_from(part, leb128.encoding(n))

  claim leb128.end(part, 0) == 0

  only_last_byte_ends(n)
}

proof fn only_last_byte_ends(n: Int) {
  require n >= 0

  claim every i in 0..leb128.encoding(n).size - 1 { leb128.encoding(n)[i] >= 128 }

  if n >= 128 { only_last_byte_ends(n / 128) }
}

// ## Writing

internal fn put_field(edit out: List<u8>, rule: Rule, previous: Value, value: Value) {
  claim out == old out + field_bytes(rule, previous, value)

  match value {
    :absent => out.push(0)
    :int(n) => put_code(edit out, leb128.zigzag(n -% origin(rule, previous)))
    :text(_) | :bytes(_) => put_contents(edit out, rule, contents(previous), contents(value))
  }
}

fn put_contents(edit out: List<u8>, rule: Rule, previous: [u8], bytes: [u8]) {
  claim out == old out + contents_bytes(rule, previous, bytes)

  if rule is :ending {
    kept = previous.common_prefix(bytes).size
    put_code(edit out, u64(previous.size - kept))
    cursor.put_length_prefixed(edit out, bytes[kept..])
  } else {
    put_code(edit out, u64(bytes.size))
    out.extend(bytes)
  }
}

// Appends n + 1 as a varint. That can take 65 bits, so the lowest seven are split off first.
fn put_code(edit out: List<u8>, n: u64) {
  claim out == old out + code_bytes(n)

  code = i128(n) + 1
  if code < 128 {
    out.push(u8(code))
  } else {
    out.push(u8(128 + code % 128))
    leb128.put(edit out, u64(code / 128))
  }
}

// ## Reading

// Turns the previous value into the one that comes next in the input.
internal fn read_field(edit input: Cursor, kind: Kind, rule: Rule, edit value: Value) {
  proved require value.fits(kind)

  claim value.fits(kind)
  claim every sent: Value {
    if sent.fits(kind) and (old input.rest).starts_with(field_bytes(rule, old value, sent)) {
      succeeds
        and value == sent
        and old input.rest == field_bytes(rule, old value, sent) + input.rest
    }
  }

  claim every sent: Value {
    if sent.fits(kind) and is_cut_from(old input.rest, field_bytes(rule, old value, sent)) { fails }
  }

  n = read_code(edit input) else {
    value = :absent
    return
  }

  if kind == :int {
    value = :int(origin(rule, value) +% leb128.from_zigzag(n))
    return
  }

  kept = kept_size(rule, n, contents(value))
  ending = read_ending(edit input, rule, n)

  // The previous value's memory is reused, and the part that's kept isn't looked at again.
  previous = replace(edit value, :absent)
  value = if kind == :text {
    :text(text_with_ending(if take previous is :text(text) { text } else { "" }, kept, ending))
  } else {
    var bytes: List<u8> = if take previous is :bytes(held) { held } else { [] }
    bytes.truncate(kept)
    bytes.extend(ending)
    :bytes(bytes)
  }
}

// Returns the new bytes that follow the code for n. If the value is sent whole, that's all of it.
// It's inline for the same reason as `read_code`.
inline fn read_ending(edit input: Cursor, rule: Rule, n: u64) -> [u8] {
  from input

  claim every previous: List<u8>, sent: List<u8> {
    if n == contents_code(rule, previous, sent)
        and (old input.rest).starts_with(after_code(rule, previous, sent)) {
      succeeds
        and result == sent[(if rule is :ending { shared_size(previous, sent) } else { 0 })..]
        and old input.rest == after_code(rule, previous, sent) + input.rest
    }
  }

  claim every previous: List<u8>, sent: List<u8> {
    if n == contents_code(rule, previous, sent)
        and is_cut_from(old input.rest, after_code(rule, previous, sent)) {
      fails
    }
  } by {
    spec size = sent.size - shared_size(previous, sent)
    if is_cut_from(old input.rest, leb128.encoding(size)) {
      cut_number_has_no_end(old input.rest, size)
    }
  }

  if rule is :ending { return input.length_prefixed() }
  if n > u64(input.remaining()) { fail Damaged.truncated }
  input.bytes(Int(n))
}

// How many of the previous bytes the code for n keeps, which is 0 if the value is sent whole.
fn kept_size(rule: Rule, n: u64, previous: [u8]) -> Size {
  if rule is not :ending { return 0 }
  if n > u64(previous.size) { fail Damaged.ending_too_long }
  previous.size - Int(n)
}

// Returns the number that put_code was given, or none for the code 0. `skip_field` calls this too,
// so without `inline` it would be a real call in `read_field`, which would slow a reader down.
inline fn read_code(edit input: Cursor) -> u64? {
  claim if (old input.rest).starts_with([0]) {
    succeeds and result is none and old input.rest == [0] + input.rest
  }

  claim every n: u64 {
    if (old input.rest).starts_with(code_bytes(n)) {
      succeeds and result == n and old input.rest == code_bytes(n) + input.rest
    }
  }

  claim if (old input.rest).is_empty() { fails }
  claim every n: u64 {
    if is_cut_from(old input.rest, code_bytes(n)) { fails }
  } by {
    if old input.rest.size > 0 and is_cut_from(old input.rest, code_bytes(n)) {
      cut_number_has_no_end((old input.rest)[1..], (n + 1) / 128)
    }
  }

  first = input.u8()
  code = if first < 128 { i128(first) } else { i128(first - 128) + 128 * i128(input.varint()) }
  if code == 0 { return none }
  u64.of(code - 1) else fail Damaged.number_too_large
}

// ## Checking

// Moves past a field when the previous value isn't known. It fails if `read_field` would, whatever
// that value was.
internal fn skip_field(edit input: Cursor, kind: Kind, rule: Rule) {
  claim every previous: Value, sent: Value {
    if previous.fits(kind)
        and sent.fits(kind)
        and (old input.rest).starts_with(field_bytes(rule, previous, sent)) {
      succeeds and old input.rest == field_bytes(rule, previous, sent) + input.rest
    }
  } by {
    if previous is :absent | :text(_) and sent is :text(_) {
      spec kept = shared_size(bytes_of(previous), bytes_of(sent))
      text_ending.real_ending_can_end_text(bytes_of(previous), bytes_of(sent), kept)
    }
  }

  claim every previous: Value, sent: Value {
    if sent.fits(kind) and is_cut_from(old input.rest, field_bytes(rule, previous, sent)) { fails }
  }

  n = read_code(edit input) else return
  if kind == :int { return }

  ending = read_ending(edit input, rule, n)
  dropped = if rule is :ending { n } else { 0 }
  if kind == :text and not can_end_text(ending, dropped) { fail Damaged.invalid_text }
}
