fn sent(rule: Rule, previous: Value, value: Value) -> List<u8> {
  var out = List<u8>()
  put_field(edit out, rule, previous, value)
  out
}

fn received(kind: Kind, rule: Rule, previous: Value, bytes: [u8]) -> Value {
  var input = cursor.new(bytes), value = copy previous
  read_field(edit input, kind, rule, edit value) catch cursor.Error(e) {
    fail damage.of_cursor_error(e)
  }

  expect input.is_at_end()
  value
}

test "what each rule predicts" {
  expect is_predicted(:default(:int(7)), :int(3), :int(7))
  expect not is_predicted(:default(:int(7)), :int(3), :int(3))
  expect is_predicted(each(Rule.copy, Rule.difference), :int(3), :int(3))
  expect is_predicted(:ending, :text("a"), :text("a"))
  expect is_predicted(:increment(-2), :int(3), :int(1))
  expect not is_predicted(:increment(-2), :int(3), :int(3))
  expect is_predicted(:increment(1), :int(Int.max_value()), :int(Int.min_value()))
  expect is_predicted(:increment(1), :absent, :absent)
  expect not is_predicted(:increment(1), :absent, :int(1))
}

test "a value is predicted just when the reader would guess it" (rule: Rule, a: Value, b: Value) {
  var guess = copy a
  predict(rule, edit guess)
  expect is_predicted(rule, a, guess)
  expect is_predicted(rule, a, b) == (b == guess)
}

test "the format, worked by hand" {
  expect sent(:copy, :int(5), :absent) == [0]
  expect sent(:copy, :int(5), :int(0)) == [1]
  expect sent(:copy, :int(5), :int(63)) == [127]
  expect sent(:copy, :int(5), :int(-64)) == [0x80, 1]
  expect sent(:difference, :int(1000), :int(999)) == [2]
  expect sent(:difference, :absent, :int(2)) == [5]
  expect sent(:copy, :text("a"), :text("")) == [1]
  expect sent(:copy, :text("ab"), :text("ac")) == [3, 'a', 'c']
  expect sent(:ending, :text("ABCD"), :text("ABX")) == [3, 1, 'X']
  expect sent(:ending, :absent, :bytes([9])) == [1, 1, 9]
}

test "the smallest number has a code of 65 bits" {
  expect sent(:copy, :absent, :int(Int.min_value())) == List.filled(9, u8(0x80)) + [2]
}

fn extreme_numbers() -> List<Value> {
  [:absent, :int(Int.min_value()), :int(-1), :int(0), :int(1), :int(Int.max_value())]
}

test "any number can follow any other" {
  rule = each(Rule.copy, Rule.difference, Rule.increment(1))
  previous = each(extreme_numbers())
  value = each(extreme_numbers())
  expect received(:int, rule, previous, sent(rule, previous, value)) == value
}

test "any text can follow any other" (a: Text, b: Text, shared: Text) {
  rule = each(Rule.copy, Rule.ending)
  (previous, value) = (Value.text(shared + a), Value.text(shared + b))
  expect received(:text, rule, previous, sent(rule, previous, value)) == value
}

test "an ending can start inside a character" {
  bytes = sent(:ending, :text("café"), :text("cafè"))
  expect bytes == [2, 1, 0xa8]
  expect received(:text, :ending, :text("café"), bytes) == :text("cafè")
}

test "wherever an ending starts, it's accepted just when the whole text is valid" {
  previous = "aé€😀"
  for kept in 0..=previous.size {
    // These finish characters of each size, or break them, or add whole ones.
    for ending in List.filled_by(previous.size + 1, at => copy previous.bytes[at..]) {
      bytes = concat([[u8(previous.size - kept + 1), u8(ending.size)], ending])
      if concat([previous.bytes[..kept], ending]).into_text() is some(text) {
        expect received(:text, :ending, :text(previous), bytes) == :text(text)
      } else {
        expect received(:text, :ending, :text(previous), bytes) fails Damaged.invalid_text
      }
    }
  }
}

test "a damaged field is refused" {
  expect received(:int, :copy, :absent, []) fails Damaged.truncated
  expect received(:int, :copy, :absent, [0x80]) fails Damaged.truncated
  expect received(
    :int,
    :copy,
    :absent,
    [u8(0x81)] + List.filled(8, u8(0x80)) + [2],
  ) fails Damaged.number_too_large
  expect received(:bytes, :copy, :absent, [3, 'a']) fails Damaged.truncated
  expect received(:bytes, :copy, :absent, List.filled(9, u8(0xff)) + [1]) fails Damaged.truncated
  expect received(:text, :copy, :absent, [2, 0xff]) fails Damaged.invalid_text
  expect received(:text, :ending, :text("é"), [2, 0]) fails Damaged.invalid_text
  expect received(:text, :ending, :text("a"), [3, 0]) fails Damaged.ending_too_long
}
