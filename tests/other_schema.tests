// A reader that hears from a writer with another schema, where no proof covers that. The
// fingerprint follows the bitmap, so if their bitmaps differ in size, the reader looks for it in
// the wrong place. And two schemas can share a fingerprint.

import predictable { Field, Reader, Schema, Sequence, Value, Writer }
import random
import ./samples

test "a waiting reader doesn't join an ordinary stream with a longer or shorter bitmap" (
  seed: u64,
  first: Sequence,
) {
  (own_width, other_width) = each((8, 9), (9, 8), (1, 18), (18, 1), (0, 1), (1, 0))
  var rng = random.new(seed)
  (own, other) = (samples.schema(edit rng, own_width), samples.schema(edit rng, other_width))
  var writer = Writer.new(other, 3, first), reader = Reader.new(own)
  for record in samples.records(edit rng, other, 7) {
    expect (reader.read(writer.write(record)) catch _ { none }) is none
  }

  record = samples.records(edit rng, own, 1)[0]
  var own_writer = Writer.new(own)
  expect reader.read(own_writer.write(record)) == record
}

// The rest are the cases behind the limits in README.md. The bytes are the same, so only a change
// to the format could let a reader tell the two apart.

test "a wider schema's reset can be the very bytes of a reader's next message" {
  wide = Schema.new(List.filled_by(10, i => Field { name: "{i}", kind: :int }))
  var newcomer = Writer.new(wide, first_sequence: 3)
  reset =
    newcomer.write(List.filled_by(10, i => if i == 0 or i == 9 { Value.int(0) } else { :absent }))

  var writer = Writer.new(Schema.new([Field { name: "key", kind: :bytes }]))
  _ = writer.write([:absent])
  expect writer.write([:bytes(concat([wide.fingerprint.be_bytes(), [1, 1]]))]) == reset
}

test "a narrower schema's message can be the very bytes of a waiting reader's reset" {
  wide = Schema.new(List.filled_by(10, i => Field { name: "{i}", kind: :int }))
  var writer = Writer.new(wide, first_sequence: 3)
  reset =
    writer.write(List.filled_by(10, i => if i == 0 or i == 9 { Value.int(1) } else { :absent }))

  var other = Writer.new(Schema.new([Field { name: "key", kind: :bytes }]))
  _ = other.write([:absent])
  expect other.write([:bytes(concat([wide.fingerprint.be_bytes(), [3, 3]]))]) == reset
}

test "a sample can be chosen so that retraining changes a default, but not the fingerprint" {
  // These two words have the same CRC-32.
  untrained = Schema.new([Field { name: "venue", kind: :text }])
  before = predictable.train(untrained, [[:text("plumless")]])
  after = predictable.train(before, [[:text("buckeroo")]])

  var writer = Writer.new(before), newcomer = Writer.new(after)
  expect newcomer.write([:text("buckeroo")]) == writer.write([:text("plumless")])
}
