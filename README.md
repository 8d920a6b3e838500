# predictable
A Stet package that encodes a stream of similar records by leaving out every field that follows its
rule, and learns the best rule for each field from samples. Each message starts with a bitmap of the
fields that defied prediction, and carries only those. Periodic resets let late readers join.

Add it with `stet add DIR feeds/predictable`, where DIR is this folder.

```stet
import feeds/predictable { Field, Reader, Schema, Value, Writer }

fn trade(n: Int) -> List<Value> {
  note = if n % 50 == 1 { Value.text("late") } else { :absent }
  [:int(n), :int(18_250 + n % 9), :text("ORDER-{7000 + n}"), note]
}

fn main() {
  schema = Schema.new([
    Field { name: "id", kind: :int, rule: :increment(1) },
    Field { name: "cents", kind: :int, rule: :difference },
    Field { name: "order", kind: :text, rule: :ending },
    Field { name: "note", kind: :text, rule: :default(:absent) },
  ])

  var writer = Writer.new(schema, reset_every: 100), reader = Reader.new(schema)
  for n in 0..3 {
    message = writer.write(trade(n))

    // This is none after a gap, until the next reset.
    if reader.read(message) is some(values) { Console.print("{message.size} bytes: {values}") }
  }

  // Or let the trainer choose the rules.
  trained = predictable.train(schema, List.filled_by(1000, trade), reset_every: 100)
  for field in trained.fields { Console.print("{field.name}: {field.rule}") }
}
```
```text
22 bytes: [0, 18250, "ORDER-7000", absent]
11 bytes: [1, 18251, "ORDER-7001", "late"]
6 bytes: [2, 18252, "ORDER-7002", absent]
id: increment by 1
cents: increment by 1
order: ending
note: default absent
```

demo/main.stet goes further. It sends trained rules to a reader as JSON, joins late and loses a
message. Build and run it with `stet build demo/main.stet -o tmp/demo && tmp/demo`.

## Rules
A field's kind is `:int` (64 bits), `:text` or `:bytes`, and any value may be `:absent`. Send a
decimal as its units, and a float as its bits.

| Rule | Kinds | Predicts | Otherwise sends |
|-|-|-|-|
| `:default(value)` | any | that value, which may be `:absent` | the whole value |
| `:copy`, if you name none | any | the previous value | the whole value |
| `:increment(step)` | int | the previous number plus the step | the whole number |
| `:difference` | int | the previous number | how far it moved |
| `:ending` | text, bytes | the previous value | how many bytes to drop, and the new ending |

The previous value is the one in the record just before, and in a reset it counts as absent. After an
absent value, every rule but a default predicts another. A poor rule costs bytes, and never changes
what's read.

## Calls
| Call | What it does |
|-|-|
| `Schema.new(fields)` | Fails if two fields share a name, or a rule doesn't suit its kind. `schema.fields` can be saved as JSON. |
| `Writer.new(schema, reset_every = 100, first_sequence = 0)` | Starts a stream. Its first message is a reset. |
| `writer.write(record)` | Returns the message. A record that doesn't fit the schema fails, and changes nothing. |
| `writer.write_to(edit out, record)` | Appends the message to a buffer of yours. |
| `writer.reset()` | Makes the next message a reset. |
| `Reader.new(schema)` | Joins a stream at any point, and waits for a reset. |
| `reader.read(message)` | Returns the record, or none while it waits. If it fails on a damaged message, it then waits for a reset. |
| `reader.receive(message)`, then `reader.record()` | Does the same, and lends the record without copying it. |
| `reader.sequence` | The latest record's number, or none while it waits. A jump ahead shows how many were lost. |
| `train(schema, sample, reset_every = 100)` | Returns the schema with the cheapest rule for each field. In a tie, a field keeps its rule. |
| `costs(schema, sample, reset_every = 100)` | Returns the bytes that each field takes under its rule. |

## What's left to you
- **Deliver whole, undamaged messages.** On TCP or in a file, put a length before each, as
  `cursor.put_length_prefixed` does. There's no checksum on the values, so a flipped bit can give
  wrong records until the next reset.
- **Drop repeated messages before they reach the reader.** A repeat counts as a gap, unless it's a
  reset. That's read again, with any repeats that follow it in order, so records can come twice.
- **Limit the size of values, if you don't trust the sender.** Under `:ending`, each small message
  can add to a value, and the reader sets no limit. Check `reader.record()`, and start a new reader
  if a value is too long.
- **When you restart or retrain, give the new writer a `first_sequence` above every number that the
  stream has used,** such as the old writer's `next_sequence`. Otherwise a reader that misses its
  first messages can take it for the old writer, and yield wrong records.
- **Give readers the new schema when you retrain.** Until then, they fail with `:other_schema` at
  each reset. A trained default is a value from your sample, so look before you publish one.
- **Start a new stream when you add or remove fields.** If that changes the size of the bitmap, an
  old reader can't find the fingerprint. It may wait with no error, or on rare occasions yield a
  wrong record.

## The format
A message is the bitmap, a varint with the sequence number and a reset flag, a CRC-32 of the schema
if it's a reset, and then the fields that are sent. The tops of src/message.stet and
src/field_codec.stet give the bytes.

On the eight-field feed in bench/main.stet, a message averages 12 bytes. Writing or receiving one
takes about 0.2 µs, and training on a million records about 4 s.

## What's proved
**Reading** (src/proved.stet)
- However one writer's messages are lost, repeated or reordered, and whenever a reader with the same
  schema joins, each record that it yields is exactly the one that was written, absent values
  included. It yields a record just when its message is a reset, even a late or repeated one, or
  directly follows the one that it has just yielded.
- That still holds if some of those messages are cut short, or if resets with another fingerprint
  and a bitmap of the same size arrive among them. Each yields nothing and counts as a gap, and such
  a reset fails with `:other_schema`.
- Whatever bytes have arrived, the writer's next reset is read exactly. After a failure, a reader
  yields nothing until a reset.
- Even from damaged bytes, a record has one value for each field, absent or of that field's kind.
- No bytes can make a reader panic or hang, nor any record a writer, short of running out of memory.

**Writing** (src/writer.stet)
- Resets come first, at each interval and on request, and at no other time.
- A message's bitmap marks just the fields that differ from what the table of rules predicts. Only
  those are sent, in the bytes that the format gives.
- A record is refused just when it doesn't fit the schema, and then nothing changes.

**Training** (src/proved_costs.stet and predictable.stet)
- `costs` gives each field's bytes. With the bitmaps, stamps and fingerprints, they add up to
  exactly what a new writer sends for the sample, at the same interval and with no requested resets.
- No other rules, for one field or for all, with any default or step, make that writer send fewer
  bytes than those that `train` suggests.
- A field keeps its rule unless another is cheaper. Otherwise a tie goes to copy, then difference or
  ending, then increment, then default.
- A sample is refused just when one of its records doesn't fit the schema.

**Schemas** (src/schema.stet and src/proved.stet)
- `Schema.new` accepts just the fields whose names differ and whose rules suit their kinds.
- Every schema's fingerprint, trained or not, is the CRC-32 of its names, kinds and rules, in order.
- Fields that are saved as JSON read back as the same schema, with the same fingerprint.

### Where the proofs stop
- Bytes that happen to be a sound reset or next message are read as one, and the reader may then be
  wrong until a real reset. They can come from a flipped bit, a second writer, or a schema whose
  bitmap is of another size.
- Two schemas share a fingerprint by chance about one time in four billion. Someone who chooses the
  values in your sample can make it happen, through a trained default.
- The proofs about training and schemas cover the calls that return. That those never panic or hang
  is only tested, with samples of up to 500,000 records or 50,001 fields.

### What's only tested
- That the JSON, the fingerprints and the messages stay as they are from one version to the next.
  tests/saved.tests pins each rule with each kind, and tests/model.tests is a second, plain version
  of the format.
- Which failure is reported for a cut or otherwise damaged message, a bad record or a bad schema,
  and that damage such as bytes left over, a spare bit or invalid text is refused at all.
- That `receive` is no slower when earlier messages have built up a long value. `read` is, since it
  copies the record.
- That a restarted or retrained writer never misleads a reader, if its numbers are above the old
  one's.
- That a waiting reader doesn't join a stream whose bitmap is of another size, unless that stream's
  bytes hold the reader's own fingerprint.
- Which of two equally cheap defaults or steps is suggested, and that the interval is 100 unless you
  give one.
