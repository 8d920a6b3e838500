# predictable
This Stet package makes a stream of similar records small, by leaving out every field that could
have been predicted. You give each field a rule, such as "one more than last time", or have a
trainer learn the rules from a sample. Each message then carries only the fields that broke their
rule.

A *writer* turns records into numbered messages, and a *reader* turns them back. Every so often the
writer sends a *reset*, which depends on no earlier message, so that a reader can join late or
recover from a loss. If messages can be repeated or swapped, use a *receiver* in place of the
reader.

Before you rely on it, read its [limits](#limits), [what's proved](#whats-proved) and
[what's only tested](#whats-only-tested).

## Writing and reading a stream
In your own project, run `stet add DIR feeds/predictable`, where DIR is this folder. Then save this
program as src/main.stet, and run it with `stet run src/main.stet`.

```stet
import feeds/predictable { Field, Reader, Schema, Value, Writer }

fn trade(n: Int) -> List<Value> {
  note = if n % 50 == 1 { Value.text("late") } else { :absent }
  [:int(n), :int(18_250 + n % 9), :text("ORDER-{7000 + n}"), note]
}

fn main() {
  schema = Schema.new([
    Field { name: "id", kind: :int, rule: :increment(1) },
    Field { name: "cents", kind: :int, rule: :difference },
    Field { name: "order", kind: :text, rule: :ending },
    Field { name: "note", kind: :text, rule: :default(:absent) },
  ])

  var writer = Writer.new(schema, reset_every: 100), reader = Reader.new(schema)
  for n in 0..3 {
    message = writer.write(trade(n))

    // This is none after a gap, until the next reset.
    if reader.read(message) is some(values) { Console.print("{message.size} bytes: {values}") }
  }

  // Or let the trainer choose the rules.
  trained = predictable.train(schema, List.filled_by(1000, trade), reset_every: 100)
  for field in trained.fields { Console.print("{field.name}: {field.rule}") }
}
```
```text
22 bytes: [0, 18250, "ORDER-7000", absent]
11 bytes: [1, 18251, "ORDER-7001", "late"]
6 bytes: [2, 18252, "ORDER-7002", absent]
id: increment by 1
cents: increment by 1
order: ending
note: default absent
```

A longer example sends trained rules to a reader that joins late and loses a message. Run it from
this folder with `stet run demo/main.stet`.

## The five rules
A field's kind is `:int` (64 bits), `:text` or `:bytes`, and any value may be `:absent`. Send a
decimal as its units, and a float as its bits.

| Rule | Kinds | Predicts | Otherwise sends |
|-|-|-|-|
| `:default(value)` | any | that value, which may be `:absent` | the whole value |
| `:copy`, if you name none | any | the previous value | the whole value |
| `:increment(step)` | int | the previous number plus the step | the whole number |
| `:difference` | int | the previous number | how far it moved |
| `:ending` | text, bytes | the previous value | how many bytes to drop, and the new ending |

The previous value is the one in the record just before, and in a reset it counts as absent. After
an absent value, every rule but a default predicts another. A poor rule costs bytes, and never
changes what's read.

## The calls
| Call | What it does |
|-|-|
| `Schema.new(fields)` | Fails if two fields share a name, or a rule doesn't suit its kind. |
| `Writer.new(schema, reset_every = 100, first_sequence = 0)` | Starts a stream. Its first message is a reset. |
| `writer.write(record)` | Returns the message. A record that doesn't fit the schema fails, and changes nothing. |
| `writer.write_to(edit out, record)` | Appends the message to a buffer of yours. |
| `writer.reset()` | Makes the next message a reset. |
| `Reader.new(schema)` | Joins a stream at any point, and waits for a reset. |
| `reader.read(message)` | Returns the record, or none while it waits. If it fails on a damaged message, it then waits for a reset. |
| `reader.receive(message)`, then `reader.record()` | Does the same, and lends the record without copying it. |
| `reader.sequence` | The last record's number, or none while it waits. A jump ahead shows how many were lost. |
| `Receiver.new(schema, window)` | Joins a stream at any point, and holds up to `window` messages, which is at least 1. |
| `receiver.receive(message)` | Returns the records that this releases, in order, each as a `Numbered { sequence, record }`. It fails with a `Damaged` or a `BadSequence`. |
| `receiver.missing()` | Returns the numbers between the last and the furthest held that aren't held or skipped, in order, as `Run { first, count }`. Before there's a last, none are missing. |
| `receiver.give_up()` | Goes on from each held reset in turn, and returns those records. Messages that are still ahead stay held. |
| `receiver.skip_through(number)` | Stops waiting for that number and those before it, and returns the records that this releases. It still waits at later gaps. |
| `train(schema, sample, reset_every = 100)` | Returns the schema with the cheapest rule for each field, counting the bytes in messages and not the rule's own size. In a tie, a field keeps its rule. |
| `costs(schema, sample, reset_every = 100)` | Returns the bytes that each field takes under its rule. |

## Saving a schema
A writer and its readers need the same schema. Save `schema.fields` as JSON, and load it with
`json.decode_strict`, which refuses an unknown key. Plain `json.decode` skips one, so `"Rule"` for
`"rule"` would silently give copy.

```stet
import json
import feeds/predictable { Field, Schema }

fn load_schema(saved: Str) -> Schema { Schema.new(json.decode_strict<List<Field>>(saved)) }

fn main() {
  schema = Schema.new([Field { name: "id", kind: :int, rule: :increment(1) }])
  saved = json.encode(schema.fields)
  Console.print(saved)
  Console.print("{load_schema(saved).fields[0].rule}")
}
```
```text
[{"name":"id","kind":"int","rule":{"increment":1}}]
increment by 1
```

## Putting messages back in order
A reader takes any message but the next one for a gap, unless it's a reset. It reads a repeated
reset again, with any repeats that follow it in order, so records can come twice. If a feed travels
on two lines, or a link repeats or swaps messages, give them all to one receiver as they arrive.

```stet
import feeds/predictable { BadSequence, Field, Receiver, Schema, Writer }

const slowest_lag = 2s  // How late any of your lines or resends can be.

fn main() {
  schema = Schema.new([Field { name: "id", kind: :int, rule: :increment(1) }])
  var writer = Writer.new(schema, reset_every: 5), receiver = Receiver.new(schema, window: 100)
  sent = List.filled_by(7, n => writer.write([:int(1000 + n)]))

  // Line A loses 1 and 4. Line B runs late, and loses 4 too.
  arrivals = [("A", 0), ("A", 2), ("B", 0), ("A", 3), ("B", 1), ("A", 5), ("B", 2), ("A", 6)]
  var too_old_since: MonotonicTime? = none
  for (line, n) in arrivals {
    released = receiver.receive(sent[n]) catch BadSequence.too_old {
      // A slow line does no harm. But if nothing else comes for longer, the receiver is stuck.
      since = too_old_since else Clock.monotonic()
      too_old_since = since
      if Clock.monotonic() - since > slowest_lag {
        (receiver, too_old_since) = (Receiver.new(schema, window: 100), none)
      }

      continue
    }

    too_old_since = none
    for next in released {
      Console.print("after {line}{n}, record {next.sequence}: {next.record}")
    }
  }

  // Have these resent, and pass them to `receive` like any others.
  for run in receiver.missing() { Console.print("missing {run.count} from {run.first}") }

  // Or stop waiting, as on a timer or at the stream's end.
  for next in receiver.give_up() {
    Console.print("gave up, record {next.sequence}: {next.record}")
  }
}
```
```text
after A0, record 0: [1000]
after B1, record 1: [1001]
after B1, record 2: [1002]
after B1, record 3: [1003]
missing 1 from 4
gave up, record 5: [1005]
gave up, record 6: [1006]
```

The *last* is the last record that the receiver returned, and the *latest reset* is the last reset
whose record it returned. Numbers wrap, so one is *ahead* if it's 1 to 2^62 - 1 steps after the
last, and otherwise *passed*. Before there's a last, all are ahead. A message *clashes* in three
cases:
- It has the latest reset's number, however old that is, but other bytes.
- It's a reset numbered after the latest reset, up to and including the last.
- It has the number of a held message, or of a returned one that isn't yet too old, but other bytes.

The first row that fits a message applies.

| The message | What happens |
|-|-|
| It's damaged, or is another schema's reset. | It fails as for a reader, and changes nothing, so another copy can take its place. |
| It clashes. | It fails with `:clash`, since the writer has probably restarted. All that's held is dropped, and every later message fails with `:clash`, even a damaged one. |
| It's passed, and more than a window before the last. | It fails with `:too_old`, and changes nothing. |
| It's a repeat, or its number is skipped or passed. | It's ignored. |
| It's the first reset to arrive, or directly follows the last. | It's released, and so are the held messages that follow it without a gap. |
| It directly follows the skipped numbers. | A reset is released in the same way. Any other can't be read, so it's skipped too, and the receiver carries on after it. |
| It's any other, even a reset. | It's held until it's released or passed. If more than a window are then held, the receiver goes on from the nearest held reset, or if there's none, drops the message held longest. |

Giving up abandons every gap before a held reset. If only some messages are gone for good, call
`receiver.skip_through(number)`. The number may be missing, held or beyond the furthest held.
1. It goes on from each held reset up to and including the number, as giving up does.
2. Any numbers up to and including it that are still ahead are *skipped*, and their held messages
   are dropped. That doesn't move the last, from which *ahead* and *too old* are still measured.
3. It carries on after the number, as the table says, and still waits at later gaps.

A skip never fails, and takes time only for the held messages that it releases or drops.

## Limits
**Damage**
- You have to deliver whole messages. On TCP or in a file, put a length before each, as
  `cursor.put_length_prefixed` does.
- There's no checksum on the values or the sequence number, so any bytes that happen to be a sound
  message are read as one. A flipped bit can give wrong records until the next real reset.
- A receiver may not recover even then, since real messages can clash with the damaged one. Or it
  may go on from a reset whose damaged number is far ahead, return that record under the wrong
  number, and refuse even real resets as too old. If every line keeps failing as too old for longer
  than the slowest one lags, start a new receiver, as the example does.
- An ending that doesn't fit the value before it can't be seen until its message's turn. A receiver
  then drops that message without failing, and another copy can take its place. But a sound copy
  that comes while the damaged one is still held is a clash.

**Restarts**
- When you restart or retrain, give the new writer a `first_sequence` above every number that the
  stream has used, such as the old writer's `next_sequence`. Writers start from 0 by default, and
  messages don't say who wrote them. So a reader that misses the new writer's first messages can
  otherwise take it for the old one, and yield wrong records.
- If a writer does restart at or before the last, a receiver gives a clash by the latest reset's
  number, or at once if the writer starts after that. Its messages may fail as too old until then.
  But you can still get wrong records if the message that would show the restart is lost, has the
  same bytes as the latest reset, or is another schema's reset.
- After a clash, start a new receiver only when no line or resend can still bring the old writer's
  messages. On two lines, that's when the slower one brings the new writer's first message, and no
  resend is on its way. Otherwise it would read the old writer's late messages as the new one's,
  which gives wrong records.

**Schemas**
- When you retrain, readers fail with `:other_schema` at each reset until they have the new schema.
- Start a new stream when you add or remove fields. If that changes the size of the bitmap, an old
  reader can't find the schema's fingerprint. It may wait with no error, or on rare occasions yield
  a wrong record.
- Two schemas share a fingerprint by chance about one time in four billion. Someone who chooses the
  values in your sample can make it happen, through a trained default.
- A trained default is a value from your sample, so look before you publish one. A field whose
  values never repeat, such as a secret token, often gets one of them as its default.
- Pass a saved schema's text on as it is. Some tools, such as JavaScript's `JSON.parse`, round a
  default or a step beyond 2^53, such as a float's bits. The result can still load, but as another
  schema.

**Numbers and memory**
- A negative sequence number, or a window or interval below 1, panics where you pass it.
- A skip can't be undone, so check a number that the sender gives you. After a skip through one
  that's far too high, you get nothing until the stream passes it.
- A receiver that joins late can fill its window before any reset comes, and drop a message that
  overtook that reset. It then has a gap to fill, like any other.
- Under `:ending`, each small message can add to a value, and nothing limits its size. If you don't
  trust the sender, check the records, and start a new reader or receiver if a value is too long.
- A receiver keeps only the held messages, the returned ones that aren't yet too old, the latest
  reset and the last record. But each record that it returns is a copy, and one call can return a
  window of them and one more, so small messages can take a lot of memory.

## Format and speed
A message is a bitmap of the fields that are sent, a varint with the sequence number and a reset
flag, the schema's fingerprint if it's a reset, and then those fields. The tops of src/message.stet
and src/field_codec.stet give the bytes.

On the eight-field feed in bench/main.stet, a message averages 12 bytes. Writing or reading one
takes about 0.2 µs, and training on a million records about 4 s. A receiver with a window of 100,000
takes under a second for a million short messages, or about 2 s if each window is shuffled.

## What's proved
**Reading** (src/proved_reader.stet)
- However one writer's messages are lost, repeated or reordered, and whenever a reader with the same
  schema joins, each record that it yields is exactly the one that was written, absent values
  included.
- Each of those resets yields its record, even if it's late or repeated. So does a message that
  directly follows one that has just yielded a record. No other does.
- Both rules still hold if some messages are cut short, or are resets with another schema's
  fingerprint (its CRC-32) and a bitmap of the same size. Each of those yields nothing and counts as
  a gap, and such a reset fails with `:other_schema`.
- Whatever bytes have arrived, the writer's next reset is read exactly. After a failure, a reader
  yields nothing until a reset.
- Even from damaged bytes, a record has one value for each field, absent or of that field's kind.
- No bytes can make a reader panic or hang, nor any record a writer, short of running out of memory.

**Receiving** (src/proved_receiver.stet and src/receiver.stet)
- However one writer's messages are lost, cut, repeated or reordered, and whenever you give up or
  skip, each record that a receiver with the same schema returns is exactly the one written. None
  comes twice or out of order, and after a gap nothing comes until a reset.
- Among those messages, one that's cut short fails as damaged. A whole one only fails if it's too
  old, and never as a clash.
- If that writer then restarts with the same schema, at or before the last record, and only its new
  messages arrive, all of them and in order, none gives a record. You get a clash by the time that
  it reaches the last record's number. The one exception is that it sends the latest reset again,
  byte for byte.
- In one writer's stream, once you skip through a number that's ahead of the last record, no later
  call returns that number or an earlier one, or reports it as missing. The skip itself may return
  some of them.
- After that skip, the receiver still waits at each later gap, and keeps the messages that it holds
  beyond the gap. That `missing` lists the gap is only tested.
- A skip changes nothing before the first record is returned, after a clash, or if its number is
  passed or already skipped.
- You get every record, starting with the first reset that arrives, as long as you don't give up or
  skip and nothing is lost. That means that every message since the writer started arrives whole,
  and none is overtaken by more than a window of later ones.
- Whatever bytes arrive, no more than a window of messages stay held. A failure other than a clash
  changes nothing, and after a clash every message fails as one.
- No bytes can make a receiver panic or hang, and nor can a skip through any number from 0 up, short
  of running out of memory or taking 2^63 messages.

**Writing** (src/writer.stet)
- Resets come first, at each interval and on request, and at no other time.
- A message's bitmap marks just the fields that differ from what the table of rules predicts. Only
  those are sent, in the bytes that the format gives.
- A record is refused just when it doesn't fit the schema, and then nothing changes.

**Training** (src/proved_costs.stet and predictable.stet)
- `costs` gives each field's bytes. With the bitmaps, sequence numbers and fingerprints, they add up
  to exactly what a new writer sends for the sample, at the same interval and with no requested
  resets.
- No other rules, for one field or for all, with any default or step, make that writer send fewer
  bytes than those that `train` suggests.
- A field keeps its rule unless another is cheaper. Otherwise a tie goes to copy, then difference or
  ending, then increment, then default.
- A sample is refused just when one of its records doesn't fit the schema.

**Schemas** (src/schema.stet and src/proved_schema.stet)
- `Schema.new` accepts just the fields whose names differ and whose rules suit their kinds.
- Every schema's fingerprint, trained or not, is the CRC-32 of its names, kinds and rules, in order.
- Fields that are saved as JSON read back as the same schema, with the same fingerprint, whether or
  not they're loaded strictly.

## What's only tested
- Training and making a schema never panic or hang, with up to 500,000 records or 50,001 fields.
  Their proofs only cover the calls that return.
- The JSON, the fingerprints and the messages stay as they are from one version to the next.
  tests/saved.tests pins them, and tests/model.tests is a second, plain version of the format.
- Loading a schema strictly refuses an unknown key.
- Damage such as bytes left over, a spare bit or invalid text is refused. A damaged message, a bad
  record and a bad schema each give the right failure.
- A receiver gets going after it joins late or loses a message. Giving up, a skip and a full window
  release the records that they should, and later ones keep coming.
- A receiver follows its other rules, on what's missing, dropped, ignored, too old or a clash, even
  with damage or with two writers' messages mixed. tests/receiver_model.tests is a second, plain
  version of the whole receiver.
- A receiver forgets the messages that are too old, and stays fast with a large window.
- A reader's `receive` is no slower when earlier messages have built up a long value. Its `read` is,
  and so is a receiver, since they copy the record.
- A new writer whose numbers are above the old one's never misleads a reader.
- A waiting reader doesn't join a stream whose bitmap is of another size, unless that stream's bytes
  hold the reader's own fingerprint.
- Of two equally cheap defaults or steps, the trainer suggests the one that the sample shows first.
- The reset interval is 100 unless you give one.
