# predictable
A Stet package that encodes a stream of similar records by leaving out every field that follows its
rule, and learns the best rule for each field from samples. Each message starts with a bitmap of the
fields that defied prediction, and carries only those. Periodic resets let late readers join, and a
receiver puts a stream back in order when its messages are repeated, swapped or resent.

Add it with `stet add DIR feeds/predictable`, where DIR is this folder.

```stet
import feeds/predictable { Field, Reader, Schema, Value, Writer }

fn trade(n: Int) -> List<Value> {
  note = if n % 50 == 1 { Value.text("late") } else { :absent }
  [:int(n), :int(18_250 + n % 9), :text("ORDER-{7000 + n}"), note]
}

fn main() {
  schema = Schema.new([
    Field { name: "id", kind: :int, rule: :increment(1) },
    Field { name: "cents", kind: :int, rule: :difference },
    Field { name: "order", kind: :text, rule: :ending },
    Field { name: "note", kind: :text, rule: :default(:absent) },
  ])

  var writer = Writer.new(schema, reset_every: 100), reader = Reader.new(schema)
  for n in 0..3 {
    message = writer.write(trade(n))

    // This is none after a gap, until the next reset.
    if reader.read(message) is some(values) { Console.print("{message.size} bytes: {values}") }
  }

  // Or let the trainer choose the rules.
  trained = predictable.train(schema, List.filled_by(1000, trade), reset_every: 100)
  for field in trained.fields { Console.print("{field.name}: {field.rule}") }
}
```
```text
22 bytes: [0, 18250, "ORDER-7000", absent]
11 bytes: [1, 18251, "ORDER-7001", "late"]
6 bytes: [2, 18252, "ORDER-7002", absent]
id: increment by 1
cents: increment by 1
order: ending
note: default absent
```

demo/main.stet goes further. It sends trained rules to a reader as JSON, joins late and loses a
message. Build and run it with `stet build demo/main.stet -o tmp/demo && tmp/demo`.

## A feed on two lines
A reader takes any message but the next one for a gap. So if a feed travels on two lines, or a link
repeats or swaps messages, give them all to one receiver as they arrive.

```stet
import feeds/predictable { BadSequence, Field, Receiver, Schema, Writer }

const slowest_lag = 2s  // How late any of your lines or resends can be.

fn main() {
  schema = Schema.new([Field { name: "id", kind: :int, rule: :increment(1) }])
  var writer = Writer.new(schema, reset_every: 5), receiver = Receiver.new(schema, window: 100)
  sent = List.filled_by(7, n => writer.write([:int(1000 + n)]))

  // Line A loses 1 and 4. Line B runs late, and loses 4 too.
  arrivals = [("A", 0), ("A", 2), ("B", 0), ("A", 3), ("B", 1), ("A", 5), ("B", 2), ("A", 6)]
  var too_old_since: MonotonicTime? = none
  for (line, n) in arrivals {
    released = receiver.receive(sent[n]) catch BadSequence.too_old {
      // A slow line does no harm. But if nothing else comes for longer, the receiver is stuck.
      since = too_old_since else Clock.monotonic()
      too_old_since = since
      if Clock.monotonic() - since > slowest_lag {
        (receiver, too_old_since) = (Receiver.new(schema, window: 100), none)
      }

      continue
    }

    too_old_since = none
    for next in released {
      Console.print("after {line}{n}, record {next.sequence}: {next.record}")
    }
  }

  // Have these resent, and pass them to `receive` like any others.
  for run in receiver.missing() { Console.print("missing {run.count} from {run.first}") }

  // Or stop waiting, as on a timer or at the stream's end.
  for next in receiver.give_up() {
    Console.print("gave up, record {next.sequence}: {next.record}")
  }
}
```
```text
after A0, record 0: [1000]
after B1, record 1: [1001]
after B1, record 2: [1002]
after B1, record 3: [1003]
missing 1 from 4
gave up, record 5: [1005]
gave up, record 6: [1006]
```

The *last* is the last record that the receiver returned. Numbers wrap, so one is *ahead* if it's 1
to 2^62 - 1 steps after the last, and otherwise *passed*. Before there's a last, all are ahead. The
*latest reset* is the last reset whose record it returned. The first row that fits a message
applies.

| The message | What happens |
|-|-|
| Damaged, or another schema's reset | It fails as for a reader, and changes nothing, so another copy can take its place. |
| It clashes: it has other bytes than the latest reset or a held or lately returned message with its number, or it's a reset numbered after the latest reset, up to and including the last | It fails with `:clash`, since the writer has probably restarted. All that's held is dropped, and every later message fails with `:clash`, even a damaged one. |
| Passed, and more than a window before the last | It fails with `:too_old`, and changes nothing. |
| A repeat, a skipped number, or any other passed number | It's ignored. |
| The first reset to arrive, or directly after the last | It's released, and so are the held messages that follow it without a gap. |
| Directly after the skipped numbers | A reset is released in the same way. Any other can't be read, so it's skipped too, and the receiver carries on after it. |
| Any other, even a reset | It's held. If more than a window are then held, the receiver goes on from the nearest held reset, or if there's none, drops the message held longest. |

A held message is dropped once its number is passed. So is one whose damage can't be seen until its
turn, which is an ending that doesn't fit the value before it. Nothing fails then, and another copy
can take its place, but only after that turn. A sound copy that comes while the damaged one is still
held has other bytes, so it's a clash, and so is everything after it.

**A receiver needs whole messages with undamaged values and numbers, and those numbers must only go
up.** One flipped bit can put a reset's number far ahead. If the receiver goes on from there, it
returns that record under the wrong number, and the real messages then fail as too old, even the
resets. So if every line keeps failing as too old for longer than the slowest one lags, start a new
receiver, as the example does.

If a writer restarts at or before the last, you get a clash by the time that it sends the latest
reset's number, or at once if it starts after that. Its messages may fail as too old until then. But
**a restart can still mislead a receiver,** if the message that would show it is lost, has the same
bytes as the latest reset, or is another schema's reset. So a new writer should still start from
higher numbers.

**After a clash, start a new receiver only when no line or resend can still bring the old writer's
messages.** On two lines, that's when the slower one brings the new writer's first message, and no
resend is still on its way. Messages don't say who wrote them, and a new receiver has nothing to
compare them with. So it would hold the old writer's late messages, and then read them as the new
writer's, which gives wrong records.

A receiver keeps only the held messages, the returned ones that aren't yet too old, the latest reset
and the last record. A million short messages take under a second with a window of 100,000, or about
2 s if each window is shuffled. Each record that it returns is a copy, and one call can return a
window of them and one more.

### Skipping what can't be resent
Giving up abandons every gap before a held reset. If only some messages are gone for good, call
`receiver.skip_through(number)`. It stops waiting for that number and those before it, and returns
the records that this releases.

```stet
import feeds/predictable { Field, Receiver, Schema, Writer }

fn main() {
  schema = Schema.new([Field { name: "id", kind: :int, rule: :increment(1) }])
  var writer = Writer.new(schema, reset_every: 5), receiver = Receiver.new(schema, window: 100)
  sent = List.filled_by(11, n => writer.write([:int(1000 + n)]))
  for n in [0, 1, 2, 3, 5, 6, 8, 9, 10] { _ = receiver.receive(sent[n]) }

  // The sender says that 4 is gone, but 7 is on its way.
  for next in receiver.skip_through(4) { Console.print("record {next.sequence}: {next.record}") }
  for run in receiver.missing() { Console.print("missing {run.count} from {run.first}") }
}
```
```text
record 5: [1005]
record 6: [1006]
missing 1 from 7
```

1. It goes on from each held reset up to and including the number, as giving up does.
2. Any numbers up to and including it that are still ahead are *skipped*, and their held messages
   are dropped. A skipped number is never missing, and its record is never returned.
3. It carries on after the number, and still waits at later gaps. Only a reset can be read after a
   skipped number, so each message that comes before one is skipped too, once it has arrived.

The number may be missing, held or beyond the furthest held. A skip never fails, and takes time only
for the held messages that it releases or drops. It does nothing before there's a last, after a
clash, or if the number is passed or already skipped.

A skip can't be undone, and it doesn't move the last, from which *ahead* and *too old* are still
measured. So check a number that the sender gives you. After a skip through one that's far too high,
you get nothing until the stream passes it.

## Rules
A field's kind is `:int` (64 bits), `:text` or `:bytes`, and any value may be `:absent`. Send a
decimal as its units, and a float as its bits.

| Rule | Kinds | Predicts | Otherwise sends |
|-|-|-|-|
| `:default(value)` | any | that value, which may be `:absent` | the whole value |
| `:copy`, if you name none | any | the previous value | the whole value |
| `:increment(step)` | int | the previous number plus the step | the whole number |
| `:difference` | int | the previous number | how far it moved |
| `:ending` | text, bytes | the previous value | how many bytes to drop, and the new ending |

The previous value is the one in the record just before, and in a reset it counts as absent. After an
absent value, every rule but a default predicts another. A poor rule costs bytes, and never changes
what's read.

## Saving a schema
Save `schema.fields` as JSON, and load it with `json.decode_strict`, which refuses an unknown key.
Plain `json.decode` skips one, so `"Rule"` for `"rule"` would silently give copy.

```stet
import json
import feeds/predictable { Field, Schema }

fn load_schema(saved: Str) -> Schema { Schema.new(json.decode_strict<List<Field>>(saved)) }

fn main() {
  schema = Schema.new([Field { name: "id", kind: :int, rule: :increment(1) }])
  saved = json.encode(schema.fields)
  Console.print(saved)
  Console.print("{load_schema(saved).fields[0].rule}")
}
```
```text
[{"name":"id","kind":"int","rule":{"increment":1}}]
increment by 1
```

**Some tools round large numbers in JSON.** JavaScript's `JSON.parse`, for one, may change a default
or a step beyond 2^53, such as a float's bits. The result can still load, but as another schema, and
a reader then fails with `:other_schema`. So pass the saved text on as it is.

## Calls
| Call | What it does |
|-|-|
| `Schema.new(fields)` | Fails if two fields share a name, or a rule doesn't suit its kind. `schema.fields` can be saved as JSON. |
| `Writer.new(schema, reset_every = 100, first_sequence = 0)` | Starts a stream. Its first message is a reset. |
| `writer.write(record)` | Returns the message. A record that doesn't fit the schema fails, and changes nothing. |
| `writer.write_to(edit out, record)` | Appends the message to a buffer of yours. |
| `writer.reset()` | Makes the next message a reset. |
| `Reader.new(schema)` | Joins a stream at any point, and waits for a reset. |
| `reader.read(message)` | Returns the record, or none while it waits. If it fails on a damaged message, it then waits for a reset. |
| `reader.receive(message)`, then `reader.record()` | Does the same, and lends the record without copying it. |
| `reader.sequence` | The last record's number, or none while it waits. A jump ahead shows how many were lost. |
| `Receiver.new(schema, window)` | Joins a stream at any point, and holds up to `window` messages, which is at least 1. |
| `receiver.receive(message)` | Returns the records that this releases, in order, each as a `Numbered { sequence, record }`. It fails with a `Damaged` or a `BadSequence`. |
| `receiver.missing()` | Returns the numbers between the last and the furthest held that aren't held or skipped, in order, as `Run { first, count }`. Before there's a last, none are missing. |
| `receiver.give_up()` | Goes on from each held reset in turn, and returns those records. Messages that are still ahead stay held. |
| `receiver.skip_through(number)` | Stops waiting for that number and those before it, and returns the records that this releases. It still waits at later gaps. |
| `train(schema, sample, reset_every = 100)` | Returns the schema with the cheapest rule for each field, counting the bytes in messages and not the rule's own size. In a tie, a field keeps its rule. |
| `costs(schema, sample, reset_every = 100)` | Returns the bytes that each field takes under its rule. |

## What's left to you
- **Deliver whole, undamaged messages.** On TCP or in a file, put a length before each, as
  `cursor.put_length_prefixed` does. There's no checksum on the values or the sequence number. A
  flipped bit can give a reader wrong records until the next reset. It can give a receiver wrong
  records too, or stop it for good, so that you have to start a new one.
- **Use a receiver if messages can be repeated or late.** To a reader, a repeat counts as a gap,
  unless it's a reset. That's read again, with any repeats that follow it in order, so records can
  come twice.
- **Limit the size of values, if you don't trust the sender.** Under `:ending`, each small message
  can add to a value, and neither a reader nor a receiver sets a limit. Check the records, and start
  a new one if a value is too long.
- **When you restart or retrain, give the new writer a `first_sequence` above every number that the
  stream has used,** such as the old writer's `next_sequence`. Writers start from 0 by default, and
  there's no stream id. So otherwise a reader that misses its first messages can take it for the
  old writer, and yield wrong records. So can a receiver, if the message that would show the restart
  is lost, has the same bytes, or is another schema's reset.
- **Give readers the new schema when you retrain.** Until then, they fail with `:other_schema` at
  each reset. A trained default is a value from your sample, so look before you publish one.
- **Start a new stream when you add or remove fields.** If that changes the size of the bitmap, an
  old reader can't find the fingerprint. It may wait with no error, or on rare occasions yield a
  wrong record.

## The format
A message is the bitmap, a varint with the sequence number and a reset flag, a CRC-32 of the schema
if it's a reset, and then the fields that are sent. The tops of src/message.stet and
src/field_codec.stet give the bytes.

On the eight-field feed in bench/main.stet, a message averages 12 bytes. Writing or receiving one
takes about 0.2 µs, and training on a million records about 4 s.

## What's proved
**Reading** (src/proved_reader.stet)
- However one writer's messages are lost, repeated or reordered, and whenever a reader with the same
  schema joins, each record that it yields is exactly the one that was written, absent values
  included.
- Each of those resets yields its record, even if it's late or repeated. So does a message that
  directly follows one that has just yielded a record. No other does.
- Both rules still hold if some messages are cut short, or are resets with another schema's
  fingerprint (its CRC-32) and a bitmap of the same size. Each of those yields nothing and counts as
  a gap, and such a reset fails with `:other_schema`.
- Whatever bytes have arrived, the writer's next reset is read exactly. After a failure, a reader
  yields nothing until a reset.
- Even from damaged bytes, a record has one value for each field, absent or of that field's kind.
- No bytes can make a reader panic or hang, nor any record a writer, short of running out of memory.

**Receiving** (src/proved_receiver.stet and src/receiver.stet)
- However one writer's messages are lost, cut, repeated or reordered, and whenever you give up or
  skip, each record that a receiver with the same schema returns is exactly the one written. None
  comes twice or out of order, and after a gap nothing comes until a reset.
- Among those messages, one that's cut short fails as damaged. A whole one only fails if it's too
  old, and never as a clash.
- If that writer then restarts with the same schema, at or before the last record, and only its new
  messages arrive, all of them and in order, none gives a record. You get a clash by the time that
  it reaches the last record's number. The one exception is that it sends the latest reset again,
  byte for byte.
- In one writer's stream, once you skip through a number that's ahead of the last record, no later
  call returns that number or an earlier one, or reports it as missing. The skip itself may return
  some of them.
- After that skip, the receiver still waits at each later gap, and keeps the messages that it holds
  beyond the gap. That `missing` lists the gap is only tested.
- A skip changes nothing before the first record is returned, after a clash, or if its number is
  passed or already skipped.
- You get every record, starting with the first reset that arrives, as long as you don't give up or
  skip and nothing is lost. That means that every message since the writer started arrives whole,
  and none is overtaken by more than a window of later ones.
- Whatever bytes arrive, no more than a window of messages stay held. A failure other than a clash
  changes nothing, and after a clash every message fails as one.
- No bytes can make a receiver panic or hang, and nor can a skip through any number from 0 up, short
  of running out of memory or taking 2^63 messages.

**Writing** (src/writer.stet)
- Resets come first, at each interval and on request, and at no other time.
- A message's bitmap marks just the fields that differ from what the table of rules predicts. Only
  those are sent, in the bytes that the format gives.
- A record is refused just when it doesn't fit the schema, and then nothing changes.

**Training** (src/proved_costs.stet and predictable.stet)
- `costs` gives each field's bytes. With the bitmaps, sequence numbers and fingerprints, they add up
  to exactly what a new writer sends for the sample, at the same interval and with no requested
  resets.
- No other rules, for one field or for all, with any default or step, make that writer send fewer
  bytes than those that `train` suggests.
- A field keeps its rule unless another is cheaper. Otherwise a tie goes to copy, then difference or
  ending, then increment, then default.
- A sample is refused just when one of its records doesn't fit the schema.

**Schemas** (src/schema.stet and src/proved_schema.stet)
- `Schema.new` accepts just the fields whose names differ and whose rules suit their kinds.
- Every schema's fingerprint, trained or not, is the CRC-32 of its names, kinds and rules, in order.
- Fields that are saved as JSON read back as the same schema, with the same fingerprint, whether or
  not they're loaded strictly.

### Where the proofs stop
- Bytes that happen to be a sound reset or next message are read as one, and a reader may then be
  wrong until a real reset. A receiver may not recover even then, since it can refuse real resets as
  too old or as a clash. Such bytes can come from a flipped bit, a second writer, or a schema whose
  bitmap is of another size.
- A negative sequence number, or a window or interval below 1, panics where you pass it. So check a
  sender's number before you skip through it.
- A receiver that joins late can fill its window before any reset comes, and drop a message that
  overtook that reset. It then has a gap to fill, like any other.
- Two schemas share a fingerprint by chance about one time in four billion. Someone who chooses the
  values in your sample can make it happen, through a trained default.
- The proofs about training and schemas cover the calls that return. That those never panic or hang
  is only tested, with samples of up to 500,000 records or 50,001 fields.

### What's only tested
- That the JSON, the fingerprints and the messages stay as they are from one version to the next.
  tests/saved.tests pins each rule with each kind, and tests/model.tests is a second, plain version
  of the format.
- That loading a schema strictly refuses an unknown key (demo/main.tests).
- Which failure is reported for a cut or otherwise damaged message, a bad record or a bad schema,
  and that damage such as bytes left over, a spare bit or invalid text is refused at all.
- That a receiver gets going after it joins late or loses a message: which records are released by
  giving up, by a skip or by a full window, and that later ones keep coming. The proofs only say
  that those it does return are right.
- A receiver's other rules: that `missing` lists exactly the gaps, what a full window drops, just
  which messages are too old or a clash, that a message with a skipped number is ignored, and what
  it does with other damage or with two writers' messages mixed. tests/receiver_model.tests is a
  second, plain version of the whole receiver, and is run both with and without skips.
- That a receiver forgets the messages that are too old, and its speed (test/large_window.stet).
- That a reader's `receive` is no slower when earlier messages have built up a long value. Its
  `read` is, and so is a receiver, since they copy the record.
- That a restarted or retrained writer never misleads a reader, if its numbers are above the old
  one's.
- That a waiting reader doesn't join a stream whose bitmap is of another size, unless that stream's
  bytes hold the reader's own fingerprint.
- Which of two equally cheap defaults or steps is suggested, and that the interval is 100 unless you
  give one.
