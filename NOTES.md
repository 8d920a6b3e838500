# Notes

## Open questions about the spec
- **May the format change, so that a reader can always find a reset's fingerprint?** The spec puts
  the bitmap first, and its size depends on the schema. If a new writer's bitmap is longer or
  shorter than the reader's, as with 9 fields in place of 8, the reader looks for the stamp in the
  wrong place. One that's in step with the old writer can then, rarely, take the new one's reset for
  its next message and yield a wrong record, even if `first_sequence` is higher than any before
  (tests/other_schema.tests has the cases). A waiting reader can be misled too, by a value that
  holds its fingerprint. A bitmap that gave its own size would end that, but no saved stream could
  be read any more. So for now, a schema that gains or loses fields needs a new stream.
- **Is a repeated or late message a gap?** The spec only speaks of gaps. Here any message that isn't
  the next one stops the reader until a reset, and a reset is accepted whatever its number, so that
  a reader can follow a writer that has restarted. The price is that an old reset takes the reader
  back, so a replayed run of records is yielded twice, and that a link which delivers every message
  twice gets 2 records in 100 through. A reader could ignore any number that it has passed, but then
  it would never follow a writer that starts again from 0.
- **Should `Writer.new` insist on a `first_sequence`?** A reader tells a restarted or retrained
  writer from the old one only by its numbers, and those start at 0 unless you say otherwise. If the
  old writer sent 1000, and the new one sends 5000, which is lost, and then 5001, a reader yields
  1001 (tests/takeover.tests). So rules 1 and 4 are about one writer, or one that takes over with
  higher numbers. Removing the default would make callers choose, but break their code. A stream id
  would end the risk, but change the format and add bytes to every message.
- **Should a reader limit the size of a value?** The spec gives no limit, so there's none. A sender
  that never resets can grow an `:ending` field until memory runs out, however small its messages
  are. That's the one exception to rule 7. `Reader.new` could take a limit, and fail past it.
- **Does the format have to stand up to damage or an attacker?** Here it doesn't. On the README's
  feed, a third of single flipped bits yield a wrong record. And whoever chooses a sample's values
  can give a retrained schema the old fingerprint, so that old readers yield the old default
  (tests/other_schema.tests). A checksum on each message, and a cryptographic fingerprint, would
  each change the format and add bytes.
- **What does "cheapest" count?** Here it's the bytes in the messages, with resets at the interval
  that the trainer is given. The size of the rule itself isn't counted, since no message carries it.

## Rules that must always hold
1. Every record that I write is read back exactly, whatever rules I chose.
2. A value that I left out is read as absent, and never as unchanged, zero or empty.
3. A message starts with a bitmap of the fields that broke their rule, and carries only those.
4. After a gap, I get nothing until a reset. A lost message never gives me a wrong record.
5. Whenever I join, the next reset lets me in, and it's never further off than the reset interval.
6. No rule would send a field of my sample in fewer bytes than the one that the trainer suggests.
7. No bytes that arrive can crash my reader, or make it slower to receive later messages.
8. A message that's cut short never gives me a record, and nor does a reset from a writer whose
   retrained schema has another fingerprint. Each counts as a gap.
9. A schema that I saved as JSON stays readable, and keeps its fingerprint.

## Other rules
- Steps and differences wrap around at 64 bits, and the sequence number after 2^63 - 1 is 0.
- A requested reset starts the interval again.
- A difference after an absent value is measured from 0, and an ending from an empty value.
- A fingerprint covers each field's name, kind and rule, and their order. So renaming a field makes
  another schema.
- A message that's out of sequence is skipped once its number is read, so damage after that point
  isn't reported.
- If several rules beat a field's own by the same amount, the trainer prefers copy, then difference
  or ending, then increment, then default. Of two steps or two defaults, it takes the one that the
  sample shows first.
