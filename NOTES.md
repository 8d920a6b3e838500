# Notes

## Open questions about the spec
None.

## Rules that must always hold
1. Every record that I write is read back exactly, whatever rules I chose. A value that I left out
   is read as absent, and never as unchanged, zero or empty.
2. A message starts with a bitmap of the fields that broke their rule, and carries only those.
3. After a gap, a reader or a receiver gives me nothing until a reset. A lost message never gives me
   a wrong record.
4. Whenever I join, the next reset lets me in, and it's never further off than the reset interval.
5. No rule would send a field of my sample in fewer bytes than the one that the trainer suggests.
6. No bytes that arrive can crash a reader or a receiver, or make a reader slower to receive later
   messages.
7. A message that's cut short never gives me a record, and nor does a reset from a writer whose
   retrained schema has another fingerprint. For a reader, each counts as a gap.
8. A schema that I saved as JSON stays readable, and keeps its fingerprint.
9. However one writer's messages are lost, cut, repeated or reordered, each record that a receiver
   returns is exactly the one written, and none comes twice or out of order. That writer's undamaged
   messages never clash, however late or often they come.
10. If every message arrives whole, never overtaken by more than a window of later ones, and I don't
    give up or skip, a receiver gives me every record from the first reset to arrive onward.
11. A receiver keeps only the held messages, the returned ones that aren't yet too old, and the
    latest reset. A million messages take seconds, even with a window of 100,000, however they
    arrive.
12. A number that I skip is never reported as missing, and its record is never returned afterward.
13. A skip never fails, and never abandons a gap after its number. Skipping a trillion numbers takes
    no longer than skipping one, apart from the held messages among them.
14. If a writer with the same schema restarts at or before my last record, and then only its
    messages arrive, all of them and in order, I get a clash before any wrong record. The one
    exception is that it sends my latest reset again, byte for byte.

## Other rules
- Steps and differences wrap around at 64 bits, and the sequence number after 2^63 - 1 is 0.
- A requested reset starts the interval again.
- A difference after an absent value is measured from 0, and an ending from an empty value.
- A reader skips a message that's out of sequence once its number is read, so damage after that
  point isn't reported.
- A receiver refuses a message on arrival if it would be damaged after any record at all.
- A repeat of a held message doesn't change how long it has been held.
- A run of missing numbers that passes 2^63 - 1 carries on from 0, as one run.
- However large its window, a receiver forgets a returned message once that number is ahead again.
- A message with a skipped number has no turn, even directly after the last record. So an ending
  that doesn't fit is ignored there, as it is for a passed number.
- A skip is forgotten once a later record is returned. Its numbers are then just passed, and can be
  used again when the numbers wrap around to them.
