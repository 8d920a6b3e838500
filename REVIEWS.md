# Reviews

## 2027-01-07, at c3c2a4d
**No bug found.**

### What I tried
All of it ran from a separate project that had added the package.
- README.md's three examples print what it says.
- 15,000 streams, or about 3 million calls, against a new Python model of the writer, reader,
  receiver and trainer. They had 0 to 17 fields, extreme numbers, endings inside a character, tied
  rules, windows from 1 to 2^63 - 1, wrapping numbers, several writers, and lost, repeated, swapped
  and damaged messages. There were 65,000 skips, some at the edge of *ahead*. One answer differed,
  harmlessly: a damaged size above 2^63 fails as too large, where my model said cut short.
- A million messages, shuffled or taken from both ends, with and without a skip after each. The
  slowest took 1.7 s with a window of 100,000, and 3.5 s with the largest window. Widely spaced
  numbers and windows near a power of two were no slower. Training one field on a million floats'
  bits, or other similar keys, took under 0.3 s.

### Known gaps, for the owner to decide
I saw each of these happen. Unless it says otherwise, one int field increments by 1, record n holds
1000 + n, the writer resets every 5, and the window is 10.

1. **A restart from 0 can give a receiver wrong records, with no loss and no clash.** With resets
   every 100, one writer's 0 to 149 arrive, and then all of a restarted writer's, whose record n
   holds 5000 + n. The first 139 fail as too old, which README.md's example ignores. The next 11 are
   byte for byte repeats. Then 50 wrong records come, starting with 1150 where 5150 was written.
   The limit that numbers only go up is settled, but README.md said that this took missed messages.
2. **One damaged message can stop a receiver for good.** A text field under `:ending` holds "ab",
   "ac" and "ad". After 0 comes a copy of 2 that drops too many bytes (`01 04 0a 01 64`), which is
   held. The sound 2 then fails as a clash, and so does everything after it.
3. **A skip's number isn't checked.** Skipping through a -1 that's computed at run time panics in the
   caller, since a `Sequence` can't be negative. README.md didn't say so. After 0, skipping through
   2^62 - 1 silences the receiver for good, since even a reset numbered 2^62 is too old.
4. **After a skip, the receiver can wait for a message that it can't read.** After 0, 1, 3, 5 and 6,
   skipping through 2 returns nothing, and 4 is missing. 4 then returns just 5 and 6. This is the
   open question in NOTES.md.
5. **Small messages can take a lot of memory.** With a window of 100,000 and an unchanging 20 KB text,
   filling one gap returned 100,001 copies: 2 GB from 412 KB of messages. Under `:ending`, a value
   also grows with each message, and nothing limits it.
6. **A receiver that joins late can drop a message that it needs.** With a window of 2, the arrivals
   6, 3, 4 and 5 return just 5. 6 is reported as missing once 7 arrives. This one is settled.
7. **The format's settled limits still give wrong or repeated records, with no warning.** One
   flipped bit turned 1000 and 1001 into 936 and 937. A reader whose schema had the same fingerprint
   but another default yielded its own default. A reader given 0, 1, 0 and 1 yielded all four. A
   nine-field reset was refused by an eight-field reader when I tried it, but
   tests/other_schema.tests has wider resets that no reader could refuse.
