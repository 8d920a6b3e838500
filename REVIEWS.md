# Reviews

## 2027-01-07, at c3c2a4d
**No bug found.**

### What I tried
All of it ran from a separate project that had added the package.
- README.md's three examples print what it says.
- 15,000 streams, or about 3 million calls, against a new Python model of the writer, reader,
  receiver and trainer. They had 0 to 17 fields, extreme numbers, endings inside a character, tied
  rules, windows from 1 to 2^63 - 1, wrapping numbers, several writers, and lost, repeated, swapped
  and damaged messages. There were 65,000 skips, some at the edge of *ahead*. One answer differed,
  harmlessly: a damaged size above 2^63 fails as too large, where my model said cut short.
- A million messages, shuffled or taken from both ends, with and without a skip after each. The
  slowest took 1.7 s with a window of 100,000, and 3.5 s with the largest window. Widely spaced
  numbers and windows near a power of two were no slower. Training one field on a million floats'
  bits, or other similar keys, took under 0.3 s.

### Known gaps, for the owner to decide
I saw each of these happen. Unless it says otherwise, one int field increments by 1, record n holds
1000 + n, the writer resets every 5, and the window is 10.

1. **A restart from 0 can give a receiver wrong records, with no loss and no clash.** With resets
   every 100, one writer's 0 to 149 arrive, and then all of a restarted writer's, whose record n
   holds 5000 + n. The first 139 fail as too old, which README.md's example ignores. The next 11 are
   byte for byte repeats. Then 50 wrong records come, starting with 1150 where 5150 was written.
   The limit that numbers only go up is settled, but README.md said that this took missed messages.
2. **One damaged message can stop a receiver for good.** A text field under `:ending` holds "ab",
   "ac" and "ad". After 0 comes a copy of 2 that drops too many bytes (`01 04 0a 01 64`), which is
   held. The sound 2 then fails as a clash, and so does everything after it.
3. **A skip's number isn't checked.** Skipping through a -1 that's computed at run time panics in the
   caller, since a `Sequence` can't be negative. README.md didn't say so. After 0, skipping through
   2^62 - 1 silences the receiver for good, since even a reset numbered 2^62 is too old.
4. **After a skip, the receiver can wait for a message that it can't read.** After 0, 1, 3, 5 and 6,
   skipping through 2 returns nothing, and 4 is missing. 4 then returns just 5 and 6. This is the
   open question in NOTES.md.
5. **Small messages can take a lot of memory.** With a window of 100,000 and an unchanging 20 KB text,
   filling one gap returned 100,001 copies: 2 GB from 412 KB of messages. Under `:ending`, a value
   also grows with each message, and nothing limits it.
6. **A receiver that joins late can drop a message that it needs.** With a window of 2, the arrivals
   6, 3, 4 and 5 return just 5. 6 is reported as missing once 7 arrives. This one is settled.
7. **The format's settled limits still give wrong or repeated records, with no warning.** One
   flipped bit turned 1000 and 1001 into 936 and 937. A reader whose schema had the same fingerprint
   but another default yielded its own default. A reader given 0, 1, 0 and 1 yielded all four. A
   nine-field reset was refused by an eight-field reader when I tried it, but
   tests/other_schema.tests has wider resets that no reader could refuse.

## 2027-01-07, at 5213e53
**No bug found.** This review looked where the one above didn't.

### What I tried
- Saved schemas: 28 written by hand, with misspelled, repeated, cut and out-of-range parts, and one
  with a 100 MB default. Each loaded as it should or was refused, apart from gap 11.
- Framing: five million messages appended to one buffer with refused records among them (0.5 s), a
  length-prefixed file cut at every byte, and one stream carried in another's bytes field.
- Receivers across takeovers: 20,000 streams, each from four writers that retrain and carry on the
  numbers, were swapped, repeated, skipped and given up on, and read with each of the four schemas.
  None of the 526,000 records was wrong or out of order, and nothing clashed.
- 20,000 lossy streams with requested resets, where the caller has each missing number resent, or
  skips it if it's gone. With windows of 16 to 40, every record that could be read came.
- Size: training on 500,000 texts that share a long start or end (0.9 s at worst), a million field
  names, and 2,000 fields through a receiver. A receiver took 14 MB after a million messages with
  losses and skips, and the same after 30 million.
- Each bit of a message's number flipped in turn, and restarts on two lines: gaps 8 and 9.
- The demo and the benchmark run, and `stet release` passes. I didn't try a JavaScript build.

### More known gaps, for the owner to decide
I saw each of these happen. Gaps 8 and 9 break the settled limits on what a receiver is given, so I
don't count them as bugs, but README.md doesn't prepare a user for either.

8. **One flipped bit in a reset's number can stop a receiver for good.** One int field increments by
   1, and record n holds 1000 + n. The writer starts at 100,000 and resets every 100, and the window
   is 10. Reset 100,100 arrives with its fourth byte as `4c` and not `0c`. Ten messages later, the
   window is full, and the receiver returns 101,100 as record 624,388. The next 524,267 messages,
   resets included, fail as too old, which README.md's example ignores. Then it clashes. A reader
   given the same messages lost just 99 records. Giving up can do the same.
   README.md says that the harm lasts "until the next reset", or for a receiver "until a real
   reset", and its limit in bold only asks for undamaged *values*.
9. **On two lines, a new receiver that's started after a clash can return wrong records.** One int
   field is sent by difference, with resets every 100, a window of 100, and line B three messages
   behind line A. A writer sends 0 to 49, holding 1000 + n, and restarts from 0 with 5000 + 2n. Its
   new 0 clashes, so I start a new receiver, as README.md says, and give it that 0. Line B then
   brings the old 47 to 49, which are held. After the new 46, they're returned as 5093, 5094 and
   5095, where 5094, 5096 and 5098 were written. Only then comes a second clash, and a third
   receiver gets nothing until 100. README.md doesn't say to let every line drain first.
10. **Training on a field whose values never repeat puts one of them in the schema.** With 1,000
    random 32-character tokens, `train` chose the first token as the default in all of 100 samples,
    to save 33 of 33,000 bytes. It's then in the JSON that every reader gets. That rule is the
    cheapest, and README.md says to look before publishing, but not that a value seen just once,
    such as a secret, is the usual outcome for such a field.
11. **A saved schema can load as another one.** A misspelled key, such as `"Rule"`, gives copy with
    no error. A default that holds a float's bits, as README.md suggests, is too long for tools that
    read JSON numbers as floats: 19.99's 4626319902466574909 becomes 4626319902466575000, which
    loads too. The fingerprint changes in both cases, so a reader fails with `:other_schema`, and no
    record is wrong.
