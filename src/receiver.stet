// Puts a stream back in order, when its messages are repeated, swapped or resent.

import ./damage { Damaged }
import ./held { Held, Run }
import ./incoming { Incoming }
import ./inspection { Numbered }
import ./message { Sequence, Stamp }
import ./returned { Returned, Window }
import ./schema { Schema }
import ./stream { Stream }

// Reads one stream whose messages may arrive in any order, or on several lines at once. It holds
// each early message until its turn.
pub type Receiver {
  pub readonly schema: Schema,
  pub readonly window: Window,
  last: Numbered?,     // The last record that was returned.
  skipped: Sequence?,  // The furthest number that's been skipped since then.
  held: Held,
  returned: Returned,
  has_clashed: Bool,
}
  claim inspection.fits(@last, @schema)
  claim every sequence: Sequence {
    @held.get(sequence) is none or message.is_ahead(sequence, @last?.sequence)
  }
  claim every sequence: Sequence {
    @held.get(sequence) is none or message.is_ahead(sequence, @skipped)
  }
  claim if @skipped is some(skipped) {
    @last is some(last) and message.is_ahead(skipped, last.sequence)
  }
  claim if @has_clashed {
    @last is none and every sequence: Sequence { @held.get(sequence) is none }
  }
  claim every pub method {
    if (old @held).count() <= old @window { @held.count() <= @window }
  }

// Why a receiver refuses a message that isn't damaged. After a clash, start a new one, but only
// when no line or resend can still bring the old writer's messages.
pub type BadSequence =
  | too_old  // Its number is more than a window before the last record's.
  | clash    // Two messages had one number. Every later message fails too.

BadSequence is Shown {
  fn text(self) -> Text {
    match self {
      :too_old => "the message is more than a window older than the last record"
      :clash => "two different messages had the same number, so the writer has probably restarted"
    }
  }
}

// A new receiver holds messages until a reset comes, so it can join a stream at any point.
pub fn Receiver.new(take schema: Schema, window: Window) -> Receiver {
  claim result.held.count() == 0 and not result.is_skipping()

  Receiver {
    schema,
    window,
    last: none,
    skipped: none,
    held: Held.new(),
    returned: Returned.new(),
    has_clashed: false,
  }
}

// Takes one whole message, and returns the records that it releases, in order. A failure changes
// nothing, unless it's a clash.
pub fn Receiver.receive(edit self, bytes: [u8]) -> List<Numbered> fails Damaged | BadSequence {
  claim never panics except [held.out_of_room]
  claim terminates
  claim if fails and not @has_clashed { identical(self, old self) }
  claim @window == old @window
  claim if @has_clashed or old @has_clashed { fails BadSequence.clash }
  claim if fails BadSequence.clash { @has_clashed }
  claim if @is_skipping() { (old self).is_skipping() }
  claim every stream: Stream, n: Size {
    if (old self).is_reading(stream) and stream.has_cut(n, bytes) {
      fails Damaged and identical(self, old self)
    }
  }

  claim every stream: Stream, n: Size {
    if (old self).is_reading(stream) and n < stream.sent.size and bytes == stream.sent[n].bytes {
      if succeeds {
        @has_returned(result, old self, stream)
      } else {
        fails BadSequence.too_old
          and n + @window + 1 < @position(stream)
          and identical(self, old self)
      }
    }
  }

  claim every stream: Stream, n: Size {
    if succeeds
        and (old self).is_reading(stream)
        and n < stream.sent.size
        and bytes == stream.sent[n].bytes
        and (old self).has_room_for(n, stream)
        and not (old self).is_skipping() {
      @lost_nothing(n, result, old self, stream)
    }
  }

  // This stream needn't be the one that the receiver has been reading.
  claim every stream: Stream, n: Size {
    if stream.is_sound(old @schema) and n < stream.sent.size and bytes == stream.sent[n].bytes {
      if old @last is some(last) and not message.is_ahead(stream.sequence(n), last.sequence) {
        if (old @returned).shows_restart(stream.stamp(n), bytes, last.sequence) {
          fails BadSequence.clash
        } else {
          fails BadSequence or (succeeds and result.is_empty() and identical(self, old self))
        }
      }
    }
  }

  if @has_clashed { fail BadSequence.clash }

  // After a skip, the number that follows the last record's is checked like a passed one.
  stamp = if @skipped is none {
    inspection.check(bytes, @schema, @last)
  } else {
    inspection.check(bytes, @schema, none)
  }

  last = @last?.sequence
  if last is some(sequence) {
    if @returned.shows_restart(stamp, bytes, sequence) { @clash() }
    if returned.is_too_old(stamp.sequence, sequence, @window) { fail BadSequence.too_old }
  }

  if (@held.get(stamp.sequence) else @returned.get(stamp.sequence)) is some(earlier) {
    if earlier == bytes { return [] }
    @clash()
  }

  if not @awaits(stamp.sequence) { return [] }

  @held.add(stamp, bytes)
  if stamp.follows(last) or (stamp.is_reset and last is none) {
    return @release_from(stamp.sequence)
  }

  if stamp.follows(@skipped) { return @carry_on() }

  if @held.count() > @window {
    if @nearest_reset() is some(reset) { return @release_from(reset) }
    @held.drop_longest_held()
  }

  []
}

// Stops waiting for what's missing, as on a timer or at a stream's end. It goes on from each held
// reset in turn, and returns those records. Messages that are still ahead stay held.
pub fn Receiver.give_up(edit self) -> List<Numbered> {
  claim never panics except [held.out_of_room]
  claim terminates
  claim @window == old @window and @has_clashed == old @has_clashed
  claim if @is_skipping() { (old self).is_skipping() }
  claim every stream: Stream {
    if (old self).is_reading(stream) { @has_returned(result, old self, stream) }
  }

  var released = List<Numbered>()
  while @nearest_reset() is some(reset) {
    decreases @held.count()

    released += @release_from(reset)
  }

  released
}

// Stops waiting for this number and those before it, as when they can't be resent, and returns the
// records that this releases. It goes on from each held reset among them, skips the rest, and still
// waits at later gaps. It does nothing before the first record, or after a clash.
pub fn Receiver.skip_through(edit self, sequence: Sequence) -> List<Numbered> {
  claim never panics except [held.out_of_room]
  claim terminates
  claim @window == old @window and @has_clashed == old @has_clashed
  claim if old @has_clashed or old @last is none or not (old self).awaits(sequence) {
    result.is_empty() and identical(self, old self)
  }

  claim every stream: Stream {
    if (old self).is_reading(stream) { @has_returned(result, old self, stream) }
  }

  claim every stream: Stream {
    if (old self).is_reading(stream)
        and old @last is some(last)
        and message.is_ahead(sequence, last.sequence) {
      @first_awaited(stream) > stream.index(sequence)
    }
  }

  claim every stream: Stream, gap: Size {
    if (old self).has_gap(gap, stream) and stream.index(sequence) < gap {
      @waits_at(gap, old self, stream)
    }
  }

  // A clash leaves no last record.
  if @last is none or not @awaits(sequence) { return [] }

  var released = List<Numbered>()
  while @nearest_reset() is some(reset) and not message.is_ahead(reset, sequence) {
    decreases @held.count()
    invariant @last is not none
    invariant every stream: Stream, gap: Size {
      if (old self).has_gap(gap, stream) and stream.index(sequence) < gap {
        @waits_at(gap, old self, stream)
      }
    }

    released += @release_from(reset)
  }

  if @awaits(sequence) {
    @held.drop_passed(sequence)
    @skipped = sequence
    released += @carry_on()
  }

  released
}

// Returns the numbers between the last record and the furthest held message that aren't held or
// skipped, in order, so that they can be resent.
pub fn Receiver.missing(self) -> List<Run> {
  claim never panics
  claim terminates
  claim every run in result, sequence: Sequence {
    if run.has(sequence) { @awaits(sequence) }
  }

  prove if @last is some(last) {
    through = @skipped else last.sequence
    @held.is_within(
      message.furthest_ahead - message.steps_between(last.sequence, through),
      message.next_sequence(through),
    )
  }

  if @last is some(last) { @held.gaps_after(@skipped else last.sequence) } else { [] }
}

// Drops all that the receiver has kept, and stops it for good.
fn Receiver.clash(edit self) -> never {
  self = Receiver { ..Receiver.new(@schema, @window), has_clashed: true }
  fail BadSequence.clash
}

// Whether a number is ahead, and hasn't been skipped.
fn Receiver.awaits(self, sequence: Sequence) -> Bool {
  message.is_ahead(sequence, @last?.sequence) and message.is_ahead(sequence, @skipped)
}

// The first reset is released at once, so none is held before there's a last record.
fn Receiver.nearest_reset(self) -> Sequence? { @held.nearest_reset(try @last?.sequence) }

// Goes through the held messages that directly follow the skipped numbers. Those before a reset can
// never be read, so they're skipped too.
fn Receiver.carry_on(edit self) -> List<Numbered> {
  claim if old @skipped is some(skipped)
      and (old @held).get(message.next_sequence(skipped)) is not none {
    @held.count() < (old @held).count()
  }

  claim @held.count() <= (old @held).count()
  claim @window == old @window and @has_clashed == old @has_clashed
  claim every stream: Stream {
    if (old self).is_reading(stream) { @has_returned(result, old self, stream) }
  }

  claim every stream: Stream, gap: Size {
    if (old self).has_gap(gap, stream) { @waits_at(gap, old self, stream) }
  }

  while @skipped is some(skipped) {
    decreases @held.count()
    invariant identical(self, old self) or @held.count() < (old @held).count()

    next = message.next_sequence(skipped)
    if @nearest_reset() == next { return @release_from(next) }
    if @held.remove(next) is none { break }
    @skipped = next
  }

  []
}

// Releases a held message, and those that follow it without a gap.
fn Receiver.release_from(edit self, first: Sequence) -> List<Numbered> {
  claim if (old @held).get(first) is not none { @held.count() < (old @held).count() }
  claim @held.count() <= (old @held).count()
  claim @window == old @window and @has_clashed == old @has_clashed
  claim @skipped == if result.is_empty() { old @skipped } else { none }
  claim if old @last is not none { @last is not none }
  claim every stream: Stream {
    if (old self).is_reading(stream) { @has_returned(result, old self, stream) }
  }

  claim every stream: Stream {
    if (old self).is_reading(stream) and (old self).can_release(first, stream) {
      result.size > 0
        and @released_run(stream.index(first), result, old self, stream)
        and not @holds(@position(stream), stream)
    }
  }

  claim every stream: Stream, gap: Size {
    if (old self).has_gap(gap, stream) and stream.index(first) <= gap {
      @waits_at(gap, old self, stream)
    }
  }

  var released = List<Numbered>(), sequence = first
  loop {
    decreases @held.count()
    invariant if released.is_empty() {
      sequence == first and identical(self, old self)
    } else {
      @held.count() < (old @held).count()
    }

    invariant every stream: Stream {
      if (old self).is_reading(stream) { @has_returned(released, old self, stream) }
    }

    invariant every stream: Stream {
      if (old self).is_reading(stream) and released.size > 0 {
        @released_run(stream.index(first), released, old self, stream)
          and stream.index(sequence) == @position(stream)
          and @last is not none
      }
    }

    released.push(@release(sequence) else return released)
    sequence = message.next_sequence(sequence)
  }
}

// Makes a held message's record the last, and returns it. Damage that's only seen now costs just
// this message, and leaves its place for another copy.
fn Receiver.release(edit self, sequence: Sequence) -> Numbered? {
  claim if (old @held).get(sequence) is none {
    result is none and @held.count() == (old @held).count()
  } else {
    @held.count() < (old @held).count()
  }

  claim @window == old @window and @has_clashed == old @has_clashed
  claim @skipped == if result is none { old @skipped } else { none }
  claim if old @last is not none { @last is not none }
  claim every stream: Stream {
    if (old self).is_reading(stream) {
      (n, due) = (stream.index(sequence), (old self).position(stream))
      @is_reading(stream)
        and if result is some(numbered) {
          numbered.sequence == sequence
            and stream.has_record(sequence, numbered.record)
            and (n == due or (n > due and stream.sent[n].is_reset))
            and n >= (old self).first_awaited(stream)
            and @position(stream) == n + 1
        } else {
          @position(stream) == due
        }
    }
  }

  claim every stream: Stream {
    if (old self).is_reading(stream) {
      (result is not none) == (old self).can_release(sequence, stream)
        and every k in 0..stream.sent.size {
          @holds(k, stream)
            == ((old self).holds(k, stream)
              and if result is none {
                k != stream.index(sequence)
              } else {
                k > stream.index(sequence)
              })
        }
    }
  }

  bytes = try @held.remove(sequence)
  opened = Incoming.open(bytes, @schema) catch _ { return none }
  stamp = opened.stamp
  last = try (inspection.decode(opened, @schema, @last) catch _ { none })
  @held.drop_passed(last.sequence)
  @returned.add(stamp, bytes, @window)
  @last = last
  @skipped = none
  last
}

// ## Terms for the claims

internal spec fn Receiver.is_skipping(self) -> Bool { @skipped is not none }

// Whether all that the receiver knows came from this stream.
internal spec fn Receiver.is_reading(self, stream: Stream) -> Bool {
  not @has_clashed
    and inspection.is_reading(stream, @schema, @last)
    and every sequence: Sequence {
      if @held.get(sequence) is some(bytes) { stream.has_message(sequence, bytes) }
    }
    and every sequence: Sequence {
      if @returned.get(sequence) is some(bytes) {
        stream.has_message(sequence, bytes) and stream.index(sequence) < @position(stream)
      }
    }
    and if @returned.latest_reset is some(reset) {
      stream.has_message(reset.sequence, reset.bytes)
        and stream.is_latest_reset(stream.index(reset.sequence), @position(stream))
    } else {
      @last is none
    }
}

// The index of the message after the last record's, or 0 before there's a last.
internal spec fn Receiver.position(self, stream: Stream) -> Int {
  if @last is some(last) { stream.index(last.sequence) + 1 } else { 0 }
}

// The index of the first message that's neither passed nor skipped.
internal spec fn Receiver.first_awaited(self, stream: Stream) -> Int {
  if @skipped is some(skipped) { stream.index(skipped) + 1 } else { @position(stream) }
}

// Whether these records lead from where `before` was to where this receiver is. Each is one that
// was written and not skipped, and comes directly after the one before it, or else is a later
// reset. No skip is undone.
internal spec fn Receiver.has_returned(
  self,
  records: [Numbered],
  before: Receiver,
  stream: Stream,
) -> Bool {
  start = before.position(stream)
  @is_reading(stream)
    and @position(stream) == position_after(records, records.size, start, stream)
    and @first_awaited(stream) >= before.first_awaited(stream)
    and every i, numbered in records {
      (n, due) = (stream.index(numbered.sequence), position_after(records, i, start, stream))
      stream.has_record(numbered.sequence, numbered.record)
        and n >= before.first_awaited(stream)
        and (n == due or (n > due and stream.sent[n].is_reset))
    }
}

internal spec fn position_after(
  records: [Numbered],
  count: Int,
  start: Int,
  stream: Stream,
) -> Int {
  require 0 <= count <= records.size

  if count == 0 { start } else { stream.index(records[count - 1].sequence) + 1 }
}

// Whether message n is held.
internal spec fn Receiver.holds(self, n: Int, stream: Stream) -> Bool {
  0 <= n < stream.sent.size and @held.get(stream.sequence(n)) is not none
}

// Whether message n is neither passed, skipped nor held.
spec fn Receiver.has_gap(self, n: Int, stream: Stream) -> Bool {
  @is_reading(stream) and @first_awaited(stream) <= n < stream.sent.size and not @holds(n, stream)
}

// Whether that's still a gap, and just the same messages are held after it as `before` held.
spec fn Receiver.waits_at(self, gap: Int, before: Receiver, stream: Stream) -> Bool {
  @has_gap(gap, stream)
    and every k in gap..stream.sent.size { @holds(k, stream) == before.holds(k, stream) }
}

spec fn Receiver.can_release(self, sequence: Sequence, stream: Stream) -> Bool {
  n = stream.index(sequence)
  @holds(n, stream) and (n == @position(stream) or stream.sent[n].is_reset)
}

// Whether these are the records from message `start` on, and just the later messages are still
// held.
spec fn Receiver.released_run(
  self,
  start: Int,
  records: [Numbered],
  before: Receiver,
  stream: Stream,
) -> Bool {
  @position(stream) == start + records.size
    and every i, numbered in records { stream.index(numbered.sequence) == start + i }
    and every k in 0..stream.sent.size {
      @holds(k, stream) == (before.holds(k, stream) and k >= @position(stream))
    }
}

// Whether message n can arrive without more than a window being held.
internal spec fn Receiver.has_room_for(self, n: Int, stream: Stream) -> Bool {
  @held.count() < @window or @holds(n, stream) or n <= @position(stream)
}

// Whether this is what `before` becomes if message n is released or held, and no other is dropped
// or skipped, apart from those before the first reset.
internal spec fn Receiver.lost_nothing(
  self,
  n: Int,
  records: [Numbered],
  before: Receiver,
  stream: Stream,
) -> Bool {
  require 0 <= n < stream.sent.size

  due = before.position(stream)
  is_released = n == due or (due == 0 and stream.sent[n].is_reset)
  (if is_released and not before.holds(n, stream) {
    records.size > 0
      and @position(stream) == n + records.size
      and not @holds(@position(stream), stream)
      and every i, numbered in records { stream.index(numbered.sequence) == n + i }
  } else {
    records.size == 0 and @position(stream) == due
  })
    and every k in 0..stream.sent.size {
      @holds(k, stream) == ((k == n or before.holds(k, stream)) and k >= @position(stream))
    }
}

// If every held message is in a list that has another too, there's room for one more.
internal proof fn Receiver.holds_fewer_than(self, indexes: [Int], spare: Int, stream: Stream) {
  require @is_reading(stream),
    indexes.has(spare),
    0 <= spare < stream.sent.size,
    not @holds(spare, stream)
  require every k in 0..stream.sent.size {
    if @holds(k, stream) { indexes.has(k) }
  }

  claim @held.count() < indexes.size

  sequences = @held.sequences() + [stream.sequence(spare)]
  pigeonhole(sequences, sequence => stream.index(sequence), indexes)
}
