// Puts a stream back in order, when its messages are repeated, swapped or resent.

import ./damage { Damaged }
import ./held { Held, Run }
import ./incoming { Incoming }
import ./message { Sequence, Stamp }
import ./returned { Returned }
import ./schema { Schema, Value }
import ./stream { Stream }

part receiver/releasing, receiver/terms

// How many messages a receiver may hold, and how far before its last record a message may be.
pub type Window = Int where it >= 1

// A record, with the number of its message.
pub data Numbered { sequence: Sequence, record: List<Value> }

// Reads one stream whose messages may arrive in any order, or on several lines at once. It holds
// each early message until its turn.
pub type Receiver {
  pub readonly schema: Schema,
  pub readonly window: Window,
  last: Numbered?,     // The last record that was returned.
  skipped: Sequence?,  // The furthest number that's been skipped since then.
  held: Held,
  returned: Returned,
  has_clashed: Bool,
}
  claim if @last is some(last) { @schema.accepts(last.record) }
  // No held message is passed or skipped.
  claim every sequence: Sequence {
    @held.get(sequence) is none or message.is_ahead(sequence, @last?.sequence)
  }
  claim every sequence: Sequence {
    @held.get(sequence) is none or message.is_ahead(sequence, @skipped)
  }
  // A skip needs a last record, and ends ahead of it.
  claim if @skipped is some(skipped) {
    @last is some(last) and message.is_ahead(skipped, last.sequence)
  }
  // A clash leaves nothing to release.
  claim if @has_clashed {
    @last is none and every sequence: Sequence { @held.get(sequence) is none }
  }
  // No call leaves more than a window of messages held.
  claim every pub method {
    if (old @held).count() <= old @window { @held.count() <= @window }
  }

// Why a receiver refuses a message that isn't damaged. After a clash, start a new one, but only
// when no line or resend can still bring the old writer's messages.
pub type BadSequence =
  | too_old  // Its number is more than a window before the last record's.
  | clash    // Two messages had one number. Every later message fails too.

BadSequence is Shown {
  fn text(self) -> Text {
    match self {
      :too_old => "the message is more than a window older than the last record"
      :clash => "two different messages had the same number, so the writer has probably restarted"
    }
  }
}

// A new receiver holds messages until a reset comes, so it can join a stream at any point.
pub fn Receiver.new(take schema: Schema, window: Window) -> Receiver {
  claim result.held.count() == 0 and not result.is_skipping()

  Receiver {
    schema,
    window,
    last: none,
    skipped: none,
    held: Held.new(),
    returned: Returned.new(),
    has_clashed: false,
  }
}

// Takes one whole message, and returns the records that it releases, in order. A failure changes
// nothing, unless it's a clash.
pub fn Receiver.receive(edit self, bytes: [u8]) -> List<Numbered> fails Damaged | BadSequence {
  claim never panics except [held.out_of_room]
  claim terminates
  claim @window == old @window and if @is_skipping() { (old self).is_skipping() }

  // A clash is for good, and no other failure changes anything.
  claim (fails BadSequence.clash) == @has_clashed and if old @has_clashed { @has_clashed }
  claim if fails and not @has_clashed { identical(self, old self) }

  // Its own writer's messages give exact records, and none is lost while there's room to hold it.
  // They fail only if they're cut short or too old.
  claim if succeeds { @took_in(bytes, result, old self) }
  claim if (old self).is_cut_short(bytes) { fails Damaged }
  claim if fails { (old self).may_refuse(bytes, fails BadSequence.too_old) }

  // Whoever wrote it, a passed message gives no record, and it clashes if it shows a restart.
  claim if (old self).is_from_restart(bytes) { fails BadSequence.clash }
  claim if (old self).is_passed(bytes) {
    fails BadSequence or (succeeds and result.is_empty() and identical(self, old self))
  }

  if @has_clashed { fail BadSequence.clash }

  // These steps follow the rows of README.md's table.
  stamp = @check_for_damage(bytes)
  is_too_old = @is_too_old(stamp.sequence)
  earlier = if is_too_old { none } else { @kept_message(stamp.sequence) }
  if @is_clash(stamp, bytes, earlier) { @clash() }
  if is_too_old { fail BadSequence.too_old }
  if earlier is not none or not @awaits(stamp.sequence) { return [] }

  @held.add(stamp, bytes)
  if @is_in_turn(stamp) { return @release_from(stamp.sequence) }
  if stamp.follows(@skipped) { return @carry_on() }
  if @held.count() > @window { @make_room() } else { [] }
}

// Stops waiting for what's missing, as on a timer or at a stream's end. It goes on from each held
// reset in turn, and returns those records. Messages that are still ahead stay held.
pub fn Receiver.give_up(edit self) -> List<Numbered> {
  claim never panics except [held.out_of_room]
  claim terminates
  claim @window == old @window and @has_clashed == old @has_clashed
  claim if @is_skipping() { (old self).is_skipping() }

  // The records are exact and in order.
  claim every stream: Stream {
    if (old self).is_reading(stream) { @has_returned(result, old self, stream) }
  }

  var released = List<Numbered>()
  while @nearest_reset() is some(reset) {
    decreases @held.count()

    released += @release_from(reset)
  }

  released
}

// Stops waiting for this number and those before it, as when they can't be resent, and returns the
// records that this releases. It goes on from each held reset among them, skips the rest, and still
// waits at later gaps. It does nothing before the first record, or after a clash.
pub fn Receiver.skip_through(edit self, sequence: Sequence) -> List<Numbered> {
  claim never panics except [held.out_of_room]
  claim terminates
  claim @window == old @window and @has_clashed == old @has_clashed

  // It changes nothing unless it's waiting for that number.
  claim if old @has_clashed or old @last is none or not (old self).awaits(sequence) {
    result.is_empty() and identical(self, old self)
  }

  // The records are exact and in order.
  claim every stream: Stream {
    if (old self).is_reading(stream) { @has_returned(result, old self, stream) }
  }

  // Afterward, it waits for neither that number nor an earlier one.
  claim every stream: Stream {
    if (old self).is_reading(stream)
        and old @last is some(last)
        and message.is_ahead(sequence, last.sequence) {
      @first_awaited(stream) > stream.index(sequence)
    }
  }

  // It still waits at each later gap, and keeps what's held beyond it.
  claim every stream: Stream, gap: Size {
    if (old self).has_gap(gap, stream) and stream.index(sequence) < gap {
      @waits_at(gap, old self, stream)
    }
  }

  // A clash leaves no last record.
  if @last is none or not @awaits(sequence) { return [] }

  var released = List<Numbered>()
  while @nearest_reset() is some(reset) and not message.is_ahead(reset, sequence) {
    decreases @held.count()
    invariant @last is not none

    // Each reset comes before any later gap, so the run that it starts stops there.
    invariant every stream: Stream, gap: Size {
      if (old self).has_gap(gap, stream) and stream.index(sequence) < gap {
        @waits_at(gap, old self, stream)
      }
    }

    released += @release_from(reset)
  }

  if @awaits(sequence) {
    @held.drop_passed(sequence)
    @skipped = sequence
    released += @carry_on()
  }

  released
}

// Returns the numbers between the last record and the furthest held message that aren't held or
// skipped, in order, so that they can be resent.
pub fn Receiver.missing(self) -> List<Run> {
  claim never panics
  claim terminates

  // No number that's passed or skipped is missing.
  claim every run in result, sequence: Sequence {
    if run.has(sequence) { @awaits(sequence) }
  }

  prove if @last is some(last) {
    through = @skipped else last.sequence
    @held.is_within(
      message.furthest_ahead - message.steps_between(last.sequence, through),
      message.next_sequence(through),
    )
  }

  if @last is some(last) { @held.gaps_after(@skipped else last.sequence) } else { [] }
}

// ## Deciding what to do with a message

// Returns a message's stamp, unless it has damage that can be seen now. If it can be read, that's
// any damage that a reader would find.
fn Receiver.check_for_damage(self, bytes: [u8]) -> Stamp fails Damaged {
  claim if succeeds { result == incoming.stamp_in(bytes, @schema) }

  // A sound message passes, unless it's another writer's that directly follows the last record.
  claim every stream: Stream, n: Size {
    if stream.is_sound(@schema) and stream.has_whole(n, bytes) {
      if @is_reading(stream) or not stream.stamp(n).follows(@last?.sequence) {
        succeeds and result == stream.stamp(n)
      }
    }
  }

  // One that's cut short never does.
  claim if @is_cut_short(bytes) { fails }

  opened = Incoming.open(bytes, @schema)
  if @can_read(opened.stamp) { _ = @record_in(opened) } else { opened.check_fields(@schema) }
  opened.stamp
}

// The message with this number that's held, or that was returned and isn't yet too old.
fn Receiver.kept_message(self, sequence: Sequence) -> [u8]? {
  if message.is_ahead(sequence, @last?.sequence) {
    @held.get(sequence)
  } else {
    @returned.get(sequence)
  }
}

// Whether a message can't be from the same writer as those before it. `earlier` is the one that's
// kept for its number.
fn Receiver.is_clash(self, stamp: Stamp, bytes: [u8], earlier: [u8]?) -> Bool {
  (earlier is some(kept) and kept != bytes)
    or (@last is some(last) and @returned.shows_restart(stamp, bytes, last.sequence))
}

// Drops all that the receiver has kept, and stops it for good.
fn Receiver.clash(edit self) -> never {
  self = Receiver { ..Receiver.new(@schema, @window), has_clashed: true }
  fail BadSequence.clash
}

fn Receiver.is_too_old(self, sequence: Sequence) -> Bool {
  @last is some(last) and returned.is_too_old(sequence, last.sequence, @window)
}

// Whether a number is ahead, and hasn't been skipped.
fn Receiver.awaits(self, sequence: Sequence) -> Bool {
  message.is_ahead(sequence, @last?.sequence) and message.is_ahead(sequence, @skipped)
}

// Whether a message is the first reset, or directly follows the last record. A skipped number has
// no turn, and any skip includes the one after the last record's.
fn Receiver.is_in_turn(self, stamp: Stamp) -> Bool {
  last = @last?.sequence else return stamp.is_reset
  stamp.follows(last) and @skipped is none
}

// A reset depends on no earlier record, so it can be read before its turn.
fn Receiver.can_read(self, stamp: Stamp) -> Bool { stamp.is_reset or @is_in_turn(stamp) }
