// Puts a stream back in order, when its messages are repeated, swapped or resent.

import ./damage { Damaged }
import ./held { Held, Run }
import ./inspection { Numbered }
import ./message { Sequence, Stamp }
import ./returned { Returned, Window }
import ./schema { Schema }

// The receiving end of one stream, which may arrive on several lines at once.
pub type Receiver {
  pub readonly schema: Schema,
  pub readonly window: Window,
  last: Numbered?,  // The last record that was returned.
  held: Held,
  returned: Returned,
  has_clashed: Bool,
}
  claim inspection.fits(@last, @schema)

// Why a receiver refuses a message that isn't damaged.
pub type BadSequence =
  | too_old  // Its number is more than a window before the last record's.
  | clash    // Two messages had one number. Every later message fails too, so start a new receiver.

BadSequence is Shown {
  fn text(self) -> Text {
    match self {
      :too_old => "the message is more than a window older than the last record"
      :clash => "two different messages had the same number, so the writer has probably restarted"
    }
  }
}

// A new receiver holds messages until a reset comes, so it can join a stream at any point.
pub fn Receiver.new(take schema: Schema, window: Window) -> Receiver {
  Receiver {
    schema,
    window,
    last: none,
    held: Held.new(),
    returned: Returned.new(),
    has_clashed: false,
  }
}

// Takes one whole message, and returns the records that it releases, in order. A failure changes
// nothing, unless it's a clash.
pub fn Receiver.receive(edit self, bytes: [u8]) -> List<Numbered> fails Damaged | BadSequence {
  claim never panics except [held.out_of_room]
  claim terminates

  if @has_clashed { fail BadSequence.clash }

  stamp = inspection.check(bytes, @schema, @last)
  last = @last?.sequence
  if last is some(sequence) and returned.is_too_old(stamp.sequence, sequence, @window) {
    fail BadSequence.too_old
  }

  if (@held.get(stamp.sequence) else @returned.get(stamp.sequence)) is some(earlier) {
    if earlier == bytes { return [] }
    self = Receiver { ..Receiver.new(@schema, @window), has_clashed: true }
    fail BadSequence.clash
  }

  if not message.is_ahead(stamp.sequence, last) { return [] }

  @held.add(stamp, bytes)
  if stamp.follows(last) or (stamp.is_reset and last is none) {
    return @release_from(stamp.sequence)
  }

  if @held.count() > @window {
    if @nearest_reset() is some(reset) { return @release_from(reset) }
    @held.drop_longest_held()
  }

  []
}

// Stops waiting for what's missing, as on a timer or at a stream's end. It goes on from each held
// reset in turn, and returns those records. Messages that are still ahead stay held.
pub fn Receiver.give_up(edit self) -> List<Numbered> {
  claim never panics except [held.out_of_room]
  claim terminates

  var released = List<Numbered>()
  while @nearest_reset() is some(reset) {
    decreases @held.count()

    released += @release_from(reset)
  }

  released
}

// Returns the numbers between the last record and the furthest held message that aren't held, in
// order, so that they can be resent.
pub fn Receiver.missing(self) -> List<Run> {
  claim never panics
  claim terminates

  if @last is some(last) { @held.gaps_after(last.sequence) } else { [] }
}

// The first reset is released at once, so none is held before there's a last record.
fn Receiver.nearest_reset(self) -> Sequence? { @held.nearest_reset(try @last?.sequence) }

// Releases a held message, and those that follow it without a gap.
fn Receiver.release_from(edit self, first: Sequence) -> List<Numbered> {
  claim if (old @held).get(first) is not none { @held.count() < (old @held).count() }

  var released = List<Numbered>(), sequence = first
  while @held.remove(sequence) is some(bytes) {
    decreases @held.count()

    // Damage that's only seen now costs just this message, and leaves its place for another copy.
    next = (inspection.decode(bytes, @schema, @last) catch _ { none }) else break
    @held.drop_passed(sequence)
    @returned.add(sequence, bytes, @window)
    @last = next
    released.push(next)
    sequence = message.next_sequence(sequence)
  }

  released
}
