// How a receiver turns held messages into records.

part of receiver

// The first reset is released at once, so none is held before there's a last record.
fn Receiver.nearest_reset(self) -> Sequence? { @held.nearest_reset(try @last?.sequence) }

// Goes on from the nearest held reset, or if there's none, drops the message held longest.
fn Receiver.make_room(edit self) -> List<Numbered> {
  if @nearest_reset() is some(reset) { return @release_from(reset) }
  @held.drop_longest_held()
  []
}

// Goes through the held messages that directly follow the skipped numbers. Those before a reset can
// never be read, so they're skipped too.
fn Receiver.carry_on(edit self) -> List<Numbered> {
  claim if old @skipped is some(skipped)
      and (old @held).get(message.next_sequence(skipped)) is not none {
    @held.count() < (old @held).count()
  }

  claim @held.count() <= (old @held).count()
  claim @window == old @window and @has_clashed == old @has_clashed

  // The records are exact and in order.
  claim every stream: Stream {
    if (old self).is_reading(stream) { @has_returned(result, old self, stream) }
  }

  // It goes no further than the next gap, and keeps what's held beyond it.
  claim every stream: Stream, gap: Size {
    if (old self).has_gap(gap, stream) { @waits_at(gap, old self, stream) }
  }

  while @skipped is some(skipped) {
    decreases @held.count()
    invariant identical(self, old self) or @held.count() < (old @held).count()

    next = message.next_sequence(skipped)
    if @nearest_reset() == next { return @release_from(next) }
    if @held.remove(next) is none { break }
    @skipped = next
  }

  []
}

// Releases a held message, and those that follow it without a gap.
fn Receiver.release_from(edit self, first: Sequence) -> List<Numbered> {
  claim if (old @held).get(first) is not none { @held.count() < (old @held).count() }
  claim @held.count() <= (old @held).count()
  claim @window == old @window and @has_clashed == old @has_clashed
  claim @skipped == if result.is_empty() { old @skipped } else { none }
  claim if old @last is not none { @last is not none }

  // The records are exact and in order.
  claim every stream: Stream {
    if (old self).is_reading(stream) { @has_returned(result, old self, stream) }
  }

  // If the first can be read, the whole run is released.
  claim every stream: Stream {
    if (old self).is_reading(stream) and (old self).can_release(first, stream) {
      result.size > 0
        and @released_run(stream.index(first), result, old self, stream)
        and not @holds(@position(stream), stream)
    }
  }

  // It goes no further than the next gap, and keeps what's held beyond it.
  claim every stream: Stream, gap: Size {
    if (old self).has_gap(gap, stream) and stream.index(first) <= gap {
      @waits_at(gap, old self, stream)
    }
  }

  var released = List<Numbered>(), sequence = first
  loop {
    decreases @held.count()
    invariant if released.is_empty() {
      sequence == first and identical(self, old self)
    } else {
      @held.count() < (old @held).count()
    }

    invariant every stream: Stream {
      if (old self).is_reading(stream) { @has_returned(released, old self, stream) }
    }

    invariant every stream: Stream {
      if (old self).is_reading(stream) and released.size > 0 {
        @released_run(stream.index(first), released, old self, stream)
          and stream.index(sequence) == @position(stream)
          and @last is not none
      }
    }

    released.push(@release(sequence) else return released)
    sequence = message.next_sequence(sequence)
  }
}

// Makes a held message's record the last, and returns it. Damage that's only seen now costs just
// this message, and leaves its place for another copy.
fn Receiver.release(edit self, sequence: Sequence) -> Numbered? {
  claim if (old @held).get(sequence) is none {
    result is none and @held.count() == (old @held).count()
  } else {
    @held.count() < (old @held).count()
  }

  claim @window == old @window and @has_clashed == old @has_clashed
  claim @skipped == if result is none { old @skipped } else { none }
  claim if old @last is not none { @last is not none }

  // The record is the one that was written. It wasn't skipped, and is the next or a later reset.
  claim every stream: Stream {
    if (old self).is_reading(stream) {
      (n, due) = (stream.index(sequence), (old self).position(stream))
      @is_reading(stream)
        and if result is some(numbered) {
          numbered.sequence == sequence
            and stream.has_record(sequence, numbered.record)
            and (n == due or (n > due and stream.sent[n].is_reset))
            and n >= (old self).first_awaited(stream)
            and @position(stream) == n + 1
        } else {
          @position(stream) == due
        }
    }
  }

  // A held message is released just if it can be read, and then only the later ones stay held.
  claim every stream: Stream {
    if (old self).is_reading(stream) {
      (result is not none) == (old self).can_release(sequence, stream)
        and every k in 0..stream.sent.size {
          @holds(k, stream)
            == ((old self).holds(k, stream)
              and if result is none {
                k != stream.index(sequence)
              } else {
                k > stream.index(sequence)
              })
        }
    }
  }

  bytes = try @held.remove(sequence)
  opened = Incoming.open(bytes, @schema) catch _ { return none }
  stamp = opened.stamp
  if not @can_read(stamp) { return none }
  record = @record_in(opened) catch _ { return none }

  last = Numbered { sequence: stamp.sequence, record }
  @held.drop_passed(last.sequence)
  @returned.add(stamp, bytes, @window)
  @last = last
  @skipped = none
  last
}

// Reads a message without changing the receiver, so that a damaged one can still be refused.
fn Receiver.record_in(self, opened: Incoming) -> List<Value> fails Damaged {
  proved require opened.suits(@schema), @can_read(opened.stamp)

  claim if succeeds { @schema.accepts(result) }

  // A reset needs no copy of the last record, which may be far longer than the message.
  var record = if @last is some(last) and not opened.stamp.is_reset {
    copy last.record
  } else {
    List.filled(@schema.fields.size, Value.absent)
  }

  opened.read_record(@schema, edit record)
  record
}
