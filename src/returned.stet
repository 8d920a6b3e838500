// The messages whose records a receiver has lately returned, and the latest reset however old it
// is. Their bytes tell a repeat from a clash.

import ./message { Sequence, Stamp }

internal type Returned {
  messages: Map<Sequence, List<u8>>,
  oldest_first: Deque<Sequence>,
  internal readonly latest_reset: Reset?,
}

internal data Reset { sequence: Sequence, bytes: List<u8> }

internal fn Returned.new() -> Returned {
  claim every sequence: Sequence { result.get(sequence) is none }
  claim result.latest_reset is none

  Returned { messages: Map(), oldest_first: Deque(), latest_reset: none }
}

internal fn Returned.get(self, sequence: Sequence) -> [u8]? { (try @messages.get(sequence))[..] }

// Keeps the message of the new last record, and forgets those that this makes too old.
internal fn Returned.add(edit self, stamp: Stamp, take bytes: List<u8>, window: Int) {
  claim @get(stamp.sequence) is some(kept) and kept == old bytes
  claim every other: Sequence {
    other == stamp.sequence or @get(other) is none or @get(other) == (old self).get(other)
  }

  claim if stamp.is_reset {
    @latest_reset is some(reset) and reset.sequence == stamp.sequence and reset.bytes == old bytes
  } else {
    @latest_reset == old @latest_reset
  }

  last = stamp.sequence

  // A window can be so large that a number is ahead again before it's too old.
  while @oldest_first.first() is some(oldest)
      and (is_too_old(oldest, last, window) or message.is_ahead(oldest, last)) {
    @messages.swap_remove(oldest)
    @oldest_first.pop_front()
  }

  if stamp.is_reset { @latest_reset = Reset { sequence: last, bytes } }
  @messages[last] = bytes
  @oldest_first.push_back(last)
}

// Whether a message can't be from the writer of the latest reset. Every record from that one to the
// last was returned, so that writer sent no other reset among them.
internal fn Returned.shows_restart(self, stamp: Stamp, bytes: [u8], last: Sequence) -> Bool {
  reset = @latest_reset else return false
  if stamp.sequence == reset.sequence { return bytes != reset.bytes }
  stamp.is_reset
    and message.steps_between(reset.sequence, stamp.sequence)
      <= message.steps_between(reset.sequence, last)
}

internal fn is_too_old(sequence: Sequence, last: Sequence, window: Int) -> Bool {
  not message.is_ahead(sequence, last) and message.steps_between(sequence, last) > window
}
