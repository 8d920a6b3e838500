// The messages whose records a receiver has lately returned. Their bytes tell a repeat from a
// clash.

import ./message { Sequence }

// How many messages a receiver may hold, and how far before its last record a message may be.
pub type Window = Int where it >= 1

internal type Returned { messages: Map<Sequence, List<u8>>, oldest_first: Deque<Sequence> }

internal fn Returned.new() -> Returned {
  claim every sequence: Sequence { result.get(sequence) is none }

  Returned { messages: Map(), oldest_first: Deque() }
}

internal fn Returned.get(self, sequence: Sequence) -> [u8]? { (try @messages.get(sequence))[..] }

// Keeps the message of the new last record, and forgets those that this makes too old.
internal fn Returned.add(edit self, last: Sequence, take bytes: List<u8>, window: Window) {
  claim @get(last) is some(kept) and kept == old bytes
  claim every other: Sequence {
    other == last or @get(other) is none or @get(other) == (old self).get(other)
  }

  // A window can be so large that a number is ahead again before it's too old.
  while @oldest_first.first() is some(oldest)
      and (is_too_old(oldest, last, window) or message.is_ahead(oldest, last)) {
    invariant every other: Sequence { @get(other) is none or @get(other) == (old self).get(other) }

    @messages.swap_remove(oldest)
    @oldest_first.pop_front()
  }

  @messages[last] = bytes
  @oldest_first.push_back(last)
}

internal fn is_too_old(sequence: Sequence, last: Sequence, window: Window) -> Bool {
  not message.is_ahead(sequence, last) and message.steps_between(sequence, last) > window
}
