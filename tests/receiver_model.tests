// Compares a receiver with a slow, plain version of its rules, on traffic from two writers.

import leb128
import predictable { Damaged, Field, Numbered, Reader, Receiver, Run, Schema, Sequence, Writer }
import predictable { BadSequence }
import random { Rng }

const span = i128(1) << 63

// A message, and what's known from how it was made.
data Sent { bytes: List<u8>, sequence: Sequence, is_reset: Bool, visible_damage: Damaged? = none }

type Outcome = records(List<Numbered>) | damaged(Damaged) | refused(BadSequence)

// ## The model

type Model {
  window: Int,
  reader: Reader,         // It has read just the returned messages, so its number is the last's.
  held: List<Sent> = [],  // The one held longest comes first.
  returned: List<Sent> = [],
  since_reset: List<Sent> = [],  // The latest reset, and every message returned after it.
  skipped: Int = 0,              // How many of the numbers after the last are skipped.
  has_clashed: Bool = false,
}

fn steps(start: Int, end: Int) -> Int { Int((i128(end) - start + span) % span) }

fn plus(start: Int, count: Int) -> Sequence { Int((i128(start) + count + span) % span) }

fn Model.is_ahead(self, sequence: Int) -> Bool {
  last = @reader.sequence else return true
  1 <= steps(last, sequence) <= 2.pow(62) - 1
}

fn Model.distance(self, sequence: Int) -> Int {
  steps(@reader.sequence else panic("there's a last"), sequence)
}

fn Model.is_skipped(self, sequence: Int) -> Bool {
  @reader.sequence is some(last) and 1 <= steps(last, sequence) <= @skipped
}

fn Model.is_next(self, sent: Sent) -> Bool {
  @reader.sequence is some(last) and steps(last, sent.sequence) == 1 and @skipped == 0
}

fn Model.damage_in(self, sent: Sent) -> Damaged? {
  if not sent.is_reset and not @is_next(sent) { return sent.visible_damage }
  var trial = copy @reader
  trial.receive(sent.bytes) catch problem { return problem }
  none
}

fn Model.shows_restart(self, sent: Sent) -> Bool {
  latest_reset = @since_reset.first() else return false
  (sent.sequence == latest_reset.sequence and sent.bytes != latest_reset.bytes)
    or (sent.is_reset and @since_reset[1..].any(other => other.sequence == sent.sequence))
}

fn Model.receive(edit self, sent: Sent) -> Outcome {
  if @has_clashed { return :refused(:clash) }
  if @damage_in(sent) is some(problem) { return :damaged(problem) }

  if @shows_restart(sent) {
    (@held, @has_clashed) = ([], true)
    return :refused(:clash)
  }

  is_passed = not @is_ahead(sent.sequence)
  if is_passed and @reader.sequence is some(last) and steps(sent.sequence, last) > @window {
    return :refused(:too_old)
  }

  known = (@held + @returned).filter(other => other.sequence == sent.sequence)
  if known.any(other => other.bytes != sent.bytes) {
    (@held, @has_clashed) = ([], true)
    return :refused(:clash)
  }

  if is_passed or @is_skipped(sent.sequence) or known.size > 0 { return :records([]) }
  if (sent.is_reset and @reader.sequence is none) or @is_next(sent) {
    return :records(@release(sent))
  }

  @held.push(sent)
  if @skipped > 0 and @distance(sent.sequence) == @skipped + 1 { return :records(@carry_on()) }
  if @held.size > @window {
    if @nearest_reset() is some(reset) { return :records(@release(reset)) }
    _ = @held.remove(0)
  }

  :records([])
}

fn Model.nearest_reset(self) -> Sent? {
  last = try @reader.sequence
  @held.filter(sent => sent.is_reset).sorted_by(sent => steps(last, sent.sequence)).first()
}

fn Model.release(edit self, sent: Sent) -> List<Numbered> {
  if @damage_in(sent) is not none {
    @held.retain(other => other != sent)
    return []
  }

  record = (@reader.read(sent.bytes) catch _ { none }) else panic("it's sound, and in its turn")
  @skipped = 0
  if sent.is_reset { @since_reset.clear() }
  @since_reset.push(sent)
  @held = @held.filter(other => @is_ahead(other.sequence))
  @returned = (@returned + [sent]).filter(other => {
    not @is_ahead(other.sequence) and steps(other.sequence, sent.sequence) <= @window
  })

  released: List<Numbered> = [Numbered { sequence: sent.sequence, record }]
  next = copy (@held.first_where(other => @is_next(other)) else return released)
  released + @release(next)
}

fn Model.give_up(edit self) -> List<Numbered> {
  reset = @nearest_reset() else return []
  released = @release(reset)
  released + @give_up()
}

fn Model.skip_through(edit self, sequence: Sequence) -> List<Numbered> {
  if @has_clashed or @reader.sequence is none { return [] }
  if not @is_ahead(sequence) or @is_skipped(sequence) { return [] }

  if @nearest_reset() is some(reset) and @distance(reset.sequence) <= @distance(sequence) {
    released = @release(reset)
    return released + @skip_through(sequence)
  }

  @skipped = @distance(sequence)
  @held = @held.filter(sent => not @is_skipped(sent.sequence))
  @carry_on()
}

// What directly follows a skipped number is released if it's a reset, and otherwise skipped.
fn Model.carry_on(edit self) -> List<Numbered> {
  next = copy (@held.first_where(sent => @distance(sent.sequence) == @skipped + 1) else return [])
  if next.is_reset { @release(next) } else { @skip_through(next.sequence) }
}

fn Model.missing(self) -> List<Run> {
  last = @reader.sequence else return []
  var runs = List<Run>(), next = @skipped + 1
  for distance in @held.map(sent => steps(last, sent.sequence)).sorted() {
    if distance > next {
      runs.push(Run { first: plus(last, next), count: distance - next })
    }

    next = distance + 1
  }

  runs
}

// ## The traffic

fn paths(name: Str = "path") -> Schema {
  Schema.new([
    Field { name: "id", kind: :int, rule: :difference },
    Field { name, kind: :text, rule: :ending },
  ])
}

fn written(edit rng: Rng, schema: Schema, first: Sequence) -> List<Sent> {
  interval = 1 + rng.below(8)
  var writer = Writer.new(schema, interval, first)
  List.filled_by(40, n => Sent {
    bytes: writer.write([:int(rng.below(2)), :text("é".repeat(rng.below(3)))]),
    sequence: plus(first, n),
    is_reset: n % interval == 0,
  })
}

fn spoiled(edit rng: Rng, sent: Sent) -> Sent {
  // This drops nine bytes of the path, which never has as many.
  var too_long: List<u8> = [2]
  for number in [2 * u64(sent.sequence), 10, 0] { leb128.put(edit too_long, number) }

  match rng.below(4) {
    0 => Sent {
      ..sent,
      bytes: sent.bytes[..rng.below(sent.bytes.size)],
      visible_damage: :truncated,
    }
    1 => Sent { ..sent, bytes: sent.bytes + [0], visible_damage: :trailing_bytes }
    2 => written(edit rng, paths("other"), sent.sequence)[0]
    else => Sent { ..sent, bytes: too_long, is_reset: false }
  }
}

fn outcome(edit receiver: Receiver, bytes: [u8]) -> Outcome {
  :records(receiver.receive(bytes)) catch problem {
    match problem {
      Damaged(damage) => Outcome.damaged(damage)
      BadSequence(reason) => Outcome.refused(reason)
    }
  }
}

test "a receiver agrees with the model after every call" (seed: u64) {
  var rng = random.new(seed)
  (window, does_skip) = (each(1, 2, 3, 7, Int.max_value()), each(false, true))
  half = 1 << 62
  first = plus([0, half][rng.below(2)], -rng.below(20))

  // The second writer restarts, takes over, or starts about where ahead turns into passed.
  offset = [0, 40, 1000, half - 3, half + 3, -30][rng.below(6)]
  writers = [written(edit rng, paths(), first), written(edit rng, paths(), plus(first, offset))]
  (spread, second_share) = (1 + rng.below(10), [0, 1, 10][rng.below(3)])

  var receiver = Receiver.new(paths(), window)
  var model = Model { window, reader: Reader.new(paths()) }
  for time in 0..90 {
    if rng.below(25) == 0 { expect receiver.give_up() == model.give_up() }
    if does_skip and rng.below(8) == 0 {
      // Most skips end near the first writer's messages, and the rest near the second's.
      start = if rng.below(10) == 0 { plus(first, offset) } else { first }
      through = plus(start, time / 3 + rng.below(spread + 4) - 3)
      expect receiver.skip_through(through) == model.skip_through(through)
      expect receiver.missing() == model.missing()
    }

    sound = writers[if rng.below(30) < second_share { 1 } else { 0 }][time / 3 + rng.below(spread)]
    sent = if rng.below(12) == 0 { spoiled(edit rng, sound) } else { sound }
    expect outcome(edit receiver, sent.bytes) == model.receive(sent)
    expect receiver.missing() == model.missing()
  }
}
