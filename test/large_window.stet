// A million messages have to take seconds with a window of 100,000, however they arrive. Each order
// here keeps the window full in another way, and what's missing is asked for along the way.

import predictable { BadSequence, Field, Numbered, Receiver, Schema, Value, Writer }
import random

const count = 1_000_000
const window = 100_000

// The numbers wrap halfway through.
const first = Int.max_value() - count / 2 + 1

fn schema() -> Schema {
  Schema.new([
    Field { name: "id", kind: :int, rule: :increment(1) },
    Field { name: "order", kind: :text, rule: :ending },
  ])
}

fn record(n: Int) -> List<Value> { [:int(n), :text("ORDER-{n}")] }

fn written(reset_every: Int) -> List<List<u8>> {
  var writer = Writer.new(schema(), reset_every, first)
  List.filled_by(count, n => writer.write(record(n)))
}

// Checks that records are exact and in order, and counts them.
data Tally { next: Int = 0, total: Int = 0 }

fn Tally.add(edit self, released: [Numbered]) {
  for numbered in released {
    n = if numbered.sequence >= first {
      numbered.sequence - first
    } else {
      numbered.sequence + count / 2
    }

    if n < @next or numbered.record != record(n) { panic("record {n} is wrong or out of order") }
    (@next, @total) = (n + 1, @total + 1)
  }
}

// What the caller does after each message. Asking takes time for each run that's returned, so it's
// only tried where those are few.
type Habit = wait | ask | give_up | skip_first_gap

fn run(name: Str, messages: [List<u8>], order: [Int], habit: Habit, expected: Int) {
  var receiver = Receiver.new(schema(), window), tally = Tally {}
  start = Clock.monotonic()
  for n in order {
    tally.add(receiver.receive(messages[n]) catch BadSequence.too_old { [] })
    match habit {
      :wait => {}
      :ask => if receiver.missing().size > 2 { panic("{name}: too many runs are missing") }
      :give_up => tally.add(receiver.give_up())
      :skip_first_gap => if receiver.missing().first() is some(gap) {
        tally.add(receiver.skip_through(gap.first))
      }
    }

    // Each takes a second or two. The rest allows for a busy machine.
    if Clock.monotonic() - start > 60s { panic("{name}: too slow") }
  }

  tally.add(receiver.give_up())
  if tally.total != expected { panic("{name}: {tally.total} records, and not {expected}") }
  Console.print("{name}: {Clock.monotonic() - start}")
}

// Message 0, and then the rest with each window of them rearranged.
fn in_blocks(rearrange: fn(edit [Int])) -> List<Int> {
  var order = List.filled_by(count, n => n)
  for start in 1..count by window { rearrange(edit order[start..min(start + window, count)]) }
  order
}

// A window of messages is held far ahead. Skipping a trillion numbers a million times has to be
// quick, and leave them alone until the last skip reaches them.
fn skip_far() {
  trillion = 1_000_000_000_000
  far = (count + 1) * trillion + 1
  var near_writer = Writer.new(schema()), far_writer = Writer.new(schema(), first_sequence: far)
  var receiver = Receiver.new(schema(), window)
  _ = receiver.receive(near_writer.write(record(0)))
  for n in 0..window { _ = receiver.receive(far_writer.write(record(n))) }

  start = Clock.monotonic()
  for n in 1..=count {
    if receiver.skip_through(n * trillion).size > 0 { panic("long skips: a gap was abandoned") }
    if Clock.monotonic() - start > 60s { panic("long skips: too slow") }
  }

  if receiver.skip_through(far - 1).size != window { panic("long skips: records were lost") }
  Console.print("long skips: {Clock.monotonic() - start}")
}

// With every other message held, each skip drops one and leaves the rest.
fn skip_each_gap(messages: [List<u8>]) {
  var receiver = Receiver.new(schema(), window)
  for n in 0..=window { _ = receiver.receive(messages[2 * n]) }

  start = Clock.monotonic()
  for n in 0..window {
    if receiver.skip_through(first + 2 * n + 1).size > 0 { panic("short skips: there's no reset") }
    if Clock.monotonic() - start > 60s { panic("short skips: too slow") }
  }

  if receiver.missing().size > 0 { panic("short skips: something is still missing") }
  Console.print("short skips: {Clock.monotonic() - start}")
}

fn main() {
  (one_reset, some_resets, all_resets) = (written(count), written(100), written(1))
  in_order = List.filled_by(count, n => n)
  backward = in_order.reversed()
  evens = in_order.filter(n => n % 2 == 0)
  odds = in_order.filter(n => n % 2 == 1)
  var rng = random.new(1)

  run("in order", some_resets, in_order, :ask, count)
  two_lines = in_order.flat_map(n => [n, max(n - window, 0)])
  run("two lines, a window apart", some_resets, two_lines, :ask, count)
  run("each window backward", some_resets, in_blocks((edit block) => block.reverse()), :ask, count)
  run(
    "each window shuffled",
    some_resets,
    in_blocks((edit block) => rng.shuffle(edit block)),
    :wait,
    count,
  )

  run("no reset at all", one_reset, in_order[1..], :ask, 0)
  run("a gap that's never filled", one_reset, [0] + in_order[2..], :ask, 1)
  run("the same, giving up each time", one_reset, [0] + in_order[2..], :give_up, 1)
  run("all backward, with one reset", one_reset, backward, :wait, window + 1)
  run("all backward, with only resets", all_resets, [0] + backward, :wait, window + 2)
  run("evens and then odds, with one reset", one_reset, evens + odds, :wait, 2)
  run(
    "evens and then odds, with only resets",
    all_resets,
    evens + odds,
    :wait,
    count / 2 + window + 1,
  )

  run("skipping every other reset", all_resets, evens, :skip_first_gap, count / 2)
  run("a skip that no reset follows", one_reset, [0] + in_order[2..], :skip_first_gap, 1)
  skip_far()
  skip_each_gap(one_reset)
}
