// Schemas and records for generated tests. Values come from short lists, so that they often repeat,
// step by one or share a beginning, and so that they sit on both sides of each change in size.

import predictable { Field, Kind, Rule, Schema, Value }
import random { Rng }

pub type FieldCount = Int where 0 <= it <= 18  // That's a bitmap of up to three bytes.
pub type Interval = Int where 1 <= it <= 9
pub type SmallWindow = Int where 1 <= it <= 6

pub fn values(kind: Kind) -> List<Value> {
  numbers = [0, 1, 2, 3, -1, 63, 64, -63, -64, 9000, 9001, 9002, Int.min_value(), Int.max_value()]
  long = "x".repeat(126)
  texts: List<Text> = ["", "a", "ab", "café", "cafè", "café au lait", long, "{long}y", "{long}zz"]
  present: List<Value> = match kind {
    :int => numbers.map(n => Value.int(n))
    :text => texts.map(text => Value.text(text))
    :bytes => texts.map(text => Value.bytes(concat([[0xff], text]))) + [Value.bytes([])]
  }

  present + [Value.absent]
}

// Every rule that could predict one of those values.
pub fn rules(kind: Kind) -> List<Rule> {
  var found: List<Rule> = [:copy, if kind == :int { :difference } else { :ending }]
  for value in values(kind) {
    found.push(:default(value))
    for other in values(kind) {
      if (value, other) is (:int(a), :int(b)) { found.push_unique(:increment(a -% b)) }
    }
  }

  found
}

pub fn schema(edit rng: Rng, field_count: Size) -> Schema {
  var fields = List<Field>()
  for i in 0..field_count {
    kind = Kind.all[rng.below(Kind.all.size)]
    usual = Rule.default(values(kind)[rng.below(values(kind).size)])
    choices: List<Rule> = if kind == :int {
      [usual, :copy, :difference, :increment(rng.below(3) - 1)]
    } else {
      [usual, :copy, :ending]
    }

    fields.push(Field { name: "{i}", kind, rule: choices[rng.below(choices.size)] })
  }

  Schema.new(fields)
}

// Each field tends to stay, or to move along its list, with a habit of its own.
pub fn records(edit rng: Rng, schema: Schema, count: Size) -> List<List<Value>> {
  var found = List.filled(count, List<Value>())
  for field in schema.fields {
    choices = values(field.kind)
    (stride, unrest) = (rng.below(2), 1 + rng.below(4))
    var at = rng.below(choices.size)
    for edit record in found {
      record.push(choices[at])
      at = if rng.below(4) < unrest {
        rng.below(choices.size)
      } else {
        (at + stride) % choices.size
      }
    }
  }

  found
}
