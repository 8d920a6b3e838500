// What a stream's records look like, and which rule predicts each of their fields.

import codec
import json { Json }
import ./fingerprint

// One field of one record. Any field may be absent, which isn't the same as 0 or an empty text.
pub type Value = absent | int(Int) | text(Text) | bytes(List<u8>)

// Text is quoted, so that an absent value can't be mistaken for the word or for an empty text.
Value is Shown {
  fn text(self) -> Text {
    match self {
      :absent => "absent"
      :int(n) => "{n}"
      :text(text) => json.quote(text)
      :bytes(bytes) => "0x{codec.hex(bytes)}"
    }
  }
}

// What a field holds when it isn't absent.
pub type Kind = int | text | bytes

// How a field is predicted, and what's sent when the prediction is wrong.
pub type Rule =
  | default(Value)  // Predicts this value, and otherwise sends the whole value.
  | copy  // Predicts the previous value, and otherwise sends the whole value.
  | increment(Int)  // Predicts the previous number plus this step, and otherwise sends it whole.
  | difference  // Predicts the previous number, and otherwise sends how far it moved.
  | ending  // Predicts the previous text or bytes, and otherwise sends the ending that changed.

Rule is Shown {
  fn text(self) -> Text {
    match self {
      :default(value) => "default {value}"
      :copy => "copy"
      :increment(step) => "increment by {step}"
      :difference => "difference"
      :ending => "ending"
    }
  }
}

pub data Field { name: Text, kind: Kind, rule: Rule = :copy }

// A list of fields can be saved or sent as JSON, which is how trained rules reach a reader.
pub Field is Json
pub Rule is Json
pub Value is Json

// The fields of a record, in order. A writer and its readers need the same schema.
pub type Schema {
  pub readonly fields: List<Field>,
  pub readonly fingerprint: u32,  // A checksum of the fields, which each reset carries.
}
  claim every field in @fields { field.rule.suits(field.kind) }
  claim has_distinct_names(@fields)
  claim @fingerprint == fingerprint.checksum(@fields)

// Why a list of fields isn't a schema. Each case has the name of the field at fault.
pub type BadSchema = duplicate_name(Text) | unsuitable_rule(Text)

BadSchema is Shown {
  fn text(self) -> Text {
    match self {
      :duplicate_name(name) => "two fields are named {name}"
      :unsuitable_rule(name) => "the rule for {name} doesn't suit its kind"
    }
  }
}

// Why a record doesn't fit a schema.
pub type BadRecord = wrong_size(Size) | wrong_kind(Text)

BadRecord is Shown {
  fn text(self) -> Text {
    match self {
      :wrong_size(size) => "the record has {size.with_noun("value", "values")}, not one per field"
      :wrong_kind(name) => "the value for {name} is of the wrong kind"
    }
  }
}

pub fn Schema.new(take fields: List<Field>) -> Schema fails BadSchema {
  claim succeeds
    == (has_distinct_names(old fields)
      and every field in old fields { field.rule.suits(field.kind) })
  claim if succeeds { result.fields == old fields }

  var names = Set<Text>()
  for i, field in fields {
    invariant every name: Text {
      names.has(name) == any k in 0..i { fields[k].name == name }
    }

    if names.has(field.name) { fail :duplicate_name(field.name) }
    if not field.rule.suits(field.kind) { fail :unsuitable_rule(field.name) }
    names.add(field.name)
  }

  Schema { fingerprint: fingerprint.of(fields), fields }
}

pub spec fn has_distinct_names(fields: [Field]) -> Bool {
  every i in 0..fields.size {
    every k in 0..i { fields[k].name != fields[i].name }
  }
}

// The same fields, each with a new rule.
internal fn Schema.with_rules(self, rules: [Rule]) -> Schema {
  require rules.size == @fields.size
  require every i, field in @fields { rules[i].suits(field.kind) }

  fields = List.filled_by(rules.size, i => Field { ..@fields[i], rule: rules[i] })
  Schema { fingerprint: fingerprint.of(fields), fields }
}

// Fails unless the record has one value for each field, which is absent or of that field's kind.
internal fn Schema.check(self, record: [Value]) fails BadRecord {
  claim succeeds == @accepts(record)

  if record.size != @fields.size { fail :wrong_size(record.size) }
  for i, field in @fields {
    if not record[i].fits(field.kind) { fail :wrong_kind(field.name) }
  }
}

pub spec fn Schema.accepts(self, record: [Value]) -> Bool {
  record.size == @fields.size and every i, field in @fields { record[i].fits(field.kind) }
}

internal fn Value.fits(self, kind: Kind) -> Bool {
  // This and the next claim list what each kind allows, since other claims rest on these functions.
  claim result == match kind {
    :int => self is :absent | :int(_)
    :text => self is :absent | :text(_)
    :bytes => self is :absent | :bytes(_)
  }

  match self {
    :absent => true
    :int(_) => kind == :int
    :text(_) => kind == :text
    :bytes(_) => kind == :bytes
  }
}

internal fn Rule.suits(self, kind: Kind) -> Bool {
  claim result == match kind {
    :int => self is :default(:absent | :int(_)) | :copy | :increment(_) | :difference
    :text => self is :default(:absent | :text(_)) | :copy | :ending
    :bytes => self is :default(:absent | :bytes(_)) | :copy | :ending
  }

  match self {
    :default(value) => value.fits(kind)
    :copy => true
    :increment(_) | :difference => kind == :int
    :ending => kind != :int
  }
}
