// Encodes a stream of similar records by leaving out every field that follows its rule.

pub module

import ./src/damage
import ./src/held
import ./src/message
import ./src/reader
import ./src/receiver
import ./src/schema
import ./src/trainer
import ./src/writer

pub type Value = schema.Value
pub type Kind = schema.Kind
pub type Rule = schema.Rule
pub type Field = schema.Field
pub type Schema = schema.Schema
pub type BadSchema = schema.BadSchema
pub type BadRecord = schema.BadRecord

pub type Writer = writer.Writer
pub type Sequence = message.Sequence
pub type ResetInterval = message.ResetInterval

pub type Reader = reader.Reader
pub type Damaged = damage.Damaged

pub type Receiver = receiver.Receiver
pub type Window = receiver.Window
pub type Numbered = receiver.Numbered
pub type Run = held.Run
pub type BadSequence = receiver.BadSequence

pub type BadSample = trainer.BadSample

// Returns the same fields, each with the rule that would send it in the fewest bytes if a new
// writer were given the sample. A field keeps its rule unless another is cheaper. Pass the reset
// interval that the writer will have, since frequent resets favor a default.
pub fn train(
  schema: Schema,
  sample: [List<Value>],
  reset_every: ResetInterval = message.default_reset_interval,
) -> Schema fails BadSample {
  claim succeeds == every record in sample { schema.accepts(record) }
  claim if succeeds {
    trainer.is_cheapest_version(result, schema, sample, reset_every)
      and trainer.settles_ties(result, schema, sample, reset_every)
  }

  trainer.train(schema, sample, reset_every)
}

// Returns how many bytes each field would take, if a new writer were given the sample. That leaves
// out the bitmaps, sequence numbers and fingerprints, which no rule changes.
pub fn costs(
  schema: Schema,
  sample: [List<Value>],
  reset_every: ResetInterval = message.default_reset_interval,
) -> List<Int> fails BadSample {
  claim succeeds == every record in sample { schema.accepts(record) }
  claim if succeeds { trainer.are_costs(result, schema, sample, reset_every) }

  trainer.costs(schema, sample, reset_every)
}
