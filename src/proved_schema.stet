// The law of a saved schema. This file is only here for its proof, and users can't import it.

import json
import ./schema { Field, Schema }

// Any schema that's saved as JSON is read back with the same fields and the same fingerprint,
// whether or not it's read strictly.
pub fn saved_schema_is_the_same(schema: Schema) -> Bool {
  claim succeeds and result

  saved = json.encode(schema.fields)
  fields = json.decode_strict<List<Field>>(saved)
  if json.try_decode<List<Field>>(saved) != fields { return false }
  loaded = Schema.new(fields)
  loaded.fields == schema.fields and loaded.fingerprint == schema.fingerprint
}
