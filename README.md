# predictable
Encodes a stream of similar records by leaving out every field that follows its rule, and learns the
best rule for each field from samples.
