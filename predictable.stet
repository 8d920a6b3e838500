// Encodes a stream of similar records by leaving out every field that follows its rule.

pub module
