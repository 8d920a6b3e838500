fn single(kind: Kind, rule: Rule) -> Schema { Schema.new([Field { name: "a", kind, rule }]) }

test "copy and an absent default suit every kind" {
  rule = each(Rule.copy, Rule.default(:absent))
  expect single(each(Kind.all), rule).fields[0].rule == rule
}

test "rules that do arithmetic only suit numbers" {
  rule = each(Rule.increment(1), Rule.difference, Rule.default(:int(0)))
  expect single(:int, rule).fields.size == 1
  expect single(each(Kind.text, Kind.bytes), rule) fails :unsuitable_rule("a")
}

test "only text and bytes have an ending" {
  expect single(each(Kind.text, Kind.bytes), :ending).fields.size == 1
  expect single(:int, :ending) fails :unsuitable_rule("a")
}

test "two fields can't share a name" {
  fields: List<Field> = [Field { name: "a", kind: :int }, Field { name: "a", kind: :text }]
  expect Schema.new(fields) fails :duplicate_name("a")
}

test "a record needs one value of the right kind for each field" {
  schema = single(:text, :copy)
  schema.check([:text("")])
  schema.check([:absent])
  expect schema.check([:bytes([])]) fails :wrong_kind("a")
  expect schema.check([]) fails :wrong_size(0)
  expect schema.check([:absent, :absent]) fails :wrong_size(2)
}

test "a schema's fields can be sent as JSON" {
  saved =
    `[{"name":"id","kind":"int","rule":{"increment":1}},{"name":"a","kind":"text","rule":"copy"}]`
  fields: List<Field> = [
    Field { name: "id", kind: :int, rule: :increment(1) },
    Field { name: "a", kind: :text },
  ]

  expect json.encode(fields) == saved
  expect json.decode<List<Field>>(saved) == fields
}

test "any field comes back from JSON unchanged" (field: Field) {
  expect json.decode<Field>(json.encode(field)) == field
}

test "values and rules can be printed" {
  values: List<Value> = [:absent, :text("absent"), :text(""), :int(-1), :bytes([1, 0xff])]
  expect "{values}" == `[absent, "absent", "", -1, 0x01ff]`
  expect "{Rule.default(:int(0))}, {Rule.increment(2)}" == "default 0, increment by 2"
}
