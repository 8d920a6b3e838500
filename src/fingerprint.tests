test "the description, worked by hand" {
  fields: List<Field> = [
    Field { name: "a", kind: :int, rule: :increment(1) },
    Field { name: "b", kind: :text, rule: :default(:text("x")) },
    Field { name: "c", kind: :bytes, rule: :ending },
    Field { name: "d", kind: :int, rule: :difference },
    Field { name: "e", kind: :int, rule: :copy },
  ]

  expect of(fields) == crc.crc32(0, [
    1, 'a', 0, 2, 3, 1, 'b', 1, 0, 2, 'x', 1, 'c', 2, 4, 1, 'd', 0, 3, 1, 'e', 0, 1,
  ])
}

test "a name, a kind, a rule's value and the order all count" {
  (a, b) = (Field { name: "a", kind: :int }, Field { name: "b", kind: :int })
  fingerprints = [
    of([a]),
    of([b]),
    of([a, b]),
    of([b, a]),
    of([Field { ..a, kind: :text }]),
    of([Field { ..a, rule: :increment(1) }]),
    of([Field { ..a, rule: :increment(2) }]),
    of([Field { ..a, rule: :default(:absent) }]),
    of([Field { ..a, rule: :default(:int(0)) }]),
  ]

  expect Set.of(fingerprints).size == fingerprints.size
}
