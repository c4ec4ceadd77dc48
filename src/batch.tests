fn sample() -> List<Entry> {
  changes = [
    Change { kind: :removed, tag: "8", from: Map.of_pairs([("name", "Maud")]), to: Map() },
    Change { kind: :added, tag: "1", from: Map(), to: Map.of_pairs([("name", "Ivy\n")]) },
  ]

  numbered(changes, 6, Moment.epoch())
}

test "each entry is a line" {
  start = `"batch_end":8,"at":"1970-01-01T00:00:00.000Z"`
  expect encode(sample()).lines() == [
    `{"number":7,` + start + `,"change":"removed","tag":"8","from":{"name":"Maud"},"to":{}}`,
    `{"number":8,` + start + `,"change":"added","tag":"1","from":{},"to":{"name":"Ivy\n"}}`,
  ]
}

test "a batch reads back" (first: Change, rest: List<Change>, previous: u32, ms: u32) {
  entries = numbered([first] + rest, previous, Moment.from_ms(ms))
  expect decode(encode(entries), previous) == entries
}

test "a batch that's cut short is damaged, even between lines" {
  lines = encode(sample())
  expect decode(lines[..each(0..lines.size - 1)], 6) fails Damaged { .. }
}

test "a batch in the wrong place is damaged" {
  expect decode(encode(sample()), each(5, 7)) fails Damaged { line: 1 }
}
