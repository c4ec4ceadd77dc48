import ./samples { example_layout }

// Returns what's wrong with the example once a piece of it has been replaced.
fn complaint(piece: Str, replacement: Str) -> Text {
  expect example_layout.contains(piece)
  _ = parse(example_layout.replace(piece, replacement)) catch e { return "{e}" }
  "nothing"
}

test "the example is read, with its fields in order" {
  layout = parse(example_layout)
  expect layout.record.fields.keys() == ["name", "weight"]
  expect layout.header.constants[0].is_in("HERD1234")
  expect not layout.header.constants[0].is_in("HEAD1234")
}

test "everything has to lie inside its header or its record" {
  expect complaint(`"offset": 21`, `"offset": 22`) == "nothing"
  expect complaint(`"offset": 21`, `"offset": 23`).contains("a field runs past")
  expect complaint(`"offset": 1,`, `"offset": 17,`).contains("the tag runs past")
  expect complaint(`0, "hex": "20"`, `24, "hex": "20"`).contains("the live mark runs past")
  expect complaint(`0, "hex": "2a"`, `24, "hex": "2a"`).contains("the deleted mark runs past")
  expect complaint(`"offset": 4`, `"offset": 7`).contains("slot_count runs past")
  expect complaint(`"offset": 6`, `"offset": 7`).contains("live_count runs past")
  expect complaint("48455244", "484552444845524400").contains("a constant runs past")
}

test "a mistake is named" {
  expect complaint("live_count", "life_count").contains("life_count")
  expect complaint(`"weight"`, `"name"`).contains(`line 17": appears twice`)
  expect complaint(`"2a"`, `"*"`).contains("hex digits")
  expect complaint(`"2a"`, `""`).contains("hex digits")
  expect complaint(`"size": 24`, `"size": 0`).contains("record.size")
  expect complaint(`12, "type": "text"`, `12, "type": "signed"`).contains("1 to 8 bytes")
  expect complaint(`12, "type": "text"`, `12, "type": "float"`).contains("4 or 8 bytes")
}

test "a layout has to say what to compare with the header, and which slots are in use" {
  tag = `"tag": {"offset": 0, "size": 1, "type": "hex"}, "fields": {}`
  count = `"live_count": {"offset": 0, "size": 1, "type": "unsigned"}`
  mark = `"deleted": {"offset": 0, "hex": "00"}`
  (header, record, rest, expected) = each(
    (`"constants": []`, "{tag}, {mark}", "", "needs a slot_count or a live_count"),
    (count, "{tag}", "", "needs a live or a deleted mark"),
    (count, "{tag}, {mark}", `, "ignore_excess": true`, "ignore_excess needs a slot_count"),
  )

  source = "\{\"header\": \{\"size\": 1, {header}}, \"record\": \{\"size\": 1, {record}}{rest}}"
  expect ({
    _ = parse(source)
    ""
  } catch e {
    "{e}"
  }).contains(expected)
}
