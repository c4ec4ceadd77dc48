// Reads the bytes as a field that has a neighbor on each side.
fn value(kind: Kind, bytes: [u8], byte_order: ByteOrder = :little) -> Text? {
  Field { offset: 1, size: bytes.size, kind, byte_order }.read(concat(["<", bytes, ">"]), :cp850)
}

test "text loses its padding, and whatever was left after its end" {
  expect value(:text, "Old Nell  ") == "Old Nell"
  expect value(:text, "  612.5") == "612.5"
  expect value(:text, "Ivy\u{0}y Mae") == "Ivy"
  expect value(:text, "    ") == ""
  expect value(:text, ['R', 0x94, 's', 'l', 'i']) == "Rösli"
  expect value(:pascal_text, "\u{3}Ivyy Mae") == "Ivy"
  expect value(:pascal_text, "\u{3}Ivy") == "Ivy"
  expect value(:pascal_text, "\u{0}Ivy") == ""
}

test "a length that runs past the field is no value" {
  expect value(:pascal_text, "\u{4}Ivy") is none
}

test "numbers" {
  expect value(:unsigned, [0x64, 0x02]) == "612"
  expect value(:unsigned, [0x02, 0x64], :big) == "612"
  expect value(:unsigned, [0xff; 8]) == "18446744073709551615"
  expect value(:signed, [0xfe, 0xff, 0xff]) == "-2"
  expect value(:signed, [0x7f]) == "127"
  expect value(:signed, [0x80, 0, 0, 0, 0, 0, 0, 0], :big) == "-9223372036854775808"
  expect value(:float, [0x9a, 0x99, 0xe1, 0x41]) == "28.2"
  expect value(:float, [0xc0, 0x04, 0, 0, 0, 0, 0, 0], :big) == "-2.5"
  expect value(:hex, [0x20, 0x19, 0x0a]) == "20190a"
}

test "integers read back as they were written" (signed: Int, unsigned: u32) {
  expect value(:signed, u64.wrap(signed).le_bytes()) == "{signed}"
  expect value(:unsigned, unsigned.be_bytes(), :big) == "{unsigned}"
}

test "any bytes can be read as any kind" (kind: Kind, bytes: [u8; 8], order: ByteOrder) {
  expect value(kind, bytes, order) is not none or kind is :pascal_text
}
