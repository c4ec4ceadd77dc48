import ./formats { Format }
import ./layout as layouts
import ./samples { Cow, calf, daisy, deleted, example_layout, fern, file_of, maud, table_of }

fn example() -> Layout { layouts.parse(example_layout) }

fn example_with(piece: Str, replacement: Str) -> Layout {
  expect example_layout.contains(piece)
  layouts.parse(example_layout.replace(piece, replacement))
}

fn with_byte(take file: List<u8>, at: Int, byte: u8) -> List<u8> {
  file[at] = byte
  file
}

const second_slot = 8 + 24

test "live records are read by tag" {
  expect decode(example(), file_of([])).animals.is_empty()
  expect decode(example(), file_of([maud, deleted(fern), daisy])).animals == table_of([daisy, maud])
  expect decode(example(), file_of([deleted(daisy), daisy])).animals == table_of([daisy])
}

test "a file that disagrees with its header is refused" {
  file = file_of([daisy, fern])
  expect decode(example(), []) fails :too_short(0)
  expect decode(example(), with_byte(file, 0, 'X')) fails :wrong_constant(0)
  expect decode(example(), with_byte(file, 4, 1)) fails :wrong_count(:slots, 1, 2)
  expect decode(example(), file[..second_slot]) fails :wrong_count(:slots, 2, 1)
  expect decode(example(), file + [' ']) fails :partial_slot
  expect decode(example(), with_byte(file, second_slot, '*')) fails :wrong_count(:live, 2, 1)
  expect decode(example_with("live_count", "deleted_count"), file) fails :wrong_count(
    :deleted,
    2,
    0,
  )
}

test "a record that can't be followed is refused" {
  file = file_of([daisy, fern])
  expect decode(example(), with_byte(file, second_slot, '?')) fails :unknown_status(2)
  expect decode(example(), file_of([daisy, Cow { ..fern, tag: "" }])) fails :no_tag(2)
  expect decode(example(), file_of([daisy, fern, daisy])) fails :shared_tag("UK101")
  expect decode(
    example_with(`12, "type": "text"`, `12, "type": "pascal_text"`),
    file,
  ) fails :unreadable_field(1, "name")
}

test "one mark is enough" {
  layout = example_with(
    each(`"live": { "offset": 0, "hex": "20" },`, `"deleted": { "offset": 0, "hex": "2a" },`),
    "",
  )

  expect decode(layout, file_of([daisy, deleted(fern)])).animals == table_of([daisy])
}

test "without a slot count, the file's size gives it" {
  layout = example_with(`"slot_count": { "offset": 4, "size": 2, "type": "unsigned" },`, "")
  file = with_byte(file_of([daisy, deleted(fern)]), 4, 9)
  expect decode(layout, file).animals == table_of([daisy])
  expect decode(layout, file[..file.size - 1]) fails :partial_slot
}

test "a count may be in digits" {
  layout = example_with(`4, "size": 2, "type": "unsigned"`, `4, "size": 2, "type": "text"`)
  expect decode(layout, with_byte(file_of([daisy]), 4, '1')).animals == table_of([daisy])
  expect decode(layout, with_byte(file_of([daisy]), 4, 'x')) fails :unreadable_count(:slots)
}

test "an end mark has to follow the last slot" {
  layout = example_with(`"encoding"`, `"end_mark": "1a", "encoding"`)
  expect decode(layout, file_of([daisy]) + [0x1a]).animals == table_of([daisy])
  expect decode(layout, file_of([daisy]) + [0]) fails :no_end_mark
  expect decode(layout, file_of([])) fails :too_short(8)
}

test "what a repack left after the last slot can be ignored" {
  layout = example_with(`"encoding"`, `"ignore_excess": true, "encoding"`)
  expect decode(layout, file_of([fern]) + file_of([fern, maud])[8..40]).animals == table_of([fern])
  expect decode(layout, file_of([fern, maud])[..40]) fails :wrong_count(:slots, 2, 1)
}

test "a file that's cut short anywhere is refused" {
  file = file_of([daisy, deleted(fern), maud])
  expect decode(example(), file[..each(0..file.size)]) fails _
}

test "damaged bytes are either refused or counted rightly" (damage: List<(u8, u8)>) {
  var file = file_of([daisy, deleted(fern), maud])
  for (at, byte) in damage { file[Int(at) % file.size] = byte }
  table = (decode(example(), file).animals) catch _ { return }
  expect file.starts_with("HERD") and file.le16(4) == 3 and file.le16(6) == u16(table.size)
}

test "a herd reads back from any format, whatever its unused bytes are" (
  format: Format,
  slots: List<(u16, Bool)>,
  junk: u8,
) {
  var cows = List<Cow>()
  for (weight, is_deleted) in slots {
    cows.push(Cow { tag: "UK{cows.size}", name: "Rösli", weight, is_deleted })
  }

  expect decode(layouts.parse(format.layout()), format.file(cows, junk)).animals == table_of(cows)
}

test "blank and shared tags can be set aside, and still count as live" {
  file = file_of([fern, deleted(daisy), calf, daisy, deleted(calf), fern, calf, fern])
  expect decode(example(), file, sets_aside: true) == Contents {
    animals: table_of([daisy]),
    aside: Aside { shared: Map.of_pairs([("UK102", [1, 6, 8])]), untagged: [3, 7] },
    live: 6,
  }

  expect decode(example(), with_byte(file, 6, 1), sets_aside: true) fails :wrong_count(:live, 1, 6)
}

test "a record that's set aside still has to be readable" {
  layout = example_with(`12, "type": "text"`, `12, "type": "pascal_text"`)
  nameless = Cow { ..daisy, name: "\u{0}" }
  file = file_of([nameless, Cow { ..daisy, tag: each("", "UK101") }, Cow { ..nameless, tag: "X" }])
  expect decode(layout, file, sets_aside: true) fails :unreadable_field(2, "name")
}

test "a tag that can't be read isn't blank" {
  layout = example_with(`8, "type": "text"`, `8, "type": "pascal_text"`)
  file = file_of([Cow { ..daisy, tag: "\u{1}A" }, fern])
  expect decode(layout, file, sets_aside: each(false, true)) fails :unreadable_tag(2)
}

test "a file is refused if every live record would be set aside, but not if it has none" {
  cows = each<List<Cow>>([calf], [fern, fern], [fern, calf, deleted(daisy), fern])
  expect decode(example(), file_of(cows), sets_aside: true) fails :no_own_tag
  expect decode(example(), file_of([deleted(calf)]), sets_aside: true)
    == Contents { animals: Map(), aside: Aside {}, live: 0 }
}
