// What a herd file means under a layout. Only claims use this, so it can be slow and obvious. It
// shares just `Field.read` with the decoder.
import ./field { Field }
import ./herd { Fields, Herd }
import ./layout { Layout, Mark }

pub spec fn has_mark(bytes: [u8], mark: Mark) -> Bool {
  appears_at(bytes, mark.hex.bytes, mark.offset)
}

pub spec fn value_of(layout: Layout, bytes: [u8], place: Field) -> Text? {
  if place.offset + place.size <= bytes.size <= 1 << 48 {
    place.read(bytes, layout.encoding)
  } else {
    none
  }
}

pub spec fn ending(layout: Layout) -> [u8] {
  if layout.end_mark is some(mark) { mark.bytes } else { [] }
}

pub spec fn number_in(layout: Layout, file: [u8], place: Field) -> Int? {
  value_of(layout, file, place)?.to_int()
}

// The header gives the number of slots if there may be old bytes after them, and else the size
// does.
pub spec fn slot_total(layout: Layout, file: [u8]) -> Int {
  if layout.ignore_excess and layout.header.slot_count is some(place) {
    number_in(layout, file, place) else 0
  } else {
    (file.size - layout.header.size - ending(layout).size) / layout.record.size
  }
}

pub spec fn record_at(layout: Layout, file: [u8], at: Int) -> [u8] {
  start = layout.header.size + at * layout.record.size
  end = start + layout.record.size
  if 0 <= start and end <= file.size { file[start..end] } else { [] }
}

pub spec fn records_in(layout: Layout, file: [u8]) -> [[u8]] {
  range_list(0, slot_total(layout, file)).map(at => record_at(layout, file, at))
}

pub spec fn is_live(layout: Layout, record: [u8]) -> Bool {
  match (layout.record.live, layout.record.deleted) {
    (some(live), _) => has_mark(record, live)
    (none, some(deleted)) => not has_mark(record, deleted)
    (none, none) => false
  }
}

pub spec fn tag_of(layout: Layout, record: [u8]) -> Text? {
  value_of(layout, record, layout.record.tag)
}

// True if the header has no such count, or gives this number.
pub spec fn states(layout: Layout, file: [u8], count: Field?, number: Int) -> Bool {
  if count is some(place) {
    number_in(layout, file, place) is some(stated) and stated == number
  }
}

pub spec fn has_whole_slots(layout: Layout, file: [u8], total: Int) -> Bool {
  end = layout.header.size + total * layout.record.size
  total >= 0
    and states(layout, file, layout.header.slot_count, total)
    and end + ending(layout).size <= file.size
    and (layout.ignore_excess or end + ending(layout).size == file.size)
}

pub spec fn agrees_with_header(layout: Layout, file: [u8]) -> Bool {
  total = slot_total(layout, file)
  live = records_in(layout, file).count(record => is_live(layout, record))
  (every constant in layout.header.constants { has_mark(file, constant) })
    and has_whole_slots(layout, file, total)
    and appears_at(file, ending(layout), layout.header.size + total * layout.record.size)
    and states(layout, file, layout.header.live_count, live)
    and states(layout, file, layout.header.deleted_count, total - live)
}

// True if the slot is clearly live or deleted, and a live one has a tag and a value for each field.
pub spec fn is_readable(layout: Layout, record: [u8], may_be_untagged: Bool) -> Bool {
  (if layout.record.deleted is some(mark) { has_mark(record, mark) != is_live(layout, record) })
    and if is_live(layout, record) {
      (tag_of(layout, record) is some(tag) and (tag.size > 0 or may_be_untagged))
        and every _, place in layout.record.fields { value_of(layout, record, place) is not none }
    }
}

pub spec fn can_be_followed(layout: Layout, file: [u8]) -> Bool {
  records = records_in(layout, file)
  (every record in records { is_readable(layout, record, false) }) and every i in 0..records.size {
    every j in 0..i {
      if is_live(layout, records[i]) and is_live(layout, records[j]) {
        tag_of(layout, records[i]) != tag_of(layout, records[j])
      }
    }
  }
}

// True if these are all of the layout's fields and no others, each with the record's value.
pub spec fn has_fields_of(layout: Layout, record: [u8], fields: Fields) -> Bool {
  every name: Text {
    fields.get(name)
      == if layout.record.fields.get(name) is some(place) {
        value_of(layout, record, place)
      } else {
        none
      }
  }
}

pub spec fn has_live_tag(layout: Layout, file: [u8], tag: Text) -> Bool {
  any record in records_in(layout, file) {
    is_live(layout, record) and tag_of(layout, record) == tag
  }
}

// True if the table has the animal of each live record, and no others.
pub spec fn is_table_of_file(layout: Layout, file: [u8], table: Herd) -> Bool {
  (every record in records_in(layout, file) {
    if is_live(layout, record) {
      tag_of(layout, record) is some(tag)
        and table.get(tag) is some(fields)
        and has_fields_of(layout, record, fields)
    }
  })
    and every tag: Text {
      if table.has(tag) { has_live_tag(layout, file, tag) }
    }
}

// True if the records have the same tag and the same values, whatever their other bytes are.
pub spec fn is_same_animal(layout: Layout, one: [u8], other: [u8]) -> Bool {
  tag_of(layout, one) == tag_of(layout, other) and every _, place in layout.record.fields {
    value_of(layout, one, place) == value_of(layout, other, place)
  }
}

pub spec fn keeps_every_animal(layout: Layout, from: [u8], to: [u8]) -> Bool {
  every record in records_in(layout, from) {
    if is_live(layout, record) {
      any moved in records_in(layout, to) {
        is_live(layout, moved) and is_same_animal(layout, record, moved)
      }
    }
  }
}
