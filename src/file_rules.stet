// What a herd file means under a layout. Only claims use this, so it can be slow and obvious. It
// shares just `Field.read` with the decoder.
import ./field { Field }
import ./herd { Fields, Herd }
import ./layout { Layout, Mark }

pub spec fn has_mark(bytes: [u8], mark: Mark) -> Bool {
  appears_at(bytes, mark.hex.bytes, mark.offset)
}

pub spec fn value_of(layout: Layout, bytes: [u8], place: Field) -> Text? {
  if place.offset + place.size <= bytes.size <= 1 << 48 {
    place.read(bytes, layout.encoding)
  } else {
    none
  }
}

pub spec fn ending(layout: Layout) -> [u8] {
  if layout.end_mark is some(mark) { mark.bytes } else { [] }
}

pub spec fn number_in(layout: Layout, file: [u8], place: Field) -> Int? {
  value_of(layout, file, place)?.to_int()
}

// The header gives the number of slots if there may be old bytes after them, and else the size
// does.
pub spec fn slot_total(layout: Layout, file: [u8]) -> Int {
  if layout.ignore_excess and layout.header.slot_count is some(place) {
    number_in(layout, file, place) else 0
  } else {
    (file.size - layout.header.size - ending(layout).size) / layout.record.size
  }
}

pub spec fn record_at(layout: Layout, file: [u8], at: Int) -> [u8] {
  start = layout.header.size + at * layout.record.size
  end = start + layout.record.size
  if 0 <= start and end <= file.size { file[start..end] } else { [] }
}

pub spec fn records_in(layout: Layout, file: [u8]) -> [[u8]] {
  range_list(0, slot_total(layout, file)).map(at => record_at(layout, file, at))
}

pub spec fn is_live(layout: Layout, record: [u8]) -> Bool {
  match (layout.record.live, layout.record.deleted) {
    (some(live), _) => has_mark(record, live)
    (none, some(deleted)) => not has_mark(record, deleted)
    (none, none) => false
  }
}

pub spec fn live_total(layout: Layout, file: [u8]) -> Int {
  records_in(layout, file).count(record => is_live(layout, record))
}

pub spec fn tag_of(layout: Layout, record: [u8]) -> Text? {
  value_of(layout, record, layout.record.tag)
}

// True if the header has no such count, or gives this number.
pub spec fn states(layout: Layout, file: [u8], count: Field?, number: Int) -> Bool {
  if count is some(place) {
    number_in(layout, file, place) is some(stated) and stated == number
  }
}

pub spec fn has_whole_slots(layout: Layout, file: [u8], total: Int) -> Bool {
  end = layout.header.size + total * layout.record.size
  total >= 0
    and states(layout, file, layout.header.slot_count, total)
    and end + ending(layout).size <= file.size
    and (layout.ignore_excess or end + ending(layout).size == file.size)
}

pub spec fn agrees_with_header(layout: Layout, file: [u8]) -> Bool {
  total = slot_total(layout, file)
  live = live_total(layout, file)
  (every constant in layout.header.constants { has_mark(file, constant) })
    and has_whole_slots(layout, file, total)
    and appears_at(file, ending(layout), layout.header.size + total * layout.record.size)
    and states(layout, file, layout.header.live_count, live)
    and states(layout, file, layout.header.deleted_count, total - live)
}

pub spec fn is_clearly_marked(layout: Layout, record: [u8]) -> Bool {
  if layout.record.deleted is some(mark) { has_mark(record, mark) != is_live(layout, record) }
}

// True if the slot is clearly live or deleted, and a live one has a tag and a value for each field.
// Even a tag that may be blank has to be readable.
pub spec fn is_readable(layout: Layout, record: [u8], may_be_untagged: Bool) -> Bool {
  is_clearly_marked(layout, record)
    and if is_live(layout, record) {
      (tag_of(layout, record) is some(tag) and (tag.size > 0 or may_be_untagged))
        and every _, place in layout.record.fields { value_of(layout, record, place) is not none }
    }
}

pub spec fn can_be_followed(layout: Layout, file: [u8]) -> Bool {
  records = records_in(layout, file)
  (every record in records { is_readable(layout, record, false) }) and every i in 0..records.size {
    every j in 0..i {
      if is_live(layout, records[i]) and is_live(layout, records[j]) {
        tag_of(layout, records[i]) != tag_of(layout, records[j])
      }
    }
  }
}

// True if these are all of the layout's fields and no others, each with the record's value.
pub spec fn has_fields_of(layout: Layout, record: [u8], fields: Fields) -> Bool {
  every name: Text {
    fields.get(name)
      == if layout.record.fields.get(name) is some(place) {
        value_of(layout, record, place)
      } else {
        none
      }
  }
}

pub spec fn has_live_tag(layout: Layout, file: [u8], tag: Text) -> Bool {
  any record in records_in(layout, file) {
    is_live(layout, record) and tag_of(layout, record) == tag
  }
}

// True if the table has the animal of each live record, and no others.
pub spec fn is_table_of_file(layout: Layout, file: [u8], table: Herd) -> Bool {
  (every record in records_in(layout, file) {
    if is_live(layout, record) {
      tag_of(layout, record) is some(tag)
        and table.get(tag) is some(fields)
        and has_fields_of(layout, record, fields)
    }
  })
    and every tag: Text {
      if table.has(tag) { has_live_tag(layout, file, tag) }
    }
}

pub spec fn is_record_of(layout: Layout, record: [u8], tag: Text) -> Bool {
  is_live(layout, record) and tag_of(layout, record) == tag
}

pub spec fn is_shared(layout: Layout, file: [u8], tag: Text) -> Bool {
  opaque
  records = records_in(layout, file)
  tag.size > 0 and any i in 0..records.size {
    any j in 0..i {
      is_record_of(layout, records[i], tag) and is_record_of(layout, records[j], tag)
    }
  }
}

pub spec fn shares_a_tag(layout: Layout, file: [u8]) -> Bool {
  any tag: Text { is_shared(layout, file, tag) }
}

// True if the tag isn't blank, and just one live record has it.
pub spec fn is_own_tag(layout: Layout, file: [u8], tag: Text) -> Bool {
  tag.size > 0 and has_live_tag(layout, file, tag) and not is_shared(layout, file, tag)
}

// True if the file can be followed once its blank and shared tags are set aside.
pub spec fn can_be_followed_in_part(layout: Layout, file: [u8]) -> Bool {
  records = records_in(layout, file)
  (every record in records { is_readable(layout, record, true) })
    and if any record in records { is_live(layout, record) } {
      any tag: Text { is_own_tag(layout, file, tag) }
    }
}

// True if these are the numbers of just the live slots that have this tag, in order.
pub spec fn are_slots_of(layout: Layout, file: [u8], tag: Text, numbers: [Int]) -> Bool {
  records = records_in(layout, file)
  (every number in numbers {
    1 <= number <= records.size and is_record_of(layout, records[number - 1], tag)
  })
    and (every at in 0..records.size {
      if is_record_of(layout, records[at], tag) { numbers.has(at + 1) }
    })
    and every i in 0..numbers.size {
      every j in 0..i { numbers[j] < numbers[i] }
    }
}

// True if the table has this animal, with the values of each live record that has her tag.
pub spec fn has_values_from(layout: Layout, file: [u8], table: Herd, tag: Text) -> Bool {
  opaque
  table.get(tag) is some(fields) and every record in records_in(layout, file) {
    if is_record_of(layout, record, tag) { has_fields_of(layout, record, fields) }
  }
}

// True if the table has the animals that have a tag of their own, and no others.
pub spec fn is_table_of_own_tags(layout: Layout, file: [u8], table: Herd) -> Bool {
  every tag: Text {
    if is_own_tag(layout, file, tag) {
      has_values_from(layout, file, table, tag)
    } else {
      not table.has(tag)
    }
  }
}

// True if the table has the animal of each live record whose tag isn't blank, and no others.
pub spec fn is_table_of_tagged(layout: Layout, file: [u8], table: Herd) -> Bool {
  opaque
  every tag: Text {
    if tag.size > 0 and has_live_tag(layout, file, tag) {
      has_values_from(layout, file, table, tag)
    } else {
      not table.has(tag)
    }
  }
}

// True if this is the table that accepting the file leads to. While a tag is shared, an animal that
// has no record of her own stays as she was.
pub spec fn is_next_table(layout: Layout, file: [u8], accepted: Herd, table: Herd) -> Bool {
  opaque
  every tag: Text { is_next_animal(layout, file, accepted, table, tag) }
}

pub spec fn is_next_animal(
  layout: Layout,
  file: [u8],
  accepted: Herd,
  table: Herd,
  tag: Text,
) -> Bool {
  opaque
  if is_own_tag(layout, file, tag) {
    has_values_from(layout, file, table, tag)
  } else if shares_a_tag(layout, file) {
    table.get(tag) == accepted.get(tag)
  } else {
    not table.has(tag)
  }
}

// True if the records have the same tag and the same values, whatever their other bytes are.
pub spec fn is_same_animal(layout: Layout, one: [u8], other: [u8]) -> Bool {
  tag_of(layout, one) == tag_of(layout, other) and every _, place in layout.record.fields {
    value_of(layout, one, place) == value_of(layout, other, place)
  }
}

pub spec fn keeps_every_animal(layout: Layout, from: [u8], to: [u8]) -> Bool {
  every record in records_in(layout, from) {
    if is_live(layout, record) {
      any moved in records_in(layout, to) {
        is_live(layout, moved) and is_same_animal(layout, record, moved)
      }
    }
  }
}
