// The spec's promises about repacking, reuse and bad tags, from the bytes of the files, for any
// layout.
import ./file_rules {
  has_fields_of, has_live_tag, has_values_from, is_live, is_next_animal, is_next_table, is_own_tag,
  is_record_of, is_same_animal, is_shared, is_table_of_file, keeps_every_animal, records_in,
  value_of,
}
import ./herd { Change, Fields, Herd, accounts_for, describes }
import ./layout { Layout }

// Files with the same animals have equal tables, and so there are no changes between them.
pub proof fn a_repacked_file_changes_nothing(
  layout: Layout,
  before: [u8],
  after: [u8],
  was: Herd,
  now: Herd,
  changes: [Change],
) {
  require is_table_of_file(layout, before, was), is_table_of_file(layout, after, now)
  require accounts_for(changes, was, now)
  require keeps_every_animal(layout, before, after), keeps_every_animal(layout, after, before)
  claim was == now and changes.is_empty()

  prove every tag: Text { was.get(tag) == now.get(tag) } by {
    kept(layout, before, after, was, now, tag)

    // No animal is lost in the other direction either.
    kept(layout, after, before, now, was, tag)
  }
}

proof fn kept(layout: Layout, before: [u8], after: [u8], was: Herd, now: Herd, tag: Text) {
  require is_table_of_file(layout, before, was), is_table_of_file(layout, after, now)
  require keeps_every_animal(layout, before, after)
  claim if was.has(tag) { was.get(tag) == now.get(tag) }

  if was.has(tag) { same_values(layout, before, after, was, now, tag) }
}

proof fn same_fields(layout: Layout, one: [u8], other: [u8], ones: Fields, others: Fields) {
  require is_same_animal(layout, one, other)
  require has_fields_of(layout, one, ones), has_fields_of(layout, other, others)
  claim ones == others
}

// If a slot's cow has left the file and the one that's there now is new to it, the first is removed
// and the second is added, each with all of her own fields.
pub proof fn a_reused_slot_is_a_removal_and_an_addition(
  layout: Layout,
  before: [u8],
  after: [u8],
  was: Herd,
  now: Herd,
  changes: [Change],
  gone: Text,
  new: Text,
) {
  require is_table_of_file(layout, before, was), is_table_of_file(layout, after, now)
  require accounts_for(changes, was, now)
  require has_live_tag(layout, before, gone), not has_live_tag(layout, after, gone)
  require has_live_tag(layout, after, new), not has_live_tag(layout, before, new)
  claim any change in changes {
    change.tag == gone
      and change.kind == :removed
      and was.get(gone) is some(fields)
      and change.from == fields
  }

  claim any change in changes {
    change.tag == new
      and change.kind == :added
      and now.get(new) is some(fields)
      and change.to == fields
  }

  prove any change in changes { change.tag == gone }
}

// A reading with a shared tag removes no animal, and makes no entry for that tag.
pub proof fn a_shared_tag_removes_nobody(
  layout: Layout,
  file: [u8],
  was: Herd,
  now: Herd,
  changes: [Change],
  tag: Text,
) {
  require is_next_table(layout, file, was, now), accounts_for(changes, was, now)
  require is_shared(layout, file, tag)
  claim every change in changes { change.kind != :removed and change.tag != tag }
}

// Each value that an entry brings comes from the one live record that has its tag, which isn't
// blank. So none comes from a record that's set aside.
pub proof fn nothing_set_aside_reaches_the_feed(
  layout: Layout,
  file: [u8],
  was: Herd,
  now: Herd,
  change: Change,
) {
  require is_next_table(layout, file, was, now), describes(change, was, now)
  claim if change.kind == :removed {
    change.to.is_empty()
  } else {
    is_own_tag(layout, file, change.tag)
  }

  claim every record in records_in(layout, file) {
    if is_record_of(layout, record, change.tag) {
      every name, value in change.to {
        layout.record.fields.get(name) is some(place) and value_of(layout, record, place) == value
      }
    }
  }

  prove is_next_animal(layout, file, was, now, change.tag)

  if now.get(change.tag) is some(fields) and is_own_tag(layout, file, change.tag) {
    prove has_values_from(layout, file, now, change.tag)
    prove every name, value in change.to { fields.get(name) == value }
  }
}

// A repack makes no changes while records are set aside either.
pub proof fn a_repack_with_bad_tags_changes_nothing(
  layout: Layout,
  before: [u8],
  after: [u8],
  older: Herd,
  was: Herd,
  now: Herd,
  changes: [Change],
) {
  require is_next_table(layout, before, older, was), is_next_table(layout, after, was, now)
  require accounts_for(changes, was, now)
  require keeps_every_animal(layout, before, after), keeps_every_animal(layout, after, before)
  require every tag: Text {
    is_shared(layout, before, tag) == is_shared(layout, after, tag)
  }

  claim changes.is_empty()

  if changes.size > 0 {
    stays_the_same(layout, before, after, older, was, now, changes[0].tag)
  }
}

proof fn stays_the_same(
  layout: Layout,
  before: [u8],
  after: [u8],
  older: Herd,
  was: Herd,
  now: Herd,
  tag: Text,
) {
  require is_next_animal(layout, before, older, was, tag),
    is_next_animal(layout, after, was, now, tag)
  require keeps_every_animal(layout, before, after), keeps_every_animal(layout, after, before)
  require every other: Text {
    is_shared(layout, before, other) == is_shared(layout, after, other)
  }

  claim was.get(tag) == now.get(tag)

  prove has_live_tag(layout, before, tag) == has_live_tag(layout, after, tag)

  if is_own_tag(layout, before, tag) {
    prove has_values_from(layout, before, was, tag) and has_values_from(layout, after, now, tag)
    same_values(layout, before, after, was, now, tag)
  }
}

proof fn same_values(layout: Layout, before: [u8], after: [u8], was: Herd, now: Herd, tag: Text) {
  require has_values_from(layout, before, was, tag), has_values_from(layout, after, now, tag)
  require has_live_tag(layout, before, tag), keeps_every_animal(layout, before, after)
  claim was.get(tag) == now.get(tag)

  spec records = records_in(layout, before)
  spec moved = records_in(layout, after)
  if was.get(tag) is some(fields) and now.get(tag) is some(moved_fields) {
    prove every i in 0..records.size {
      every j in 0..moved.size {
        if is_record_of(layout, records[i], tag)
            and is_live(layout, moved[j])
            and is_same_animal(layout, records[i], moved[j]) {
          fields == moved_fields
        }
      }
    } by {
      same_fields(layout, records[i], moved[j], fields, moved_fields)
    }
  }
}
