// The spec's promises about repacking and reuse, from the bytes of two files, for any layout.
import ./file_rules {
  has_fields_of, has_live_tag, is_live, is_same_animal, is_table_of_file, keeps_every_animal,
  records_in, tag_of,
}
import ./herd { Change, Fields, Herd, accounts_for }
import ./layout { Layout }

// Files with the same animals have equal tables, and so there are no changes between them.
pub proof fn a_repacked_file_changes_nothing(
  layout: Layout,
  before: [u8],
  after: [u8],
  was: Herd,
  now: Herd,
  changes: [Change],
) {
  require is_table_of_file(layout, before, was), is_table_of_file(layout, after, now)
  require accounts_for(changes, was, now)
  require keeps_every_animal(layout, before, after), keeps_every_animal(layout, after, before)
  claim was == now and changes.is_empty()

  prove every tag: Text { was.get(tag) == now.get(tag) } by {
    kept(layout, before, after, was, now, tag)

    // No animal is lost in the other direction either.
    kept(layout, after, before, now, was, tag)
  }
}

proof fn kept(layout: Layout, before: [u8], after: [u8], was: Herd, now: Herd, tag: Text) {
  require is_table_of_file(layout, before, was), is_table_of_file(layout, after, now)
  require keeps_every_animal(layout, before, after)
  claim if was.has(tag) { was.get(tag) == now.get(tag) }

  if was.get(tag) is some(fields) {
    prove has_live_tag(layout, before, tag)
    if records_in(layout, before)
          .first_where(record => is_live(layout, record) and tag_of(layout, record) == tag)
        is some(record) {
      if records_in(layout, after)
            .first_where(moved => is_live(layout, moved) and is_same_animal(layout, record, moved))
          is some(moved) {
        if now.get(tag) is some(moved_fields) {
          same_fields(layout, record, moved, fields, moved_fields)
        }
      }
    }
  }
}

proof fn same_fields(layout: Layout, one: [u8], other: [u8], ones: Fields, others: Fields) {
  require is_same_animal(layout, one, other)
  require has_fields_of(layout, one, ones), has_fields_of(layout, other, others)
  claim ones == others
}

// If a slot's cow has left the file and the one that's there now is new to it, the first is removed
// and the second is added, each with all of her own fields.
pub proof fn a_reused_slot_is_a_removal_and_an_addition(
  layout: Layout,
  before: [u8],
  after: [u8],
  was: Herd,
  now: Herd,
  changes: [Change],
  gone: Text,
  new: Text,
) {
  require is_table_of_file(layout, before, was), is_table_of_file(layout, after, now)
  require accounts_for(changes, was, now)
  require has_live_tag(layout, before, gone), not has_live_tag(layout, after, gone)
  require has_live_tag(layout, after, new), not has_live_tag(layout, before, new)
  claim any change in changes {
    change.tag == gone
      and change.kind == :removed
      and was.get(gone) is some(fields)
      and change.from == fields
  }

  claim any change in changes {
    change.tag == new
      and change.kind == :added
      and now.get(new) is some(fields)
      and change.to == fields
  }

  prove any change in changes { change.tag == gone }
}
