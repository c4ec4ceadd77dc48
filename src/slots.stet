// Turns the file's slots into a table by tag. This is where an animal's position is forgotten.
import ./herd { Change, Fields, Herd, accounts_for }

pub data Animal { tag: Text, fields: Fields }

// A deleted slot is none.
pub type Slot = Animal?

// The animal is in two slots, as it is for a moment while a repack moves it.
pub data SharedTag { tag: Text }

pub spec fn has_tag(slots: [Slot], tag: Text) -> Bool {
  any slot in slots { slot is some(animal) and animal.tag == tag }
}

// True if the table has every animal that's in a slot, and no others.
pub spec fn is_table_of(slots: [Slot], table: Herd) -> Bool {
  (every slot in slots {
    if slot is some(animal) { table.get(animal.tag) == animal.fields }
  })
    and every tag: Text {
      if table.has(tag) { has_tag(slots, tag) }
    }
}

pub fn by_tag(slots: [Slot]) -> Herd {
  claim if succeeds { is_table_of(slots, result) }
  claim if succeeds { result.size == slots.count(slot => slot is not none) }
  claim fails
    == any i in 0..slots.size { slots[i] is some(animal) and has_tag(slots[..i], animal.tag) }

  var table = Herd()
  for at, slot in slots {
    invariant is_table_of(slots[..at], table)

    if slot is some(animal) {
      if table.has(animal.tag) { fail SharedTag { tag: animal.tag } }
      table[animal.tag] = animal.fields
    }
  }

  table
}

// The same animals make no changes, whatever their order and whatever deleted slots are among them.
pub proof fn repacking_changes_nothing(
  before: [Slot],
  after: [Slot],
  was: Herd,
  now: Herd,
  changes: [Change],
) {
  require is_table_of(before, was), is_table_of(after, now), accounts_for(changes, was, now)
  require every slot in before { slot is none or after.has(slot) }
  require every slot in after { slot is none or before.has(slot) }
  claim changes.is_empty()

  if changes.size > 0 {
    tag = changes[0].tag
    same_animal(before, after, was, now, tag)
  }
}

proof fn same_animal(before: [Slot], after: [Slot], was: Herd, now: Herd, tag: Text) {
  require is_table_of(before, was), is_table_of(after, now)
  require every slot in before { slot is none or after.has(slot) }
  claim if was.has(tag) { was.get(tag) == now.get(tag) }
}

// A cow that has left the file is removed and one that's new to it is added, each with all of her
// own fields. It holds for any two slots, and so for one that's reused.
pub proof fn reuse_is_removal_and_addition(
  before: [Slot],
  after: [Slot],
  was: Herd,
  now: Herd,
  changes: [Change],
  gone: Animal,
  new: Animal,
) {
  require is_table_of(before, was), is_table_of(after, now), accounts_for(changes, was, now)
  require before.has(gone), not has_tag(after, gone.tag)
  require after.has(new), not has_tag(before, new.tag)
  claim any change in changes {
    change.tag == gone.tag and change.kind == :removed and change.from == gone.fields
  }

  claim any change in changes {
    change.tag == new.tag and change.kind == :added and change.to == new.fields
  }
}

test "deleted slots are passed over, and a tag in two slots is refused" {
  ivy = Animal { tag: "1", fields: Map.of_pairs([("name", "Ivy")]) }
  fern = Animal { tag: "4", fields: Map.of_pairs([("name", "Fern")]) }
  expect by_tag([none, fern, none, ivy]) == Map.of_pairs([("1", ivy.fields), ("4", fern.fields)])
  expect by_tag([ivy, fern, ivy]) fails SharedTag { tag: "1" }
}
