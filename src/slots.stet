// Turns the file's slots into a table by tag. This is where an animal's position is forgotten.
import ./herd { Fields, Herd }

pub data Animal { tag: Text, fields: Fields }

// A deleted slot is none.
pub type Slot = Animal?

// The animal is in two slots, as it is for a moment while a repack moves it.
pub data SharedTag { tag: Text }

pub spec fn has_tag(slots: [Slot], tag: Text) -> Bool {
  any slot in slots { slot is some(animal) and animal.tag == tag }
}

// True if the table has every animal that's in a slot, and no others.
pub spec fn is_table_of(slots: [Slot], table: Herd) -> Bool {
  (every slot in slots {
    if slot is some(animal) { table.get(animal.tag) == animal.fields }
  })
    and every tag: Text {
      if table.has(tag) { has_tag(slots, tag) }
    }
}

pub fn by_tag(slots: [Slot]) -> Herd {
  claim if succeeds { is_table_of(slots, result) }
  claim if succeeds { result.size == slots.count(slot => slot is not none) }
  claim fails
    == any i in 0..slots.size { slots[i] is some(animal) and has_tag(slots[..i], animal.tag) }

  var table = Herd()
  for at, slot in slots {
    invariant is_table_of(slots[..at], table)

    if slot is some(animal) {
      if table.has(animal.tag) { fail SharedTag { tag: animal.tag } }
      table[animal.tag] = animal.fields
    }
  }

  table
}

test "deleted slots are passed over, and a tag in two slots is refused" {
  ivy = Animal { tag: "1", fields: Map.of_pairs([("name", "Ivy")]) }
  fern = Animal { tag: "4", fields: Map.of_pairs([("name", "Fern")]) }
  expect by_tag([none, fern, none, ivy]) == Map.of_pairs([("1", ivy.fields), ("4", fern.fields)])
  expect by_tag([ivy, fern, ivy]) fails SharedTag { tag: "1" }
}
