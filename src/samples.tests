// Plays the old herd program, for files in the layout of example/layout.json.
pub const example_layout: [u8] = embed "../example/layout.json"

pub data Cow { tag: Text, name: Text, weight: u16, is_deleted: Bool = false }

pub const daisy = Cow { tag: "UK101", name: "Daisy", weight: 612 }
pub const fern = Cow { tag: "UK102", name: "Fern", weight: 480 }
pub const maud = Cow { tag: "UK103", name: "Maud", weight: 655 }
pub const calf = Cow { tag: "", name: "Calf", weight: 40 }

pub fn herd_of(count: Int) -> List<Cow> {
  List.filled_by(count, at => Cow { tag: "UK{at}", name: "Cow {at}", weight: 500 })
}

pub fn deleted(cow: Cow) -> Cow { Cow { ..cow, is_deleted: true } }

pub fn file_of(cows: [Cow]) -> List<u8> {
  var file = copy "HERD".bytes
  file.put_le16(u16(cows.size))
  file.put_le16(u16(cows.count(cow => not cow.is_deleted)))
  for cow in cows {
    file.push(if cow.is_deleted { '*' } else { ' ' })
    file.extend(cow.tag.pad_end(8) + cow.name.pad_end(12))
    file.put_le16(cow.weight)
    file.push(0)
  }

  file
}

pub fn table_of(cows: [Cow]) -> Map<Text, Map<Text, Text>> {
  Map.of(
    cows.filter(cow => not cow.is_deleted),
    cow => (copy cow.tag, Map.of_pairs([("name", copy cow.name), ("weight", "{cow.weight}")])),
  )
}

pub fn weighing(cow: Cow, weight: Int) -> Cow { Cow { ..cow, weight: u16(weight) } }
pub fn tagged(cow: Cow, tag: Str) -> Cow { Cow { ..cow, tag } }

pub fn with_own_tags(cows: [Cow]) -> List<Cow> {
  cows.filter(cow => cow.tag != "" and cows.count(other => other.tag == cow.tag) == 1)
}

pub type Few = Int where 0 <= it <= 2
pub type Tag = Int where 0 <= it <= 3

pub type Step =
  | add(Tag, weight: u16)
  | weigh(Tag, weight: u16)
  | delete(Tag)
  | pack
  | reverse
  | restart

// Does a step as the herd program would, and returns the entry that it deserves.
pub fn play(step: Step, edit slots: List<Cow>) -> Text? {
  match step {
    :add(tag, weight) => {
      if find_live(slots, tag) is not none { return none }
      cow = Cow { tag: "UK{tag}", name: "Cow {tag}", weight }
      if slots.find_where(slot => slot.is_deleted) is some(at) {
        slots[at] = cow
      } else {
        slots.push(cow)
      }

      return "added UK{tag}"
    }
    :weigh(tag, weight) => {
      at = try find_live(slots, tag)
      if replace(edit slots[at].weight, weight) != weight { return "edited UK{tag}" }
    }
    :delete(tag) => {
      at = try find_live(slots, tag)
      slots[at].is_deleted = true
      return "removed UK{tag}"
    }
    :pack => slots.retain(slot => not slot.is_deleted)
    :reverse => slots.reverse()
    :restart => {}
  }

  none
}

fn find_live(slots: [Cow], tag: Tag) -> Int? {
  slots.find_where(slot => slot.tag == "UK{tag}" and not slot.is_deleted)
}
