// Plays the old herd program, for files in the layout of example/layout.json.
pub const example_layout: [u8] = embed "../example/layout.json"

pub data Cow { tag: Text, name: Text, weight: u16, is_deleted: Bool = false }

pub const daisy = Cow { tag: "UK101", name: "Daisy", weight: 612 }
pub const fern = Cow { tag: "UK102", name: "Fern", weight: 480 }
pub const maud = Cow { tag: "UK103", name: "Maud", weight: 655 }
pub const calf = Cow { tag: "", name: "Calf", weight: 40 }

pub fn herd_of(count: Int) -> List<Cow> {
  List.filled_by(count, at => Cow { tag: "UK{at}", name: "Cow {at}", weight: 500 })
}

pub fn deleted(cow: Cow) -> Cow { Cow { ..cow, is_deleted: true } }

pub fn file_of(cows: [Cow]) -> List<u8> {
  var file = copy "HERD".bytes
  file.put_le16(u16(cows.size))
  file.put_le16(u16(cows.count(cow => not cow.is_deleted)))
  for cow in cows {
    file.push(if cow.is_deleted { '*' } else { ' ' })
    file.extend(cow.tag.pad_end(8) + cow.name.pad_end(12))
    file.put_le16(cow.weight)
    file.push(0)
  }

  file
}

pub fn table_of(cows: [Cow]) -> Map<Text, Map<Text, Text>> {
  Map.of(
    cows.filter(cow => not cow.is_deleted),
    cow => (copy cow.tag, Map.of_pairs([("name", copy cow.name), ("weight", "{cow.weight}")])),
  )
}
