// Sets aside the records that can't be followed, since their tag is blank or shared.
import ./slots { Slot }

// Slots are numbered from 1, deleted ones included, and each list ascends.
pub data Aside { shared: Map<Text, List<Int>> = Map(), untagged: List<Int> = [] }

pub fn Aside.is_empty(self) -> Bool { @shared.is_empty() and @untagged.is_empty() }

pub Aside is Shown {
  fn text(self) -> LogLine {
    if @is_empty() { return "nothing is set aside" }
    var line: LogLine = "set aside", separator: LogLine = ":"
    for tag, numbers in @shared {
      line.add("{separator} tag {tag} in {slot_list(numbers)}")
      separator = ";"
    }

    if not @untagged.is_empty() { line.add("{separator} no tag in {slot_list(@untagged)}") }
    line
  }
}

fn slot_list(numbers: [Int]) -> LogLine {
  var line: LogLine = if numbers.size == 1 { "slot" } else { "slots" }
  for at, number in numbers {
    line.add(if at == 0 { " {number}" } else { ", {number}" })
  }

  line
}

// Empties the slots whose tag is blank or shared, so that their values go no further.
pub fn set_aside(edit slots: List<Slot>) -> Aside {
  var shared = numbers_by_tag(slots)
  untagged = shared.swap_remove("") else []
  shared.retain((_, numbers) => numbers.size > 1)
  for edit slot in slots {
    if slot is some(animal) and (animal.tag.is_empty() or shared.has(animal.tag)) { slot = none }
  }

  Aside { shared, untagged }
}

fn numbers_by_tag(slots: [Slot]) -> Map<Text, List<Int>> {
  var numbers = Map<Text, List<Int>>()
  for at, slot in slots {
    if slot is some(animal) { numbers.get_or_insert(animal.tag, []).push(at + 1) }
  }

  numbers
}
