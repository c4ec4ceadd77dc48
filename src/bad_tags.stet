// Sets aside the records that can't be followed, since their tag is blank or shared.
import ./slots { Slot, has_tag }

// Slots are numbered from 1, deleted ones included, and each list ascends.
pub data Aside { shared: Map<Text, List<Int>> = Map(), untagged: List<Int> = [] }

pub fn Aside.is_empty(self) -> Bool { @shared.is_empty() and @untagged.is_empty() }

pub Aside is Shown {
  fn text(self) -> LogLine {
    if @is_empty() { return "nothing is set aside" }
    var line: LogLine = "set aside", separator: LogLine = ":"
    for tag, numbers in @shared {
      line.add("{separator} tag {tag} in {slot_list(numbers)}")
      separator = ";"
    }

    if not @untagged.is_empty() { line.add("{separator} no tag in {slot_list(@untagged)}") }
    line
  }
}

fn slot_list(numbers: [Int]) -> LogLine {
  var line: LogLine = if numbers.size == 1 { "slot" } else { "slots" }
  for at, number in numbers {
    line.add(if at == 0 { " {number}" } else { ", {number}" })
  }

  line
}

pub spec fn carries(slot: Slot, tag: Text) -> Bool { slot is some(animal) and animal.tag == tag }

pub spec fn is_repeated(slots: [Slot], tag: Text) -> Bool {
  any i in 0..slots.size {
    any j in 0..i { carries(slots[i], tag) and carries(slots[j], tag) }
  }
}

// True if these are the numbers of just the slots that have this tag, in order.
pub spec fn lists_slots(slots: [Slot], tag: Text, numbers: [Int]) -> Bool {
  (every number in numbers {
    1 <= number <= slots.size and carries(slots[number - 1], tag)
  })
    and (every at in 0..slots.size {
      if carries(slots[at], tag) { numbers.has(at + 1) }
    })
    and every i in 0..numbers.size {
      every j in 0..i { numbers[j] < numbers[i] }
    }
}

// True if it has the slots of each shared tag and of the blank one, and nothing else.
pub spec fn Aside.describes(self, slots: [Slot]) -> Bool {
  (every tag: Text {
    @shared.has(tag) == (tag.size > 0 and is_repeated(slots, tag))
  })
    and (every tag, numbers in @shared { lists_slots(slots, tag, numbers) })
    and lists_slots(slots, "", @untagged)
}

// True if `rest` is these slots, with just those emptied that are set aside.
pub spec fn Aside.leaves(self, slots: [Slot], rest: [Slot]) -> Bool {
  rest.size == slots.size and every at in 0..slots.size {
    if slots[at] is some(animal) and (animal.tag.size == 0 or @shared.has(animal.tag)) {
      rest[at] is none
    } else {
      identical(rest[at], slots[at])
    }
  }
}

// Empties the slots whose tag is blank or shared, so that their values go no further.
pub fn set_aside(edit slots: List<Slot>) -> Aside {
  claim result.describes(old slots) and result.leaves(old slots, slots)

  aside = find_in(slots)
  for at in 0..slots.size {
    if slots[at] is some(animal) and (animal.tag.is_empty() or aside.shared.has(animal.tag)) {
      slots[at] = none
    }
  }

  aside
}

pub proof fn the_rest_share_no_tag(slots: [Slot], rest: [Slot], aside: Aside) {
  require aside.describes(slots), aside.leaves(slots, rest)
  claim every i in 0..rest.size {
    if rest[i] is some(animal) { not has_tag(rest[..i], animal.tag) }
  }
}

fn find_in(slots: [Slot]) -> Aside {
  claim result.describes(slots)

  var shared = numbers_by_tag(slots)
  prove every tag: Text {
    is_repeated(slots, tag) == (shared.get(tag) is some(numbers) and numbers.size > 1)
  }

  untagged = shared.swap_remove("") else []
  shared.retain((_, numbers) => numbers.size > 1)
  Aside { shared, untagged }
}

fn numbers_by_tag(slots: [Slot]) -> Map<Text, List<Int>> {
  claim every tag: Text { lists_slots(slots, tag, result.get(tag) else []) }

  var numbers = Map<Text, List<Int>>()
  for at, slot in slots {
    invariant every tag: Text { lists_slots(slots[..at], tag, numbers.get(tag) else []) }

    if slot is some(animal) { numbers.get_or_insert(animal.tag, []).push(at + 1) }
  }

  numbers
}
