// Times how long the same animals have been missing from the herd file, across writes to it.
import ./herd { Herd }

// The accepted animals that the last still reading lacked, and when they were first found missing.
pub type Absence { pub readonly tags: List<Text>, pub readonly since: MonotonicTime }

pub fn Absence.new() -> Absence {
  claim result.tags.is_empty()

  Absence { tags: [], since: MonotonicTime.distant_future() }
}

// They come in the accepted table's order, so moving cows between slots makes no difference.
pub fn missing_tags(accepted: Herd, animals: Herd) -> List<Text> {
  claim every tag: Text {
    result.has(tag) == (accepted.has(tag) and not animals.has(tag))
  }

  claim result.size == accepted.count((tag, _) => not animals.has(tag))

  accepted.keys().filter(tag => not animals.has(tag))
}

// Notes the animals that a still reading lacks, and returns true if their wait begins with it.
pub fn Absence.note(edit self, take tags: List<Text>, read_at: MonotonicTime) -> Bool {
  claim @tags == old tags
  claim result == (@tags != old @tags)
  claim @since == if result { read_at } else { old @since }

  if tags == @tags { return false }
  self = Absence { tags, since: read_at }
  true
}
