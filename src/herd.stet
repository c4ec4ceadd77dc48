// The table of animals, the changes between two tables, and their replay. Nothing here knows which
// slot an animal was in, so moving one can't show up as a change.
import json { Json }

// Each field's value, by the field's name.
pub type Fields = Map<Text, Text>

// Each animal's fields, by its tag.
pub type Herd = Map<Text, Fields>

pub fn sorted_by_tag<T>(take by_tag: Map<Text, T>) -> Map<Text, T> {
  claim every tag: Text { identical(result.get(tag), (old by_tag).get(tag)) }

  var pairs = by_tag.into_list()
  pairs.sort_by(pair => pair.0[..])
  Map.of_pairs(pairs)
}

pub type Kind = removed | edited | added
pub Kind is Json

// What happened to one animal. `from` has the values that it lost and `to` those that it gained, so
// an edit leaves out the fields that stayed the same.
pub data Change { kind: Kind, tag: Text, from: Fields, to: Fields }

// A change was replayed on a table that it wasn't made from.
pub data DoesNotFit { tag: Text }

// Returns the fields that `other` lacks, or has another value for.
fn differing(fields: Fields, other: Fields) -> Fields {
  claim every name: Text {
    result.get(name) == if fields.get(name) == other.get(name) { none } else { fields.get(name) }
  }

  var found = Fields()
  for name, value in fields {
    if other.get(name) != value { found[name] = value }
  }

  found
}

// True if the change tells exactly how its animal differs between the two tables.
pub spec fn describes(change: Change, before: Herd, after: Herd) -> Bool {
  match (before.get(change.tag), after.get(change.tag)) {
    (none, none) => false
    (some(was), none) => change.kind == :removed and change.from == was and change.to.is_empty()
    (none, some(now)) => change.kind == :added and change.from.is_empty() and change.to == now
    (some(was), some(now)) => change.kind == :edited and was != now and every name: Text {
      if was.get(name) == now.get(name) {
        not change.from.has(name) and not change.to.has(name)
      } else {
        change.from.get(name) == was.get(name) and change.to.get(name) == now.get(name)
      }
    }
  }
}

// True if there's one true change for each animal that differs, and nothing else.
pub spec fn accounts_for(changes: [Change], before: Herd, after: Herd) -> Bool {
  (every change in changes { describes(change, before, after) })
    and (every i in 0..changes.size {
      every j in 0..i { changes[i].tag != changes[j].tag }
    })
    and every tag: Text {
      before.get(tag) == after.get(tag) or any change in changes { change.tag == tag }
    }
}

fn change_to(tag: Str, before: Herd, after: Herd) -> Change? {
  claim (result is none) == (before.get(tag) == after.get(tag))
  claim if result is some(change) { change.tag == tag and describes(change, before, after) }

  was = before.get(tag)
    else return Change { kind: :added, tag, from: Map(), to: try after.get(tag) }
  now = after.get(tag) else return Change { kind: :removed, tag, from: was, to: Map() }
  if was == now { return none }
  Change { kind: :edited, tag, from: differing(was, now), to: differing(now, was) }
}

// Returns the tags that have gone, then those that stay and then the new ones, each group sorted.
fn tags_in_feed_order(before: Herd, after: Herd) -> List<Text> {
  claim every tag: Text { result.has(tag) == (before.has(tag) or after.has(tag)) }
  claim every i in 0..result.size {
    every j in 0..i { result[i] != result[j] }
  }

  tags = Set.of(before.keys() + after.keys()).keys()
  tags.sorted_by(tag => (after.has(tag), not before.has(tag), tag[..]))
}

// Returns the removals, then the edits and then the additions, each in order of their tags.
pub fn changes_between(before: Herd, after: Herd) -> List<Change> {
  claim accounts_for(result, before, after)

  tags = tags_in_feed_order(before, after)
  var changes = List<Change>()
  for at, tag in tags {
    invariant every change in changes {
      describes(change, before, after) and tags[..at].has(change.tag)
    }

    invariant every done in tags[..at] {
      before.get(done) == after.get(done) or any change in changes { change.tag == done }
    }

    if change_to(tag, before, after) is some(change) { changes.push(change) }
  }

  changes
}

fn overwrite(edit fields: Fields, from: Fields, to: Fields) {
  claim every name: Text {
    fields.get(name)
      == if to.has(name) {
        to.get(name)
      } else if from.has(name) {
        none
      } else {
        (old fields).get(name)
      }
  }

  fields.retain((name, _) => to.has(name) or not from.has(name))
  for name, value in to { fields[name] = value }
}

// Replays one change, and fails unless the table has the values that the change started from.
pub fn apply(edit herd: Herd, change: Change) {
  claim every other: Text {
    other == change.tag or identical(herd.get(other), (old herd).get(other))
  }

  claim every after: Herd {
    if describes(change, old herd, after) {
      succeeds and herd.get(change.tag) == after.get(change.tag)
    }
  }

  match change.kind {
    :added => {
      if herd.has(change.tag) { fail DoesNotFit { tag: change.tag } }
      herd[change.tag] = change.to
    }
    :removed => {
      if herd.get(change.tag) != change.from { fail DoesNotFit { tag: change.tag } }
      herd.swap_remove(change.tag)
    }
    :edited => {
      edit fields = herd.get(change.tag) else fail DoesNotFit { tag: change.tag }
      if change.from.any((name, value) => fields.get(name) != value) {
        fail DoesNotFit { tag: change.tag }
      }

      overwrite(edit fields, change.from, change.to)
    }
  }
}

pub fn replay(edit herd: Herd, changes: [Change]) {
  // Replaying the changes between two tables turns the first into the second.
  claim every after: Herd {
    if accounts_for(changes, old herd, after) { succeeds and herd == after }
  }

  for at, change in changes {
    invariant every tag: Text {
      identical(herd.get(tag), (old herd).get(tag)) or any i in 0..at { changes[i].tag == tag }
    }

    invariant every after: Herd {
      if accounts_for(changes, old herd, after) {
        every i in 0..at { herd.get(changes[i].tag) == after.get(changes[i].tag) }
      }
    }

    apply(edit herd, change)
  }
}

pub proof fn only_differences_are_reported(changes: [Change], before: Herd, after: Herd) {
  require accounts_for(changes, before, after)
  claim changes.is_empty() == (before == after)

  if changes.size > 0 {
    prove before.get(changes[0].tag) != after.get(changes[0].tag)
  }
}

// The order of a table's animals and fields makes no difference.
pub proof fn equal_tables_have_the_same_changes(
  changes: [Change],
  before: Herd,
  equal: Herd,
  after: Herd,
) {
  require accounts_for(changes, before, after), before == equal
  claim accounts_for(changes, equal, after)

  prove every change in changes { describes(change, equal, after) } by {
    same_description(change, before, equal, after)
  }

  prove every tag: Text {
    if before.get(tag) == after.get(tag) { equal.get(tag) == after.get(tag) }
  } by {
    prove before.get(tag) == equal.get(tag)
  }
}

proof fn same_description(change: Change, before: Herd, equal: Herd, after: Herd) {
  require describes(change, before, after), before == equal
  claim describes(change, equal, after)

  prove before.get(change.tag) == equal.get(change.tag)
}
