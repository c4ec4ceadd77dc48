// Times how long each tag has been in more than one slot, across writes to the herd file.
import ./bad_tags { Aside }

// When each tag that the last still reading shared was first found to be shared.
pub type Sharing { pub readonly since: Map<Text, MonotonicTime> }

pub fn Sharing.new() -> Sharing {
  claim result.since.is_empty()

  Sharing { since: Map() }
}

// Ends the wait of each tag that a still reading doesn't share.
pub fn Sharing.forget_mended(edit self, aside: Aside) {
  claim every tag: Text {
    @since.get(tag) == if aside.shared.has(tag) { (old @since).get(tag) } else { none }
  }

  @since.retain((tag, _) => aside.shared.has(tag))
}

// Notes the tags that a still reading shares, and returns true if a wait begins with it.
pub fn Sharing.note(edit self, aside: Aside, read_at: MonotonicTime) -> Bool {
  claim every tag: Text {
    @since.get(tag)
      == if aside.shared.has(tag) { some((old @since).get(tag) else read_at) } else { none }
  }

  @forget_mended(aside)
  is_new = aside.shared.any((tag, _) => not @since.has(tag))
  for tag, _ in aside.shared {
    if not @since.has(tag) { @since[tag] = read_at }
  }

  is_new
}
