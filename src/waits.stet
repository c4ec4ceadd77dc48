// Times how long the herd file has looked as if a repack had stalled, across writes to it.
import ./bad_tags { Aside }
import ./herd { Herd }
import ./herd_file { Contents }

// Each reading that holds still is noted in all three, and a refusal or an unreadable file ends
// them all.
pub data Waits { absent: Absence, sharing: Sharing, count: Headcount }

pub spec fn Waits.have_ended(self) -> Bool {
  @absent.tags.is_empty() and @sharing.since.is_empty() and @count.live is none
}

pub fn Waits.new() -> Waits {
  claim result.have_ended()

  Waits { absent: Absence(), sharing: Sharing(), count: Headcount() }
}

pub fn Waits.is_empty(self) -> Bool {
  @absent.tags.is_empty() and @sharing.since.is_empty() and @count.live is none
}

// Ends the waits that a still reading doesn't bear out, and begins none.
pub fn Waits.end_disproved(edit self, take contents: Contents, accepted: Herd) {
  if @count.live != contents.live { @count = Headcount() }
  @sharing.forget_mended(contents.aside)
  if missing_tags(accepted, contents.table_after(accepted)) != @absent.tags { @absent = Absence() }
}

// What the log says when a long wait begins, for the feed or for the copy.
pub fn notice(cause: LogLine, wait: Duration) -> LogLine {
  "{cause}; waiting {wait} in case of a repack"
}

// The accepted animals that the last still reading lacked, and when they were first found missing.
pub type Absence { pub readonly tags: List<Text>, pub readonly since: MonotonicTime }

fn Absence.new() -> Absence {
  claim result.tags.is_empty()

  Absence { tags: [], since: MonotonicTime.distant_future() }
}

// They come in the accepted table's order, so moving cows between slots makes no difference.
pub fn missing_tags(accepted: Herd, animals: Herd) -> List<Text> {
  claim every tag: Text {
    result.has(tag) == (accepted.has(tag) and not animals.has(tag))
  }

  claim result.size == accepted.count((tag, _) => not animals.has(tag))

  accepted.keys().filter(tag => not animals.has(tag))
}

// Notes the animals that a still reading lacks, and returns true if their wait begins with it.
pub fn Absence.note(edit self, take tags: List<Text>, read_at: MonotonicTime) -> Bool {
  claim @tags == old tags
  claim result == (@tags != old @tags)
  claim @since == if result { read_at } else { old @since }

  if tags == @tags { return false }
  self = Absence { tags, since: read_at }
  true
}

// When each tag that the last still reading shared was first found to be shared.
pub type Sharing { pub readonly since: Map<Text, MonotonicTime> }

fn Sharing.new() -> Sharing {
  claim result.since.is_empty()

  Sharing { since: Map() }
}

// Ends the wait of each tag that a still reading doesn't share.
fn Sharing.forget_mended(edit self, aside: Aside) {
  claim every tag: Text {
    @since.get(tag) == if aside.shared.has(tag) { (old @since).get(tag) } else { none }
  }

  @since.retain((tag, _) => aside.shared.has(tag))
}

// Notes the tags that a still reading shares, and returns true if a wait begins with it.
pub fn Sharing.note(edit self, aside: Aside, read_at: MonotonicTime) -> Bool {
  claim every tag: Text {
    @since.get(tag)
      == if aside.shared.has(tag) { some((old @since).get(tag) else read_at) } else { none }
  }

  @forget_mended(aside)
  is_new = aside.shared.any((tag, _) => not @since.has(tag))
  for tag, _ in aside.shared {
    if not @since.has(tag) { @since[tag] = read_at }
  }

  is_new
}

// How many live records the last still reading had, if that's known, and when the file was first
// found to have that many.
pub type Headcount { pub readonly live: Size?, pub readonly since: MonotonicTime }

fn Headcount.new() -> Headcount {
  claim result.live is none

  Headcount { live: none, since: MonotonicTime.distant_future() }
}

pub fn Headcount.note(edit self, live: Size, read_at: MonotonicTime) {
  claim @live == live
  claim @since == if old @live == live { old @since } else { read_at }

  if @live != live { self = Headcount { live, since: read_at } }
}
