// Times how long the herd file has had the same number of live records, across writes to it.

// How many the last still reading had, if that's known, and when it was first found to have them.
pub type Headcount { pub readonly live: Size?, pub readonly since: MonotonicTime }

pub fn Headcount.new() -> Headcount {
  claim result.live is none

  Headcount { live: none, since: MonotonicTime.distant_future() }
}

pub fn Headcount.note(edit self, live: Size, read_at: MonotonicTime) {
  claim @live == live
  claim @since == if old @live == live { old @since } else { read_at }

  if @live != live { self = Headcount { live, since: read_at } }
}
