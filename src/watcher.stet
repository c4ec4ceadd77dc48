// Decides which readings of the herd file reach the feed.
import io
import tasks
import ./alarm
import ./bad_tags { Aside }
import ./batch { Entry }
import ./feed
import ./file_rules { agrees_with_header, is_next_table, is_shared, is_table_of_file, live_total }
import ./herd { Herd }
import ./herd_file
import ./layout { Layout }
import ./reading { Reading }
import ./waits { Sharing, Waits, missing_tags, notice }

pub type Wait = Duration where it > 0s, "must be longer than 0s"

pub data Source {
  path: Path,
  layout: Layout,
  settle: Wait,
  removal_settle: Wait,
  bulk_removal_settle: Wait,
  must_be_closed: Bool,
  sets_aside: Bool,
}

// Why a look at the file came to nothing. None of these is final.
pub type Delay =
  | moving
  | not_closed(reading.NotClosed)
  | refused(herd_file.Refusal)
  | unreadable(io.Error)

pub Delay is Shown {
  fn text(self) -> LogLine {
    match self {
      :moving => "the herd file is still being written"
      :not_closed(:open) => "the herd file is still open for writing"
      :not_closed(:unknown) => "--wait-for-close needs Linux 5.14, a local disk, and root with CAP_SYS_PTRACE, so nothing is accepted"
      :refused(refusal) => "the herd file was refused: {refusal}"
      :unreadable(error) => "the herd file can't be read: {error}"
    }
  }
}

// A save is usually over in a moment, so only a file that's been moving for this long is reported.
const patience = 1m

// What the watcher remembers, so as to log each thing once.
type Logbook {
  reported: Text?,            // the delay that was last logged, unless it has ended
  aside: Aside,               // what was last logged as set aside
  last_still: MonotonicTime,  // when the file last held still
}

fn Logbook.new() -> Logbook {
  Logbook { reported: none, aside: Aside {}, last_still: Clock.monotonic() }
}

// Looks after each write, and also every `recheck`, since the kernel doesn't report writes through
// a mapping or from another machine. It passes on each reading that the feed has accepted, and ends
// only if it's canceled or the feed can't be written.
pub fn watch(source: Source, recheck: Duration, edit writer: feed.Writer, give: fn(Still)) {
  var waits = Waits(), logbook = Logbook()
  while not tasks.is_canceled() {
    next_write = alarm.on(source.path)
    delay: Delay? = {
      give(look(source, edit waits, edit logbook, edit writer))
      none
    } catch Delay(found) {
      found
    }

    // A look that was cut short says nothing about the file.
    if tasks.is_canceled() { return }
    is_moving = delay is some(:moving)
    if not is_moving or Clock.monotonic() - logbook.last_still >= patience { logbook.report(delay) }
    next_write.wait(if is_moving { source.settle } else { recheck })
    if not is_moving { logbook.last_still = Clock.monotonic() }
  }
}

// Logs a delay once, however many looks it lasts for, and then logs its end.
fn Logbook.report(edit self, delay: Delay?) {
  message: Text? = delay.map(found => "{found}")
  if message == @reported { return }
  @reported = message
  if delay is some(found) {
    Log.line("{found}")
  } else {
    Log.line("the herd file is accepted again")
  }
}

// A long wait is logged each time that it begins, since it may be for other animals.
fn Logbook.report_wait(edit self, cause: LogLine, wait: Duration) {
  message = notice(cause, wait)
  Log.line(message)
  @reported = "{message}"
}

fn Logbook.report_aside(edit self, aside: Aside) {
  if aside == @aside { return }
  Log.line("{aside}")
  @aside = aside
}

// A reading, and for how long the file was seen to have that many live records.
pub type Still {
  pub readonly seen: Reading,
  pub readonly live: Size,
  pub readonly since: MonotonicTime,
  pub readonly until: MonotonicTime,
}

// Fails with a Delay unless the file stays as it was read until then. It's checked in steps, so
// that after a write the next look can see which waits still apply.
pub fn Still.prolong(edit self, source: Source, deadline: MonotonicTime) {
  claim @seen == old @seen and @live == old @live and @since == old @since
  claim @until == old @until
    or any confirm(_, seen, _) returned until { seen == @seen and until == @until }
  claim if succeeds { @until >= deadline }
  claim if succeeds {
    reading.holds_still never returned false and reading.holds_still never failed
  }

  claim if was_unreadable() { fails Delay.unreadable(_) }

  while @until < deadline {
    @until = confirm(source, @seen, min(deadline - @until, source.settle))
  }
}

// Takes one look, with every wait starting afresh.
pub fn look_once(source: Source, edit writer: feed.Writer) -> Still {
  var waits = Waits(), logbook = Logbook()
  look(source, edit waits, edit logbook, edit writer)
}

// Takes one reading, and records and returns it if it holds still and agrees with its header.
pub fn look(
  source: Source,
  edit waits: Waits,
  edit logbook: Logbook,
  edit writer: feed.Writer,
) -> Still {
  claim before feed.Writer.accept(_, animals, _) {
    last settled_table returned settled and identical(settled.animals, animals)
  }

  claim before settled_table(from, accepted, so_far, _) {
    identical(from, source)
      and identical(accepted, old writer.accepted.animals)
      and so_far == old waits
  }

  // A table that has settled is never passed over.
  claim if succeeds {
    any settled_table(_, _, _, _) returned settled {
      identical(writer.accepted.animals, settled.animals)
    }
  }

  // The reading that it returns is the one whose table the feed has accepted.
  claim if succeeds {
    feed.Writer.accept returned _
      and last settled_table returned settled
      and result == settled.still
  }

  claim if fails { settled_table failed _ or feed.Writer.accept failed _ }

  // A file that's refused or can't be read ends any wait.
  claim if herd_file.decode failed _ or was_unreadable() { waits.have_ended() }

  Settled { still, animals } = settled_table(
    source,
    writer.accepted.animals,
    edit waits,
    edit logbook,
  ) catch delay {
    if delay is :refused(_) | :unreadable(_) { waits = Waits() }
    fail delay
  }

  log_batch(writer.accept(animals, Clock.now()))
  still
}

// True if so many have gone that a stalled repack is likelier than a sale.
pub fn is_bulk(gone: Size, herd_size: Size) -> Bool { gone >= 10 or 0 < gone == herd_size }

// The longest of the waits that apply once this many animals have gone.
pub fn Source.wait_for(self, gone: Size, herd_size: Size) -> Duration {
  wait = max(@settle, @removal_settle)
  if is_bulk(gone, herd_size) { max(wait, @bulk_removal_settle) } else { wait }
}

// When the last of these waits runs out, which is long past if there are none.
fn Source.deadline(self, waits: Waits, herd_size: Size) -> MonotonicTime {
  claim every _, since in waits.sharing.since { result >= since + @bulk_removal_settle }
  claim waits.absent.tags.is_empty()
    or result >= waits.absent.since + @wait_for(waits.absent.tags.size, herd_size)

  var deadline = MonotonicTime.distant_past()
  if not waits.absent.tags.is_empty() {
    deadline = waits.absent.since + @wait_for(waits.absent.tags.size, herd_size)
  }

  for _, since in waits.sharing.since { deadline = max(deadline, since + @bulk_removal_settle) }
  deadline
}

// True if a read has failed, and not just because of a write.
spec fn was_unreadable() -> Bool {
  (any reading.take_reading(_) failed error { error.reason is not :changed })
    or any reading.holds_still(_, _, _, _) failed problem {
      problem is io.Error(error) and error.reason is not :changed
    }
}

fn delay_after(error: io.Error) -> Delay {
  if error.reason is :changed { :moving } else { :unreadable(error) }
}

fn read_file(source: Source) -> Reading {
  reading.take_reading(source.path) catch error { fail delay_after(error) }
}

// Fails unless the file reads the same after this long, and returns the time that it lasted until.
fn confirm(source: Source, seen: Reading, time: Duration) -> MonotonicTime {
  claim if succeeds {
    reading.holds_still(source.path, seen, time, source.must_be_closed) returned true
      and any Clock.monotonic() returned start { result == start + time }
  }

  // The clock is read first, so that a hold-up can't make an old reading pass for a later one.
  claim before Clock.monotonic() { reading.holds_still never called }
  claim if fails {
    reading.holds_still failed _ or reading.holds_still returned false
  }

  start = Clock.monotonic()
  is_still = reading.holds_still(source.path, seen, time, source.must_be_closed) catch e {
    fail match e {
      reading.NotClosed(why) => Delay.not_closed(why)
      io.Error(error) => delay_after(error)
    }
  }

  if not is_still { fail Delay.moving }
  start + time
}

// If the file still reads as it did, this ends the waits that it doesn't bear out, and begins none.
fn end_waits(source: Source, accepted: Herd, seen: Reading, edit waits: Waits) {
  if waits.is_empty() or read_file(source) != seen { return }
  contents = herd_file.decode(source.layout, seen.bytes, source.sets_aside) catch _ {
    waits = Waits()
    return
  }

  waits.end_disproved(contents, accepted)
}

// Times and logs what a still reading lacks and shares. Returns the table that it leads to, and how
// many live records it has.
fn note_reading(
  source: Source,
  accepted: Herd,
  file: [u8],
  read_at: MonotonicTime,
  edit waits: Waits,
  edit logbook: Logbook,
) -> (Herd, Size) {
  claim if succeeds {
    is_right_for(source, accepted, file, result.0, waits.sharing)
  }

  contents = herd_file.decode(source.layout, file, source.sets_aside) catch refusal {
    fail Delay.refused(refusal)
  }

  live = contents.live
  waits.count.note(live, read_at)
  logbook.report_aside(contents.aside)
  if waits.sharing.note(contents.aside, read_at) {
    logbook.report_wait("a tag is newly shared", source.bulk_removal_settle)
  }

  spec decoded = contents
  animals = contents.table_after(accepted)
  proof herd_file.leads_to_the_next_table(source.layout, file, decoded, accepted, animals)
  prove every tag: Text {
    waits.sharing.since.has(tag) == is_shared(source.layout, file, tag)
  }

  is_new = waits.absent.note(missing_tags(accepted, animals), read_at)
  gone = waits.absent.tags.size
  prove if not decoded.aside.shared.is_empty() { gone == 0 } by {
    if gone > 0 { prove waits.absent.tags.has(waits.absent.tags[0]) }
  }

  if is_new and is_bulk(gone, accepted.size) {
    wait = source.wait_for(gone, accepted.size)
    logbook.report_wait("{gone} gone from a herd of {accepted.size}", wait)
  }

  (animals, live)
}

// True if the file agrees with its header and leads to this table, and just the tags that it shares
// have a wait.
spec fn is_right_for(
  source: Source,
  accepted: Herd,
  file: [u8],
  table: Herd,
  sharing: Sharing,
) -> Bool {
  opaque
  agrees_with_header(source.layout, file)
    and is_next_table(source.layout, file, accepted, table)
    and (source.sets_aside or is_table_of_file(source.layout, file, table))
    and every tag: Text {
      sharing.since.has(tag) == is_shared(source.layout, file, tag)
    }
}

// A reading that has passed every check, and the table that it leads to.
data Settled { still: Still, animals: Herd }

// Decoding comes after the wait, so that a save that's under way isn't reported as a fault.
fn settled_table(
  source: Source,
  accepted: Herd,
  edit waits: Waits,
  edit logbook: Logbook,
) -> Settled {
  // The table is that of a reading of the herd file, which held still and agrees with its header.
  claim if succeeds {
    any reading.take_reading(path) returned seen {
      path == source.path
        and seen == result.still.seen
        and reading.holds_still(
          source.path, seen, source.settle, source.must_be_closed,
        ) returned true
        and herd_file.decode(_, seen.bytes, _) returned _
        and is_right_for(source, accepted, seen.bytes, result.animals, waits.sharing)
    }
  }

  // Every wait is followed by a comparison with that same reading, and they all matched.
  claim before reading.holds_still(path, seen, _, must_be_closed) {
    path == source.path
      and must_be_closed == source.must_be_closed
      and every reading.holds_still(_, earlier, _, _) returned held { held and earlier == seen }
  }

  claim if succeeds {
    reading.holds_still never returned false and reading.holds_still never failed
  }

  // The wait is for just the animals that have gone, even if a write then spoils the reading. It
  // runs on if they're the same ones as before, and otherwise begins with this reading.
  claim confirm never returned _
    or herd_file.decode failed _
    or any herd_file.decode(_, _, _) returned contents {
      if contents.aside.shared.is_empty() {
        waits.absent.tags == missing_tags(accepted, contents.animals)
      } else {
        waits.absent.tags.is_empty()
      }
    }

  claim if succeeds {
    every tag: Text {
      waits.absent.tags.has(tag) == (accepted.has(tag) and not result.animals.has(tag))
    }
  }

  claim if waits.absent.tags == old waits.absent.tags {
    waits.absent.tags.is_empty() or waits.absent.since == old waits.absent.since
  } else {
    waits.absent.tags.is_empty() or any confirm(_, _, time) returned until {
      time == source.settle and waits.absent.since == until - time
    }
  }

  // Likewise there's a wait for just the tags that are shared, and each runs on or begins now.
  claim confirm never returned _
    or herd_file.decode failed _
    or any herd_file.decode(_, _, _) returned contents {
      every tag: Text {
        waits.sharing.since.has(tag) == contents.aside.shared.has(tag)
      }
    }

  claim every tag, since in waits.sharing.since {
    if (old waits.sharing.since).get(tag) is some(before) {
      since == before
    } else {
      any confirm(_, _, time) returned until { time == source.settle and since == until - time }
    }
  }

  // So it is with the count of live records.
  claim confirm never returned _
    or herd_file.decode failed _
    or any herd_file.decode(_, _, _) returned contents { waits.count.live == contents.live }

  claim waits.count.live is none
    or if waits.count.live == old waits.count.live {
      waits.count.since == old waits.count.since
    } else {
      any confirm(_, _, time) returned until {
        time == source.settle and waits.count.since == until - time
      }
    }

  // The reading that's returned has that count, and lasted for as long as it says.
  claim if succeeds {
    still = result.still
    still.live == live_total(source.layout, still.seen.bytes)
      and waits.count.live == still.live
      and waits.count.since == still.since
      and any confirm(_, seen, _) returned until { seen == still.seen and until == still.until }
  }

  // A write that comes before a reading has held still leaves the waits as they were.
  claim if fails Delay.moving and confirm never returned _ { waits == old waits }

  // The reading lasted until the wait of each tag that it shares had run out.
  claim if succeeds {
    every _, since in waits.sharing.since {
      any confirm(_, _, _) returned until { until >= since + source.bulk_removal_settle }
    }
  }

  // If an animal has gone, the reading lasted until her wait had run out.
  claim if succeeds and any tag, _ in accepted { not result.animals.has(tag) } {
    any confirm(_, _, _) returned until { until >= waits.absent.since + source.removal_settle }
  }

  // If ten have gone, or all of them, it lasted until the bulk wait had.
  claim if succeeds {
    gone = accepted.count((tag, _) => not result.animals.has(tag))
    if gone >= 10 or (gone > 0 and gone == accepted.size) {
      any confirm(_, _, _) returned until {
        until >= waits.absent.since + source.bulk_removal_settle
      }
    }
  }

  // Nothing is refused without a reason.
  claim before herd_file.decode(layout, _, sets_aside) {
    identical(layout, source.layout) and sets_aside == source.sets_aside
  }

  claim if fails {
    reading.take_reading(source.path) failed _
      or reading.holds_still failed _
      or reading.holds_still returned false
      or herd_file.decode failed _
  }

  // The delay tells `look` whether the file was refused or couldn't be read.
  claim if herd_file.decode failed _ { waits.have_ended() or fails Delay.refused(_) }
  claim if was_unreadable() { fails Delay.unreadable(_) }

  first = read_file(source)
  still_until = confirm(source, first, source.settle) catch delay {
    // An open file begins no wait. But cows that come back to it mustn't go on counting as gone,
    // nor a mended tag as shared.
    if delay is :not_closed(_) { end_waits(source, accepted, first, edit waits) }
    fail delay
  }

  read_at = still_until - source.settle
  (animals, live) = note_reading(source, accepted, first.bytes, read_at, edit waits, edit logbook)

  // A repack can agree with its header all the way, and then a pause looks like a tag that's shared
  // or cows that have left. So those have to last for longer.
  var still = Still { seen: first, live, since: waits.count.since, until: still_until }
  still.prolong(source, source.deadline(waits, accepted.size)) catch delay {
    logbook.last_still = still.until
    fail delay
  }

  Settled { still, animals }
}

fn log_batch(entries: [Entry]) {
  last = entries.last() else return
  counts = herd.Kind.all.map(kind => entries.count(entry => entry.kind == kind))
  Log.line(
    "{counts[0]} removed, {counts[1]} edited, {counts[2]} added; the feed ends at {last.number}"
  )
}
