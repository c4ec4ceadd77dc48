// Decides which readings of the herd file reach the feed.
import io
import tasks
import ./alarm
import ./batch { Entry }
import ./feed
import ./herd { Herd }
import ./herd_file
import ./layout { Layout }
import ./reading

pub data Source {
  path: Path,
  layout: Layout,
  settle: Duration,
  removal_settle: Duration,
  must_be_closed: Bool,
}

// Why a look at the file came to nothing. None of these is final.
pub type Delay =
  | moving
  | not_closed(reading.NotClosed)
  | refused(herd_file.Refusal)
  | unreadable(io.Error)

pub Delay is Shown {
  fn text(self) -> LogLine {
    match self {
      :moving => "the herd file is still being written"
      :not_closed(:open) => "the herd file is still open for writing"
      :not_closed(:unknown) =>
        "--wait-for-close needs Linux 5.14, a local disk, and root or the only user who may write"
      :refused(refusal) => "the herd file was refused: {refusal}"
      :unreadable(error) => "the herd file can't be read: {error}"
    }
  }
}

// A save is usually over in a moment, so only a file that's been moving for this long is reported.
const patience = 1m

// Looks after each write, and also every `recheck`, since the kernel doesn't report writes through
// a mapping or from another machine. It ends only if the feed can't be written.
pub fn watch(source: Source, recheck: Duration, edit writer: feed.Writer) {
  var reported: Text? = none, last_still = Clock.monotonic()
  while not tasks.is_canceled() {
    next_write = alarm.on(source.path)
    delay: Delay? = {
      look(source, edit writer)
      none
    } catch Delay(found) {
      found
    }

    is_moving = delay is some(:moving)
    if not is_moving or Clock.monotonic() - last_still >= patience { report(delay, edit reported) }
    next_write.wait(if is_moving { source.settle } else { recheck })
    if not is_moving { last_still = Clock.monotonic() }
  }
}

// Logs a delay once, however many looks it lasts for, and then logs its end.
fn report(delay: Delay?, edit reported: Text?) {
  message: Text? = delay.map(found => "{found}")
  if message == reported { return }
  reported = message
  if delay is some(found) {
    Log.line("{found}")
  } else {
    Log.line("the herd file is accepted again")
  }
}

// Takes one reading, and records it if it holds still and agrees with its header.
pub fn look(source: Source, edit writer: feed.Writer) {
  claim before feed.Writer.accept(_, animals, _) { last settled_table returned animals }

  animals = settled_table(source, writer.accepted.animals) catch e {
    fail match e {
      Delay(delay) => delay
      reading.NotClosed(why) => Delay.not_closed(why)
      herd_file.Refusal(refusal) => Delay.refused(refusal)
      io.Error(error) => if error.reason is :changed {
        Delay.moving
      } else {
        Delay.unreadable(error)
      }
    }
  }

  log_batch(writer.accept(animals, Clock.now()))
}

// Decoding comes after the wait, so that a save that's under way isn't reported as a fault.
fn settled_table(source: Source, accepted: Herd) -> Herd {
  claim if succeeds {
    any reading.take_reading(_) returned seen {
      reading.holds_still(_, seen, source.settle, source.must_be_closed) returned true
        and herd_file.decode(_, seen.bytes) returned result
    }
  }

  first = reading.take_reading(source.path)
  if not reading.holds_still(source.path, first, source.settle, source.must_be_closed) {
    fail Delay.moving
  }

  animals = herd_file.decode(source.layout, first.bytes)

  // A repack that empties the file and fills it again can agree with its header all the way, and
  // then a pause looks like cows that have left. So that kind of reading has to last longer. It's
  // checked in steps, so that a write cuts the wait short.
  if accepted.any((tag, _) => not animals.has(tag)) {
    var left = source.removal_settle - source.settle
    while left > 0s {
      step = min(left, source.settle)
      if not reading.holds_still(source.path, first, step, source.must_be_closed) {
        fail Delay.moving
      }

      left -= step
    }
  }

  animals
}

fn log_batch(entries: [Entry]) {
  last = entries.last() else return
  counts = herd.Kind.all.map(kind => entries.count(entry => entry.kind == kind))
  Log.line(
    "{counts[0]} removed, {counts[1]} edited, {counts[2]} added; the feed ends at {last.number}"
  )
}
