// Decides which readings of the herd file reach the feed.
import io
import ./batch { Entry }
import ./feed
import ./herd { Herd }
import ./herd_file
import ./layout { Layout }
import ./reading

pub data Source { path: Path, layout: Layout, settle: Duration }

// Why a look at the file came to nothing. None of these is final.
pub type Delay = moving | refused(herd_file.Refusal) | unreadable(io.Error)

pub Delay is Shown {
  fn text(self) -> LogLine {
    match self {
      :moving => "the herd file is still being written"
      :refused(refusal) => "the herd file was refused: {refusal}"
      :unreadable(error) => "the herd file can't be read: {error}"
    }
  }
}

// Takes one reading, and records it if it holds still and agrees with its header.
pub fn look(source: Source, edit writer: feed.Writer) {
  claim before feed.Writer.accept(_, animals, _) { last settled_table returned animals }

  animals = settled_table(source) catch e {
    fail match e {
      Delay(delay) => delay
      herd_file.Refusal(refusal) => Delay.refused(refusal)
      io.Error(error) => if error.reason is :changed {
        Delay.moving
      } else {
        Delay.unreadable(error)
      }
    }
  }

  log_batch(writer.accept(animals, Clock.now()))
}

// Decoding comes after the wait, so that a save that's under way isn't reported as a fault.
fn settled_table(source: Source) -> Herd {
  claim if succeeds {
    any reading.take_reading(_) returned seen {
      reading.holds_still(_, seen, source.settle) returned true
        and herd_file.decode(_, seen.bytes) returned result
    }
  }

  first = reading.take_reading(source.path)
  if not reading.holds_still(source.path, first, source.settle) { fail Delay.moving }
  herd_file.decode(source.layout, first.bytes)
}

fn log_batch(entries: [Entry]) {
  last = entries.last() else return
  counts = herd.Kind.all.map(kind => entries.count(entry => entry.kind == kind))
  Log.line(
    "{counts[0]} removed, {counts[1]} edited, {counts[2]} added; the feed ends at {last.number}"
  )
}
