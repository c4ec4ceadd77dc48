// Reads the herd file, and tells whether it holds still.
import file_details
import io
import system
import ./writers

// The times give away a write that put back the same bytes, and the bytes give away one that left
// the times alone, as a write through a mapping can.
pub type Reading { pub readonly bytes: List<u8>, stat: io.Stat, changed: system.FileTime }

// The file is opened by name each time, since a repack may put a new one in its place.
pub fn take_reading(path: Path) -> Reading {
  claim if succeeds {
    any io.File.read_all(file, _) returned bytes {
      file.name == path.display() and bytes == result.bytes
    }
  }

  file = io.open(path)
  stat = file.stat()
  if stat.kind is not :file { fail file.error(:not_file) }
  changed = file_details.metadata_of(file).changed
  Reading { bytes: file.read_all(), stat, changed }
}

// The file is open for writing, or there's no way to tell whether it is.
pub type NotClosed = open | unknown

// The total of the waits that ran their full time, in microseconds.
pub spec fn time_slept() -> Int {
  Timer.sleep.calls.sum(call => if call.result is some(:woke) {
    call.args.time.micros()
  } else {
    0
  })
}

// Waits, and returns true if the file then reads just as it did.
pub fn holds_still(path: Path, reading: Reading, time: Duration, must_be_closed: Bool) -> Bool {
  claim if succeeds and result { take_reading(path) returned reading }
  claim if succeeds and result and must_be_closed { writers.has_writer(path) returned some(false) }
  claim if succeeds and result { time_slept() == time.micros() }

  // The second reading comes after the whole wait, and after the search for writers.
  claim before take_reading(_) {
    Timer.sleep(time) returned :woke
      and (not must_be_closed or writers.has_writer(path) returned some(false))
  }

  // A file that's left alone does hold still.
  claim if succeeds and not result {
    not Timer.sleep(time) returned :woke
      or any take_reading(from) returned again { from == path and again != reading }
  }

  claim if fails {
    take_reading(path) failed _
      or (must_be_closed and not writers.has_writer(path) returned some(false))
  }

  if Timer.sleep(time) is not :woke { return false }

  // This has to come between the two readings, to show that they're what the last writer left.
  if must_be_closed and (writers.has_writer(path) else fail NotClosed.unknown) {
    fail NotClosed.open
  }

  take_reading(path) == reading
}
