// Reads the herd file, and tells whether it holds still.
import file_details
import io
import system
import tasks
import ./writers

// The times give away a write that put back the same bytes, and the bytes give away one that left
// the times alone, as a write through a mapping can.
pub type Reading { pub readonly bytes: List<u8>, stat: io.Stat, changed: system.FileTime }

// The file is opened by name each time, since a repack may put a new one in its place.
pub fn take_reading(path: Path) -> Reading {
  file = io.open(path)
  stat = file.stat()
  if stat.kind is not :file { fail file.error(:not_file) }
  changed = file_details.metadata_of(file).changed
  Reading { bytes: file.read_all(), stat, changed }
}

// The file is open for writing, or there's no way to tell whether it is.
pub type NotClosed = open | unknown

// Waits, and returns true if the file then reads just as it did.
pub fn holds_still(path: Path, reading: Reading, time: Duration, must_be_closed: Bool) -> Bool {
  claim if succeeds and result { take_reading(path) returned reading }
  claim if succeeds and result and must_be_closed { writers.has_writer(path) returned some(false) }

  if tasks.sleep(time) is not :woke { return false }

  // This has to come between the two readings, to show that they're what the last writer left.
  if must_be_closed and (writers.has_writer(path) else fail NotClosed.unknown) {
    fail NotClosed.open
  }

  take_reading(path) == reading
}
