// Gives a tool the entries that come after its last one.
part of feed

// A tool's last entry, and its time if that's known. A restored feed uses its lost numbers again,
// so only the time tells that entry from a newer one.
pub data Place { number: Size, at: Moment? = none }

pub spec fn Place.is_in(self, past: History) -> Bool {
  @number <= past.entries.size and (@at is none or @at == past.time_at(@number))
}

// Passes on the entries that come after this one, a batch at a time, and returns the new place. A
// tool whose last entry isn't in the feed has entries from some other feed, or from before a
// restore, so it mustn't be told that all is well.
pub fn read_after<E>(
  path: Path,
  after: Place,
  give: fn([Entry]) fails E | io.Error | Problem,
) -> Place {
  // Whatever the folder holds, no number is skipped, repeated or out of order.
  claim every i, entry in given() { entry.number == after.number + i + 1 }
  claim if succeeds { result.number == after.number + given().size }

  // They're the feed's own entries, up to its end, unless the disk or the taker fails.
  claim every past: History {
    if folder_holds(past) and after.is_in(past) {
      fails io.Error
        or pass_on failed _
        or (succeeds and identical(given(), past.entries[after.number..]))
    }
  }

  claim every past: History {
    if succeeds and folder_holds(past) {
      result.number == past.entries.size
        and (result.number == 0 or result.at == past.time_at(result.number))
    }
  }

  // A tool whose last entry has gone, or has another time, is given nothing and is told so.
  claim every past: History {
    if folder_holds(past) and after.number > 0 and not after.is_in(past) {
      fails and given().size == 0
    }
  }

  claim before io.Folder.open_to_read(opened) { opened == path }
  claim never uses files except [files.read, io.Folder.sync, give]

  var reader = Reader.open(path, after.number), last: BatchFile? = none
  var end = Place { number: 0 }  // the last entry of that file
  loop {
    invariant given().size == max(reader.position - after.number, 0)
    invariant every i, entry in given() { entry.number == after.number + i + 1 }
    invariant every past: History {
      if folder_holds(past) {
        reader.is_in_step(past)
          and every i, entry in given() { identical(entry, past.entries[after.number + i]) }
          and if reader.position >= after.number and reader.position > 0 {
            last is not none and (after.number == 0 or after.is_in(past))
          }
          and if last is some(file) {
            past.has_batch_after(file.previous)
              and past.entries[file.previous].batch_end == reader.position
              and end.number == reader.position
              and end.at == past.time_at(reader.position)
          }
      }
    }

    previous = reader.position
    next = reader.next() catch Problem(problem) {
      reader.check_still_has(last, end)  // A restore can look like a gap.
      fail problem
    }

    (entries, file) = next else break
    seen = (after.number - previous).clamp(0, entries.size)
    if previous < after.number <= reader.position
        and after.at is some(had)
        and entries[seen - 1].at != had {
      fail Problem.restored(after.number)
    }

    // A slow taker can hold us up for hours, and then this batch may belong to a restored feed.
    reader.check_still_has(last, end)

    _ = pass_on(entries[seen..], give)
    end = Place { number: reader.position, at: entries.last()?.at }
    last = file
  }

  if reader.position < after.number { fail Problem.beyond_end(after.number, reader.position) }
  Place { number: reader.position, at: end.at }
}

// A claim can't name a callback's calls, so they all go through here.
fn pass_on<E>(
  entries: [Entry],
  give: fn([Entry]) fails E | io.Error | Problem,
) -> ProofOnly<List<Entry>> {
  claim if succeeds { identical(result, entries) }

  give(entries)
  proof_only(entries)
}

// All the entries that have been passed on so far.
spec fn given() -> [Entry] { pass_on.calls.flat_map(call => call.result else []) }

// Fails unless that file still has the entry `end`. It's only decoded if it has changed.
fn Reader.check_still_has(self, file: BatchFile?, end: Place) {
  was = file else return
  now = BatchFile.read(@folder, was.previous) catch io.Error { reason: :missing, .. } {
    fail Problem.restored(end.number)
  }

  if now == was { return }
  entries = batch.decode(now.lines, now.previous) catch _ { fail Problem.restored(end.number) }
  if not entries.any(entry => entry.number == end.number and entry.at == end.at) {
    fail Problem.restored(end.number)
  }
}
