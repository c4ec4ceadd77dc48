// Reads the batches one after another, and refuses a gap or damage.
part of feed

// Gives the batches in order.
type Reader {
  folder: io.Folder,
  position: Size,
  starts: List<Size>,  // the folder's batch_starts when it was opened
}

// The first entry of the last file that was there at the start, or 0. A file that's missing before
// it is a gap, and not the end.
fn Reader.newest(self) -> Size { @starts.last() else 0 }

// True if it's between two batches or at an end, and expects no file that the history lacks.
spec fn Reader.is_in_step(self, past: History) -> Bool {
  (past.has_batch_after(@position) or @position == past.entries.size)
    and @newest() <= past.entries.size
}

// The first batch that it gives is the one that has entry `from`, or else the last that there is.
fn Reader.open(path: Path, from: Size) -> Reader {
  claim if succeeds { result.position < max(from, 1) }
  claim every past: History {
    if succeeds and folder_holds(past) {
      result.is_in_step(past) and every start in result.starts { past.has_batch_after(start - 1) }
    }
  }

  // The folder is synced after it's listed, and its newest file was in that listing.
  claim if succeeds {
    after io.Folder.list_names(_, _) returned _ { io.Folder.sync returned _ }
  }

  claim if succeeds and result.newest() > 0 {
    any io.Folder.list_names(_, _) returned names {
      any name in names { name == name_after(result.newest() - 1) }
    }
  }

  folder = io.Folder.open_to_read(path)
  starts = batch_starts(folder)

  // The watcher may not have synced its latest file yet, or may have been killed before it could.
  // A power cut mustn't take back entries that we pass on or build on.
  folder.sync()
  start = starts.filter(start => start <= from).max() else 1
  Reader { folder, position: start - 1, starts }
}

// Returns the next batch's entries and its file, or none if there isn't one yet.
fn Reader.next(edit self) -> (List<Entry>, BatchFile)? {
  claim if succeeds and result is some((entries, file)) {
    batch.follows(entries, old @position)
      and @position == old @position + entries.size
      and file.previous == old @position
  }

  claim if succeeds and result is none { @position == old @position }

  // A file that came after the listing is synced before its entries are used.
  claim @starts == old @starts
  claim if succeeds and result is not none and old @position >= @newest() {
    after io.Folder.read(_, _, _) returned _ { io.Folder.sync returned _ }
  }

  claim every past: History {
    if folder_holds(past) and (old self).is_in_step(past) {
      fails io.Error
        or (succeeds and @is_in_step(past) and match result {
          some((entries, _)) => past.has_batch_after(old @position)
            and identical(entries, past.batch_after(old @position))
          none => @position == past.entries.size
        })
    }
  }

  file = BatchFile.read(@folder, @position) catch io.Error { reason: :missing, .. } {
    if @position < @newest() { fail Problem.missing(@position + 1) }
    return none
  }

  entries = batch.decode(file.lines, @position) catch e {
    fail Problem.damaged(file_after(@position), e.line)
  }

  if @position >= @newest() { @folder.sync() }
  @position += entries.size
  (entries, file)
}
