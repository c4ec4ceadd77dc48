// Adds a batch for each table that's accepted.
part of feed

// The one program that may add to a feed. The system drops its lock however it ends.
pub type Writer {
  path: Path,
  folder: io.Folder,
  _lock: io.Lock,
  first: BatchFile?,
  newest: BatchFile?,  // none unless there's more than one batch
  pub readonly accepted: Table,
}

pub fn Writer.open(path: Path) -> Writer {
  // A watcher carries on from the table that the last one accepted, which it reads under the lock.
  claim every past: History {
    if succeeds and folder_holds(past) { result.accepted.ends(past) }
  }

  claim before replay(from) {
    from == path and io.Folder.open_or_create(path) returned _ and io.Folder.lock returned _
  }

  folder = io.Folder.open_or_create(path)
  lock = folder.lock(0s) catch io.Error { reason: :busy, .. } { fail Problem.in_use }

  // These are read before the table, so that a restore in between can't go unnoticed.
  starts = batch_starts(folder)
  first = if starts is [start, ..] { some(BatchFile.read(folder, start - 1)) } else { none }
  newest = if starts is [_, .., start] { some(BatchFile.read(folder, start - 1)) } else { none }
  Writer { path, folder, _lock: lock, first, newest, accepted: replay(path) }
}

// Tools find the feed by its name. If that now leads to another folder, they'd never see the next
// batch.
fn Writer.check_in_place(self) {
  (some(named), some(held)) = (io.stat(@path), @folder.stat()) else fail Problem.replaced
  if not named.is_same_file(held) { fail Problem.replaced }
}

// If the feed has been cut back or restored, the next batch wouldn't follow from what it now has.
fn Writer.check_unchanged(self) {
  claim if succeeds { was_read_again(@first) and was_read_again(@newest) }
  claim if succeeds {
    any io.Folder.exists(_, name) returned is_there {
      name == name_after(@accepted.number) and not is_there
    }
  }

  if @first is some(file) { @check_file(file) }
  if @newest is some(file) { @check_file(file) }
  next = file_after(@accepted.number)
  if @folder.exists(next) { fail Problem.changed(next) }
}

// True if there's no such file, or a read of it gave the same bytes.
spec fn was_read_again(file: BatchFile?) -> Bool {
  if file is some(was) {
    any io.Folder.read(_, name, _) returned lines {
      name == name_after(was.previous) and lines == was.lines
    }
  }
}

fn Writer.check_file(self, was: BatchFile) {
  now = BatchFile.read(@folder, was.previous) catch io.Error { reason: :missing, .. } {
    fail Problem.missing(was.previous + 1)
  }

  if now != was { fail Problem.changed(file_after(was.previous)) }
}

// Makes this the accepted table, and returns the entries that it took. After a failure their file
// may or may not be there, so open the feed again before adding more.
pub fn Writer.accept(edit self, take animals: Herd, now: Moment) -> List<Entry> {
  claim if succeeds { identical(@accepted.animals, old animals) }
  claim if succeeds { @accepted.number == old @accepted.number + result.size }

  // What's saved is the true changes, numbered on from the last entry, and only if there are any.
  claim before save(_, previous, entries) {
    previous == old @accepted.number
      and batch.follows(entries, previous)
      and herd.accounts_for(
        entries.map(entry => entry.change()),
        old @accepted.animals,
        old animals,
      )
  }

  // It's one new file with just the entries that are returned, named after the first of them.
  claim io.Folder.save_new.calls.size <= 1
  claim before io.Folder.save_new(folder, name, _, _, durable) {
    folder.name == old @folder.name and name == name_after(old @accepted.number) and durable
  }

  claim if succeeds and result.size > 0 {
    any io.Folder.save_new(_, _, text, _, _) returned _ { batch.spells(text, result) }
  }

  claim if succeeds and result.size == 0 { io.Folder.save_new never called }

  // Nothing is saved until the feed has been found in its place and unchanged, and no table is
  // refused for any other reason.
  claim before io.Folder.save_new(_, _, _, _, _) {
    Writer.check_in_place returned _ and Writer.check_unchanged returned _
  }

  claim if fails {
    Writer.check_in_place failed _ or Writer.check_unchanged failed _ or io.Folder.save_new failed _
  }

  // So a history that ended in the old table now ends in the new one.
  claim every past: History {
    if succeeds and past.is_sound() and (old @accepted).ends(past) {
      past.with_batch(result, old animals).is_sound()
        and @accepted.ends(past.with_batch(result, old animals))
    }
  }

  claim if old @accepted.animals == old animals { save never called }
  claim if succeeds and old @accepted.animals != old animals { save returned _ }

  @check_in_place()
  @check_unchanged()
  changes = herd.changes_between(@accepted.animals, animals)
  entries = batch.numbered(changes, @accepted.number, now)
  proof herd.only_differences_are_reported(changes, @accepted.animals, animals)
  prove leads(entries, @accepted.number, @accepted.animals, animals)
  prove every past: History {
    if past.is_sound() and @accepted.ends(past) {
      past.with_batch(entries, animals).is_sound()
        and animals == past.with_batch(entries, animals).last_table()
    }
  } by {
    herd.equal_tables_have_the_same_changes(
      entries.map(entry => entry.change()),
      @accepted.animals,
      past.last_table(),
      animals,
    )

    // The history either gains a batch or stays as it is.
    if entries.size > 0 {
      history.a_batch_extends(past, entries, @accepted.number, animals)
    } else {
      prove identical(past.with_batch(entries, animals), past)
    }
  }

  if not entries.is_empty() {
    saved = save(@folder, @accepted.number, entries)
    if @first is none { @first = saved } else { @newest = saved }
  }

  at = entries.last()?.at else @accepted.at
  @accepted = Table { number: @accepted.number + entries.size, at, animals }
  entries
}

fn save(folder: io.Folder, previous: Size, entries: [Entry]) -> BatchFile {
  lines = batch.encode(entries).into_bytes()
  folder.save_new(file_after(previous), lines)
  BatchFile { previous, lines }
}
