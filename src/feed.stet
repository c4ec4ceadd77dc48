// The feed on disk is a folder with a file for each batch, named after its first entry. A file
// appears whole or not at all and is never touched again, so a crash leaves nothing to repair, and
// readers need no lock. There's no other saved state that could disagree with it.
import io
import json { Json }
import ./batch { Entry }
import ./herd { Herd }
import ./history { History, leads }

pub type Problem =
  | damaged(file: Text, line: Int)
  | missing(number: Int)
  | overlaps(file: Text)
  | does_not_fit(tag: Text, file: Text)
  | beyond_end(asked: Int, end: Int)
  | restored(number: Int)
  | in_use
  | replaced
  | changed(file: Text)

pub Problem is Shown {
  fn text(self) -> LogLine {
    match self {
      :damaged(file, line) => "the feed is damaged at line {line} of {file}"
      :missing(number) => "the feed has lost the file that begins with entry {number}"
      :overlaps(file) => "the feed is damaged, since {file} begins inside another batch"
      :does_not_fit(tag, file) =>
        "the change to tag {tag} in {file} doesn't follow from the feed before it"
      :beyond_end(asked, end) => "there's no entry {asked}, since the feed ends at {end}"
      :restored(number) =>
        "entry {number} has changed, so the feed was restored or replaced; start again from `table`"
      :in_use => "another watcher is using this feed"
      :replaced => "the feed's folder was moved, removed or replaced while it was in use"
      :changed(file) => "something else wrote {file} while the feed was in use"
    }
  }
}

// The animals as of entry `number`, and that entry's time. An empty feed has 0 and none.
pub data Table { number: Size, at: Moment?, animals: Herd }
pub Table is Json { writes_null = true }

pub spec fn Table.ends(self, past: History) -> Bool {
  @number == past.entries.size and @at == past.time_at(@number) and @animals == past.last_table()
}

// A tool's last entry, and its time if that's known. A restored feed uses its lost numbers again,
// so only the time tells that entry from a newer one.
pub data Place { number: Size, at: Moment? = none }

pub spec fn Place.is_in(self, past: History) -> Bool {
  @number <= past.entries.size and (@at is none or @at == past.time_at(@number))
}

const digits = 12

// The name of the file whose batch comes right after this entry.
pub spec fn name_after(number: Int) -> [u8] { zero_padded(number + 1, 12) + ".jsonl" }

// No batch can take another's name.
pub proof fn names_differ(one: Size, other: Size) {
  claim (name_after(one) == name_after(other)) == (one == other)
}

fn file_after(number: Size) -> Text {
  claim result == name_after(number)

  "{(number + 1).zero_pad(digits)}.jsonl"
}

// True if all that's been read so far is what a folder with this history would give. A feed that
// grows meanwhile meets this for the history that it had at the last read.
pub spec fn folder_holds(past: History) -> Bool {
  past.is_sound()
    and (every io.Folder.list_names(_, _) returned names { lists_only(names, past) })
    and (every io.Folder.read(_, name, _) returned text { is_file_of(past, name, text) })
    and every io.Folder.read(_, name, _) failed error {
      if error.reason is :missing { lacks_file(past, name) }
    }
}

spec fn lists_only(names: [Text], past: History) -> Bool {
  every name in names {
    every previous: Size {
      if name == name_after(previous) { past.has_batch_after(previous) }
    }
  }
}

spec fn is_file_of(past: History, name: [u8], text: [u8]) -> Bool {
  every previous: Size {
    if name == name_after(previous) {
      past.has_batch_after(previous) and batch.spells(text, past.batch_after(previous))
    }
  }
}

spec fn lacks_file(past: History, name: [u8]) -> Bool {
  every previous: Size {
    if name == name_after(previous) { not past.has_batch_after(previous) }
  }
}

// Returns none for a file that isn't the feed's, such as a save's hidden draft.
fn first_number_in(name: Str) -> Size? {
  claim if result is some(number) { number > 0 and name == name_after(number - 1) }

  number = try Size.of(try (try name.strip_suffix(".jsonl")).parse_digits(10))
  if number > 0 and name == file_after(number - 1) { number } else { none }
}

pub fn is_batch_name(name: Str) -> Bool { first_number_in(name) is not none }

// The first entry of each batch that the folder has, in ascending order.
fn batch_starts(folder: io.Folder) -> List<Size> {
  claim if succeeds { result.is_sorted() }

  folder.list_names().filter_map(name => first_number_in(name)).sorted()
}

// A batch's file as it was read or saved, by which to tell later whether it has changed.
data BatchFile { previous: Size, lines: List<u8> }

fn BatchFile.read(folder: io.Folder, previous: Size) -> BatchFile {
  BatchFile { previous, lines: folder.read(file_after(previous)) }
}

// Gives the batches in order.
type Reader {
  folder: io.Folder,
  position: Size,
  starts: List<Size>,  // the folder's batch_starts when it was opened
}

// The first entry of the last file that was there at the start, or 0. A file that's missing before
// it is a gap, and not the end.
fn Reader.newest(self) -> Size { @starts.last() else 0 }

// True if it's between two batches or at an end, and expects no file that the history lacks.
spec fn Reader.is_in_step(self, past: History) -> Bool {
  (past.has_batch_after(@position) or @position == past.entries.size)
    and @newest() <= past.entries.size
}

// The first batch that it gives is the one that has entry `from`, or else the last that there is.
fn Reader.open(path: Path, from: Size) -> Reader {
  claim if succeeds { result.position < max(from, 1) }
  claim every past: History {
    if succeeds and folder_holds(past) {
      result.is_in_step(past) and every start in result.starts { past.has_batch_after(start - 1) }
    }
  }

  // The folder is synced after it's listed, and its newest file was in that listing.
  claim if succeeds {
    after io.Folder.list_names(_, _) returned _ { io.Folder.sync returned _ }
  }

  claim if succeeds and result.newest() > 0 {
    any io.Folder.list_names(_, _) returned names {
      any name in names { name == name_after(result.newest() - 1) }
    }
  }

  folder = io.Folder.open_to_read(path)
  starts = batch_starts(folder)

  // The watcher may not have synced its latest file yet, or may have been killed before it could.
  // A power cut mustn't take back entries that we pass on or build on.
  folder.sync()
  start = starts.filter(start => start <= from).max() else 1
  Reader { folder, position: start - 1, starts }
}

// Returns the next batch's entries and its file, or none if there isn't one yet.
fn Reader.next(edit self) -> (List<Entry>, BatchFile)? {
  claim if succeeds and result is some((entries, file)) {
    batch.follows(entries, old @position)
      and @position == old @position + entries.size
      and file.previous == old @position
  }

  claim if succeeds and result is none { @position == old @position }

  // A file that came after the listing is synced before its entries are used.
  claim @starts == old @starts
  claim if succeeds and result is not none and old @position >= @newest() {
    after io.Folder.read(_, _, _) returned _ { io.Folder.sync returned _ }
  }

  claim every past: History {
    if folder_holds(past) and (old self).is_in_step(past) {
      fails io.Error
        or (succeeds and @is_in_step(past) and match result {
          some((entries, _)) => past.has_batch_after(old @position)
            and identical(entries, past.batch_after(old @position))
          none => @position == past.entries.size
        })
    }
  }

  file = BatchFile.read(@folder, @position) catch io.Error { reason: :missing, .. } {
    if @position < @newest() { fail Problem.missing(@position + 1) }
    return none
  }

  entries = batch.decode(file.lines, @position) catch e {
    fail Problem.damaged(file_after(@position), e.line)
  }

  if @position >= @newest() { @folder.sync() }
  @position += entries.size
  (entries, file)
}

// Fails unless that file still has the entry `end`. It's only decoded if it has changed.
fn Reader.check_still_has(self, file: BatchFile?, end: Place) {
  was = file else return
  now = BatchFile.read(@folder, was.previous) catch io.Error { reason: :missing, .. } {
    fail Problem.restored(end.number)
  }

  if now == was { return }
  entries = batch.decode(now.lines, now.previous) catch _ { fail Problem.restored(end.number) }
  if not entries.any(entry => entry.number == end.number and entry.at == end.at) {
    fail Problem.restored(end.number)
  }
}

pub fn replay(path: Path) -> Table {
  // Unless the disk fails, replaying a whole feed gives the last table that was accepted.
  claim every past: History {
    if folder_holds(past) { fails io.Error or (succeeds and result.ends(past)) }
  }

  claim before io.Folder.open_to_read(opened) { opened == path }
  claim never uses files except [files.read, io.Folder.sync]

  var reader = Reader.open(path, 1), animals = Herd(), at: Moment? = none
  starts = Set.of(reader.starts)
  loop {
    invariant every past: History {
      if folder_holds(past) {
        reader.is_in_step(past)
          and animals == past.table_at(reader.position)
          and at == past.time_at(reader.position)
      }
    }

    spec previous = reader.position
    (entries, _) = reader.next() else break

    // The reader goes from one batch's end to the next, and would pass over such a file.
    for entry in entries[1..] {
      if starts.has(entry.number) { fail Problem.overlaps(file_after(entry.number - 1)) }
    }

    prove every past: History {
      if folder_holds(past) {
        leads(entries, previous, animals, past.table_at(reader.position))
      }
    } by {
      history.a_batch_leads_on(past, entries, previous, animals)
    }

    herd.replay(edit animals, entries.map(entry => entry.change())) catch e {
      fail Problem.does_not_fit(e.tag, file_after(reader.position - entries.size))
    }

    at = entries.last()?.at
  }

  Table { number: reader.position, at, animals }
}

// Passes on the entries that come after this one, a batch at a time, and returns the new place. A
// tool whose last entry isn't in the feed has entries from some other feed, or from before a
// restore, so it mustn't be told that all is well.
pub fn read_after<E>(
  path: Path,
  after: Place,
  give: fn([Entry]) fails E | io.Error | Problem,
) -> Place {
  // Whatever the folder holds, no number is skipped, repeated or out of order.
  claim every i, entry in given() { entry.number == after.number + i + 1 }
  claim if succeeds { result.number == after.number + given().size }

  // They're the feed's own entries, up to its end, unless the disk or the taker fails.
  claim every past: History {
    if folder_holds(past) and after.is_in(past) {
      fails io.Error
        or pass_on failed _
        or (succeeds and identical(given(), past.entries[after.number..]))
    }
  }

  claim every past: History {
    if succeeds and folder_holds(past) {
      result.number == past.entries.size
        and (result.number == 0 or result.at == past.time_at(result.number))
    }
  }

  // A tool whose last entry has gone, or has another time, is given nothing and is told so.
  claim every past: History {
    if folder_holds(past) and after.number > 0 and not after.is_in(past) {
      fails and given().size == 0
    }
  }

  claim before io.Folder.open_to_read(opened) { opened == path }
  claim never uses files except [files.read, io.Folder.sync, give]

  var reader = Reader.open(path, after.number), last: BatchFile? = none
  var end = Place { number: 0 }  // the last entry of that file
  loop {
    invariant given().size == max(reader.position - after.number, 0)
    invariant every i, entry in given() { entry.number == after.number + i + 1 }
    invariant every past: History {
      if folder_holds(past) {
        reader.is_in_step(past)
          and every i, entry in given() { identical(entry, past.entries[after.number + i]) }
          and if reader.position >= after.number and reader.position > 0 {
            last is not none and (after.number == 0 or after.is_in(past))
          }
          and if last is some(file) {
            past.has_batch_after(file.previous)
              and past.entries[file.previous].batch_end == reader.position
              and end.number == reader.position
              and end.at == past.time_at(reader.position)
          }
      }
    }

    previous = reader.position
    next = reader.next() catch Problem(problem) {
      reader.check_still_has(last, end)  // A restore can look like a gap.
      fail problem
    }

    (entries, file) = next else break
    seen = (after.number - previous).clamp(0, entries.size)
    if previous < after.number <= reader.position
        and after.at is some(had)
        and entries[seen - 1].at != had {
      fail Problem.restored(after.number)
    }

    // A slow taker can hold us up for hours, and then this batch may belong to a restored feed.
    reader.check_still_has(last, end)

    _ = pass_on(entries[seen..], give)
    end = Place { number: reader.position, at: entries.last()?.at }
    last = file
  }

  if reader.position < after.number { fail Problem.beyond_end(after.number, reader.position) }
  Place { number: reader.position, at: end.at }
}

// A claim can't name a callback's calls, so they all go through here.
fn pass_on<E>(
  entries: [Entry],
  give: fn([Entry]) fails E | io.Error | Problem,
) -> ProofOnly<List<Entry>> {
  claim if succeeds { identical(result, entries) }

  give(entries)
  proof_only(entries)
}

// All the entries that have been passed on so far.
spec fn given() -> [Entry] { pass_on.calls.flat_map(call => call.result else []) }

// The one program that may add to a feed. The system drops its lock however it ends.
pub type Writer {
  path: Path,
  folder: io.Folder,
  _lock: io.Lock,
  first: BatchFile?,
  newest: BatchFile?,  // none unless there's more than one batch
  pub readonly accepted: Table,
}

pub fn Writer.open(path: Path) -> Writer {
  // A watcher carries on from the table that the last one accepted, which it reads under the lock.
  claim every past: History {
    if succeeds and folder_holds(past) { result.accepted.ends(past) }
  }

  claim before replay(from) {
    from == path and io.Folder.open_or_create(path) returned _ and io.Folder.lock returned _
  }

  folder = io.Folder.open_or_create(path)
  lock = folder.lock(0s) catch io.Error { reason: :busy, .. } { fail Problem.in_use }

  // These are read before the table, so that a restore in between can't go unnoticed.
  starts = batch_starts(folder)
  first = if starts is [start, ..] { some(BatchFile.read(folder, start - 1)) } else { none }
  newest = if starts is [_, .., start] { some(BatchFile.read(folder, start - 1)) } else { none }
  Writer { path, folder, _lock: lock, first, newest, accepted: replay(path) }
}

// Tools find the feed by its name. If that now leads to another folder, they'd never see the next
// batch.
fn Writer.check_in_place(self) {
  (some(named), some(held)) = (io.stat(@path), @folder.stat()) else fail Problem.replaced
  if not named.is_same_file(held) { fail Problem.replaced }
}

// If the feed has been cut back or restored, the next batch wouldn't follow from what it now has.
fn Writer.check_unchanged(self) {
  claim if succeeds { was_read_again(@first) and was_read_again(@newest) }
  claim if succeeds {
    any io.Folder.exists(_, name) returned is_there {
      name == name_after(@accepted.number) and not is_there
    }
  }

  if @first is some(file) { @check_file(file) }
  if @newest is some(file) { @check_file(file) }
  next = file_after(@accepted.number)
  if @folder.exists(next) { fail Problem.changed(next) }
}

// True if there's no such file, or a read of it gave the same bytes.
spec fn was_read_again(file: BatchFile?) -> Bool {
  if file is some(was) {
    any io.Folder.read(_, name, _) returned lines {
      name == name_after(was.previous) and lines == was.lines
    }
  }
}

fn Writer.check_file(self, was: BatchFile) {
  now = BatchFile.read(@folder, was.previous) catch io.Error { reason: :missing, .. } {
    fail Problem.missing(was.previous + 1)
  }

  if now != was { fail Problem.changed(file_after(was.previous)) }
}

// Makes this the accepted table, and returns the entries that it took. After a failure their file
// may or may not be there, so open the feed again before adding more.
pub fn Writer.accept(edit self, take animals: Herd, now: Moment) -> List<Entry> {
  claim if succeeds { identical(@accepted.animals, old animals) }
  claim if succeeds { @accepted.number == old @accepted.number + result.size }

  // What's saved is the true changes, numbered on from the last entry, and only if there are any.
  claim before save(_, previous, entries) {
    previous == old @accepted.number
      and batch.follows(entries, previous)
      and herd.accounts_for(
        entries.map(entry => entry.change()),
        old @accepted.animals,
        old animals,
      )
  }

  // It's one new file with just the entries that are returned, named after the first of them.
  claim io.Folder.save_new.calls.size <= 1
  claim before io.Folder.save_new(folder, name, _, _, durable) {
    folder.name == old @folder.name and name == name_after(old @accepted.number) and durable
  }

  claim if succeeds and result.size > 0 {
    any io.Folder.save_new(_, _, text, _, _) returned _ { batch.spells(text, result) }
  }

  claim if succeeds and result.size == 0 { io.Folder.save_new never called }

  // Nothing is saved until the feed has been found in its place and unchanged, and no table is
  // refused for any other reason.
  claim before io.Folder.save_new(_, _, _, _, _) {
    Writer.check_in_place returned _ and Writer.check_unchanged returned _
  }

  claim if fails {
    Writer.check_in_place failed _ or Writer.check_unchanged failed _ or io.Folder.save_new failed _
  }

  // So a history that ended in the old table now ends in the new one.
  claim every past: History {
    if succeeds and past.is_sound() and (old @accepted).ends(past) {
      past.with_batch(result, old animals).is_sound()
        and @accepted.ends(past.with_batch(result, old animals))
    }
  }

  claim if old @accepted.animals == old animals { save never called }
  claim if succeeds and old @accepted.animals != old animals { save returned _ }

  @check_in_place()
  @check_unchanged()
  changes = herd.changes_between(@accepted.animals, animals)
  entries = batch.numbered(changes, @accepted.number, now)
  proof herd.only_differences_are_reported(changes, @accepted.animals, animals)
  prove leads(entries, @accepted.number, @accepted.animals, animals)
  prove every past: History {
    if past.is_sound() and @accepted.ends(past) {
      past.with_batch(entries, animals).is_sound()
        and animals == past.with_batch(entries, animals).last_table()
    }
  } by {
    herd.equal_tables_have_the_same_changes(
      entries.map(entry => entry.change()),
      @accepted.animals,
      past.last_table(),
      animals,
    )

    // The history either gains a batch or stays as it is.
    if entries.size > 0 {
      history.a_batch_extends(past, entries, @accepted.number, animals)
    } else {
      prove identical(past.with_batch(entries, animals), past)
    }
  }

  if not entries.is_empty() {
    saved = save(@folder, @accepted.number, entries)
    if @first is none { @first = saved } else { @newest = saved }
  }

  at = entries.last()?.at else @accepted.at
  @accepted = Table { number: @accepted.number + entries.size, at, animals }
  entries
}

fn save(folder: io.Folder, previous: Size, entries: [Entry]) -> BatchFile {
  lines = batch.encode(entries).into_bytes()
  folder.save_new(file_after(previous), lines)
  BatchFile { previous, lines }
}
