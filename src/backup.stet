// Keeps a copy of the last accepted reading of the herd file, for a backup to take.
import cores
import file_changes
import file_details
import io
import queue
import system
import tasks
import unix { Machine }
import ./feed
import ./file_rules { agrees_with_header, can_be_followed_in_part, live_total }
import ./herd_file
import ./layout { Layout }
import ./reading { Reading }
import ./watcher { Delay, Source, Still }

// The folder for the copy, and the herd file and the feed, which it mustn't harm.
pub data Target { folder: Path, source: Source, feed: Path }

pub type Problem = is_herd_file | is_batch | cannot_save(io.Error) | spoiled(Delay)

pub Problem is Shown {
  fn text(self) -> LogLine {
    match self {
      :is_herd_file => "the copy can't be made: it would replace the herd file"
      :is_batch => "the copy can't be made: it would replace a batch of the feed"
      :cannot_save(error) => "the copy can't be made: {error}"
      :spoiled(delay) => "the copy can't be made: {delay}"
    }
  }
}

// The copy has more live records than the reading, and their wait hasn't run out.
data TooSoon { had: Size, has: Size, wait: Duration }

// As with the feed, only the bulk wait is logged.
fn TooSoon.report(self) {
  if watcher.is_bulk(@had - @has, @had) {
    counts: LogLine = "the copy has {@had} live records, and the herd file {@has}"
    Log.line("{counts}; waiting {@wait} in case of a repack")
  }
}

// Copies the reading once it has had any wait. Another watcher may replace the copy meanwhile, so
// that's looked at again.
pub fn save_when_due(target: Target, take still: Still) {
  loop {
    save(target, still) catch TooSoon(short) {
      short.report()
      still.prolong(target.source, still.since + short.wait) catch delay {
        fail Problem.spoiled(delay)
      }

      continue
    }

    return
  }
}

// Runs `watch`, and copies the readings that it passes on. Another task does that, so even a disk
// that has hung can't hold up the feed.
pub fn keep_during<E>(target: Target, watch: fn(fn(Still)) fails E) {
  claim before State.keep(_, to, _) { identical(to, target) }

  queue.Queue<Still>.new(1).with_handle(waiting => {
    tasks.cancel_when(
      () => watch(still => hand_over(waiting, still)),
      () => {
        var state = State.new, reported: MonotonicTime? = none
        while queue.pop(waiting) is :ok(still) {
          // The next reading, or the next recheck, shows whether the wait has run out.
          state.keep(target, still) catch short {
            if replace(edit reported, still.since) != still.since { short.report() }
          }
        }
      },
    )
  })
}

// Puts this reading in place of any that's still waiting to be copied.
fn hand_over(waiting: fn(take queue.Request<Still>) -> queue.Response<Still>, still: Still) {
  _ = queue.drain(waiting)
  _ = queue.try_put(waiting, still)
}

// A copy that failed may still have taken the last one's place, so that one is forgotten.
type State = new | copied(Reading) | failing

fn State.keep(edit self, target: Target, still: Still) {
  // It tries unless these are the bytes that it last copied, and remembers only a copy that worked.
  claim if old self is :copied(last) and last.bytes == still.seen.bytes {
    try_to_save never called and self == old self
  } else {
    any try_to_save(_, tried) returned outcome {
      tried == still and match outcome {
        :saved => self == :copied(tried.seen)
        :too_soon(_) => self == old self or self is :failing
        :failed(_) | :canceled => self is :failing
      }
    }
  }

  claim before save(to, saved) { identical(to, target) and saved == still }

  if self is :copied(last) and last.bytes == still.seen.bytes { return }
  was_failing = self is :failing
  (outcome, is_reported) =
    tasks.race(() => try_to_save(target, still), () => report_hang(was_failing))
  if outcome is :too_soon(short) {
    if is_reported { self = :failing }
    fail short
  }

  self = if outcome is :saved { :copied(still.seen) } else { :failing }
  if outcome is :saved and is_reported { Log.line("copying works again") }
  if outcome is :failed(problem) and not is_reported { Log.line("{problem}") }
}

// A copy is usually made in a moment, so only one that has taken this long is reported.
const patience = 1m

// Runs until it's canceled, and returns true if the log then says that copying doesn't work.
fn report_hang(is_reported: Bool) -> Bool {
  hangs = not is_reported and tasks.sleep(patience) is :woke
  if hangs {
    Log.line("the copy can't be made: the disk hasn't answered for {patience}")
  }

  _ = tasks.sleep(forever)
  is_reported or hangs
}

type Outcome = saved | too_soon(TooSoon) | failed(Problem) | canceled

fn try_to_save(target: Target, still: Still) -> Outcome {
  claim if result is :saved { save returned _ }

  cores.without_blocking(() => save(target, still)) catch e {
    return match e {
      TooSoon(short) => :too_soon(short)
      Problem(problem) => :failed(problem)
      cores.Interrupted(_) => :canceled
    }
  }

  :saved
}

// True if this reading may replace a copy that had so many live records.
spec fn has_waited(source: Source, had: Size, still: Still) -> Bool {
  (if still.live < had { still.until >= still.since + source.removal_settle })
    and if had - still.live >= 10 or (still.live == 0 and had > 0) {
      still.until >= still.since + source.bulk_removal_settle
    }
}

// After a failure, the folder has the old copy or the new one.
pub fn save(target: Target, still: Still) {
  // All of the reading's bytes go under the herd file's name, in the folder that was named.
  claim if succeeds { replace_file returned _ }
  claim before replace_file(folder, name, bytes) {
    bytes == still.seen.bytes
      and target.source.path.name() is some(own)
      and name == own.text()
      and any io.Folder.open_or_create(path) returned opened {
        path == target.folder and opened.name == folder.name
      }
  }

  // The copy loses no record until the file has had that few for the whole wait.
  claim before replace_file(folder, name, _) {
    last live_in_copy(from, counted, counted_name) returned had
      and identical(from, target)
      and counted.name == folder.name
      and counted_name == name
      and has_waited(target.source, had, still)
  }

  // Nothing is replaced until it's been found not to be the herd file or a batch of the feed.
  claim before replace_file(_, name, _) {
    is_herd_file(_, _, _, name) returned false
      and (not feed.is_batch_name(name)
        or io.is_same_file(target.folder, target.feed) returned false)
  }

  {
    // This fails if the herd file is missing, when its place could pass for a free one.
    herd_place = io.real_path(target.source.path)
    name = "{target.source.path.name() else fail io.error(target.source.path, :is_folder)}"
    folder = io.Folder.open_or_create(target.folder)
    if is_herd_file(target, herd_place, folder, name) { fail Problem.is_herd_file }
    if feed.is_batch_name(name) and io.is_same_file(target.folder, target.feed) {
      fail Problem.is_batch
    }

    had = live_in_copy(target, folder, name)
    if had > still.live {
      wait = target.source.wait_for(had - still.live, had)
      if still.until < still.since + wait { fail TooSoon { had, has: still.live, wait } }
    }

    replace_file(folder, name, still.seen.bytes)
  } catch io.Error(error) {
    fail Problem.cannot_save(error)
  }
}

// Returns 0 for a copy that's missing, can't be read or is refused.
fn live_in_copy(target: Target, folder: io.Folder, name: Str) -> Size {
  file = read_copy(target, folder, name) catch _ { return 0 }

  // A large herd takes a while, which would hold up the feed on this core.
  layout = target.source.layout
  cores.compute(() => live_in(layout, file)) else fail folder.error(name, :canceled)
}

fn live_in(layout: Layout, file: [u8]) -> Size {
  claim result
    == if agrees_with_header(layout, file) and can_be_followed_in_part(layout, file) {
      live_total(layout, file)
    } else {
      0
    }

  (herd_file.decode(layout, file, sets_aside: true).live) catch _ { 0 }
}

fn read_copy(target: Target, folder: io.Folder, name: Str) -> List<u8> {
  // Anything may have the copy's name, and running out of memory would stop the feed too.
  room = if Machine.memory() is :ok(memory) { memory.available } else { system.no_limit }
  if folder.stat(name)?.kind != :link { return folder.read(name, max_bytes: room) }

  // The link is followed by hand, since the limits would complain of one that leads out.
  destination = system.decode_file_name(file_details.link_target_in(folder, name))
  folder.read(target.folder.relative_path_of(destination), max_bytes: room)
}

// True if this name is the herd file's, or may be a link on the way to it.
fn is_herd_file(target: Target, herd_place: Str, folder: io.Folder, name: Str) -> Bool {
  // A repack may be swapping the file, so the places are compared before what's in them.
  if herd_place == "{io.real_path(target.folder).trim_suffix("/")}/{name}" { return true }
  there = folder.stat(name) else return false

  // The limits in package.stet don't let the herd file be read by a link that leaves the folder.
  if there.kind is :link { return io.is_within(target.source.path, target.folder) }
  io.stat(target.source.path) is some(herd) and herd.is_same_file(there)
}

// It's whole and durable, as with `io.Folder.save`, but it also replaces a read-only file or a
// link.
fn replace_file(folder: io.Folder, name: Str, bytes: [u8]) {
  options = file_changes.SaveOptions { mode: 0o666, overwrite: :link }
  file_changes.save_many(files => files.stage(folder, name, options, add => add(bytes)))
}
