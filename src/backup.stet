// Keeps a copy of the last accepted reading of the herd file, for a backup to take.
import cores
import file_changes
import file_details
import io
import queue
import system
import tasks
import unix { Machine }
import ./feed
import ./file_rules { agrees_with_header, can_be_followed_in_part, live_total }
import ./herd_file
import ./layout { Layout }
import ./reading { Reading }
import ./waits
import ./watcher { Delay, Source, Still }

// The folder for the copy, and the herd file and the feed, which it mustn't harm.
pub data Target { folder: Path, source: Source, feed: Path }

pub type Problem = is_herd_file | is_batch | cannot_save(io.Error) | spoiled(Delay)

pub Problem is Shown {
  fn text(self) -> LogLine {
    match self {
      :is_herd_file => "the copy can't be made: it would replace the herd file"
      :is_batch => "the copy can't be made: it would replace a batch of the feed"
      :cannot_save(error) => "the copy can't be made: {error}"
      :spoiled(delay) => "the copy can't be made: {delay}"
    }
  }
}

// The copy has more live records than the reading, whose wait began at `since` and hasn't run out.
pub data Shortfall { had: Size, has: Size, since: MonotonicTime, wait: Duration }

// As with the feed, only the bulk wait is logged.
fn Shortfall.report(self) {
  if watcher.is_bulk(@had - @has, @had) {
    Log.line(waits.notice("the copy has {@had} live records, and the herd file {@has}", @wait))
  }
}

// What came of one try at a copy. After a failure, the folder has the old copy or the new one.
pub type Outcome = saved | must_wait(Shortfall) | failed(Problem)

// Copies the reading once it has had any wait. Another watcher may replace the copy meanwhile, so
// that's looked at again.
pub fn save_when_due(target: Target, take still: Still) {
  loop {
    match save(target, still) {
      :saved => return
      :failed(problem) => fail problem
      :must_wait(shortfall) => {
        shortfall.report()
        still.prolong(target.source, shortfall.since + shortfall.wait) catch delay {
          fail Problem.spoiled(delay)
        }
      }
    }
  }
}

// Runs `watch`, and copies the readings that it passes on. Another task does that, so even a disk
// that has hung can't hold up the feed.
pub fn keep_during<E>(target: Target, watch: fn(fn(Still)) fails E) {
  claim before Copier.offer(_, to, _) { identical(to, target) }

  queue.Queue<Still>.new(1).with_handle(waiting => {
    tasks.cancel_when(
      () => watch(still => hand_over(waiting, still)),
      () => {
        var copier = Copier {}
        while queue.pop(waiting) is :ok(still) { copier.offer(target, still) }
      },
    )
  })
}

// Puts this reading in place of any that's still waiting to be copied.
fn hand_over(waiting: fn(take queue.Request<Still>) -> queue.Response<Still>, still: Still) {
  _ = queue.drain(waiting)
  _ = queue.try_put(waiting, still)
}

// What a running watcher remembers from one copy to the next.
type Copier {
  copied: Reading? = none,            // the last copy, unless one has failed since
  is_failing: Bool = false,           // true if the log says that copying doesn't work
  wait_since: MonotonicTime? = none,  // when the last wait that was reported began
}

// A reading that has to wait is dropped. The next one, or the next recheck's, shows whether the
// wait has run out.
fn Copier.offer(edit self, target: Target, still: Still) {
  // It tries unless these are the bytes that it last copied, and remembers only a copy that worked.
  claim if old @copied is some(last) and last.bytes == still.seen.bytes {
    try_to_save never called and self == old self
  } else {
    any try_to_save(_, tried) returned outcome {
      tried == still and match outcome {
        some(:saved) => @copied == tried.seen and not @is_failing
        some(:must_wait(_)) => if @is_failing { @copied is none } else { @copied == old @copied }
        some(:failed(_)) => @copied is none and @is_failing
        none => @copied is none
      }
    }
  }

  claim before save(to, saved) { identical(to, target) and saved == still }

  if @copied is some(last) and last.bytes == still.seen.bytes { return }
  was_failing = @is_failing
  (outcome, is_failing) =
    tasks.race(() => try_to_save(target, still), () => report_hang(was_failing))
  @is_failing = is_failing
  if outcome is some(ended) { @report(ended) }

  // A copy that failed or was given up may still have taken the last one's place.
  if outcome is some(:saved) {
    @copied = still.seen
  } else if @is_failing or outcome is none {
    @copied = none
  }
}

// Logs the first failure of a series, the copy that ends the series, and each wait once.
fn Copier.report(edit self, outcome: Outcome) {
  match outcome {
    :saved => {
      if @is_failing { Log.line("copying works again") }
      @is_failing = false
    }
    :must_wait(shortfall) => {
      if @wait_since != shortfall.since { shortfall.report() }
      @wait_since = shortfall.since
    }
    :failed(problem) => {
      if not @is_failing { Log.line("{problem}") }
      @is_failing = true
    }
  }
}

// A copy is usually made in a moment, so only one that has taken this long is reported.
const patience = 1m

// Runs until it's canceled, and returns true if the log then says that copying doesn't work.
fn report_hang(was_failing: Bool) -> Bool {
  hangs = not was_failing and tasks.sleep(patience) is :woke
  if hangs {
    Log.line("the copy can't be made: the disk hasn't answered for {patience}")
  }

  _ = tasks.sleep(forever)
  was_failing or hangs
}

// Returns none if the watcher stops first.
fn try_to_save(target: Target, still: Still) -> Outcome? {
  claim if result is some(outcome) { save returned outcome }

  cores.without_blocking(() => save(target, still)) catch cores.Interrupted(_) { none }
}

// True if this reading may replace a copy that had so many live records.
spec fn has_waited(source: Source, had: Size, still: Still) -> Bool {
  (if still.live < had { still.until >= still.since + source.removal_settle })
    and if had - still.live >= 10 or (still.live == 0 and had > 0) {
      still.until >= still.since + source.bulk_removal_settle
    }
}

pub fn save(target: Target, still: Still) -> Outcome {
  // All of the reading's bytes go under the herd file's name, in the folder that was named.
  claim if result is :saved { replace_file returned _ }
  claim before replace_file(folder, name, bytes) {
    bytes == still.seen.bytes
      and target.source.path.name() is some(own)
      and name == own.text()
      and any io.Folder.open_or_create(path) returned opened {
        path == target.folder and opened.name == folder.name
      }
  }

  // The copy loses no record until the file has had that few for the whole wait.
  claim before replace_file(folder, name, _) {
    last live_in_copy(from, counted, counted_name) returned had
      and identical(from, target)
      and counted.name == folder.name
      and counted_name == name
      and has_waited(target.source, had, still)
  }

  // Nothing is replaced until it's been found not to be the herd file or a batch of the feed.
  claim before replace_file(_, name, _) {
    is_herd_file(_, _, _, name) returned false
      and (not feed.is_batch_name(name)
        or io.is_same_file(target.folder, target.feed) returned false)
  }

  {
    // This fails if the herd file is missing, when its place could pass for a free one.
    herd_place = io.real_path(target.source.path)
    name = "{target.source.path.name() else fail io.error(target.source.path, :is_folder)}"
    folder = io.Folder.open_or_create(target.folder)
    if is_herd_file(target, herd_place, folder, name) { return :failed(:is_herd_file) }
    if feed.is_batch_name(name) and io.is_same_file(target.folder, target.feed) {
      return :failed(:is_batch)
    }

    had = live_in_copy(target, folder, name)
    if had > still.live {
      wait = target.source.wait_for(had - still.live, had)
      if still.until < still.since + wait {
        return :must_wait(Shortfall { had, has: still.live, since: still.since, wait })
      }
    }

    replace_file(folder, name, still.seen.bytes)
    :saved
  } catch error {
    :failed(:cannot_save(error))
  }
}

// Returns 0 for a copy that's missing, can't be read or is refused.
fn live_in_copy(target: Target, folder: io.Folder, name: Str) -> Size {
  file = read_copy(target, folder, name) catch _ { return 0 }

  // A large herd takes a while, which would hold up the feed on this core.
  layout = target.source.layout
  cores.compute(() => live_in(layout, file)) else fail folder.error(name, :canceled)
}

fn live_in(layout: Layout, file: [u8]) -> Size {
  claim result
    == if agrees_with_header(layout, file) and can_be_followed_in_part(layout, file) {
      live_total(layout, file)
    } else {
      0
    }

  (herd_file.decode(layout, file, sets_aside: true).live) catch _ { 0 }
}

fn read_copy(target: Target, folder: io.Folder, name: Str) -> List<u8> {
  // Anything may have the copy's name, and running out of memory would stop the feed too.
  room = if Machine.memory() is :ok(memory) { memory.available } else { system.no_limit }
  if folder.stat(name)?.kind != :link { return folder.read(name, max_bytes: room) }

  // The link is followed by hand, since the limits would complain of one that leads out.
  destination = system.decode_file_name(file_details.link_target_in(folder, name))
  folder.read(target.folder.relative_path_of(destination), max_bytes: room)
}

// True if this name is the herd file's, or may be a link on the way to it.
fn is_herd_file(target: Target, herd_place: Str, folder: io.Folder, name: Str) -> Bool {
  // A repack may be swapping the file, so the places are compared before what's in them.
  if herd_place == "{io.real_path(target.folder).trim_suffix("/")}/{name}" { return true }
  there = folder.stat(name) else return false

  // The limits in package.stet don't let the herd file be read by a link that leaves the folder.
  if there.kind is :link { return io.is_within(target.source.path, target.folder) }
  io.stat(target.source.path) is some(herd) and herd.is_same_file(there)
}

// It's whole and durable, as with `io.Folder.save`, but it also replaces a read-only file or a
// link.
fn replace_file(folder: io.Folder, name: Str, bytes: [u8]) {
  options = file_changes.SaveOptions { mode: 0o666, overwrite: :link }
  file_changes.save_many(files => files.stage(folder, name, options, add => add(bytes)))
}
