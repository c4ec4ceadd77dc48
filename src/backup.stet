// Keeps a copy of the last accepted reading of the herd file, for a backup to take.
import cores
import file_changes
import io
import queue
import tasks
import ./feed
import ./reading { Reading }

// The folder for the copy, and the two places that it mustn't harm.
pub data Target { folder: Path, herd: Path, feed: Path }

pub type Problem = is_herd_file | is_batch | cannot_save(io.Error)

pub Problem is Shown {
  fn text(self) -> LogLine {
    match self {
      :is_herd_file => "the copy can't be made: it would replace the herd file"
      :is_batch => "the copy can't be made: it would replace a batch of the feed"
      :cannot_save(error) => "the copy can't be made: {error}"
    }
  }
}

// Runs `watch`, and copies the readings that it passes on. Another task does that, so even a disk
// that has hung can't hold up the feed.
pub fn keep_during<E>(target: Target, watch: fn(fn(Reading)) fails E) {
  claim before State.keep(_, to, _) { to == target }

  queue.Queue<Reading>.new(1).with_handle(waiting => {
    tasks.cancel_when(
      () => watch(seen => hand_over(waiting, seen)),
      () => {
        var state = State.new
        while queue.pop(waiting) is :ok(seen) { state.keep(target, seen) }
      },
    )
  })
}

// Puts this reading in place of any that's still waiting to be copied.
fn hand_over(waiting: fn(take queue.Request<Reading>) -> queue.Response<Reading>, seen: Reading) {
  _ = queue.drain(waiting)
  _ = queue.try_put(waiting, seen)
}

// A copy that failed may still have taken the last one's place, so that one is forgotten.
type State = new | copied(Reading) | failing

fn State.keep(edit self, target: Target, take seen: Reading) {
  // It writes unless these are the bytes that it last copied, and remembers only a copy that
  // worked.
  claim if old self is :copied(last) and last.bytes == (old seen).bytes {
    try_to_save never called and self == old self
  } else {
    any try_to_save(_, tried) returned outcome {
      tried == old seen and self == if outcome is :saved { :copied(tried) } else { :failing }
    }
  }

  claim before save(to, saved) { to == target and saved == old seen }

  if self is :copied(last) and last.bytes == seen.bytes { return }
  was_failing = self is :failing
  (outcome, is_reported) =
    tasks.race(() => try_to_save(target, seen), () => report_hang(was_failing))
  self = if outcome is :saved { :copied(seen) } else { :failing }
  if outcome is :saved and is_reported { Log.line("copying works again") }
  if outcome is :failed(problem) and not is_reported { Log.line("{problem}") }
}

// A copy is usually made in a moment, so only one that has taken this long is reported.
const patience = 1m

// Runs until it's canceled, and returns true if the log then says that copying doesn't work.
fn report_hang(is_reported: Bool) -> Bool {
  hangs = not is_reported and tasks.sleep(patience) is :woke
  if hangs {
    Log.line("the copy can't be made: the disk hasn't answered for {patience}")
  }

  _ = tasks.sleep(forever)
  is_reported or hangs
}

type Outcome = saved | failed(Problem) | canceled

fn try_to_save(target: Target, seen: Reading) -> Outcome {
  claim if result is :saved { save returned _ }

  cores.without_blocking(() => save(target, seen)) catch e {
    return if e is Problem(problem) { :failed(problem) } else { :canceled }
  }

  :saved
}

// After a failure, the folder has the old copy or the new one.
pub fn save(target: Target, seen: Reading) {
  // All of the reading's bytes go under the herd file's name, in the folder that was named.
  claim if succeeds { replace_file returned _ }
  claim before replace_file(folder, name, bytes) {
    bytes == seen.bytes
      and target.herd.name() is some(own)
      and name == own.text()
      and any io.Folder.open_or_create(path) returned opened {
        path == target.folder and opened.name == folder.name
      }
  }

  // Nothing is replaced until it's been found not to be the herd file or a batch of the feed.
  claim before replace_file(_, name, _) {
    is_herd_file(_, _, _, name) returned false
      and (not feed.is_batch_name(name)
        or io.is_same_file(target.folder, target.feed) returned false)
  }

  {
    // This fails if the herd file is missing, when its place could pass for a free one.
    herd_place = io.real_path(target.herd)
    name = "{target.herd.name() else fail io.error(target.herd, :is_folder)}"
    folder = io.Folder.open_or_create(target.folder)
    if is_herd_file(target, herd_place, folder, name) { fail Problem.is_herd_file }
    if feed.is_batch_name(name) and io.is_same_file(target.folder, target.feed) {
      fail Problem.is_batch
    }

    replace_file(folder, name, seen.bytes)
  } catch io.Error(error) {
    fail Problem.cannot_save(error)
  }
}

// True if this name is the herd file's, or may be a link on the way to it.
fn is_herd_file(target: Target, herd_place: Str, folder: io.Folder, name: Str) -> Bool {
  // A repack may be swapping the file, so the places are compared before what's in them.
  if herd_place == "{io.real_path(target.folder).trim_suffix("/")}/{name}" { return true }
  there = folder.stat(name) else return false

  // The limits in package.stet don't let the herd file be read by a link that leaves the folder.
  if there.kind is :link { return io.is_within(target.herd, target.folder) }
  io.stat(target.herd) is some(herd) and herd.is_same_file(there)
}

// It's whole and durable, as with `io.Folder.save`, but it also replaces a read-only file or a
// link.
fn replace_file(folder: io.Folder, name: Str, bytes: [u8]) {
  options = file_changes.SaveOptions { mode: 0o666, overwrite: :link }
  file_changes.save_many(files => files.stage(folder, name, options, add => add(bytes)))
}
