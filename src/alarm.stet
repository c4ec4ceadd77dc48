// Wakes the watcher when the kernel reports a change to a file or a folder.
import system { FsError }
import tasks
import unix { Watch, Watcher }

// An alarm is on the file that had the name when it was set, and a repack may replace that file. So
// set a new one before each reading. It rings for that too, and for any write since it was set.
pub type Alarm = set(Watcher) | unavailable(FsError)

pub fn on(path: Path) -> Alarm {
  watcher = match Watch.open() {
    :ok(opened) => opened
    :failed(reason) => return :unavailable(reason)
  }

  match Watch.add(watcher, path) {
    :ok(_) => :set(watcher)
    :failed(reason) => :unavailable(reason)
  }
}

// How often to look while there's no alarm, as when the file is missing or inotify has run out.
const blind_interval = 1s

// Returns after a change, or after `limit` at most. It may also return for no reason.
pub fn Alarm.wait(self, limit: Duration) {
  if self is :set(watcher)
      and tasks.limit_waits(limit, () => Watch.read(watcher)) is :ok(_) | :timed_out | :canceled {
    return
  }

  _ = tasks.sleep(min(limit, blind_interval))
}
