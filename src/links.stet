// The limits in package.stet don't follow a link out of a folder that the program may write. This
// finds that out at the start, since no later try would do better.
import cli
import io
import unix { FileInfo }

// A folder that the program may write, and the option that named it.
data Writable { option: LogLine, path: Path }

pub type LeadsOut { path: Text, options: LogLine }

pub LeadsOut is Shown {
  fn text(self) -> LogLine {
    cause: LogLine = "the folder of {@options} holds a link that leads out of it"
    "{cause}, and {@path} goes through that, so {@options} needs a folder of its own"
  }
}

pub fn check(layout: cli.File, herd: cli.File, feed: cli.File, copy_to: cli.File?) {
  claim never uses files except [files.read]

  var folders: List<Writable> = [Writable { option: "--feed", path: feed.path() }]
  if copy_to is some(folder) {
    folders.push(Writable { option: "--copy-to", path: folder.path() })
  }

  // The feed comes first, since the others may be inside it.
  check_path(feed.path(), folders)
  check_path(layout.path(), folders)
  check_path(herd.path(), folders)
}

// Only the limits can tell, since they allow a link that leaves and comes back, and the program
// can't see what's outside. Any other failure is left for whoever uses the path.
fn check_path(path: Path, folders: [Writable]) {
  // The limits and the file's permissions both fail with `denied`, but only the permissions leave a
  // system error as the cause. An earlier failure's cause mustn't be taken for this one's.
  FileInfo.forget_causes()
  _ = io.stat(path) catch e {
    if e.reason is :denied and FileInfo.take_cause(e.reason) is none {
      var options: LogLine = ""
      for at, folder in suspects(path, folders) {
        options.add(if at == 0 { "{folder.option}" } else { " or {folder.option}" })
      }

      fail LeadsOut { path: path.display(), options }
    }
  }
}

// The limits don't say which folder has the link. It's likeliest to be one that the path names.
fn suspects(path: Path, folders: [Writable]) -> List<Writable> {
  if folders.size == 1 { return folders }
  way = path.display().cut_last('/').0.split('/').list()
  named = folders.filter(folder => {
    folder.path.name() is some(name) and way.has(name.text()) and holds_link(folder.path)
  })

  if not named.is_empty() { return named }
  others = folders.filter(folder => holds_link(folder.path))
  if others.is_empty() { folders } else { others }
}

fn holds_link(folder: Path) -> Bool {
  entries = io.list(folder) catch _ { return false }
  entries.any(entry => entry.stat.kind is :link)
    or entries.any(entry => entry.stat.kind is :folder and holds_link("{folder}/{entry.name}"))
}
