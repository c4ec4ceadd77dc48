// The command lines that the scenes run, and their ways to change and look at the machine.
import io
import json
import server/scenarios {
  CommandResult, HostProcess, main_host, run_command, start_command, write_file,
}
import ../batch
import ../feed
import ../samples { Cow, file_of, table_of }

pub const check_command = "check --layout layout.json --herd HERD.DAT"
pub const watch_command = "watch --layout layout.json --herd HERD.DAT --feed feed"
pub const scan_command = "{watch_command} --once"
pub const lenient_watch_command = "{watch_command} --set-aside"
pub const copying_watch_command = "{watch_command} --copy-to copies"
pub const copying_scan_command = "{scan_command} --copy-to copies"
pub const lenient_copying_command = "{copying_watch_command} --set-aside"
pub const feed_command = "feed --feed feed"
pub const table_command = "table --feed feed"
pub const status_command = "status --layout layout.json --herd HERD.DAT --feed feed"

pub fn failure(exit_code: Int, message: Str) -> CommandResult {
  CommandResult { exit_code, stderr: "herdwatch: {message}\n" }
}

pub fn status_line(exit_code: Int, line: Str) -> CommandResult {
  CommandResult { exit_code, stdout: "{line}\n" }
}

pub fn save(cows: [Cow]) { write_file("HERD.DAT", file_of(cows)) }

pub fn save_and_scan(cows: [Cow]) {
  save(cows)
  expect run_command(scan_command).exit_code == 0
}

pub fn replayed() -> feed.Table { json.decode<feed.Table>(run_command(table_command).stdout) }

pub fn as_of(number: Size, cows: [Cow]) -> feed.Table {
  lines = run_command(feed_command).stdout
  at = lines.lines().last().map(line => json.decode<batch.Entry>(line).at)
  feed.Table { number, at, animals: table_of(cows) }
}

// Returns a few words for each line of a feed, such as "3 removed UK102".
pub fn summary(lines: Str) -> List<Text> {
  lines.lines().map(line => {
    entry = json.decode<batch.Entry>(line)
    "{entry.number} {entry.kind.name} {entry.tag}"
  })
}

pub fn entries_after(number: Int) -> List<Text> {
  result = run_command("{feed_command} --after {number}")
  expect result.exit_code == 0
  summary(result.stdout)
}

// Moves the feed to `aside`, and puts a copy in its place.
pub fn swap_feed(aside: Str) {
  main_host().run_function(() => {
    io.rename("feed", "./{aside}")
    io.make_folders("feed")
    for name in io.list_names("./{aside}") { io.copy_file("./{aside}/{name}", "feed/{name}") }
  })
}

pub fn the_copy() -> List<u8>? { scenarios.read_file_bytes("copies/HERD.DAT") }

pub fn stat_of_copy() -> io.Stat? { main_host().run_function(() => io.stat("copies/HERD.DAT")) }

// A watcher that a scene can kill and start again.
pub data Watcher { command: Text, process: HostProcess }

pub fn Watcher.start(command: Str) -> Watcher {
  Watcher { command, process: start_command(command) }
}

pub fn Watcher.kill(self) {
  @process.signal(:kill)
  expect @process.wait_for_exit(1s) == 137
}

pub fn Watcher.restart(edit self) {
  @kill()
  @process = start_command(@command)
}
