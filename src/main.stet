// herdwatch turns a file of fixed-size records into a numbered feed of changes.
import cli
import io
import json
import sockets { Signals }
import tasks
import unix { FileControl, FileInfo }
import ./alarm
import ./backup
import ./batch
import ./comparison
import ./feed
import ./file_rules { agrees_with_header, is_table_of_tagged, shares_a_tag }
import ./herd { sorted_by_tag }
import ./herd_file
import ./layout { Layout }
import ./links
import ./watcher { Still, Wait }

// No command overwrites, renames or removes a file, apart from saving the copy.
claim never uses files except [
  files.read,
  io.Folder.open_or_create,
  io.Folder.lock,
  io.Folder.sync,
  io.Folder.save_new,
  backup.replace_file,
]

// Nothing can lock the herd program out. There's no lease, which `has_writer_in` would take, and
// the only locks are on a folder and on the draft of a batch or of the copy.
claim never uses FileInfo.has_writer_in
claim never uses Disk.lock
claim never uses FileControl.flock except [io.Folder.lock, io.Folder.save_new, backup.replace_file]

// Only `look` adds to the feed, so its claim about readings covers every entry.
claim never uses io.Folder.save_new except [feed.Writer.accept]
claim never uses feed.Writer.accept except [watcher.look]
claim never uses watcher.look except [watch]

// Only `save` writes the copy, so its claims cover each one.
claim never uses backup.replace_file except [backup.save]
claim never uses backup.save except [watch]

// Turns a herd program's record file into a numbered feed of changes.
type Command =
  | check(Check)    // print the animals in the herd file, to try out a layout
  | watch(Watch)    // keep the feed up to date
  | feed(Feed)      // print the feed's entries, as a line of JSON each
  | table(Table)    // replay the feed, and print the animals
  | status(Status)  // print what the feed lacks, and exit with 3 unless it's up to date

data Check {
  layout: cli.File,  // the JSON file that describes the records
  herd: cli.File,    // the herd program's file, which is only read
  set_aside: Bool,   // leave out records with a blank or shared tag, and don't refuse the file
}

data Watch {
  layout: cli.File,                 // the JSON file that describes the records
  herd: cli.File,                   // the herd program's file, which is only read
  feed: cli.File,                   // the feed's folder, which is made if it's missing
  copy_to: cli.File?,               // a folder in which to keep a copy of the last accepted reading
  settle: Wait = 1s,                // how long a reading has to hold still
  removal_settle: Wait = 5s,        // how long an animal has to be gone before she's removed
  bulk_removal_settle: Wait = 5m,   // the same, if ten or more have gone, or all of them
  recheck: Wait = default_recheck,  // how often to read the file when no write is reported
  // accept nothing while a program has the file open for writing; needs root, and README.md lists
  // the writers that it can't see
  wait_for_close: Bool,
  // carry on past records with a blank or shared tag; a shared tag has the bulk wait, and holds
  // back all removals
  set_aside: Bool,
  once: Bool,  // take one reading, and exit with 1 unless it's accepted
}

data Feed {
  feed: cli.File,   // the feed's folder
  after: Size = 0,  // the last entry that you already have
  at: Moment?,      // that entry's "at", to make sure that the feed hasn't been restored since
  follow: Bool,     // keep running, and print new entries as they come
} where at is none or after > 0, "--at needs an --after above 0"

data Table {
  feed: cli.File,  // the feed's folder
}

data Status {
  layout: cli.File,  // the JSON file that describes the records
  herd: cli.File,    // the herd program's file, which is only read
  feed: cli.File,    // the feed's folder, which is only read
}

const default_recheck = 30s

Command is cli.Cli
Check is cli.Cli { layout as "--layout FILE", herd as "--herd FILE" }

Feed is cli.Cli {
  feed as "--feed FOLDER", after as "--after NUMBER", at as "--at TIME"
}

Table is cli.Cli { feed as "--feed FOLDER" }

Status is cli.Cli {
  layout as "--layout FILE", herd as "--herd FILE", feed as "--feed FOLDER"
}

Watch is cli.Cli {
  layout as "--layout FILE"
  herd as "--herd FILE"
  feed as "--feed FOLDER"
  copy_to as "--copy-to FOLDER"
  settle as "--settle TIME"
  removal_settle as "--removal-settle TIME"
  bulk_removal_settle as "--bulk-removal-settle TIME"
  recheck as "--recheck TIME"
}

data BadLayout { message: LogLine }

fn read_layout(file: cli.File) -> Layout {
  source = io.read(file.path()) catch e { fail BadLayout { message: "{e}" } }
  layout.parse(source) catch e { fail BadLayout { message: "{file}: {e}" } }
}

// Unlike `Console.print`, this fails if the output is lost.
fn print_json(text: Str) { io.with_stdout(add => add("{json.pretty(text)}\n")) }

fn check(options: Check) {
  layout = read_layout(options.layout)
  contents = herd_file.decode(layout, io.read(options.herd.path()), options.set_aside)
  if not contents.aside.is_empty() { Log.line("{contents.aside}") }
  print_json(json.encode(sorted_by_tag(contents.animals)))
}

fn source_of(options: Watch) -> watcher.Source {
  watcher.Source {
    path: options.herd.path(),
    layout: read_layout(options.layout),
    settle: options.settle,
    removal_settle: options.removal_settle,
    bulk_removal_settle: options.bulk_removal_settle,
    must_be_closed: options.wait_for_close,
    sets_aside: options.set_aside,
  }
}

fn target_of(options: Watch, source: watcher.Source) -> backup.Target? {
  folder = try options.copy_to
  backup.Target { folder: folder.path(), source, feed: options.feed.path() }
}

fn watch(options: Watch) {
  // Each look is at the file that was named, with its layout and the waits that were asked for.
  claim before watcher.look(source, _, _, _) {
    source.path == options.herd.path()
      and (any read_layout(file) returned found {
        file.path() == options.layout.path() and identical(found, source.layout)
      })
      and source.settle == options.settle
      and source.removal_settle == options.removal_settle
      and source.bulk_removal_settle == options.bulk_removal_settle
      and source.must_be_closed == options.wait_for_close
      and source.sets_aside == options.set_aside
  }

  // A copy goes where it was asked for, and has the waits that were asked for.
  claim before backup.save(target, _) {
    options.copy_to is some(folder)
      and target.folder == folder.path()
      and target.source.path == options.herd.path()
      and target.source.removal_settle == options.removal_settle
      and target.source.bulk_removal_settle == options.bulk_removal_settle
      and target.feed == options.feed.path()
  }

  claim if succeeds and options.once and options.copy_to is not none { backup.save returned :saved }

  // The feed isn't made or locked until the links have been checked.
  claim before feed.Writer.open(_) { links.check returned _ }

  // A running watcher hands over only the reading that the feed has just accepted.
  claim before backup.hand_over(_, still) { last watcher.look returned still }

  links.check(options.layout, options.herd, options.feed, options.copy_to)
  source = source_of(options)
  match (options.once, target_of(options, source)) {
    (true, none) => _ = record_once(options, source)
    (true, some(target)) => record_and_copy_once(options, source, target)
    (false, none) => keep_recording(options, source, _ => {})
    (false, some(target)) => keep_recording_and_copying(options, source, target)
  }
}

// The feed is let go on return, so a copy that waits or hangs can't keep the next watcher out.
fn record_once(options: Watch, source: watcher.Source) -> Still {
  var writer = feed.Writer.open(options.feed.path())
  watcher.look_once(source, edit writer)
}

fn record_and_copy_once(options: Watch, source: watcher.Source, target: backup.Target) {
  // It copies the reading that the feed has just accepted, and succeeds only if that was saved.
  claim before backup.save(_, still) {
    last watcher.look returned accepted and accepted.seen == still.seen
  }

  claim if succeeds { backup.save returned :saved }

  backup.save_when_due(target, record_once(options, source))
}

// The feed is let go on return, without waiting for the copy.
fn keep_recording(options: Watch, source: watcher.Source, give: fn(Still)) {
  var writer = feed.Writer.open(options.feed.path())
  Log.line("watching {options.herd}; the feed ends at {writer.accepted.number}")
  watcher.watch(source, options.recheck, edit writer, give)
}

// A process can't end, and so keeps its lock, while one of its threads waits for a hung disk. So a
// signal has to stop the recording first.
fn keep_recording_and_copying(options: Watch, source: watcher.Source, target: backup.Target) {
  (_, received) = sockets.until_signal([:term, :int, :hup], time_to_stop, () => {
    backup.keep_during(target, give => keep_recording(options, source, give)) catch e {
      if not tasks.is_canceled() { fail e }
    }
  })

  if received is some(signal) { Signals.exit_with_signal(signal) }
}

// After this, the signal ends a watcher that's still busy, so that the feed is free within 2 s.
const time_to_stop = 1500ms

fn print_entries(folder: Path, after: feed.Place) -> feed.Place {
  feed.read_after(folder, after, entries => print_batch(entries))
}

fn print_batch(entries: [batch.Entry]) {
  claim if succeeds { io.printed() is some(text) and batch.spells(text, entries) }

  text = batch.encode(entries)
  io.with_stdout(add => add(text))
}

// The folder is opened anew each time, so a follower notices if it's removed or restored.
fn follow(folder: Path, after: feed.Place) {
  // Each round carries on from where the last one ended.
  claim before feed.read_after(path, from, _) {
    path == folder
      and if feed.read_after called { last feed.read_after returned from } else { from == after }
  }

  var last = after
  while not tasks.is_canceled() {
    next_batch = alarm.on(folder)
    last = print_entries(folder, last)
    next_batch.wait(default_recheck)
  }
}

fn print_feed(options: Feed) {
  // The first read is checked against the entry that the tool named.
  claim before feed.read_after(_, from, _) {
    feed.read_after called or (from.number == options.after and from.at == options.at)
  }

  after = feed.Place { number: options.after, at: options.at }
  if options.follow { return follow(options.feed.path(), after) }
  _ = print_entries(options.feed.path(), after)
}

fn print_table(options: Table) {
  feed.Table { number, at, animals } = feed.replay(options.feed.path())
  print_json(json.encode(feed.Table { number, at, animals: sorted_by_tag(animals) }))
}

// Returns the exit code.
fn print_status(options: Status) -> u8 {
  // It only says that all is well if the feed's table is exactly the file's tagged animals.
  claim if succeeds and result == 0 {
    any read_layout(named) returned layout {
      named.path() == options.layout.path() and any io.read(path, _) returned file {
        path == options.herd.path() and any feed.replay(folder) returned table {
          folder == options.feed.path()
            and agrees_with_header(layout, file)
            and not shares_a_tag(layout, file)
            and is_table_of_tagged(layout, file, table.animals)
        }
      }
    }
  }

  // It compares what it read, prints just that comparison, and has the exit code that goes with it.
  claim before comparison.compare(table, contents) {
    feed.replay returned table and herd_file.decode(_, _, true) returned contents
  }

  claim if succeeds {
    any comparison.compare(_, _) returned found {
      result == (if found.behind.is_empty() and found.shared.is_empty() { 0 } else { 3 })
        and io.printed() is some(text)
        and text.size > 0
        and text[text.size - 1] == '\n'
        and json.spells(text[..text.size - 1], found)
    }
  }

  // It takes no lock and writes nothing, so it can't disturb a watcher.
  claim never uses files except [files.read, io.Folder.sync]

  links.check(options.layout, options.herd, options.feed, copy_to: none)
  layout = read_layout(options.layout)
  file = io.read(options.herd.path())
  contents = herd_file.decode(layout, file, sets_aside: true)
  table = feed.replay(options.feed.path())
  found = comparison.compare(table, contents)
  proof if found.is_up_to_date() {
    comparison.nothing_is_lacking(layout, file, contents, table.animals)
  }

  line = json.encode(found)
  io.with_stdout(add => add("{line}\n"))
  if found.is_up_to_date() { 0 } else { 3 }
}

fn run(command: Command) -> u8 {
  match command {
    :check(options) => check(options)
    :watch(options) => watch(options)
    :feed(options) => print_feed(options)
    :table(options) => print_table(options)
    :status(options) => return print_status(options)
  }

  0
}

fn main() -> u8 {
  command = cli.read<Command>("herdwatch") catch e { return cli.report(e) }
  run(command) catch e {
    if e is BadLayout(bad) { return io.report(2, "herdwatch: {bad.message}") }
    io.report(if e is links.LeadsOut(_) { 2 } else { 1 }, "herdwatch: {e}")
  }
}
