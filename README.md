# herdwatch
A dairy farm's old herd program keeps its cows in one file of fixed-size records, and has no export.
herdwatch watches that file, on Linux, and gives newer tools a numbered feed of additions, edits and
removals. It follows each animal by her tag, so a repack makes no entries, and a slot that's reused
for another cow is a removal and an addition. It only reads the herd file.

Read [the limits](#limits) before you rely on it. [NOTES.md](NOTES.md) has the finer rules.

## Try it
Run this in the project's folder. example/herd.py stands in for the old program, and each run works
in a new temporary folder.

    stet build
    demo=$(mktemp -d)
    herd() { python3 example/herd.py "$demo/HERD.DAT" "$@"; }

    herd add UK101 Daisy 612; herd add UK102 Fern 480
    tmp/main watch --layout example/layout.json --herd "$demo/HERD.DAT" --feed "$demo/feed" &
    sleep 2
    herd weigh UK101 615; herd delete UK102; herd add UK103 Maud 655
    sleep 7
    tmp/main feed --feed "$demo/feed" --after 2
    kill $!; rm -r "$demo"

The first reading adds Daisy and Fern, as entries 1 and 2. Then Daisy is weighed and Maud takes
Fern's slot, so the feed goes on:

    {"number":3,"batch_end":5,"at":"…","change":"removed","tag":"UK102","from":{"name":"Fern","weight":"480"},"to":{}}
    {"number":4,"batch_end":5,"at":"…","change":"edited","tag":"UK101","from":{"weight":"612"},"to":{"weight":"615"}}
    {"number":5,"batch_end":5,"at":"…","change":"added","tag":"UK103","from":{},"to":{"name":"Maud","weight":"655"}}

For a real herd, write [its layout](#the-layout), try that with `check`, and leave `watch` running.

## Commands
| Command | What it does |
|-|-|
| `check --layout FILE --herd FILE` | It prints the animals in the file right now, or why the file is refused. |
| `watch --layout FILE --herd FILE --feed FOLDER` | It keeps the feed up to date, and is safe to kill at any time. With `--once` it takes one reading, which any write spoils. |
| `feed --feed FOLDER [--after N] [--at TIME] [--follow]` | It prints the entries after number N, and with `--follow` new ones as they come. |
| `table --feed FOLDER` | It replays the feed, and prints the animals and the last entry's `number` and `at`. |
| `status --layout FILE --herd FILE --feed FOLDER` | It prints what the feed lacks right now, and exits with 3 unless it's up to date. |

The exit code is 2 for a bad option or layout, 141 if the output is a pipe that was closed, and 1
for any other failure.

### Watching
The watcher reads the file after each write that inotify reports, and also every `--recheck` (30s).
It accepts a reading once all of this is true, and until then the reading's changes all wait:
- The file's bytes, times and inode are the same after `--settle` (1s).
- The file agrees with its header, in its constants, its counts and its size.
- Each live record can be read, and has a tag of its own.
- Any missing animals have been gone for `--removal-settle` (5s). If ten or more are missing, or all
  of them, they must also have been gone for `--bulk-removal-settle` (5m).

If the herd program closes the file after each save, add `--wait-for-close`. Nothing is then
accepted while a program has the file open for writing.

### Blank and shared tags
With `--set-aside`, `watch` and `check` carry on past records whose tag is blank or shared, and log
their slots. An untagged record is no animal, so a cow whose tag is wiped is missing. A shared tag
may be a stalled repack, so readings wait until it has been shared for `--bulk-removal-settle`.
While it's shared, nothing is recorded for that tag, and nobody is removed, since it may be a
missing cow's tag mistyped. Other edits and additions come out as usual.

`status` reads the herd file as `check --set-aside` does, and compares it with the feed. It doesn't
wait, write or lock.

    {"number":3,"behind":["01","03"],"shared":{"02":[2,3]},"untagged":[5]}

`number` is the feed's last entry, and `behind` has the unshared tags that differ. `shared` and
`untagged` give the slots that are set aside, which count from 1, deleted ones included. The feed is
up to date if `behind` and `shared` are empty. A save that's under way can make it exit with 1 or 3,
so ask again before you raise an alarm.

### A copy for the backup
A backup that takes the herd file itself may catch it in the middle of a repack. With
`--copy-to FOLDER`, the watcher keeps the last accepted reading in that folder, under the herd
file's name, so back that up instead. Give the copy and the feed a folder each.

A reading with fewer live records than the copy waits for `--removal-settle` before it replaces it.
With ten or more fewer, or none left, it waits for `--bulk-removal-settle` too. If a copy can't be
made, the watcher logs why, carries on, and tries again at each accepted reading. With `--once` it
exits with 1, and the entries stay.

## Using the feed
To replay an entry, take the `from` values off that tag's animal and put the `to` values on, and
drop the animal if it's `removed`. Every value is a string. A reading's entries form a batch, and
your table is one that was accepted whenever `number` equals `batch_end`. A new tool can start from
`table`, and follow on from its `number` and `at`.

The folder has a file of JSON lines for each batch, and is all the state that there is. Read it
through `feed`, which makes sure that an entry is on the disk before it prints it.

### Restoring it safely
1. Stop the watcher, and move what's left of the feed out of the way.
2. Copy the backup into an empty folder, and check it with `table`.
3. Only then start the watcher.

The lost entries' numbers are used again. So have each tool pass its last entry's `at` as `--at`,
with any `--after` above 0. If that entry has gone, or now has another time, `feed` prints no
entries and exits with 1, and the tool has to start again from `table`. A running `--follow` stops
in the same way, with or without `--at`.

## The layout
The layout is a JSON file like [example/layout.json](example/layout.json). Offsets count bytes from
the start of the header or of the record.

| Name | What it is |
|-|-|
| `header.size`, `record.size` | Their sizes in bytes. The slots start right after the header. |
| `header.slot_count`, `live_count`, `deleted_count` | Fields that count all, live and deleted slots. Give at least one of the first two. |
| `header.constants` | Optional marks that the header must have, such as a signature or the record size. |
| `record.live`, `record.deleted` | The marks of a slot's status. If only one is given, any slot without it is of the other kind. |
| `record.tag`, `record.fields` | The field that identifies an animal, and the fields to report, by name. |
| `encoding` | `windows1252` (the default), `cp437` or `cp850`. |
| `end_mark` | Optional bytes that follow the last slot, in hex, such as dBASE's `"1a"`. |
| `ignore_excess` | `true` if the program leaves old bytes at the end of the file. It needs `slot_count`. |

A mark has an `offset` and its bytes in `hex`. A field has an `offset`, a `size` and a `type`:
- `text` ends at a zero byte, and `pascal_text` starts with its length. Both lose the spaces at
  their ends. Use `text` for numbers and dates that are stored as digits too.
- `unsigned` and `signed` have 1 to 8 bytes, and `float` has 4 or 8. They're little-endian unless
  the field says `"byte_order": "big"`.
- `hex` shows the bytes as they are.

## What is proved, and what is only tested
The proofs hold for any layout. The rules are numbered as in [NOTES.md](NOTES.md).

**The herd file (rules 1 and 3).** It's proved that a file is refused just when it disagrees with
its header, has a slot that can't be read or breaks the rules for tags. Otherwise its table has just
the live records that have a tag of their own. A repack that keeps the same records makes no
changes. Without `--set-aside`, a tag that has left is a removal and a new one is an addition,
whichever slots they had. Reading the layout's JSON, and what text and floats read as, are only
tested.

**Bad tags (rules 8 to 10).** It's proved that a reading with a shared tag removes no animal and
makes no entry for that tag, and that no entry brings a value from a record that's set aside.
`status` exits with 0 only if the table that it replayed is exactly the file's tagged animals.

**The waits (rules 4 and 8).** It's proved that a reading is accepted only if the file still matched
it after `--settle`, and after the wait for any animal that it removes or tag that it shares. With
`--wait-for-close`, a search for writers must have found none. It's only tested that each write
leads to a reading, that a reading has the file's times and inode, that the search finds a writer,
and what an open file does to a wait. So is that a wait runs on across writes, and then ends on
time.

**The feed (rules 2, 5, 7 and 13).** It's proved that a batch has just the values that differ, and
that reading never skips or repeats a number. If the folder gives back just what was saved, and the
disk doesn't fail, a replay gives the last accepted table exactly. Reading after an entry then gives
each later one once, or fails if that entry has gone or its time isn't `--at`. What a crash or a
power cut leaves is only tested, and so are the order within a batch and the last step to what
`feed` and `table` print. So is noticing a batch inside another, a feed that has changed under its
watcher, or a restore in the middle of a read.

**The copy (rules 11, 12 and 14).** It's proved that the step which writes the copy is given all the
bytes of one reading. If that has fewer live records than were counted in the old copy, it has had
its wait first. Reading the old copy and writing the new one are only tested. So is that a running
watcher copies its newest accepted reading, that the copy never replaces the herd file or a batch,
and that it doesn't hold up the feed.

**Other files (part of rules 5 and 6).** The compiler checks that only the copy's step overwrites,
renames or removes a file, that no lease is taken, and that only folders and drafts are locked. As
the program runs, it can only write in the `--feed` and `--copy-to` folders, and can read nothing
else but the layout, the herd file and /proc.

**The tests** are also the only check on the words of messages and logs. src/scenes/ runs the whole
program on a simulated machine, with drawn histories, kills, power cuts and disk faults.
test/kernel.py uses the real kernel, with strace in place of a hung disk. Its tests of hangs and of
`--wait-for-close` need root, and other accounts are only tested on a simulated /proc. test/large.py
has 65,535 cows and 20,000 batches. Run it all with `stet prove --thorough` and
`stet test --thorough --scripts`.

## Limits
### Saves that stall, or never rest
- A save that stalls for longer than its wait, in a state that agrees with the header, looks
  finished. With the defaults, a repack that stalls for over 5 minutes on an empty file, or for over
  5 s with up to nine cows left out, removes them and then adds them again. It gets copied too.
- Two stalls that lack the same cows count as one long one, if the file never rests in between. For
  the copy, so do two that have the same number of live records.
- If the layout has no `live_count`, a repack that stalls just after it marks a deleted slot as live
  has only `--settle`, and can add a sold cow again.
- A tag that's no longer shared has only `--settle`. So a repack that stalls with one of its two
  records left out looks like a mend, and the other's values reach the feed.
- A file that's never still for `--settle` gives no entries.
- The watcher may miss a state that lasts for less than twice `--settle`, or a longer one that
  inotify doesn't report, as with a write through a mapping or from another machine.

### `--wait-for-close`
- It needs Linux 5.14 and a local disk, and the watcher has to be root with CAP_SYS_PTRACE, which
  Docker drops. Root in a user namespace will only do inside a container. Otherwise the watcher says
  so, and accepts nothing.
- It looks for writers in /proc, so only the waits guard against one that it can't see. That's one
  outside the watcher's container, one that a security module hides, or the kernel's NFS server. Nor
  can it see one that has the file only in a thread with descriptors of its own, or only in a
  mapping that's read-only for the moment.

### The feed and restores
- The feed is never trimmed.
- Batches have no checksum. A value that's altered in one is noticed only if a later entry starts
  from it. Otherwise the next watcher to start mends it with an edit.
- Batches that are lost from the feed's very end are noticed only by a running watcher, and by a
  tool whose last entry has gone or has another time. A tool that leaves out `--at` can be misled.
- A running watcher checks just its first, its newest and the next batch, and only before it accepts
  a reading. So it misses a restore that changes only other batches, or that lands just as it saves
  one, and it stops if it catches one of its own half copied.
- A restore can leave a batch that begins inside another. `table`, `status` and a new watcher then
  exit with 1 and name it, but `feed` doesn't look for one.

### The copy
- A new copy has the usual permissions, even if the herd file is private.
- The copy can fail if the old one belongs to a group that the watcher isn't in.
- A slow `--once` can put an older copy over a newer one, which stays until the next is written.
- A copy that's removed or altered isn't mended until the herd file's bytes change or a new watcher
  starts.
- On a disk with no journal, such as FAT, a power cut as the copy is renamed into place can lose it.
- A disk that hangs holds up the feed in two cases: if it hangs during that rename, or if the
  watcher first meets a symbolic link in `--herd`, `--feed` or `--layout` while it's hung.
- SIGTERM, SIGINT and SIGHUP free the feed within 2 s even during a hang, except in those two cases
  or if a huge herd keeps the watcher too busy to stop in 1.5 s. Then, and after SIGKILL or any
  other signal, the feed stays locked until the disk answers.

### Symbolic links
- `--herd`, `--layout` and `--feed` can't go through a link that's inside the feed's or the copy's
  folder and leads out of it. `watch` and `status` then exit with 2 at once, and their last line
  names that folder's option. Ignore the advice about package.stet in the "Limits:" line before it,
  which is Stet's own and says where the link leads.
- Links are only checked at the start. If such a link is made later, a running watcher logs that
  access to the herd file is denied, and records nothing until the link has gone. If it's on the way
  to the feed, the watcher exits with 1.
