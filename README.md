# herdwatch
Watches an old herd program's file of fixed-size records, on Linux, and turns it into a numbered
feed of additions, edits and removals. It follows animals by tag, so it sees through reused slots
and repacking. It only reads the herd file.

## Try it
example/herd.py stands in for the old program.

    stet build    # writes tmp/main
    cd tmp
    herd() { python3 ../example/herd.py HERD.DAT "$@"; }

    herd add UK101 Daisy 612; herd add UK102 Fern 480
    ./main watch --layout ../example/layout.json --herd HERD.DAT --feed feed & sleep 2
    herd weigh UK101 615; herd delete UK102; herd add UK103 Maud 655; sleep 7
    ./main feed --feed feed --after 2
    kill $!

Maud took Fern's slot, and the feed says:

    {"number":3,"batch_end":5,"at":"…","change":"removed","tag":"UK102","from":{"name":"Fern","weight":"480"},"to":{}}
    {"number":4,"batch_end":5,"at":"…","change":"edited","tag":"UK101","from":{"weight":"612"},"to":{"weight":"615"}}
    {"number":5,"batch_end":5,"at":"…","change":"added","tag":"UK103","from":{},"to":{"name":"Maud","weight":"655"}}

| Command | What it does |
|-|-|
| `check --layout FILE --herd FILE` | Prints the animals in the file right now, or why it's refused. Use it to try out a layout. With `--set-aside` it leaves out records with a blank or shared tag, and logs their slots. |
| `watch --layout FILE --herd FILE --feed FOLDER` | Keeps the feed up to date. With `--once` it takes one reading, and with `--copy-to FOLDER` it keeps [a good copy](#a-copy-for-the-backup) of the file. It's safe to kill at any time. |
| `feed --feed FOLDER [--after N] [--at TIME] [--follow]` | Prints the entries after number N, whose `at` has to be TIME, and with `--follow` new ones as they come. |
| `table --feed FOLDER` | Replays the feed, and prints the animals and the last entry's `number` and `at`, which are 0 and null in an empty feed. |
| `status --layout FILE --herd FILE --feed FOLDER` | Prints what the feed lacks right now, and exits with 3 unless it's up to date. |

The exit code is 2 for a bad option or layout, 141 if the output is a pipe that was closed, and 1
for any other failure.

Give the feed and the copy folders of their own. If `--herd`, `--layout` or `--feed` goes through a
symbolic link that's inside one of them and leads out of it, `watch` and `status` exit with 2 at
once, and write nothing. Their last line names that folder's option, or both if it can't tell. The
line before it, which begins with "Limits:", is Stet's own. It says where the link leads, and you
can ignore its advice about package.stet.

**The limit:** links are only checked at the start. If such a link is made later, a running watcher
logs that access to the herd file is denied, and records nothing until the link has gone. If it's on
the way to the feed, the watcher exits with 1.

## When a reading is accepted
The watcher reads the file after each write that inotify reports. It also does every `--recheck`
(30s), for writes through a mapping or from another machine. It accepts a reading if:
- **It holds still.** The bytes, times and inode are the same after `--settle` (1s).
- **It agrees with the header,** in its constants, its counts and the file's size.
- **Each live record can be read, and has a tag of its own,** unless [bad tags](#bad-tags) are set
  aside.
- **Any animals that it lacks have been gone for long enough.** That's `--removal-settle` (5s), or
  `--bulk-removal-settle` (5m) for ten or more of the last accepted animals, or for all of them. The
  longest wait that applies counts, and the reading's other changes wait with it.

Otherwise it waits for a better one, and logs why unless it's an ordinary removal's wait.

A removal's wait runs on across writes. It starts again only when a reading that held still lacks a
different set of animals or is refused, or when the file can't be read. So if they come back, the
feed carries on at once. The watcher may miss a state that lasts for less than twice `--settle`, or
a longer one if inotify doesn't report it. A new watcher starts its waits afresh, and any write
spoils the one reading that `--once` takes.

**The limit:** a save that stalls for longer than the wait that applies, in a state that agrees with
the header, looks finished. With the defaults, a repack that stalls for over 5 minutes on an empty
file, or for over 5 s with up to nine cows left out, removes them and then adds them again.
A glimpse of the missing cows, in a reading that doesn't hold still, starts no wait again. So two
stalls that lack the same cows count as one long one if the file never rests in between, and can
make entries though neither outlasts the wait.

If the herd program closes the file after each save, `--wait-for-close` rules that out. It looks for
writers in /proc, and takes no lock or lease. That needs Linux 5.14 and a local disk, and the
watcher has to be root with CAP_SYS_PTRACE (which Docker drops), since nobody else can see root's
programs, such as Samba. Root in a user namespace will only do inside a container. Otherwise it says
so, and accepts nothing. Only the waits guard against a writer that it can't see:
- one outside the watcher's container, one that a security module hides, or the kernel's NFS server
- one that has the file only in a thread with descriptors of its own, or only in a mapping that's
  read-only for the moment.

## Bad tags
With `--set-aside`, `watch` and `check` carry on past records whose tag is blank or shared, and log
their slots. Those records still count as live for the header, and still have to be readable. A file
that has live records, but none with a tag of its own, is refused, since its layout may be wrong.
- **An untagged record** is no animal, and causes no wait. A cow whose tag is wiped is missing.
- **A shared tag** may be a stalled repack, so readings wait until it has been shared for
  `--bulk-removal-settle`, also with `--once`. Each tag has its own wait, which runs on across
  writes. It starts again only when a reading that held still doesn't share that tag or is refused,
  when the file can't be read, or with a new watcher.
- **While any tag is shared,** an animal with that tag keeps her last accepted values, and isn't
  added if she's new. Missing animals keep theirs too, since the mistyped tag may be one of theirs,
  and their wait begins once no tag is shared. Everyone else's edits and additions come out as
  usual.

**The limit:** a tag that's no longer shared has no wait but `--settle`. So a repack that stalls
with just one of its two records left out looks like a mend, and the other's values reach the feed.

`status` tells a tool whether it can trust the feed. It reads the herd file once, as
`check --set-aside` does, and compares it with the feed's table. It doesn't wait, write or lock.

    {"number":3,"behind":["01","03"],"shared":{"02":[2,3]},"untagged":[5]}

`number` is the feed's last entry. `behind` has each tag, other than the shared ones, that only one
side has or whose values differ. `shared` and `untagged` give the slots that are set aside, which
count from 1, deleted ones included. It exits with 0 if `behind` and `shared` are empty, and
otherwise with 3. If the file is refused, or it or the feed can't be read, it prints nothing and
exits with 1. A save that's under way can give either, so ask again before you raise an alarm.

## A copy for the backup
A backup that takes the herd file itself may catch it in the middle of a repack. With
`--copy-to FOLDER`, the watcher keeps the last accepted reading in that folder, under the last part
of `--herd`, so back that up instead. It has all of the reading's bytes, and is whole even after a
kill or a power cut. The folder is made if it's missing, and its other files are left alone. A
hidden draft that ends in `.saving~` is there during a save, or after a kill until the next one.

Each accepted reading is copied, even if it makes no entries, unless it has to wait or has the bytes
that this watcher last copied. The feed gets its entries first. If the copy then can't be made, the
watcher logs why, carries on, and tries again at each accepted reading, which includes each
`--recheck`. It logs that once, and once more when copying works again. With `--once` it says why
and exits with 1, and the entries stay. The copy never replaces the herd file, so give it a folder
of its own.

**A reading with fewer live records than the copy waits** before it replaces it, and records that
are set aside count too. The wait is `--removal-settle`, or the longer of that and
`--bulk-removal-settle` for ten or more fewer, or none left.
- It counts from the first still reading with that many, and runs on across writes. A still reading
  with another count, a refusal, an unreadable file or a new watcher starts it again.
- It runs alongside the feed's waits, and delays no entry. The first reading that's accepted after
  it is copied, which is the next `--recheck`'s if nothing is written.
- `--once` waits too, and exits with 1 if the file changes meanwhile. Its entries stay.
- A copy that's missing, can't be read, or that `check --set-aside` would refuse causes no wait.

**The limits:**
- A repack that stalls for longer than that wait still gets copied, and so may two stalls with the
  same count if the file never rests in between.
- A disk that hangs doesn't hold up the feed, unless it does so just as the copy is renamed into
  place, or the watcher first meets a symbolic link in `--herd`, `--feed` or `--layout` while it's
  hung.
- Within 2 s of SIGTERM, SIGINT or SIGHUP, the feed is free for the next watcher, even if the old
  one can't end until the copy's disk answers. It adds nothing more. A signal that was ignored when
  it started, as SIGINT is after a script's `&`, still is.
- The feed stays locked until that disk answers after SIGKILL or any other signal, in the two cases
  above where a hang holds up the feed, and if a huge herd keeps the watcher too busy to stop in
  1.5 s.
- On a disk with no journal, such as FAT, a power cut during that rename can lose the copy.

## The feed
To replay an entry, take the `from` values off that tag's animal and put the `to` values on, and
drop the animal if it's `removed`. Every value is a string. A reading's entries form a batch, and
your table is one that was accepted whenever `number` equals `batch_end`. A new tool can start from
`table`, and follow on from its `number` and `at`.

The folder has a file of JSON lines for each batch, and is all the state that there is. Read it
through `feed`, which makes sure that an entry is on the disk before it prints it.

If you restore the folder from a backup, the lost entries' numbers are used again. So have each tool
pass its last entry's `at` as `--at`, with any `--after` above 0. If that entry has gone, or now has
another time, `feed` prints no entries and exits with 1, and the tool has to start again from
`table`. A running `--follow` stops in the same way, with or without `--at`. Any other tool that
leaves out `--at` can be misled.

**To restore safely,** stop the watcher, and move what's left of the feed out of the way. Copy the
backup into an empty folder, check it with `table`, and only then start the watcher.

A watcher that's left running exits with 1, and writes nothing, at the next reading that it would
accept, if the bytes of its first or newest batch have changed or the next batch is already there.
Copying back the same bytes stops nothing. If a restore leaves a batch that begins at a number
inside another, `table`, `status` and a new watcher exit with 1 and name its file.

**The limit:** a running watcher looks at just those three files, and only before it accepts a
reading. So it misses a restore that changes only other batches, or that lands just as it saves one,
and it stops if it catches one of its own half copied. `feed` doesn't look for a batch inside
another.

## The layout
It's a JSON file like [example/layout.json](example/layout.json). Offsets count bytes from the start
of the header or of the record.

| Name | What it is |
|-|-|
| `header.size`, `record.size` | Their sizes in bytes. The slots start right after the header. |
| `header.slot_count`, `live_count`, `deleted_count` | Fields that count all, live and deleted slots. Give at least one of the first two. |
| `header.constants` | Optional marks that the header must have, such as a signature or the record size. |
| `record.live`, `record.deleted` | The marks of a slot's status. If only one is given, any slot without it is of the other kind. |
| `record.tag`, `record.fields` | The field that identifies an animal, and the fields to report, by name. |
| `encoding` | `windows1252` (the default), `cp437` or `cp850`. |
| `end_mark` | Optional bytes that follow the last slot, in hex, such as dBASE's `"1a"`. |
| `ignore_excess` | `true` if the program leaves old bytes at the end of the file. It needs `slot_count`. |

A mark has an `offset` and its bytes in `hex`. A field has an `offset`, a `size` and a `type`:
- `text` ends at a zero byte, and `pascal_text` starts with its length. Both lose the spaces at
  their ends. Use `text` for numbers and dates that are stored as digits too.
- `unsigned` and `signed` have 1 to 8 bytes, and `float` has 4 or 8. They're little-endian unless
  the field says `"byte_order": "big"`.
- `hex` shows the bytes as they are.

## How sure it is
The rules are numbered as in [NOTES.md](NOTES.md). The proofs hold for any layout. Where a
proof stops, the rest is in italics.

**Proved about the herd file** (rules 1, 3 and 4), as src/file_rules.stet defines it, without
`--set-aside`:
- A file decodes just when it agrees with its header, in its constants, its three counts, its size
  and its end mark, and each slot is clearly deleted or is a readable cow with a tag of her own.
- A slot that's refused for its mark, a blank tag or something unreadable does have that fault.
  *The slot's number and the message's words are only tested.*
- Its table has the cow of each live record, with all of the layout's fields, and no other cow.
- Two files with the same animals, in any order and among any deleted slots, make no changes, and
  nothing is saved.
- A cow whose tag has left the file is a removal, and one whose tag is new is an addition, whichever
  slots they had.
- A field's value depends on its own bytes alone, and integers and hex are read exactly. *What text
  and floats read as is only tested, and so is reading the layout's JSON.*

**Proved about bad tags** (rules 1 and 8 to 10), with `--set-aside` and for `status`:
- A file decodes just when it agrees with its header, each slot is clearly deleted or is readable,
  and some record has a tag of its own if any is live. What's set aside is just the live records
  with a blank or shared tag, each under its slot's number.
- The accepted table has each cow with a tag of her own, with her record's values. While a tag is
  shared, it has the other accepted animals as they were, and it has nobody else.
- A reading with a shared tag removes no animal, and makes no entry for that tag.
- Each value that an entry brings is from the one live record with that tag, which isn't blank.
- A repack that keeps the same records, and so shares the same tags, makes no changes.
- `status` exits with 0 only if the file shares no tag, and the table that it replayed is exactly
  the file's tagged animals. `behind` has just the unshared tags that differ. It prints that
  comparison, and exits with 3 if `behind` or `shared` isn't empty. *The order of its tags, the exit
  code of a failure and what's logged are only tested.*

**Proved about a reading** (rules 4 and 8):
- A reading is accepted only if it's of the file that was named, and a second one matched it after
  `--settle`. Its table is read by the layout that was named.
- If it removes an animal, the file still matched it when `--removal-settle` had passed since those
  same animals were found missing. For ten or more, or all, so had `--bulk-removal-settle`.
- If it shares a tag, the file still matched it when `--bulk-removal-settle` had passed since that
  tag was found to be shared. The animals that it lacks then have no wait, since none is removed.
- A wait starts again if a reading that held still lacks other animals or doesn't share that tag, or
  if the file is refused or can't be read.
- With `--wait-for-close`, a search for writers came between the readings and found none.
- A reading that passes those checks is recorded, unless the feed can't be saved or is found to have
  been moved or changed. That's checked before each save: the batches that the watcher remembers
  must have the same bytes, and the next mustn't be there (rule 13).
- *It's only tested that the file is read after each write, that a reading has the file's times and
  inode, that the search for writers finds one, that a replaced feed is noticed, and that those
  batches are the first and the newest. So is that a wait runs on across writes, that it lasts no
  longer than it has to, and what an open file does to it under `--wait-for-close`.*

**Proved about the feed** (rules 2, 5 and 7), as src/history.stet defines it:
- There's one change for each animal that differs, with just the values that differ. They're saved
  as one new file, a line for each, numbered on from the last entry and named after the first.
- Reading the feed never skips or repeats a number, even in a damaged folder. The folder is synced
  before its entries are given.

The next three hold if the folder gives back just the batches that were saved, and the disk doesn't
fail:
- Replaying a whole feed gives the last accepted table exactly, with the last entry's number and
  time, and a new watcher starts from that.
- Reading after entry N gives all the later entries, each once and in order, and `--follow` carries
  on from where it was.
- If entry N has gone, or its time isn't `--at`, reading gives nothing and fails. `--follow` makes
  that check on its last entry each time that it looks for more.
- *It's only tested what a crash or a power cut leaves in the folder, and that a restore in the
  middle of a read, or a batch inside another, is noticed. So are the order within a batch, and the
  last step from these answers to what `feed` and `table` print.*

**Proved about the copy** (parts of rules 11 and 14), up to the step that writes the file:
- That step is given all the bytes of one reading, the herd file's name and the folder that was
  named.
- With `--once`, that's the reading that the feed has just accepted, and the command succeeds only
  if that step did.
- A running watcher queues only accepted readings for copying. One that has the bytes last copied
  isn't written again, unless a copy has failed since.
- Each copy is first checked, so that it won't replace the herd file or a batch of the feed.
- Each time, the old copy's live records are counted first. A reading with fewer replaces it only if
  the file still matched that reading when `--removal-settle` had passed since it was found to have
  that many. For ten or more fewer, or none, so had `--bulk-removal-settle`.
- That wait starts again if a reading that held still has another count, or if the file is refused
  or can't be read. Both counts are of all the live records, those set aside included.
- *Finding, reading and handing on the old copy to be counted is only tested, and so is that the
  wait ends and delays no entry (rule 15).*
- *The writing itself is only tested: that the file has those bytes and that name, is whole after a
  kill or a power cut, and leaves other files alone. So is that those checks are right, that a
  running watcher copies its newest accepted reading and no other, what's logged, and that a copy
  which fails or hangs doesn't hold up the feed (rule 12).*

**Checked by the compiler** (part of rules 5 and 6): no command takes a lease. Apart from the step
that writes the copy, none overwrites, renames or removes a file, and the only locks are on a folder
and on the draft of a batch. `status` only reads, and syncs the feed's folder as `table` does.

**Checked as it runs:** a batch that's read has to be whole and numbered in sequence, and a replayed
change has to start from the values in the table. Only the `--feed` and `--copy-to` folders can be
written to, and nothing else can be read but the layout, the herd file and /proc.

**How the rest is tested:** drawn histories run through the whole program, some in drawn formats and
some with slow saves, bad tags, a short copy or a feed that's moved, cut back or restored. Simulated
kills, power cuts and disk faults test that a batch is whole or absent, that a printed entry never
changes, and that the copy is whole and never ahead of the feed.
test/kernel.py uses the real kernel, where it also keeps opening and locking the herd file while the
watcher reads it. Links out of a folder are tested there, and so are signals while the copy hangs,
with strace in place of a hung disk.
Its tests of hangs and of `--wait-for-close` need root, and other accounts are only tested on a
simulated /proc.
test/large.py has 65,535 cows and 20,000 batches, on which each command took under a second apart
from its waits.
