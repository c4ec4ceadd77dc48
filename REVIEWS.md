# Reviews

## 2027-01-09, at a1e1def
One bug was found, in the copy. None was found in the feed.

### Bug: while a tag is shared, a short stall in a repack replaces the good copy
**Input.** Run `watch --set-aside --copy-to copies` with example/layout.json and the default waits.
1. Start with 200 cows, tagged 1 to 200, and let them be accepted.
2. Put a second live record with tag 1 in slot 2, and let its 5 minutes run out.
3. Rewrite the file as its first five records, with a header that agrees, as a repack that starts
   from an empty file would. Stall for 2.5 s, and then write the rest.

**The right answer.** The copy keeps all 200 cows, as it does if step 2 is left out. The ticket is
there to keep a half-done repack from the backup, and README.md says that a reading is accepted only
if "any animals that it lacks have been gone for long enough", which here is 5 minutes.

**What it did.** Within 1.5 s, copies/HERD.DAT went from 4,832 bytes to 128, and lacked 196 cows
that the feed still had. Nothing was logged, and `check --set-aside` passed that copy with 3
animals. It was whole again once the repack ended. So a backup in that time takes a short file that
looks sound, and a repack that dies there leaves no good copy. With `--once`, which waits only for
the shared tag, it made the same short copy and exited with 0.

### Known gaps, for the owner to decide
README.md or NOTES.md names each of these, or allows it. Each was seen, and could hurt a user.
- **A link in the copy's folder stops the feed,** in spite of rule 12. With farm/pc a link to ../pc,
  `--herd farm/pc/HERD.DAT` works alone, but records nothing with `--copy-to farm`. The message
  tells the user to edit package.stet.
- **A rename that hangs on the backup's disk stops the feed** for as long as it lasts, also in spite
  of rule 12. Delays in the copy's other calls didn't.
- **A copy that's deleted stays missing,** with nothing logged, until the herd file changes. So a
  backup that moves the copy away finds none after a quiet day.
- **A slow `--once` can put an older copy over a newer one.** With its sync delayed by 2 s, it
  replaced the copy of a watcher that started after it, and exited with 0. That watcher's rechecks
  didn't mend it.
- **A new feed has no wait for missing cows.** Its first reading, of a repack that had stalled on an
  empty file, replaced a good copy with an empty herd after just `--settle`.
- **A new copy of a private file isn't private.** A herd file with mode 600 gave a copy with 644.
- **A stall that outlasts `--removal-settle` with up to nine cows left out** removes them and adds
  them again, and the copy lacks them meanwhile.
- **A repack that stalls between a shared tag's two records** passes for a mend, so the wrong
  record's values reach the feed.
- **A value that's altered in a batch** is printed by `feed` with exit code 0. `status` did show it.

### What else was tried
- Herd files with odd, very long and non-UTF-8 names, cut short at every byte, replaced while
  watched, reached through links, and piped into `check`.
- A copy's folder that's the feed's, the herd file's, above or inside either, a file or a broken
  link, or that's removed, replaced or pointed elsewhere while the watcher runs.
- A full disk, a limit on file size, and failed or delayed writes, syncs and renames of the copy,
  all but the limit injected by strace. 150 kills at random moments left no torn copy.
- 3,000 quick replacements of the file with a follower running. The follower and the copy ended
  right, and neither memory nor open files grew.
- 30,000 random records against Python's reading of them, in each encoding, with floats, control
  characters and odd field names. Other spellings of `--at`, and `--wait-for-close` with a copy.
- 65,535 cows with 60 fields each, all added, edited, shared or retagged, in under 6 s a command.

A real power cut, a network disk and accounts other than root weren't tried.

## 2027-01-09, at 24e44b9
This looked where the review above didn't, and found two more bugs. The code hasn't changed since,
so the bug above is still open.

### Bug: a watcher carries on after a backup is copied over its feed, and damages the feed
**Input.** Use example/layout.json and the default waits.
1. Record 200 cows, then new weights for cows 1 to 50, and then new ones again. The batches begin at
   1, 201 and 251, and the feed ends at 300. Run `cp -a feed backup`.
2. Lose the feed, by `rm -r feed`, and add cow 201 to the herd file.
3. Start `watch`, as a service would by itself. It makes a new feed, which ends at 201.
4. While it runs, restore the backup by `cp -a backup/. feed/`.
5. Weigh cow 1, and 3 s later cow 2.

**The right answer.** The watcher exits with 1 and writes nothing, or else carries on from entry
300. Its own newest batch has been overwritten, and NOTES.md says that a watcher exits if its folder
has been replaced or has lost its newest batch. Rules 2 and 5 have to hold too.

**What it did.** It kept running, logged "the feed ends at 202" and then 203, and saved those two
batches among the restored ones, so that each number stood for two entries.
- `table` exited with 0 and the old weights, and `feed --follow --after 300` with the right `--at`
  ran on and printed nothing. Only `status` showed that the feed was behind.
- A new watcher caught up, and `status` then gave 0, but the damage stayed. `feed --after 250` with
  the right `--at` failed with "the feed has lost the file that begins with entry 204", and
  `feed --after 202` printed the wrong entry 203 before it failed.
- With a backup of just the first 200 entries, one weighing ruined the restored feed. `table` and
  every new watcher refused it, for a gap at 201. If the new feed also ended at 200, with other
  weights, they refused it for a change that "doesn't follow", but `feed` printed that change and
  exited with 0.

### Bug: a watcher that's stopped while its copy hangs keeps the next one from the feed
**Input.** Run `watch --copy-to copies`, with the sync of the copy's draft held for 25 s. Meanwhile
send it SIGTERM or SIGKILL, as a restart would, add a cow, and start another watcher on that feed,
without `--copy-to`.

**The right answer.** The new watcher records the cow. That's rule 12, and README.md says that a
disk that hangs doesn't hold up the feed, with two exceptions that don't apply here.

**What it did.** Each new watcher exited with 1 and "another watcher is using this feed", until the
sync was let go. So a restart to get away from a hung backup disk stops a feed that was working.
The hang was injected by strace, which keeps the thread from ending, as a wait on a disk that can't
be interrupted would. A real hung disk wasn't tried. With the same hang, a watcher that stopped by
itself, over a lost batch, did let the next one in.

### More known gaps, for the owner to decide
README.md or NOTES.md names each of these, or allows it. Each was seen, and could hurt a user.
- **Untagged records have no wait, even in the copy.** With `--set-aside`, a repack that stalled for
  2.5 s before the last 20 records, all untagged calves, gave a copy without them until it ended.
- **A stall inside a record has only `--settle`.** In a layout with no `live_count`, a repack in
  place stalled for 2.5 s just after it had marked a deleted slot as live. The sold cow in that slot
  was added to the feed, and then removed again.
- **Two short stalls count as one long one.** Stalls of 1.6 s and 2.3 s without the same five cows,
  with 5 s of writes between them that had all the cows, removed those five and added them again.
- **A file that's written every 0.8 s gives no entries** for as long as that lasts, which may be a
  whole milking. It's logged after a minute.
- **A copy that's been given to the backup's group is never replaced** by a watcher outside that
  group that isn't privileged, though the ticket says "any file of that name". With mode 640 it said
  that access is denied, where `mv` worked. With another owner and mode 644 it was replaced.
- **A link in the feed's folder stops the feed too,** and `status`, as with `--feed farm` and
  `--herd farm/pc/HERD.DAT`, where farm/pc leads outside. README.md gives that limit only for the
  copy's folder.

### What else was tried
- The herd file's folder made late, removed or replaced, its links pointed elsewhere, and the file
  renamed to a .BAK, all while watched. Times far in the past and the future, a herd program that
  holds a write lease, and a close with no write under `--wait-for-close`.
- Closed, full and non-blocking standard streams, and SIGTERM, SIGINT and SIGHUP in the middle of
  `feed`, `table` and `--once`. No output that was cut short came with exit code 0.
- Zero and huge sizes and offsets in the layout, and extreme waits and values of `--after`.
- Read-only, write-only and search-only folders, with all of root's capabilities dropped. A pipe or
  a hard link in the copy's place, and other files there that look like drafts.
- 900 records set aside, whose slots were logged uncut. An idle watcher and two followers used no
  CPU time that could be measured in 4 s.
- A feed of 400,000 batches. `table` and `--once` took 2 s, all of `feed` 4 s, and a follower had
  each new entry in 0.3 s.

A real power cut, a network disk and accounts other than root still weren't tried.
