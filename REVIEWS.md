# Reviews

## 2027-01-09, at a1e1def
One bug was found, in the copy. None was found in the feed.

### Bug: while a tag is shared, a short stall in a repack replaces the good copy
**Input.** Run `watch --set-aside --copy-to copies` with example/layout.json and the default waits.
1. Start with 200 cows, tagged 1 to 200, and let them be accepted.
2. Put a second live record with tag 1 in slot 2, and let its 5 minutes run out.
3. Rewrite the file as its first five records, with a header that agrees, as a repack that starts
   from an empty file would. Stall for 2.5 s, and then write the rest.

**The right answer.** The copy keeps all 200 cows, as it does if step 2 is left out. The ticket is
there to keep a half-done repack from the backup, and README.md says that a reading is accepted only
if "any animals that it lacks have been gone for long enough", which here is 5 minutes.

**What it did.** Within 1.5 s, copies/HERD.DAT went from 4,832 bytes to 128, and lacked 196 cows
that the feed still had. Nothing was logged, and `check --set-aside` passed that copy with 3
animals. It was whole again once the repack ended. So a backup in that time takes a short file that
looks sound, and a repack that dies there leaves no good copy. With `--once`, which waits only for
the shared tag, it made the same short copy and exited with 0.

### Known gaps, for the owner to decide
README.md or NOTES.md names each of these, or allows it. Each was seen, and could hurt a user.
- **A link in the copy's folder stops the feed,** in spite of rule 12. With farm/pc a link to ../pc,
  `--herd farm/pc/HERD.DAT` works alone, but records nothing with `--copy-to farm`. The message
  tells the user to edit package.stet.
- **A rename that hangs on the backup's disk stops the feed** for as long as it lasts, also in spite
  of rule 12. Delays in the copy's other calls didn't.
- **A copy that's deleted stays missing,** with nothing logged, until the herd file changes. So a
  backup that moves the copy away finds none after a quiet day.
- **A slow `--once` can put an older copy over a newer one.** With its sync delayed by 2 s, it
  replaced the copy of a watcher that started after it, and exited with 0. That watcher's rechecks
  didn't mend it.
- **A new feed has no wait for missing cows.** Its first reading, of a repack that had stalled on an
  empty file, replaced a good copy with an empty herd after just `--settle`.
- **A new copy of a private file isn't private.** A herd file with mode 600 gave a copy with 644.
- **A stall that outlasts `--removal-settle` with up to nine cows left out** removes them and adds
  them again, and the copy lacks them meanwhile.
- **A repack that stalls between a shared tag's two records** passes for a mend, so the wrong
  record's values reach the feed.
- **A value that's altered in a batch** is printed by `feed` with exit code 0. `status` did show it.

### What else was tried
- Herd files with odd, very long and non-UTF-8 names, cut short at every byte, replaced while
  watched, reached through links, and piped into `check`.
- A copy's folder that's the feed's, the herd file's, above or inside either, a file or a broken
  link, or that's removed, replaced or pointed elsewhere while the watcher runs.
- A full disk, a limit on file size, and failed or delayed writes, syncs and renames of the copy,
  all but the limit injected by strace. 150 kills at random moments left no torn copy.
- 3,000 quick replacements of the file with a follower running. The follower and the copy ended
  right, and neither memory nor open files grew.
- 30,000 random records against Python's reading of them, in each encoding, with floats, control
  characters and odd field names. Other spellings of `--at`, and `--wait-for-close` with a copy.
- 65,535 cows with 60 fields each, all added, edited, shared or retagged, in under 6 s a command.

A real power cut, a network disk and accounts other than root weren't tried.
