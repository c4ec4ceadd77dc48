# Notes

## Open questions about the spec
None.

## Rules that must always hold
1. A repack that changes no animal makes no entries, unless it stalls for longer than the wait that
   applies.
2. Replaying the feed reproduces the last accepted table exactly.
3. A slot reused for another cow is reported as a removal and an addition. While a tag is shared,
   the removal is held back.
4. A reading that didn't hold still, or that disagrees with the header, never reaches the feed, and
   no animal is removed before her wait has run out.
5. Entries are numbered 1, 2, 3 and so on, and one that a tool has been given never changes or
   disappears, even after a crash or a power cut.
6. The watcher never writes to the herd file, and never locks the herd program out of it.
7. A tool that gives `--at` gets no entries if its last entry's time has changed.
8. A reading with a shared tag removes no animal, makes no entry for that tag, and isn't accepted
   before that tag's wait has run out.
9. No value from a record that's set aside reaches the feed.
10. `status` exits with 0 only if the feed's table is exactly the file's tagged animals.
11. The copy is always one accepted reading, whole and byte for byte, even after a kill or a power
    cut.
12. A copy that fails or has to wait never holds up an entry.
13. A watcher never adds to a feed that it finds changed under it.
14. The copy never loses records before their wait has run out.

## Other rules
### Animals and tags
- The tag is the animal. A retagged cow is a removal and an addition, and a tag that passes to
  another cow between two readings is an edit.
- A tag is blank if it reads as an empty text, so a number, even 0, never is. Several blank tags
  aren't a shared tag, and nor is a tag that's in one live slot and some deleted ones.
- Records that are set aside still count as live, for the header and the copy, and have to be
  readable. A file that has live records, but none with a tag of its own, is refused.
- Bytes that no field covers, and the contents of deleted slots, never make an entry.
- If the layout's fields change between runs, each animal gets an edit that drops or adds them. One
  that's being kept gets it once she has a record of her own again.

### Waits
- A wait counts from the first still reading that lacked those animals, shared that tag or had that
  many live records, and runs on across writes. Even one that has run out starts again after a still
  reading that differs in that, a refusal, an unreadable file or a new watcher.
- With `--wait-for-close`, a reading of an open file can end a wait, but the next begins once it's
  closed.
- Each shared tag has a wait of its own, whichever slots have it. The wait for missing animals
  begins once no tag is shared.
- A herd has lost all of its animals if none of their tags is left, even if it has new ones. So the
  last cow of a herd has the bulk wait too.
- A missing or unreadable herd file isn't an empty herd. The watcher waits for it.

### The feed
- The feed compares accepted readings. A change that's undone between two of them, or while the
  watcher is stopped, leaves no entry, and `at` is when a change was accepted, not when it was made.
- A batch has its removals, then its edits and then its additions, each sorted by tag as text.
- A feed's folder that's missing can't be read, but an empty one ends at 0, with a null `at`. Other
  files in it are ignored. `status` prints nothing if it can't read the feed or the herd file, or if
  that's refused.
- A feed with a damaged batch or a gap is refused, and never repaired. Of several batches that begin
  inside another, the first is named, unless there's damage before it.
- A feed has one watcher at a time, and a second one exits with 1.
- A watcher exits with 1 if it can't write the feed, or if the feed has changed under it: its folder
  was moved or replaced, its first or newest batch has gone or has other bytes, or the next is
  already there. It finds that out at the next reading that it would accept, even if that makes no
  entries. The next watcher catches up.
- `--at` is compared as a time, to the microsecond, in any RFC 3339 spelling. A follower without it
  starts from the time that entry `--after` has then, and any `feed` stops with 1 if the last entry
  that it printed changes while it's reading.

### The copy
- The copy is named after the last part of `--herd`. Its folder is made if it's missing, and other
  files there are left alone. A hidden draft that ends in `.saving~` is there during a save, or
  after a kill until the next one.
- Each accepted reading is copied after the feed has its entries, even if it makes none. One that
  has the bytes that this watcher last copied is skipped, unless a copy has failed since.
- The copy replaces a file, even a read-only one, and keeps its permissions. It replaces a symbolic
  link too, and leaves alone what that led to.
- A copy fails if it would take the place of one of the feed's batches or of the herd file, by any
  of its names, or if the herd file is missing. If the herd file is anywhere inside the copy's
  folder, a link in the copy's place counts as one of its names.
- The copy's wait goes by the file that's in the folder when it's to be replaced, whoever put it
  there. There's none if that's missing, can't be read, is larger than the free memory or would be
  refused by `check --set-aside`. A link is only read if it leads straight down to a file there.
- That wait runs alongside the feed's, and the first reading that the feed accepts after it is
  copied, which is the next `--recheck`'s if nothing is written.
- The feed doesn't wait for a slow copy, which then skips to the newest accepted reading.
- `--once` lets go of the feed, and then waits for its copy however long that takes. It exits with 1
  if the file changes during the copy's wait.

### The log, signals and links
- The reason for a delay is logged once, and so is its end. An ordinary removal's wait isn't logged,
  and a file that's just busy only is after a minute. A bulk wait, for the feed or the copy, and a
  shared tag's wait are logged each time that they start again.
- What's set aside is logged as soon as a reading holds still, before any wait. It's logged again if
  just the slots change, and when nothing is left.
- A failing copy is logged once, whatever the later reasons, and once more when copying works again.
  One that has taken a minute is logged as a failure, but isn't given up.
- A watcher that's stopped by a signal adds nothing more, gives up any copy that's under way, and
  ends by that signal. A signal that was ignored when it started, as SIGINT is after a script's `&`,
  still is.
- A link leads out of a folder only if the whole path ends up outside it, and one folder that's
  inside the other counts as part of it. The refusal writes nothing, and names both options if it
  can't tell which folder has the link. A `--copy-to` that goes through such a link in the feed's
  folder just fails the copy.
