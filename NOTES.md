# Notes

## Open questions about the spec
None.

## Rules that must always hold
1. A repack that changes no animal makes no entries, unless it stalls for longer than the wait that
   applies.
2. Replaying the feed reproduces the last accepted table exactly.
3. A slot reused for another cow is reported as a removal and an addition. While a tag is shared,
   the removal is held back.
4. A reading that didn't hold still, or that disagrees with the header, never reaches the feed, and
   no animal is removed before her wait has run out.
5. Entries are numbered 1, 2, 3 and so on, and one that a tool has been given never changes or
   disappears, even after a crash or a power cut.
6. The watcher never writes to the herd file, and never locks the herd program out of it.
7. A tool that gives `--at` gets no entries if its last entry's time has changed.
8. A reading with a shared tag removes no animal, makes no entry for that tag, and isn't accepted
   before that tag's wait has run out.
9. No value from a record that's set aside reaches the feed.
10. `status` exits with 0 only if the feed's table is exactly the file's tagged animals.
11. The copy is always one accepted reading, whole and byte for byte, even after a kill or a power
    cut.
12. A copy that fails never keeps an entry from the feed.
13. A watcher never adds to a feed that it finds changed under it.
14. The copy never loses records before their wait has run out.
15. The copy's wait never delays an entry.

## Other rules
- The first accepted reading adds every animal, so a replay starts from an empty table.
- A batch has its removals, then its edits and then its additions, each sorted by tag as text.
- The feed compares accepted readings. A change that's undone between two of them, or while the
  watcher is stopped, leaves no entry, and `at` is when a change was accepted, not when it was made.
- A wait counts from the first reading that lacked those animals, shared that tag or had that many
  live records, and then held still. With `--wait-for-close`, a reading of an open file can end a
  wait, but the next begins once it's closed.
- A shared tag's wait belongs to the tag, whichever slots have it. Even one that has run out starts
  again after a refusal, an unreadable file or a still reading that doesn't share the tag.
- The bulk wait, for the feed or the copy, and a shared tag's wait are logged each time that they
  start again.
- A herd has lost all of its animals if none of their tags is left, even if it has new ones. So the
  last cow of a herd has the bulk wait too.
- The tag is the animal. A retagged cow is a removal and an addition, and a tag that passes to
  another cow between two readings is an edit.
- Without `--set-aside`, a file with a blank or shared tag is refused, so the feed stands still
  until the record is mended.
- A tag is blank if it reads as an empty text, so a number, even 0, never is. Several blank tags
  aren't a shared tag, and nor is a tag that's in one live slot and some deleted ones.
- The watcher logs what's set aside as soon as a reading holds still, before any wait. It does so
  again if just the slots change, and says when nothing is left.
- `status` takes the file as it is at that moment, so a save that's under way can give 1 or 3. A
  feed's folder that's missing can't be read, but an empty one is a feed that ends at 0.
- Bytes that no field covers, and the contents of deleted slots, never make an entry.
- A missing or unreadable herd file isn't an empty herd. The watcher waits for it.
- The reason for a delay is logged once, and so is its end. A file that's just busy is only
  reported after a minute.
- If the layout's fields change between runs, each animal gets an edit that drops or adds them. One
  that's being kept gets it once she has a record of her own again.
- A feed has one watcher at a time, and a second one exits with 1.
- A watcher that's stopped by a signal gives up any copy that's under way, and ends by that signal.
- A watcher that can't write the feed exits with 1. So does one whose folder has been moved or
  replaced, or has lost its first or newest batch, at the next reading that it would accept, even if
  that makes no entries. The next watcher catches up.
- A feed with a damaged batch or a gap is refused, and never repaired. Batches that are lost from
  its very end are noticed only by a watcher that's running, and by a tool whose `--after` is then
  past the end or whose last entry has another time, which fails.
- Of several batches that begin inside another, the first is named, unless there's damage before it.
- `--at` is compared as a time, to the microsecond, so any RFC 3339 spelling of it will do.
- A follower without `--at` that has printed nothing yet goes by the time that entry `--after` had
  when it started.
- Any `feed` stops with 1 if a restore changes the last entry that it printed while it's reading.
- Batches have no checksum. A value that's altered in one is noticed only if a later entry starts
  from it. Otherwise the next watcher to start mends it with an edit.
- A link leads out of a folder only if the whole path ends up outside it. One folder that's inside
  the other counts as part of it. A `--copy-to` that goes through such a link in the feed's folder
  just fails the copy.
- The feed is never trimmed. Other files in its folder are ignored.
- A copy that would take the place of the herd file, by any of its names, or of one of the feed's
  batches, fails like any other, since rules 5 and 6 come first. So does one while the herd file is
  missing, since there's no telling then.
- The copy replaces a read-only file or a symbolic link too, and what the link led to is left alone.
  But if the herd file is anywhere inside that folder, such a link counts as one of its names.
- The copy's wait goes by the file that's in the folder when it's to be replaced, whoever put it
  there. A link is followed for that if it leads straight down to a file in the folder, and
  otherwise counts as a copy that can't be read. So does a file that's larger than the free memory.
- When the copy's wait runs out while the feed is still waiting to accept a later reading, the copy
  stays as it is until the feed has accepted one.
- The copy keeps a replaced file's permissions, and otherwise has the usual ones, not the herd
  file's.
- A copy that's removed or altered isn't mended until the bytes change or a new watcher starts.
- After a copy has failed, the next accepted reading is written even if it has the bytes that were
  last copied. A failure for another reason isn't logged until copying has worked in between.
- The feed doesn't wait for a slow copy, which then skips to the newest accepted reading. One that
  has taken a minute is logged as a failure, but isn't given up.
- `--once` waits for its copy however long that takes, and lets go of the feed first. So if a copy
  hangs, it may land after a later watcher's, and stay until the next one is written.
