# Notes

## Open questions about the spec
- **Should a glimpse of the missing cows start their wait again?** As the ticket says, only a
  reading that holds still does. So two stalls that lack the same cows count as one long one, if the
  file never rests in between, and that could make entries though neither stall outlasts the wait.

## Rules that must always hold
1. A repack that changes no animal makes no entries, unless it stalls for longer than the wait that
   applies.
2. Replaying the feed reproduces the last accepted table exactly.
3. A slot reused for another cow is reported as a removal and an addition.
4. A reading that didn't hold still, or that disagrees with the header, never reaches the feed, and
   no animal is removed before her wait has run out.
5. Entries are numbered 1, 2, 3 and so on, and one that a tool has been given never changes or
   disappears, even after a crash or a power cut.
6. The watcher never writes to the herd file, and never locks the herd program out of it.
7. A tool that gives `--at` gets no entries if its last entry's time has changed.

## Other rules
- The first accepted reading adds every animal, so a replay starts from an empty table.
- A batch has its removals, then its edits and then its additions, each sorted by tag as text.
- The feed compares accepted readings. A change that's undone between two of them, or while the
  watcher is stopped, leaves no entry, and `at` is when a change was accepted, not when it was made.
- A removal's wait counts from the first reading that lacked those animals and then held still. With
  `--wait-for-close`, a reading of an open file can end a wait, but the next begins once it's
  closed.
- The bulk wait is logged each time that it starts again.
- A herd has lost all of its animals if none of their tags is left, even if it has new ones. So the
  last cow of a herd has the bulk wait too.
- The tag is the animal. A retagged cow is a removal and an addition, and a tag that passes to
  another cow between two readings is an edit.
- A file with a blank or shared tag is refused, so the feed stands still until the record is mended.
- Bytes that no field covers, and the contents of deleted slots, never make an entry.
- A missing or unreadable herd file isn't an empty herd. The watcher waits for it.
- The reason for a delay is logged once, and so is its end. A file that's just busy is only
  reported after a minute.
- If the layout's fields change between runs, each animal gets an edit that drops or adds them.
- A feed has one watcher at a time, and a second one exits with 1.
- A watcher that can't write the feed exits with 1. So does one whose folder has been moved or
  replaced, or has lost its newest batch, at the next reading that it would accept. The next watcher
  catches up.
- A feed with a damaged batch or a gap is refused, and never repaired. Batches that are lost from
  its very end are noticed only by a watcher that's running, and by a tool whose `--after` is then
  past the end or whose last entry has another time, which fails.
- `--at` is compared as a time, to the microsecond, so any RFC 3339 spelling of it will do.
- A follower without `--at` that has printed nothing yet goes by the time that entry `--after` had
  when it started.
- Any `feed` stops with 1 if a restore changes the last entry that it printed while it's reading.
- Batches have no checksum. A value that's altered in one is noticed only if a later entry starts
  from it. Otherwise the next watcher to start mends it with an edit.
- The feed is never trimmed. Other files in its folder are ignored.
