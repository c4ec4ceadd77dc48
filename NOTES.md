# Notes

## Open questions about the spec
- **How long can the herd program pause in the middle of a save?** A half-done save that agrees with
  the header looks like a finished one, so only time tells them apart. The wait is an option, and
  its default is a guess that should be checked against the real program.
- **Is a tag ever changed, or given to a second cow?** The tag is taken to be the animal. A retagged
  cow is a removal and an addition, and a tag that passes to another cow between two readings is an
  edit.
- **Can two live records share a tag, or can one have none?** Such a file is refused, since its
  animals can't be followed. The feed then stands still until someone mends the record.
- **What does the real file look like?** The spec gives no layout, so the user writes one.

## Rules that must always hold
1. Repacking the file without changing any animal produces no entries.
2. Replaying the feed reproduces the last accepted table exactly.
3. A slot reused for another cow is reported as a removal and an addition.
4. A reading that didn't hold still, or that disagrees with the header, never reaches the feed.
5. Entries are numbered 1, 2, 3 and so on, and one that a tool has been given never changes or
   disappears, even after a crash or a power cut.
6. The watcher never writes to the herd file, and never locks the herd program out of it.
