// Replays the whole feed, to get its table.
part of feed

// The animals as of entry `number`, and that entry's time. An empty feed has 0 and none.
pub data Table { number: Size, at: Moment?, animals: Herd }
pub Table is Json { writes_null = true }

pub spec fn Table.ends(self, past: History) -> Bool {
  @number == past.entries.size and @at == past.time_at(@number) and @animals == past.last_table()
}

pub fn replay(path: Path) -> Table {
  // Unless the disk fails, replaying a whole feed gives the last table that was accepted.
  claim every past: History {
    if folder_holds(past) { fails io.Error or (succeeds and result.ends(past)) }
  }

  claim before io.Folder.open_to_read(opened) { opened == path }
  claim never uses files except [files.read, io.Folder.sync]

  var reader = Reader.open(path, 1), animals = Herd(), at: Moment? = none
  starts = Set.of(reader.starts)
  loop {
    invariant every past: History {
      if folder_holds(past) {
        reader.is_in_step(past)
          and animals == past.table_at(reader.position)
          and at == past.time_at(reader.position)
      }
    }

    spec previous = reader.position
    (entries, _) = reader.next() else break

    // The reader goes from one batch's end to the next, and would pass over such a file.
    for entry in entries[1..] {
      if starts.has(entry.number) { fail Problem.overlaps(file_after(entry.number - 1)) }
    }

    prove every past: History {
      if folder_holds(past) {
        leads(entries, previous, animals, past.table_at(reader.position))
      }
    } by {
      history.a_batch_leads_on(past, entries, previous, animals)
    }

    herd.replay(edit animals, entries.map(entry => entry.change())) catch e {
      fail Problem.does_not_fit(e.tag, file_after(reader.position - entries.size))
    }

    at = entries.last()?.at
  }

  Table { number: reader.position, at, animals }
}
