// A batch is the entries that came from one reading. It's written as a line of JSON for each.
import json { Json }
import ./herd { Change, Fields, Kind }

pub data Entry {
  number: Size,
  batch_end: Size,  // the number of its batch's last entry
  at: Moment,       // when the reading was accepted
  kind: Kind,
  tag: Text,
  from: Fields,
  to: Fields,
}

pub Entry is Json {
  kind as "change"
  is_saved = true
}

pub data Damaged { line: Int }

pub fn Entry.change(self) -> Change { Change { kind: @kind, tag: @tag, from: @from, to: @to } }

// True if the entries count up from the one after `previous`, and each names the last of them.
pub spec fn follows(entries: [Entry], previous: Size) -> Bool {
  every i in 0..entries.size {
    entries[i].number == previous + i + 1 and entries[i].batch_end == previous + entries.size
  }
}

pub fn numbered(changes: [Change], previous: Size, at: Moment) -> List<Entry> {
  claim follows(result, previous) and result.size == changes.size
  claim every i in 0..changes.size { identical(result[i].change(), changes[i]) }

  var entries = List<Entry>()
  for index, change in changes {
    entries.push(Entry {
      number: previous + index + 1,
      batch_end: previous + changes.size,
      at,
      kind: change.kind,
      tag: change.tag,
      from: change.from,
      to: change.to,
    })
  }

  entries
}

pub fn encode(entries: [Entry]) -> Text {
  var lines = ""
  for entry in entries { lines.add("{json.encode(entry)}\n") }
  lines
}

// Fails unless this is a whole batch that comes right after entry `previous`.
pub fn decode(lines: [u8], previous: Size) -> List<Entry> {
  claim if succeeds { result.size > 0 and follows(result, previous) }

  var entries = List<Entry>()
  for line in (lines.strip_suffix("\n") else lines).split('\n') {
    entries.push(json.decode_saved<Entry>(line) catch _ { fail Damaged { line: entries.size + 1 } })
  }

  for index, entry in entries {
    if entry.number != previous + index + 1 or entry.batch_end != previous + entries.size {
      fail Damaged { line: index + 1 }
    }
  }

  entries
}
