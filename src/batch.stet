// A batch is the entries that came from one reading. It's written as a line of JSON for each.
import json { Json }
import ./herd { Change, Fields, Kind }

pub data Entry {
  number: Size,
  batch_end: Size,  // the number of its batch's last entry
  at: Moment,       // when the reading was accepted
  kind: Kind,
  tag: Text,
  from: Fields,
  to: Fields,
}

pub Entry is Json {
  kind as "change"
  is_saved = true
}

pub data Damaged { line: Int }

pub fn Entry.change(self) -> Change { Change { kind: @kind, tag: @tag, from: @from, to: @to } }

// True if the entries count up from the one after `previous`, and each names the last of them.
pub spec fn follows(entries: [Entry], previous: Size) -> Bool {
  every i in 0..entries.size {
    entries[i].number == previous + i + 1 and entries[i].batch_end == previous + entries.size
  }
}

pub fn numbered(changes: [Change], previous: Size, at: Moment) -> List<Entry> {
  claim follows(result, previous) and result.size == changes.size
  claim every i in 0..changes.size { identical(result[i].change(), changes[i]) }

  var entries = List<Entry>()
  for index, change in changes {
    entries.push(Entry {
      number: previous + index + 1,
      batch_end: previous + changes.size,
      at,
      kind: change.kind,
      tag: change.tag,
      from: change.from,
      to: change.to,
    })
  }

  entries
}

// True if the text is a line of JSON for each entry, in order, and nothing else.
pub spec fn spells(text: [u8], entries: [Entry]) -> Bool {
  lines = text.parts('\n')
  lines.size == entries.size + 1
    and lines[entries.size].size == 0
    and every i in 0..entries.size { json.spells(lines[i], entries[i]) }
}

pub fn encode(entries: [Entry]) -> Text {
  claim spells(result, entries)

  var lines = ""
  for at, entry in entries {
    line = json.encode(entry)
    proof one_more_line(lines, entries[..at], line, entry)
    lines.add("{line}\n")
  }

  lines
}

// Fails unless this is a whole batch that comes right after entry `previous`.
pub fn decode(lines: [u8], previous: Size) -> List<Entry> {
  claim if succeeds { result.size > 0 and follows(result, previous) }

  // A batch reads back as it was written.
  claim every written: List<Entry> {
    if spells(lines, written) and written.size > 0 and follows(written, previous) {
      succeeds and identical(result, written)
    }
  }

  proof maps_go_by_entries()
  body = lines.strip_suffix("\n") else lines
  prove every written: List<Entry> {
    if spells(lines, written) and written.size > 0 {
      body.parts('\n').size == written.size
        and every i in 0..written.size { json.spells(body.parts('\n')[i], written[i]) }
    }
  } by {
    ends_a_line(lines)
    parts_join(body, '\n', [])
  }

  var entries = List<Entry>()
  for line in body.split('\n') {
    invariant entries.size <= body.parts('\n').size
      and _rest.remaining() == body.parts('\n')[entries.size..]
    invariant every written: List<Entry> {
      if spells(lines, written) and written.size > 0 { identical(entries, written[..entries.size]) }
    }

    entries.push(json.decode_saved<Entry>(line) catch _ { fail Damaged { line: entries.size + 1 } })
  }

  for index, entry in entries {
    if entry.number != previous + index + 1 or entry.batch_end != previous + entries.size {
      fail Damaged { line: index + 1 }
    }
  }

  entries
}

proof fn ends_a_line(text: [u8]) {
  claim if text.parts('\n').size > 1 and text.parts('\n')[text.parts('\n').size - 1].size == 0 {
    text.size > 0 and text[text.size - 1] == '\n'
  }
}

proof fn one_more_line(text: [u8], entries: [Entry], line: [u8], entry: Entry) {
  require spells(text, entries), json.spells(line, entry)
  claim spells(text + line + ['\n'], entries + [entry])

  if entries.size > 0 {
    body = text[..text.size - 1]
    parts_join(body, '\n', [])
  }
}
