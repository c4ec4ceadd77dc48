import system { FakeDisk }
import ./samples { Cow, daisy, fern, maud, table_of }

with Fs, Disk, FileInfo, FileControl = FakeDisk.new()

// Accepts these herds in turn, as one run of the watcher would.
fn record(herds: [List<Cow>]) {
  var writer = Writer.open("feed")
  for cows in herds { _ = writer.accept(table_of(cows), Moment.epoch()) }
}

test "numbers carry on across runs, and a table that hasn't changed adds no file" {
  record([[], [daisy, fern], [fern, daisy]])
  record([[daisy, fern], [daisy, maud]])
  expect io.list_names("feed") == ["000000000001.jsonl", "000000000003.jsonl"]
  expect replay("feed") == Table { number: 4, animals: table_of([daisy, maud]) }
}

test "other files in the folder are left alone" {
  record([[daisy]])
  for name in ["notes.txt", "7.jsonl", "000000000000.jsonl"] { io.save("feed/{name}", "x") }
  expect replay("feed") == Table { number: 1, animals: table_of([daisy]) }
}

test "a second writer is kept out" {
  _first = Writer.open("feed")
  expect record([[daisy]]) fails Problem.in_use
}

test "nothing is added to a feed that has lost a file" {
  record([[daisy], [daisy, fern], [daisy, fern, maud]])
  number = each(1, 2)
  io.remove("feed/{file_after(number - 1)}")
  expect record([[maud]]) fails Problem.missing(lost) and lost == number
}

test "nothing is added to a damaged feed" {
  record([[daisy], [fern]])
  second = io.read_text("feed/000000000002.jsonl")
  io.save("feed/000000000002.jsonl", second[..second.size - 9])
  expect record([[maud]]) fails Problem.damaged("000000000002.jsonl", 2)

  io.save("feed/000000000002.jsonl", second.replace("612", "613"))
  expect record([[maud]]) fails Problem.does_not_fit("UK101", "000000000002.jsonl")
}
