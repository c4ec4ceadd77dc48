import system { FakeDisk }
import ./samples { Cow, daisy, fern, herd_of, maud, table_of }

with Fs, Disk, FileInfo, FileControl = FakeDisk.new()

// Accepts these herds in turn, as one run of the watcher would.
fn record(herds: [List<Cow>]) {
  var writer = Writer.open("feed")
  for cows in herds { _ = writer.accept(table_of(cows), Moment.epoch()) }
}

test "numbers carry on across runs, and a table that hasn't changed adds no file" {
  record([[], [daisy, fern], [fern, daisy]])
  record([[daisy, fern], [daisy, maud]])
  expect io.list_names("feed") == ["000000000001.jsonl", "000000000003.jsonl"]
  expect replay("feed") == Table { number: 4, at: Moment.epoch(), animals: table_of([daisy, maud]) }
}

test "other files in the folder are left alone" {
  record([[daisy]])
  for name in ["notes.txt", "7.jsonl", "000000000000.jsonl"] { io.save("feed/{name}", "x") }
  expect replay("feed") == Table { number: 1, at: Moment.epoch(), animals: table_of([daisy]) }
}

test "a second writer is kept out" {
  _first = Writer.open("feed")
  expect record([[daisy]]) fails Problem.in_use
}

test "nothing is added to a feed that has lost a file" {
  record([[daisy], [daisy, fern], [daisy, fern, maud]])
  number = each(1, 2)
  io.remove("feed/{file_after(number - 1)}")
  expect record([[maud]]) fails Problem.missing(lost) and lost == number
}

test "nothing is added to a damaged feed" {
  record([[daisy], [fern]])
  second = io.read_text("feed/000000000002.jsonl")
  io.save("feed/000000000002.jsonl", second[..second.size - 9])
  expect record([[maud]]) fails Problem.damaged("000000000002.jsonl", 2)

  io.save("feed/000000000002.jsonl", second.replace("612", "613"))
  expect record([[maud]]) fails Problem.does_not_fit("UK101", "000000000002.jsonl")
}

type Weight = Int where 0 <= it <= 2
type Herds = List<[Weight?; 3]> where it.size <= 8

test "any history replays, and can be picked up after any entry" (herds: Herds) {
  io.make_folders("feed")
  var all = List<Entry>()
  for weights in herds {
    var cows = List<Cow>()
    for at, cow in [daisy, fern, maud] {
      if weights[at] is some(weight) { cows.push(Cow { ..cow, weight: u16(weight) }) }
    }

    var writer = Writer.open("feed")
    all.append(writer.accept(table_of(cows), Moment.from_ms(all.size)))
    expect replay("feed") == Table { number: all.size, at: all.last()?.at, animals: table_of(cows) }
    expect writer.accepted == replay("feed")
  }

  for after in 0..=all.size {
    for at in [none, all.get(after - 1)?.at] {
      var taken = List<Entry>()
      end = read_after("feed", Place { number: after, at }, entries => taken.extend(entries))
      expect end == Place { number: all.size, at: all.last()?.at }
      expect taken == all[after..]
    }
  }
}

test "a reader is given what's added while it reads" {
  record([[daisy, fern]])
  var tags = List<Text>()
  last = read_after("feed", Place { number: 1 }, entries => {
    if tags.is_empty() { record([[daisy, fern, maud]]) }
    for entry in entries { tags.push(entry.tag) }
  })

  expect last.number == 3 and tags == ["UK102", "UK103"]
}

test "a reader that's held up through a restore is given nothing from the new feed" {
  record([[daisy], [daisy, fern], [daisy, fern, maud]])

  // The new feed's batches may begin at other entries than the old one's did.
  (lost_from, herds) = each<(Size, List<List<Cow>>)>(
    (2, [[daisy, maud], [fern, maud]]),
    (2, [[maud]]),
    (1, [[fern, maud], [maud]]),
    (1, [[daisy, fern, maud]]),
  )

  var tags = List<Text>()
  expect read_after("feed", Place { number: 0 }, entries => {
    for entry in entries { tags.push(entry.tag) }
    if tags.size == 2 {
      for number in lost_from..=3 { io.remove("feed/{file_after(number - 1)}") }
      var writer = Writer.open("feed")
      for cows in herds { _ = writer.accept(table_of(cows), Moment.from_ms(1)) }
    }
  }) fails Problem.restored(2)

  expect tags == ["UK101", "UK102"]
}

type BatchSize = Int where 1 <= it <= 4
type Sizes = List<BatchSize> where it.size <= 5

test "a feed is replayed only if no other batch begins inside one" (sizes: Sizes, stray: u8) {
  var cows = 0, starts = List<Int>()
  for size in sizes {
    starts.push(cows + 1)
    cows += size
    record([herd_of(cows)])
  }

  inner = List.filled_by(cows, at => at + 1).filter(number => not starts.has(number))
  if inner.is_empty() { return }
  name = file_after(inner[Int(stray) % inner.size] - 1)
  io.copy_file("feed/000000000001.jsonl", "feed/{name}")
  expect replay("feed") fails Problem(problem) and "{problem}".contains(name)
  expect record([[maud]]) fails Problem(problem) and "{problem}".contains(name)
}
