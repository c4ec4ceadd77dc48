// What tools and watchers do when the feed is moved, cut back or restored.
import io
import json
import server/scenarios { main_host, remove_file, run_command, start_command, wait, write_file }
import ../batch
import ../feed
import ../main { with_herd }
import ../samples { Cow, Few, Step, daisy, fern, herd_of, maud, play, table_of, weighing }
import ./helpers {
  as_of, feed_command, replayed, save, save_and_scan, scan_command, status_command, summary,
  swap_feed, table_command, watch_command,
}
import ./text_samples { batch_of_three, text_layout }

// The time of this entry, as `feed` prints it.
fn time_of(number: Int) -> Text {
  line = run_command(feed_command).stdout.lines()[number - 1]
  line.split('"').get(7) else panic("an entry's third member is its time")
}

// Gives a tool's entry 3 to another change, as a restore from a backup and a new watcher would.
fn restore_and_carry_on() {
  remove_file("feed/000000000003.jsonl")
  save_and_scan([Cow { ..daisy, weight: 615 }, fern, maud])
}

test "a tool that gives its last entry's time gets nothing from a restored feed" with scenarios {
  with_herd([], () => {
    save_and_scan([daisy, fern])
    save_and_scan([daisy, fern, maud])
    command = "{feed_command} --after 3 --at {time_of(3)}"
    restore_and_carry_on()
    result = run_command(command)
    expect result.exit_code == 1 and result.stdout == ""
    expect result.stderr.contains("start again from `table`")
  })
}

test "a follower stops if the feed goes back" with scenarios {
  with_herd([], () => {
    save_and_scan([daisy])
    follower = start_command("{feed_command} --follow")
    wait(1s)
    remove_file("feed/000000000001.jsonl")
    expect follower.wait_for_exit(1m) == 1
    expect follower.stderr() == "herdwatch: there's no entry 1, since the feed ends at 0\n"
  })
}

test "a follower that sleeps through a restore prints nothing from the new feed" with scenarios {
  with_herd([], () => {
    save_and_scan([daisy, fern])
    save_and_scan([daisy, fern, maud])
    follower = start_command("{feed_command} --follow")
    wait(1s)
    follower.signal(:stop)
    restore_and_carry_on()
    follower.signal(:cont)
    exit_code = follower.wait_for_exit(1m)
    expect summary(follower.stdout()) == ["1 added UK101", "2 added UK102", "3 added UK103"]
    expect exit_code == 1 and follower.stderr().contains("start again from `table`")
  })
}

// While a tool is away, the feed loses some batches, and then the watcher adds some.
data Interval { lost_batches: Few, new_batches: Few, has_two_entries_each: Bool }
type Intervals = List<Interval> where it.size <= 3

test "a tool has the feed's own entries, or is stopped just when its last one has changed" (
  intervals: Intervals,
  is_follower: Bool,
) with scenarios {
  set_time_limit(120s)
  with_herd([], () => {
    save_and_scan([daisy, fern])
    follower = start_command("{feed_command} --follow")
    wait(1s)
    var has = follower.stdout(), weight: u16 = 0
    for interval in intervals {
      follower.signal(:stop)
      names = main_host().run_function(() => io.list_names("feed"))
      for name in names.last_items(interval.lost_batches) { remove_file("feed/{name}") }
      for _ in 0..interval.new_batches {
        weight += 1
        other = if interval.has_two_entries_each { Cow { ..fern, weight } } else { fern }
        save_and_scan([Cow { ..daisy, weight }, other])
      }

      var exit_code = 0, had = has
      if is_follower {
        follower.signal(:cont)
        exit_code = follower.wait_for_exit(1s) else 0
        has = follower.stdout()
      } else {
        last = json.decode<batch.Entry>(has.lines()[has.lines().size - 1])
        result = run_command("{feed_command} --after {last.number} --at {last.at}")
        exit_code = result.exit_code
        has.add(result.stdout)
      }

      whole = run_command(feed_command).stdout
      expect (exit_code, has) == if whole.starts_with(had) { (0, whole) } else { (1, had) }
      if exit_code == 1 { break }
    }
  })
}

test "a watcher stops if its folder is replaced, and leaves the old one alone" with scenarios {
  with_herd([daisy], () => {
    process = start_command(watch_command)
    wait(5s)
    swap_feed("old")
    save([daisy, fern])
    expect process.wait_for_exit(1m) == 1
    expect process.stderr().contains("folder was moved, removed or replaced")
    expect summary(run_command("feed --feed old").stdout) == ["1 added UK101"]
    expect run_command(scan_command).exit_code == 0
    expect replayed() == as_of(2, [daisy, fern])
  })
}

test "a watcher stops if its feed goes back, and leaves no gap in it" with scenarios {
  with_herd([], () => {
    save_and_scan([daisy])
    process = start_command(watch_command)
    save([daisy, fern])
    wait(5s)
    remove_file("feed/000000000002.jsonl")
    save([daisy, fern, maud])
    expect process.wait_for_exit(1m) == 1
    expect process.stderr().contains("has lost the file that begins with entry 2")
    expect replayed() == as_of(1, [daisy])
  })
}

type Meddling = nothing | swap | move_away | remove | lose_newest | lose_all | add_notes
type Rounds = List<(Meddling, Step)> where it.size <= 4

fn meddle(meddling: Meddling, aside: Str) {
  names = main_host().run_function(() => io.list_names("feed"))
  batches = names.filter(name => name.ends_with(".jsonl"))
  match meddling {
    :nothing => {}
    :swap => swap_feed(aside)
    :move_away => main_host().run_function(() => io.rename("feed", "./{aside}"))
    :remove => main_host().run_function(() => io.remove_tree("feed"))
    :lose_newest => for name in batches.last_items(1) { remove_file("feed/{name}") }
    :lose_all => for name in batches { remove_file("feed/{name}") }
    :add_notes => write_file("feed/notes.txt", aside)
  }
}

test "whatever is done to the folder, a watcher that carries on has the feed that tools read" (
  rounds: Rounds,
) with scenarios {
  set_time_limit(120s)
  with_herd([daisy], () => {
    var process = start_command(watch_command), slots: List<Cow> = [daisy]
    wait(2s)
    for index, (meddling, step) in rounds {
      meddle(meddling, "aside{index}")
      _ = play(step, edit slots)
      save(slots)
      wait(7s)
      if process.exit_code() is some(code) {
        expect code == 1 and meddling is not :nothing | :add_notes
        process = start_command(watch_command)
        wait(7s)
      }

      table = run_command(table_command)
      expect table.exit_code == 0
      expect json.decode<feed.Table>(table.stdout).animals == table_of(slots)
    }
  })
}

// The bytes of each file in the feed's folder, in the order of their names.
type Files = Map<Text, List<u8>>

fn feed_files() -> Files {
  main_host().run_function(() => {
    Map.of(io.list_names("feed"), name => (copy name, io.read("feed/{name}")))
  })
}

test "a watcher stops if a backup is copied over its new feed, and adds nothing to it"
    with scenarios {
  with_herd([], () => {
    save_and_scan([daisy, fern])
    if each(false, true) { save_and_scan([weighing(daisy, 1), weighing(fern, 1)]) }
    files = feed_files()
    restored = replayed()
    main_host().run_function(() => io.remove_tree("feed"))
    save([daisy, fern, maud])
    process = start_command(watch_command)
    wait(5s)
    for name, bytes in files { write_file("feed/{name}", bytes) }
    save([weighing(daisy, 615), fern, maud])
    expect process.wait_for_exit(2s) == 1
    expect process.stderr().contains("000000000001.jsonl")
    expect feed_files() == files and replayed() == restored
  })
}

test "a batch that begins inside another is refused by name" with scenarios {
  with_herd([], () => {
    write_file("layout.json", text_layout)
    write_file("HERD.DAT", "03 03\n 01620\n 02480\n 03500\n")
    write_file("feed/000000000001.jsonl", batch_of_three)
    write_file(
      "feed/000000000003.jsonl",
      `{"number":3,"batch_end":3,"at":"2027-01-06T07:30:00.654321Z","change":"edited","tag":"01","from":{"kg":"600"},"to":{"kg":"615"}}`
        + "\n",
    )

    files = feed_files()
    command = each<Str>(table_command, status_command, scan_command, watch_command)
    process = start_command(command)
    expect process.wait_for_exit(2s) == 1
    expect process.stdout() == "" and process.stderr().contains("000000000003.jsonl")
    expect feed_files() == files
  })
}

type BatchSize = Int where 1 <= it <= 3
type BatchSizes = List<BatchSize> where it.size <= 3
type Lost = Int where 0 <= it <= 3

// A feed loses its last batches and grows again. Then its backup is copied over it, or a part is.
data Restore { backed_up: BatchSizes, lost: Lost, since: BatchSizes, skips: [Bool; 3]? }

// Adds cows to the herd, with a batch for each size, while a watcher runs.
fn grow(edit cows: Int, sizes: BatchSizes) {
  for size in sizes {
    cows += size
    save(herd_of(cows))
    wait(2s)
  }
}

fn numbers_in(file: [u8]) -> List<Int> {
  file.utf8_lossy().lines().map(line => json.decode<batch.Entry>(line).number)
}

test "whatever is restored, a watcher adds only to its own feed, and no number has two entries" (
  restore: Restore,
  has_news: Bool,
) with scenarios {
  set_time_limit(120s)
  with_herd([], () => {
    var process = start_command(watch_command), cows = 0
    wait(2s)
    grow(edit cows, restore.backed_up)
    backed_up = feed_files()
    process.signal(:kill)
    expect process.wait_for_exit(1s) == 137
    for name in backed_up.keys().last_items(restore.lost) { remove_file("feed/{name}") }
    cows = replayed().number
    save(herd_of(cows))
    process = start_command(watch_command)
    wait(2s)
    grow(edit cows, restore.since)

    own = feed_files()
    for at, name in backed_up.keys() {
      if restore.skips?.get(at) != true { write_file("feed/{name}", backed_up[name]) }
    }

    found = feed_files()
    numbers = found.values().flat_map(file => numbers_in(file))
    if numbers != List.filled_by(numbers.size, at => at + 1) {
      expect run_command(table_command).exit_code == 1
      expect run_command(status_command).exit_code == 1
    }

    ends = own.keys().first_items(1) + own.keys().last_items(1)
    is_own = ends.all(name => found[name] == own[name])
      and not found.has("{(cows + 1).zero_pad(12)}.jsonl")
    save(herd_of(if has_news { cows + 1 } else { cows }))
    expect process.wait_for_exit(2s) == if is_own { none } else { some(1) }
    if found == own {
      expect run_command(status_command).exit_code == 0
    } else if not is_own {
      expect feed_files() == found
    }
  })
}
