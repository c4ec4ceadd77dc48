// Which entries the herd program's changes make.
import io
import json
import server/scenarios { CommandResult, main_host, run_command, wait, write_file }
import ../formats { Format }
import ../main { with_herd }
import ../samples { Cow, Step, daisy, deleted, fern, file_of, maud, play }
import ./helpers {
  Watcher, as_of, entries_after, failure, feed_command, replayed, save, save_and_scan, scan_command,
  table_command, watch_command,
}
import ./text_samples { batch_of_three, first_at, text_layout }

test "each scan adds what has changed since the last" with scenarios {
  with_herd([daisy, fern], () => {
    expect run_command(scan_command)
      == CommandResult { stderr: "0 removed, 0 edited, 2 added; the feed ends at 2\n" }
    expect run_command(scan_command) == CommandResult {}

    heavier = Cow { ..daisy, weight: 615 }
    save([heavier, deleted(fern)])
    expect run_command(scan_command)
      == CommandResult { stderr: "1 removed, 1 edited, 0 added; the feed ends at 4\n" }
    expect replayed() == as_of(4, [heavier])
  })
}

test "repacking the file makes no entries" with scenarios {
  with_herd([], () => {
    save_and_scan([daisy, deleted(fern), maud])
    save_and_scan([maud, daisy])
    expect entries_after(2).is_empty()
  })
}

test "a reused slot is a removal and an addition, even for a cow that's otherwise the same"
    with scenarios {
  with_herd([], () => {
    save_and_scan([daisy, fern])
    save_and_scan([daisy, Cow { ..fern, tag: "UK007" }])
    expect entries_after(2) == ["3 removed UK102", "4 added UK007"]
  })
}

test "a cow that's edited as she's moved is one edit, of just that field" with scenarios {
  with_herd([], () => {
    save_and_scan([deleted(fern), daisy])
    save_and_scan([Cow { ..daisy, weight: 615 }])
    expect run_command("{feed_command} --after 1").stdout.ends_with(
      `"change":"edited","tag":"UK101","from":{"weight":"612"},"to":{"weight":"615"}}` + "\n"
    )
  })
}

test "a saved feed carries on through a repack, a reused slot and a renamed field" with scenarios {
  scan = "{scan_command} --settle 10ms --removal-settle 20ms --bulk-removal-settle 1h"
  with_herd([], () => {
    write_file("layout.json", text_layout)
    write_file("feed/000000000001.jsonl", batch_of_three)
    write_file("HERD.DAT", "04 03\n 03500\n*09700\n 01600\n 02480\n")
    expect run_command(scan) == CommandResult {}
    animals = `{"01":{"kg":"600"},"02":{"kg":"480"},"03":{"kg":"500"}}`
    expected = json.pretty("\{\"number\":3,\"at\":\"{first_at}\",\"animals\":{animals}}")
    expect run_command(table_command) == CommandResult { stdout: "{expected}\n" }

    write_file("HERD.DAT", "04 03\n 03500\n*09700\n 01600\n 04480\n")
    expect run_command(scan)
      == CommandResult { stderr: "1 removed, 0 edited, 1 added; the feed ends at 5\n" }

    write_file("layout.json", text_layout.replace(`"kg"`, `"weight"`))
    expect run_command(scan)
      == CommandResult { stderr: "0 removed, 3 edited, 0 added; the feed ends at 8\n" }
    expect run_command("{feed_command} --after 9")
      == failure(1, "there's no entry 9, since the feed ends at 8")
  })
}

type Steps = List<Step> where it.size <= 12

// Writes over the file a few bytes at a time, so that the watcher sees torn records and headers.
fn save_slowly(cows: [Cow]) {
  bytes = file_of(cows)
  for at in 0..bytes.size by 22 {
    main_host()
      .run_function(() => io.open_to_write("HERD.DAT").write_at(at, bytes[at..].first_items(22)))
    wait(400ms)
  }

  main_host().run_function(() => io.open_to_write("HERD.DAT").resize(bytes.size))
}

test "the feed tells just what the herd program did, however slowly it saved" (steps: Steps)
    with scenarios {
  with_herd([], () => {
    var watcher = Watcher.start("{watch_command} --bulk-removal-settle 5s")
    var slots = List<Cow>(), expected = List<Text>()
    for step in steps {
      if step is :restart { watcher.restart() }
      if play(step, edit slots) is some(entry) { expected.push("{expected.size + 1} {entry}") }
      save_slowly(slots)
      wait(7s)
    }

    wait(1s)
    expect entries_after(0) == expected
    expect replayed() == as_of(expected.size, slots)
  })
}

test "the feed tells just what the herd program did, in any format" (
  format: Format,
  steps: Steps,
  junk: [u8; 12],
) with scenarios {
  set_time_limit(120s)
  with_herd([], () => {
    write_file("layout.json", format.layout())
    var slots =
      [daisy, deleted(fern), maud].map(cow => Cow { ..cow, tag: cow.tag.replace("10", "") })
    write_file("HERD.DAT", format.file(slots, 0))
    expect run_command(scan_command).exit_code == 0

    var expected: List<Text> = ["1 added UK1", "2 added UK3"]
    for index, step in steps {
      if play(step, edit slots) is some(entry) { expected.push("{expected.size + 1} {entry}") }
      write_file("HERD.DAT", format.file(slots, junk[index]))
      expect run_command(scan_command).exit_code == 0
    }

    expect entries_after(0) == expected
    expect replayed() == as_of(expected.size, slots)
  })
}
