// These tests run the real main on a simulated machine.
import server/scenarios {
  CommandResult, check_all_or_nothing, check_concurrent, run_command, start_command, wait,
  write_file,
}
import ./samples { Cow, daisy, deleted, example_layout, fern, file_of, maud, table_of }

const check_command = "check --layout layout.json --herd HERD.DAT"
const scan_command = "scan --layout layout.json --herd HERD.DAT --feed feed"
const table_command = "table --feed feed"

// Runs a scene on a machine whose herd file starts with these slots.
fn with_herd(cows: [Cow], scene: fn()) {
  file = file_of(cows)
  scenarios.run(
    main,
    autostart: false,
    files: [("layout.json", example_layout), ("HERD.DAT", file[..])],
    scene,
  )
}

fn failure(exit_code: Int, message: Str) -> CommandResult {
  CommandResult { exit_code, stderr: "herdwatch: {message}\n" }
}

fn save(cows: [Cow]) { write_file("HERD.DAT", file_of(cows)) }

fn replayed() -> feed.Table { json.decode<feed.Table>(run_command(table_command).stdout) }

fn as_of(number: Size, cows: [Cow]) -> feed.Table { feed.Table { number, animals: table_of(cows) } }

test "check prints the animals by tag" with scenarios {
  with_herd([maud, deleted(fern), daisy], () => {
    expected = json.pretty(json.encode(table_of([daisy, maud])))
    expect run_command(check_command) == CommandResult { stdout: "{expected}\n" }
  })
}

test "check says what's wrong with the file or the layout" with scenarios {
  with_herd([daisy, daisy], () => {
    expect run_command(check_command) == failure(1, "tag UK101 is in more than one slot")
    expect run_command("check --layout layout.json --herd x")
      == failure(1, `"x": no such file or folder`)
    expect run_command("check --layout x --herd HERD.DAT")
      == failure(2, `"x": no such file or folder`)

    write_file("layout.json", example_layout.replace(`"offset": 21`, `"offset": 23`))
    expect run_command(check_command)
      == failure(2, `layout.json: "record": a field runs past the record's end`)
  })
}

test "each scan adds what has changed since the last" with scenarios {
  with_herd([daisy, fern], () => {
    expect run_command(scan_command)
      == CommandResult { stderr: "0 removed, 0 edited, 2 added; the feed ends at 2\n" }
    expect run_command(scan_command) == CommandResult {}

    heavier = Cow { ..daisy, weight: 615 }
    save([heavier, deleted(fern)])
    expect run_command(scan_command)
      == CommandResult { stderr: "1 removed, 1 edited, 0 added; the feed ends at 4\n" }
    expect replayed() == as_of(4, [heavier])
  })
}

test "a scan records nothing from a file that disagrees with its header" with scenarios {
  with_herd([], () => {
    write_file("HERD.DAT", file_of([daisy, fern])[..32])
    expect run_command(scan_command) == failure(
      1,
      "the herd file was refused: the header's count of slots is 2, but the file has 1",
    )
    expect replayed() == as_of(0, [])
  })
}

test "a scan records nothing if the file is written meanwhile, even with the same bytes"
    with scenarios {
  with_herd([daisy], () => {
    process = start_command(scan_command)
    wait(500ms)
    save([each(daisy, fern)])
    expect process.wait_for_exit(1s) == 1
    expect process.stderr() == "herdwatch: the herd file is still being written\n"
    expect replayed() == as_of(0, [])
  })
}

test "a wait of no time is refused" with scenarios {
  with_herd([daisy], () => {
    expect run_command("{scan_command} --settle 0s").exit_code == 2
  })
}

test "whatever fails, a reading's entries are all there or all missing" with scenarios {
  with_herd([daisy, fern], () => {
    expect run_command(scan_command).exit_code == 0
    save([daisy, maud])
    check_all_or_nothing(scan_command, reads: [table_command], ignored_files: [
      "feed/000000000003.jsonl",
    ])
  })
}

test "two commands at once act as if one ran after the other" with scenarios {
  with_herd([daisy, fern], () => {
    expect run_command(scan_command).exit_code == 0
    save([daisy, maud])
    (first, second) = each(
      (scan_command, scan_command),
      (scan_command, table_command),
      (table_command, scan_command),
    )
    check_concurrent(first, second, reads: [table_command], busy: ["another watcher"])
  })
}
