// What --copy-to writes, and what happens when it fails or hangs.
import file_details
import io
import system
import unix
import server/scenarios {
  CommandResult, main_host, power_loss, remove_file, run_command, set_disk_fault, start_command,
  wait, write_file,
}
import ../main { with_herd }
import ../samples { daisy, deleted, fern, file_of, maud, weighing }
import ./helpers {
  Watcher, as_of, copying_scan_command, copying_watch_command, entries_after, failure, replayed,
  save, save_and_scan, scan_command, stat_of_copy, status_line, swap_feed, the_copy,
}
import ./text_samples { text_layout }

test "a scan copies each reading that it accepts, and its entries stay if it can't" with scenarios {
  scan = "watch --once --set-aside --layout layout.json --herd pc/HERD.DAT --feed feed"
    + " --settle 10ms --removal-settle 20ms --bulk-removal-settle 200ms --copy-to"
  status = "status --layout layout.json --herd copies/HERD.DAT --feed feed"
  with_herd([], () => {
    write_file("layout.json", text_layout)
    write_file("pc/HERD.DAT", "04 03\n 01600\n*09700\n 02480\n   040\n")
    expect run_command("{scan} copies") == CommandResult {
      stderr: "set aside: no tag in slot 4\n0 removed, 0 edited, 2 added; the feed ends at 2\n",
    }

    expect the_copy() == "04 03\n 01600\n*09700\n 02480\n   040\n".bytes
    expect run_command(status)
      == status_line(0, `{"number":2,"behind":[],"shared":{},"untagged":[4]}`)

    write_file("pc/HERD.DAT", "03 03\n 01600\n 02480\n   040\n")
    expect run_command("{scan} copies") == CommandResult { stderr: "set aside: no tag in slot 3\n" }
    write_file("pc/HERD.DAT", "03 03\n 01615\n 02480\n")
    expect run_command("{scan} copies") == failure(
      1,
      "the herd file was refused: the header's count of slots is 3, but the file has 2",
    )
    expect run_command(status)
      == status_line(0, `{"number":2,"behind":[],"shared":{},"untagged":[3]}`)

    write_file("plain", "not a folder\n")
    write_file("pc/HERD.DAT", "03 03\n 01615\n 02480\n   040\n")
    expect run_command("{scan} plain") == CommandResult {
      exit_code: 1,
      stderr: "set aside: no tag in slot 3\n0 removed, 1 edited, 0 added; the feed ends at 3\n"
        + "herdwatch: the copy can't be made: \"plain\": it isn't a folder\n",
    }

    write_file("copies/HERD.DAT", "left by something else\n")
    write_file("copies/notes.txt", "mine\n")
    expect run_command("{scan} copies") == CommandResult { stderr: "set aside: no tag in slot 3\n" }
    expect run_command(status)
      == status_line(0, `{"number":3,"behind":[],"shared":{},"untagged":[3]}`)
    expect scenarios.read_file("copies/notes.txt") == "mine\n"
  })
}

test "a watcher copies a repack, but not the same bytes again until it's restarted" with scenarios {
  with_herd([daisy, deleted(fern), maud], () => {
    var watcher = Watcher.start(copying_watch_command)
    wait(5s)
    expect the_copy() == file_of([daisy, deleted(fern), maud])
    save([maud, daisy])
    wait(1100ms)
    expect the_copy() == file_of([maud, daisy]) and entries_after(2).is_empty()

    before = stat_of_copy()
    save([maud, daisy])
    wait(5m)
    expect stat_of_copy() == before

    watcher.restart()
    wait(1100ms)
    expect stat_of_copy() != before and the_copy() == file_of([maud, daisy])
  })
}

test "a write that comes right after a reading is accepted doesn't reach the copy" with scenarios {
  with_herd([daisy], () => {
    _ = start_command(copying_watch_command)
    wait(5s)
    set_disk_fault(:stalled("copies"))
    save([daisy, fern])
    wait(1100ms)
    write_file("HERD.DAT", "torn")
    set_disk_fault(:ok)
    wait(1m)
    expect the_copy() == file_of([daisy, fern])
  })
}

test "a watcher that can't write the feed stops, and doesn't copy that reading" with scenarios {
  with_herd([daisy], () => {
    process = start_command(copying_watch_command)
    wait(5s)
    swap_feed("old")
    save([daisy, fern])
    expect process.wait_for_exit(1m) == 1
    expect the_copy() == file_of([daisy])
  })
}

test "the copy never takes the herd file's place" with scenarios {
  (herd, folder) = each(
    ("HERD.DAT", "."),
    ("pc/HERD.DAT", "pc"),
    ("pc/HERD.DAT", "links/../pc/"),
    ("pc/HERD.DAT", "pc_link"),
    ("links/HERD.DAT", "pc"),
    ("alias/HERD.DAT", "alias"),
  )

  with_herd([daisy], () => {
    write_file("pc/HERD.DAT", file_of([daisy]))
    write_file("alias/REAL.DAT", file_of([daisy]))
    before = main_host().run_function(() => {
      io.make_folders("links")
      file_details.make_symlink("pc", "pc_link")
      file_details.make_symlink("../pc/HERD.DAT", "links/HERD.DAT")
      file_details.make_symlink("REAL.DAT", "alias/HERD.DAT")
      io.stat(system.any_path(herd))
    })

    command = "watch --once --layout layout.json --herd {herd} --feed feed --copy-to {folder}"
    expect run_command(command) == CommandResult {
      exit_code: 1,
      stderr: "0 removed, 0 edited, 1 added; the feed ends at 1\n"
        + "herdwatch: the copy can't be made: it would replace the herd file\n",
    }

    expect main_host().run_function(() => io.stat(system.any_path(herd))) == before
  })
}

test "the copy doesn't take the place of a herd file that a repack has just removed"
    with scenarios {
  with_herd([], () => {
    write_file("pc/HERD.DAT", file_of([daisy]))
    main_host().run_function(() => {
      io.make_folders("links")
      file_details.make_symlink("../pc/HERD.DAT", "links/HERD.DAT")
    })

    // The feed's syncs leave time between the reading and its copy.
    herd = each("pc/HERD.DAT", "links/HERD.DAT")
    process =
      start_command("watch --once --layout layout.json --herd {herd} --feed feed --copy-to pc")
    wait(500ms)
    set_disk_fault(:slow(1s))
    wait(1s)
    main_host().edit_disk(disk => { _ = disk.files.swap_remove("pc/HERD.DAT") })
    expect process.wait_for_exit(1m) == 1
    expect process.stderr()
      == "0 removed, 0 edited, 1 added; the feed ends at 1\n"
        + "herdwatch: the copy can't be made: \"{herd}\": no such file or folder\n"
    expect scenarios.read_file_bytes("pc/HERD.DAT") is none
  })
}

test "the copy may be in the feed's folder, but never in a batch's place" with scenarios {
  with_herd([daisy], () => {
    expect run_command("{scan_command} --copy-to feed").exit_code == 0
    expect scenarios.read_file_bytes("feed/HERD.DAT") == file_of([daisy])

    write_file("000000000001.jsonl", file_of([daisy]))
    expect run_command(
      "watch --once --layout layout.json --herd 000000000001.jsonl --feed feed --copy-to feed"
    ) == failure(1, "the copy can't be made: it would replace a batch of the feed")
    expect replayed() == as_of(1, [daisy])
  })
}

test "a copy that fails is logged once, and tried again at each accepted reading" with scenarios {
  with_herd([daisy], () => {
    write_file("copies", "not a folder\n")
    process = start_command(copying_watch_command)
    wait(2m)
    remove_file("copies")
    write_file("copies/HERD.DAT/notes.txt", "in the way\n")
    save([daisy, fern])
    wait(2m)
    main_host().run_function(() => io.remove_tree("copies"))
    wait(32s)
    expect the_copy() == file_of([daisy, fern])

    main_host().run_function(() => io.remove_tree("copies"))
    write_file("copies", "not a folder\n")
    save([fern, daisy])
    wait(2s)

    // These are the bytes that were last copied.
    remove_file("copies")
    save([daisy, fern])
    wait(2s)
    expect the_copy() == file_of([daisy, fern])
    expect process.stderr().lines()[1..] == [
      "0 removed, 0 edited, 1 added; the feed ends at 1",
      `the copy can't be made: "copies": it isn't a folder`,
      "0 removed, 0 edited, 1 added; the feed ends at 2",
      "copying works again",
      `the copy can't be made: "copies": it isn't a folder`,
      "copying works again",
    ]
  })
}

test "a copy that hangs holds up no entry, and then skips to the newest reading" with scenarios {
  with_herd([daisy], () => {
    process = start_command(copying_watch_command)
    wait(5s)
    set_disk_fault(:stalled("copies"))
    for weight in 1..=4 {
      save([weighing(daisy, weight)])
      wait(1100ms)
      expect entries_after(weight) == ["{weight + 1} edited UK101"]
    }

    (time, notices) = each<(Duration, List<Str>)>(
      (50s, []),
      (1h, ["the copy can't be made: the disk hasn't answered for 60s", "copying works again"]),
    )

    wait(time)
    set_disk_fault(:ok)
    wait(1s)
    expect the_copy() == file_of([weighing(daisy, 4)])
    expect process.stderr().lines()[6..] == notices
  })
}

test "a scan whose copy hangs doesn't keep the next one from the feed" with scenarios {
  with_herd([daisy], () => {
    expect run_command(copying_scan_command).exit_code == 0
    set_disk_fault(:stalled("copies"))
    process = start_command(copying_scan_command)
    wait(5s)
    save_and_scan([daisy, fern])
    expect process.exit_code() is none
    set_disk_fault(:ok)
    expect process.wait_for_exit(1s) == 0
  })
}

test "a watcher that's told to stop ends by that signal, quietly, and frees the feed"
    with scenarios {
  (signal, exit_code) = each<(unix.SignalKind, Int)>((:term, 143), (:int, 130), (:hup, 129))
  with_herd([daisy], () => {
    process = start_command("{copying_watch_command} --recheck 1h")
    wait(5m)
    if each(false, true) { set_disk_fault(:stalled("copies")) }
    save([daisy, fern])
    wait(1100ms)
    save([daisy, fern, maud])
    wait(each(0s, 500ms))
    process.signal(signal)
    expect process.wait_for_exit(100ms) == exit_code
    expect process.stderr().lines()[2..] == ["0 removed, 0 edited, 1 added; the feed ends at 2"]
    expect run_command(scan_command)
      == CommandResult { stderr: "0 removed, 0 edited, 1 added; the feed ends at 3\n" }
  })
}

test "whatever fails, the copy is a whole reading, and is never ahead of the feed" with scenarios {
  set_time_limit(120s)
  with_herd([daisy, deleted(maud)], () => {
    had_copy = each(true, false)
    expect run_command(if had_copy { copying_scan_command } else { scan_command }).exit_code == 0
    before = the_copy()
    save([daisy, fern])
    var exit_code = 1
    simulate(() => { exit_code = run_command(copying_scan_command).exit_code })
    power_loss()
    if exit_code == 0 or the_copy() != before {
      expect the_copy() == file_of([daisy, fern])
      expect replayed() == as_of(2, [daisy, fern])
    }

    save([daisy, fern])
    expect run_command(copying_scan_command).exit_code == 0
    expect the_copy() == file_of([daisy, fern])
    expect main_host().run_function(() => io.list_names("copies")) == ["HERD.DAT"]
  })
}

test "whatever fails, a running watcher's copy is whole, and catches up" with scenarios {
  set_time_limit(120s)
  with_herd([daisy], () => {
    process = start_command(copying_watch_command)
    wait(5s)
    save([fern, daisy])
    simulate(() => wait(3s))
    if each(false, true) { power_loss() }
    if the_copy() != file_of([daisy]) {
      expect the_copy() == file_of([fern, daisy]) and replayed() == as_of(2, [daisy, fern])
    }

    save([daisy])
    if process.exit_code() is not none { _ = start_command(copying_watch_command) }
    wait(1m)
    expect the_copy() == file_of([daisy])
  })
}
