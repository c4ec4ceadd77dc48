// When the herd file is read, and which readings are accepted.
import io
import server/scenarios { main_host, remove_file, run_command, start_command, wait, write_file }
import ../main { with_herd }
import ../samples { Cow, daisy, fern, file_of, maud }
import ./helpers {
  as_of, entries_after, failure, replayed, save, save_and_scan, scan_command, watch_command,
}

test "a scan records nothing from a file that disagrees with its header" with scenarios {
  with_herd([], () => {
    write_file("HERD.DAT", file_of([daisy, fern])[..32])
    expect run_command(scan_command) == failure(
      1,
      "the herd file was refused: the header's count of slots is 2, but the file has 1",
    )
    expect replayed() == as_of(0, [])
  })
}

test "a scan records nothing if the file is written meanwhile, even with the same bytes"
    with scenarios {
  with_herd([daisy], () => {
    process = start_command(scan_command)
    wait(500ms)
    save([each(daisy, fern)])
    expect process.wait_for_exit(1s) == 1
    expect process.stderr() == "herdwatch: the herd file is still being written\n"
    expect replayed() == as_of(0, [])
  })
}

test "a write that leaves the times alone spoils a reading, even late in a removal's wait"
    with scenarios {
  with_herd([], () => {
    save_and_scan([daisy, fern])
    save([daisy])
    process = start_command(scan_command)
    wait(each(500ms, 2500ms, 4900ms))
    main_host().edit_disk(disk => disk.files["HERD.DAT"] = file_of([fern]))
    expect process.wait_for_exit(1s) == 1
    expect replayed() == as_of(2, [daisy, fern])
  })
}

test "a write is recorded as soon as it has held still" with scenarios {
  with_herd([daisy], () => {
    _ = start_command(watch_command)
    wait(5s)
    save([daisy, fern])
    wait(900ms)
    expect entries_after(0) == ["1 added UK101"]
    wait(200ms)
    expect entries_after(1) == ["2 added UK102"]
  })
}

test "a write that the kernel doesn't report is found at the next recheck" with scenarios {
  with_herd([daisy], () => {
    _ = start_command(watch_command)
    wait(5s)
    main_host().edit_disk(disk => disk.files["HERD.DAT"] = file_of([daisy, fern]))
    wait(20s)
    expect entries_after(1).is_empty()
    wait(10s)
    expect entries_after(1) == ["2 added UK102"]
  })
}

test "the watcher follows a file that's replaced, or that goes away and comes back" with scenarios {
  with_herd([daisy], () => {
    process = start_command(watch_command)
    wait(5s)
    main_host().run_function(() => io.save("HERD.DAT", file_of([fern, daisy])))
    wait(2s)
    save([fern, daisy, maud])
    wait(2s)
    expect replayed() == as_of(3, [daisy, fern, maud])

    remove_file("HERD.DAT")
    wait(2m)
    save([daisy, fern, maud])
    wait(3s)
    expect entries_after(3).is_empty()
    expect process.stderr().lines().last_items(2) == [
      `the herd file can't be read: "HERD.DAT": no such file or folder`,
      "the herd file is accepted again",
    ]
  })
}

test "a refusal is logged once, and the feed waits for it to be mended" with scenarios {
  with_herd([daisy, fern, fern], () => {
    process = start_command(watch_command)
    wait(2m)
    expect entries_after(0).is_empty()
    save([daisy, fern])
    wait(2s)
    expect process.stderr().lines() == [
      "watching HERD.DAT; the feed ends at 0",
      "the herd file was refused: tag UK102 is in more than one slot",
      "0 removed, 0 edited, 2 added; the feed ends at 2",
      "the herd file is accepted again",
    ]
  })
}

test "a file that never rests is reported, and only its last state is recorded" with scenarios {
  with_herd([daisy], () => {
    process = start_command(watch_command)
    for weight in 0..=100 {
      wait(700ms)
      save([Cow { ..daisy, weight: u16(weight) }])
    }

    expect process.stderr().lines()[1..] == ["the herd file is still being written"]
    wait(3s)
    expect replayed() == as_of(1, [Cow { ..daisy, weight: 100 }])
  })
}
